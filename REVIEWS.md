# Reviews

## 2027-01-09, at 562ff58

No bug was found.

### For the owner to decide

Each of these was seen in the built page. They're in order of harm.

1. **A win that's struck off can wipe out a real best season.** This is README.md's open question, and it costs more than the example there shows.
   - In a fresh browser, win morning 1 of season 7 with 582. Begin season 42, win morning 1 with 736, play it again, and win with 548. The title says "number 42: 1 morning won, 736 drunk", and the 582 is gone for good. Had the 736 never been won, as the ticket puts it, the best would still be season 7's.
   - Or give up three times after accepting. The end says "You won 0 of 7 mornings in season 42", over a title that says that season 42 is the best, with 1 morning won.
   - It isn't called a bug, since the ticket also keeps README.md's rule that a best is never lowered.
2. **After a failed save, a window stops following the others, and may not save again.** With storage full, win morning 1 of season 42. Make room, and in a second window win morning 1 of season 7 with 582. The first window isn't stopped, and goes on to win four mornings. Its title shows a best of "4 mornings won, 2153 drunk", and after a reload that's season 7's 582. Each result says "This season isn’t saved on this device", but nothing says that the best isn't, or that making room won't help. The five mornings' bests stay unsaved in the same way. What the second window saved is never overwritten.
3. **A second window can end a season on its last try without asking.** Make a move on the last try, pause, and open the page again. It says "The season is over", and New season and then Begin replace the paused season with no question. README.md says both that such a morning is shown as given up, and that beginning another season asks first.
4. **On a phone held sideways, "Spend a try" appears partly where "Play it again" was.** At 844 by 390, two taps at (450, 266), half a second apart, give up the win. A quicker second tap is ignored.
5. **If accepting can't be saved, a reload brings back the old win and the spare try.** The player is told that the season isn't saved. It took a browser that refused every write, since the shorter save fits in storage that's merely full.

### What was tried

The built page was played in Chromium, by mouse, keys and emulated touch.

- Twelve seasons of random wins, replays, declines, reloads, restarts and quits matched a separate model of README.md's rules: the tries, the thirsts, the offer, the totals and the best season.
- Double clicks, double taps, a held Enter, Escape and a click outside a dialog spent no try and dismissed no season's end. The result and the question were used at 15 sizes, down to 320 by 568 either way up.
- Storage was filled before a season, during a morning and after a win, and was also blocked and cleared. Two windows, Back to an old result, eight damaged saves and seven odd season numbers were tried too.
- The water added up at every frame of ten mornings of random keys, with nothing spilled before a stumble.

The rules were also run without the page.

- The advice won the first two mornings of all 999 seasons at eight delays from 0 to 0.4 seconds, and the second with four other reserves. At 0.2 seconds late with no reserve, it lost 2 fifth mornings, 5 sixth and 54 seventh, which README.md allows.
- On 2,800 season mornings begun with random moves, the water added up, no crest gave too much, and the advice never sent the beetle left twice without a drink.
