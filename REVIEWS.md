# Reviews

## 2027-01-09, second review, at a104b44

One bug was found.

### Bug: obeying the advice within 0.4 seconds can lose Thin crust and Gale

**Input.** Start the morning, and hold just the keys that the advice's words ask for. Answer the first line at once, and the others in order, as late as the table says. At 60 frames a second, 0.4 seconds is 24 frames.

**The right answer** is a win. README.md says that a player who obeys each line up to 0.4 seconds late wins each of the five mornings. The ticket at b51ec0d lists that under "Must hold".

**What it did.** In the built page, each of these ended "Caught by the sun", with nothing spilled.

| Morning | Late for | By | Other lines, late by | Drunk |
|-|-|-|-|-|
| Thin crust | "Raise your rear" | 0.4 s | 0 | 392 of 450 |
| Thin crust | "Raise your rear" | 0.3 s | 0 | 438 of 450 |
| Thin crust | "Raise your rear" and "Gust!" | 0.4 s | 0.1 s | 439 of 450 |
| Gale | "Raise your rear" and "The crust is giving way" | 0.4 s | 0 | 304 of 350 |

A player who's 0.4 seconds late for every line wins Thin crust with 535, so answering some lines sooner is what loses it. It takes uneven lateness. With each line's drawn evenly from 0 to 0.4 seconds, none of 3,000 games of each morning was lost. With each either 0 or 0.4, Thin crust was lost in 34 of 3,000. No mix that was tried lost the other three mornings, or caused a stumble.

### For the owner to decide

Each of these was seen in the built page. They're in order of harm.

1. **Hurrying to the burrow loses the first two mornings if the player is slow to turn back.** On Sea wind, hold → for 23 seconds, which is 5 at the burrow, and then obey each line 0.4 seconds late. It's lost with 266 of 300. So it is with 274, after 25 seconds and 0.2 seconds late. First fog is lost with 385 of 400, after 22 seconds and 0.4 seconds late. README.md says that a player who hurries and then obeys wins both, and doesn't say how soon. One who turned back within 3.5 seconds always won.
2. **"See how the season went" can show nothing.** Make a move on the last try, and pause. Open a second window, and dismiss its "The season is over". Resume in the first, lose, and press that button. It goes to the bare title, since the end counts as seen.
3. **P and M do nothing on a Russian keyboard layout,** where those keys type з and ь. Escape still pauses, but no key turns the sound off.
4. **"Give up season 42?" doesn't hear M, or a key that's first held while it's open.** After "Give it up", the sun waits though → is down, where README.md says that such a key starts the game at once. The key wasn't repeating.
5. **On a small laptop, the title's buttons cover part of the beetle in a hollow.** At 1366 by 650 they hide its legs and belly as the page opens. None of README.md's 84 sizes is over 530 both ways.

### What was tried

This review left "Play it again", full storage and double taps to the one below. The built page was played in Chromium, mostly a frame at a time.

- The same keys gave the same morning at ten frame rates, from 24 to 240 a second. On 42 season mornings, the page caught, drank, spilled and evaporated just what the rules do in a native build.
- A morning that came back from a frozen tab, or by Back, was stopped if its season had moved on. No key stuck after clicks on the canvas, a pad or a dialog's backdrop. Escape closed three stacked menus one at a time.
- Eleven odd texts of the saved bests, with huge numbers, repeated names and a cut end, were read or set aside as README.md says. Memory was level through 30 minutes of the title, without drawing.
- Light mode, forced colors, 667 by 280 and a 24-pixel font were looked at. With that font at 390 by 664, Pause is partly off the screen.

The rules were also run without the page.

- The advice was obeyed in about 140,000 games of the five mornings, with lateness that varied at random or by the kind of line.
- On 7,000 season mornings played 0.4 seconds late, no beetle that had drunk enough was caught outside. After random first moves, 12 of 15,000 on the five mornings were. Each of the ten that were read had kept its rear up for "Drink as you go!", which README.md allows.
- Leaving one crest with the rear up, and then waiting at the burrow, came nowhere near a second star.

## 2027-01-09, at 562ff58

No bug was found.

### For the owner to decide

Each of these was seen in the built page. They're in order of harm.

1. **A win that's struck off can wipe out a real best season.** This is README.md's open question, and it costs more than the example there shows.
   - In a fresh browser, win morning 1 of season 7 with 582. Begin season 42, win morning 1 with 736, play it again, and win with 548. The title says "number 42: 1 morning won, 736 drunk", and the 582 is gone for good. Had the 736 never been won, as the ticket puts it, the best would still be season 7's.
   - Or give up three times after accepting. The end says "You won 0 of 7 mornings in season 42", over a title that says that season 42 is the best, with 1 morning won.
   - It isn't called a bug, since the ticket also keeps README.md's rule that a best is never lowered.
2. **After a failed save, a window stops following the others, and may not save again.** With storage full, win morning 1 of season 42. Make room, and in a second window win morning 1 of season 7 with 582. The first window isn't stopped, and goes on to win four mornings. Its title shows a best of "4 mornings won, 2153 drunk", and after a reload that's season 7's 582. Each result says "This season isn’t saved on this device", but nothing says that the best isn't, or that making room won't help. The five mornings' bests stay unsaved in the same way. What the second window saved is never overwritten.
3. **A second window can end a season on its last try without asking.** Make a move on the last try, pause, and open the page again. It says "The season is over", and New season and then Begin replace the paused season with no question. README.md says both that such a morning is shown as given up, and that beginning another season asks first.
4. **On a phone held sideways, "Spend a try" appears partly where "Play it again" was.** At 844 by 390, two taps at (450, 266), half a second apart, give up the win. A quicker second tap is ignored.
5. **If accepting can't be saved, a reload brings back the old win and the spare try.** The player is told that the season isn't saved. It took a browser that refused every write, since the shorter save fits in storage that's merely full.

### What was tried

The built page was played in Chromium, by mouse, keys and emulated touch.

- Twelve seasons of random wins, replays, declines, reloads, restarts and quits matched a separate model of README.md's rules: the tries, the thirsts, the offer, the totals and the best season.
- Double clicks, double taps, a held Enter, Escape and a click outside a dialog spent no try and dismissed no season's end. The result and the question were used at 15 sizes, down to 320 by 568 either way up.
- Storage was filled before a season, during a morning and after a win, and was also blocked and cleared. Two windows, Back to an old result, eight damaged saves and seven odd season numbers were tried too.
- The water added up at every frame of ten mornings of random keys, with nothing spilled before a stumble.

The rules were also run without the page.

- The advice won the first two mornings of all 999 seasons at eight delays from 0 to 0.4 seconds, and the second with four other reserves. At 0.2 seconds late with no reserve, it lost 2 fifth mornings, 5 sixth and 54 seventh, which README.md allows.
- On 2,800 season mornings begun with random moves, the water added up, no crest gave too much, and the advice never sent the beetle left twice without a drink.
