# Headstand in the Fog

A small game about a Namib beetle that drinks by standing on its head. Walk it along a crumbling ridge, and raise its rear until the fog beads on its back and rolls to its mouth. Drink enough and reach the burrow before the sun clears the dune. There are five mornings of a minute or so, and drinking more earns up to three stars on each. There are also 999 dry seasons of seven new mornings, with water carried between them.

    stet run --watch    # serves it, and prints the address
    stet test           # the page tests need Chromium
    stet prove

It's written in Stet, whose pages are experimental. It has only been tried in Chromium.

## Playing

| To | Press |
|-|-|
| Walk | ← and →, or A and D |
| Raise or lower the rear | ↑ and ↓, or W and S |
| Pause | P or Escape. Leaving the window pauses too. |
| Turn the sound off or on | M |

However a morning is begun, it stands still until a walking or tilting control is first held, and the page says so. A key can be held ready before the game starts or resumes, and then starts it at once. The pads on the screen work with fingers or a mouse, and a second finger can tap Pause or Sound while one is held.

Crests get the most fog and wind, and their crusts crack under you. Gusts show as blown sand, and an arc over the beetle fills as it wobbles. Facing downhill steepens the shell, so smaller beads roll. A morning has the same weather every time.

Each crest, from the hollow before it to the hollow after it, has only so much water to give: 700 units on First fog, 550 on Sea wind, 500 on Thin crust, 400 on Wisps and 250 on Gale. Every unit caught there counts, even if it's spilled later. The crest's sand pales from the top down as it dries. The fog over it clears as the last 40 units go, and doesn't come back that morning.

The first star takes 400 units on First fog, 300 on Sea wind, 450 on Thin crust, 400 on Wisps and 350 on Gale. A player who hurries to the burrow may lose the last three mornings. One who never ducks may win the first two. A steady walk through Gale may earn two stars, and so may standing past the crusts of two or more crests.

On the five mornings the advice aims only for the first star, since the others are the player's own to find. It picks where to stand:

- It leads to the next whole crust on the right. If there's none, it settles for the sand just past a worn crust, or for a broken crest.
- It says to leave a crust once that will last only a second longer than a flat walk off it takes.
- It says to leave a crest that has fewer than 20 units left, and sends nobody from another crest to one with fewer than 80. The burrow counts as part of the last crest.
- It says to get low for each walk to a crest, since a headstand is over three times as slow. A beetle that's low already isn't stopped for a gust on the way.
- A thirsty beetle that has passed all such places is told to walk left until it's up on the nearest, if there's time to drink for 3 seconds and be home with 4 to spare. It's led onto the top if the crust has 7 seconds left, and otherwise to the sand just past it. It's led away from a broken crest if there's time to go back to a whole one.
- A thirsty beetle at the burrow that isn't sent back is told to drink what it can. If the last crest has fewer than 20 units left, it's told instead that the fog there is gone, and that the morning can be started over, unless that would end a season.
- It doesn't foresee fog, so a visit can pass without a drink.
- The run for home is called nearly 2 seconds earlier for each worn crust on the way. If the beetle is still thirsty then, "Drink as you go!" takes the place of any warning of a gust or a crust.

Once it's there, a thirsty beetle is told to raise its rear, and to hold it when it's within 5° of the steepest stance that the wind allows. If the wind won't allow a full headstand, it's told to let go 25° short of that stance, which is how far the rear goes while a slow screen shows the line and a player takes 0.4 seconds to react. A quicker player ends up lower. That line is skipped if a warning is about to end the rise anyway. A beetle that's steep enough to wobble is told to lower its rear a little. "Gust!" is kept for a wind that's well above the morning's breeze, so a gust that's weakened by shelter may bring only that line.

## A dry season

A season is seven new mornings, with water carried between them. Seasons are numbered 1 to 999, and a number always gives the same mornings. Each has its own ridge of three to six crests and its own weather, lasts 60 to 80 seconds, and plays by the rules above. They vary in kind and grow leaner. Each can be won with an empty reserve, and the advice is enough for the first two. Before each, the player is told its forecast and the next one's.

There are five kinds: calm, gusty, brittle, patchy and stormy. A season has them all, never the same one twice running, and no storm on its first two mornings. The crests share 2200 units on the first morning and 860 on the seventh, and the fog thins too. A season's number is typed in digits, and spaces around it or zeros before it are ignored.

A day uses 500 units. The beetle keeps a reserve of up to 300, which starts empty, and a morning's thirst is 500 less the reserve. After a win, the reserve is the old one plus what was drunk, less 500, and anything over 300 overflows. Beads left on the shell don't count. The water gauge runs to the thirst, and then to what fills the reserve. The advice aims for the thirst, speaks of the reserve and never of stars, and never suggests a try that the player hasn't got.

A season has three spare tries. After a morning's first move, losing it, starting over, quitting to the title, or reloading or closing the page spends one, and the morning is played again with the reserve that it began with. With none left, any of these ends the season. Before the first move they're free, and pausing always is. A key that's held ready is a first move. A season's end is shown over the title, at each visit until it's dismissed.

The result of a win on mornings 1 to 6 offers "Play it again" if there's a spare try. It asks first, and declining, by its button or by Escape, goes back to the result. Accepting spends one spare try at once and strikes the win off. The same morning then waits for its first move, with the same ridge, weather and thirst, like any that isn't won yet. The new win stands even if it's smaller. The offer ends when the player leaves the result or reloads. Enter on the result starts the next morning, and on the question it keeps the win. "Spend a try" never appears where "Play it again" was, so a second tap there can't accept.

Opening the page in another window costs nothing, though that window shows a morning that's under way as given up until it's won. Making a move in the season there does spend the try, or beginning another ends it. The first window's morning is then stopped, and the player is told why. Either also ends the first window's offer to play a morning again. If its question is open, that goes to the title with the same reason.

Beginning another season asks first if one may still be in play. That includes one whose last try was begun, and hasn't been won, lost, quit or started over. It's shown as over, but the question says that its morning may still be open elsewhere. Declining leaves that morning playable, and winning it counts. A closed window looks the same as a paused one, so a reload on the last try brings this question too. A season that an older version of the game saved as over doesn't.

A season earns no stars, and never changes the five mornings' bests. The best season is the one with the most mornings won, and then the most drunk on them. The earlier keeps a tie. It's updated at each win. A best season that a struck-off win set stays until it's beaten, even if it replaced another.

## What's saved

The browser keeps each morning's best, and whether the sound is on. If some of the bests are damaged, the rest are still shown and kept. If the saved text isn't JSON, or has no best that can be read, the game starts with none, and the next save sets that text aside under "records.unread".

It also keeps the season in progress and the best season, each apart from the rest. A season whose save is damaged, or doesn't add up, is dropped, and the title says so until the player has looked at a new one. A best season that can't be read is set aside under "best_season.unread" at the next win. With storage full, a season can still be played through. The player is told that it isn't saved in its dialogs, and over the figures by the close-up while the sun waits. Whenever the best season isn't saved, those places say that too.

Once there's room again, the next win saves that kind of best: a season's win saves the best season, and a win on one of the five mornings saves theirs. If another window has saved meanwhile, the better of the two is kept for each morning and for the season. If that window saved a season, this one's goes on unsaved, and doesn't replace it. A reload then brings back the other window's season.

If a win can't be saved, its result says so. Any other notice, such as that the sound's setting couldn't be saved, lies over the figures by the close-up until it's dismissed. During play, none covers a pad, a gauge, the advice or the close-up. On a phone's title, the choices take the place of the close-up and its figures, and a notice lies over those.

## Limits

- Hurrying to the burrow is only sure to win the first two mornings if the player turns back within 3 seconds.
- P and M go by the letter that's typed, so they do nothing on a Russian layout.
- The question about giving up a season hears neither M nor a key that's first held then.
- A season's end that's dismissed in one window is dismissed in all.
- If accepting "Play it again" can't be saved, a reload brings back the win and the try.

## The rules

### Proved

The proofs are about the code in site/src/rules, and hold on a season's mornings as well as the five. They all share these gaps:

- The page is only tested: that it passes on the right keys, shows the rules' answers and never panics.
- Saving is only tested. What's said below of bests, wins and tries isn't proved to outlast a reload or a second window.
- A morning's length, its crests' water, and the five mornings' thirsts and star goals come from the game's own tables. It isn't proved that those match the figures above.

**Water**

- Water is counted in whole units, and every unit caught is on the shell, drunk, spilled or evaporated.
- Merging drops keep their combined amount. The merged drop has the grip and the motion of one of its parts, and lies between them on the way to the mouth.
- No drop rolls unless its amount times the slope in degrees is more than its grip. The slope is within 30° of the beetle's tilt. How much the ground adds to it is only tested.
- A drop is drunk just when it reaches the mouth, and spilled just when it crosses the rim. What's drunk is never taken back.
- Only a drop that's sliding sideways can cross the rim, and none slides until the beetle has stumbled.

**The beetle and the ridge**

- Every fall counts as one stumble, and sets every bead sliding sideways. The jolt itself changes no bead's amount, place or grip.
- A crust that breaks always fells the beetle. Nothing else fells one that's tilted by 15° or less.
- A steeper stance meets more of the same fog or wind. All the fog that it meets goes to make water, while the crest has any. That the wind makes it wobble and fall is only tested.
- A morning is won exactly when the beetle has drunk enough and is at its burrow before sunrise. It's lost at sunrise, and nothing changes once it's over.
- Every unit caught is counted against the crest underfoot, and no crest gives more than its water.

**Stars and bests**

- A second star takes at least 100 units caught away from the crest that gave the most.
- A beetle that plays on just one crest, and walks flat there and home, catches fewer than 100 on the others. So it earns one star at most, however thick the fog. It can catch more if it halts, turns back or stumbles on either walk, leaves the crest dazed or with its rear up, or waits at the burrow. That a flat walk does reach the burrow is only tested.
- A morning's best is never lowered. Only a win on that morning raises it, to what was drunk. When two windows' bests are put together, each morning has the higher.
- A season earns no stars, and changes none of the five mornings' bests.

**Seasons**

- Every unit drunk on a season's won mornings is used, overflowed or in the reserve, and the totals say so. Nothing overflows unless the reserve is full.
- A morning's thirst is 500 less the reserve that the last win left.
- A morning counts only in its turn, only once and only if it's won, for just what was drunk. Counting it costs no try.
- A try that's begun and not won leaves the same morning and reserve, with one spare try fewer. If there were none, it ends the season. That a try begins at the first move is only tested.
- A season counts as in play while it has a try to come, and from the first move of its last try until that try is won or ended. That the page ends a try just when it's lost, quit or started over, and asks before it replaces a season in play, is only tested.
- A won morning can be played again exactly when it's one of mornings 1 to 6, there's a spare try, and the season hasn't moved on. Otherwise the season is left as it was.
- Playing it again costs exactly one spare try, and takes just that win out of the season. The morning begins with the same ridge, weather, reserve and thirst. That it's offered only on the win's result, and done only when the player accepts, is only tested.
- The best season is replaced just by one with more mornings won, or as many and more drunk, so it's never lowered. A win that's later struck off can be what replaced it. That it's updated at each win, and left alone when one is struck off, is only tested.

**The advice**

These say when a line can't show. That each shows when it should, and all the other advice, are only tested. A crest is dry here if it has fewer than 20 units left.

- "Hold it there" never shows while the beetle could be more than 5° steeper without wobbling.
- A beetle that isn't rising yet is told "Raise your rear" only if there's room: it could be over 25° steeper, or all the way up, without wobbling. "Let go now" shows only if there isn't.
- Those three lines, and the ones that say it has drunk enough, never show on a dry crest, or while the wind is too strong for its stance.
- "Drink what you can here" never shows on a dry crest. "The fog here is gone" shows only to a thirsty beetle at the burrow, when the last crest is dry.
- In a season, the line about stars never shows, and the one about starting over shows only if there's a spare try.
- It says to stay and fill the reserve only when the thirst is met and the reserve wouldn't be full. It says that the reserve is full only when it would be.

### Checked on every call

A new bead lands within the rim, and a season's morning has three to six crests and lasts 60 to 80 seconds.

### Only tested

- Which drops touch, that those always merge, which of two grips is kept, that a drop that's heavy enough does roll to the mouth, and that beads evaporate.
- The ridge's shape, the wear of its crusts, the weather and the walking.
- That a player who presses only the keys that the advice's words ask for wins each of the five mornings without a stumble, looking at it as seldom as every 0.4 seconds. The player may first spend a second trying any stance.
- That a player who obeys each line up to 0.4 seconds late wins in the same way. These mixes of lateness are tested on each of the five mornings:
  - The same lateness for every line, at each sixtieth of a second. From 0.1 seconds, this player is never told to tilt twice running in a steady wind, and sees five lines at most in a morning that last under 0.3 seconds.
  - All 128 ways of answering seven kinds of line either at once or 0.4 seconds late. The kinds are "Raise your rear", "Gust!", the lines that send the beetle on from a failing crust or a dry crest, "walk right to the top of a crest", "Let go now" with "Hold it there", "Too steep", and the rest. Each way is played with the lines answered in order, and again with a line skipped if the next is due first.
  - Samples of a lateness that's drawn for each line, and of one that's drawn for each kind, with lapses.
- That three stars can be won on each morning, that scripted players who stand or shuffle on one crest earn one star at most, and that hiding by the burrow loses.
- That a player who hurries to the burrow, and within 3 seconds starts doing what the advice says, wins First fog and Sea wind. It may look at the advice as seldom as every 0.4 seconds, or be that late for some kinds of line.
- That a beetle that's sent left is kept to it until it's up on a crest, and that once it's been sent right again, it drinks before it's next sent left. The player in these tests keeps the steepest steady stance.
- That a scripted player wins all 6,993 mornings of the seasons with an empty reserve, and in every season drinks at most two thirds as much on the seventh as on the first. It averages about 1620 on the first and 670 on the seventh, and its least is 521.
- That a player who obeys each line 0.2 seconds late wins the first two mornings of all 999 seasons. Other reserves, and lateness up to 0.4 seconds, are sampled.
- Choosing a season, its forecasts, its results and its end, each way of spending a try, playing a won morning again by keys and by touch, a damaged or unsaved season, two windows that play the same one, and the question before another is begun.
- That a saved best keeps its stars, and is still read beside damaged ones, and that damaged records or full storage don't stop the game. That a failed save is reported, and where, and that the bests are saved later beside another window's.
- That a morning waits for the first move, that nothing else starts it, and that the wait changes nothing in it.
- The controls, the menus, and the figures that the page shows, which match the rules' own through random keys and pauses. That random clicks, keys and reloads don't break the page.
- That Pause and Sound answer each tap once, with or without a finger on a pad. That "Spend a try" is clear of "Play it again" in 108 sizes of window. That First fog and a season's morning can be won by touch alone, and that each screen fits five sizes of phone, down to 320 by 568 either way up. That nothing covers the beetle or its arc in 84 sizes of phone and 96 of larger windows, up to 2560 by 1300, in play or on the title, and that the title needs no scrolling in the larger ones. These are sizes in Chromium, and no real phone has been tried.
- Some pixels of the beetle, the beads, the fog, a crust, a dry crest and the sun. The rest of the drawing was checked by eye. The sounds run in the tests, but nobody has listened to them.

## The code

site/src/rules has the game, with no vars or views. Its one_crest.stet and shelter.stet are the proof about one crest, and the page runs neither. That proof allows for six crests at most, none higher than 105. Its dry_morning.stet draws the seasons, so a change there changes the seasons that people have shared. site/src/draw paints the two canvases from it. The files beside app.stet have the state and the views.

The page uses Stet's look, icons, dialog, data table, notices, tooltips and shortcuts. The four movement keys don't go through shortcuts, which reports presses but not releases. Nor does Escape, which a tooltip would take first. The question about playing again is a dialog of its own, since the ready-made one wouldn't pass on M or a key that's held ready. The advice isn't a toast, since it has to last exactly as long as it's true. Nor is a failed save, since a toast floats over the game.
