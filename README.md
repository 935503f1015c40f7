# Headstand in the Fog

A small game about a Namib beetle that drinks by standing on its head. Walk it along a crumbling ridge, and raise its rear until the fog beads on its back and rolls to its mouth. Drink enough and reach the burrow before the sun clears the dune. There are five mornings of a minute or so, and drinking more earns up to three stars on each. There are also 999 dry seasons of seven new mornings, with water carried between them.

    stet run --watch    # serves it, and prints the address
    stet test           # the page tests need Chromium
    stet prove

It's written in Stet, whose pages are experimental. It has only been tried in Chromium.

## An open question

Should a win that's given up by "Play it again" still count toward the best season? The ticket for that button strikes the old win off in everything that's shown and saved. But the best season is updated at each win, and no best may ever be lost or lowered. That rule is kept, so a best that the old win set stays until it's beaten. In a fresh browser, winning with 650 and then again with 520 leaves the season with 520, and the best season with 650.

## Playing

| To | Press |
|-|-|
| Walk | ← and →, or A and D |
| Raise or lower the rear | ↑ and ↓, or W and S |
| Pause | P or Escape. Leaving the window pauses too. |
| Turn the sound off or on | M |

However a morning is begun, it stands still until a walking or tilting control is first held, and the page says so. A key can be held ready before the game starts or resumes, and then starts it at once. The pads on the screen work with fingers or a mouse, and a second finger can tap Pause or Sound while one is held.

Crests get the most fog and wind, and their crusts crack under you. Gusts show as blown sand, and an arc over the beetle fills as it wobbles. Facing downhill steepens the shell, so smaller beads roll. A morning has the same weather every time.

Each crest, from the hollow before it to the hollow after it, has only so much water to give: 700 units on First fog, 550 on Sea wind, 500 on Thin crust, 400 on Wisps and 250 on Gale. Every unit caught there counts, even if it's spilled later. The crest's sand pales from the top down as it dries. The fog over it clears as the last 40 units go, and doesn't come back that morning.

The first star takes 400 units on First fog, 300 on Sea wind, 450 on Thin crust, 400 on Wisps and 350 on Gale. A player who hurries to the burrow may lose the last three mornings. One who never ducks may win the first two. A steady walk through Gale may earn two stars, and so may standing past the crusts of two or more crests.

On the five mornings the advice aims only for the first star, since the others are the player's own to find. It picks where to stand:

- It leads to the next whole crust on the right. If there's none, it settles for the sand just past a worn crust, or for a broken crest.
- It says to leave a crest that has fewer than 20 units left, and sends nobody from another crest to one with fewer than 80. The burrow counts as part of the last crest.
- It says to get low for each walk to a crest, since a headstand is over three times as slow. A beetle that's low already isn't stopped for a gust on the way.
- A thirsty beetle that has passed all such places is told to walk left until it's up on the nearest, if there's time to drink for 3 seconds and be home with 4 to spare. It's led onto the top if the crust has 7 seconds left, and otherwise to the sand just past it. It's led away from a broken crest if there's time to go back to a whole one.
- A thirsty beetle at the burrow that isn't sent back is told to drink what it can. If the last crest has fewer than 20 units left, it's told instead that the fog there is gone, and that the morning can be started over, unless that would end a season.
- It doesn't foresee fog, so a visit can pass without a drink.
- The run for home is called nearly 2 seconds earlier for each worn crust on the way. If the beetle is still thirsty then, "Drink as you go!" takes the place of any warning of a gust or a crust.

Once it's there, a thirsty beetle is told to raise its rear, and to hold it when it's within 5° of the steepest stance that the wind allows. If the wind won't allow a full headstand, it's told to let go 25° short of that stance, which is how far the rear goes while a slow screen shows the line and a player takes 0.4 seconds to react. A quicker player ends up lower. That line is skipped if a warning is about to end the rise anyway. A beetle that's steep enough to wobble is told to lower its rear a little.

## A dry season

A season is seven new mornings, with water carried between them. Seasons are numbered 1 to 999, and a number always gives the same mornings. Each has its own ridge of three to six crests and its own weather, lasts 60 to 80 seconds, and plays by the rules above. They vary in kind and grow leaner. Each can be won with an empty reserve, and the advice is enough for the first two. Before each, the player is told its forecast and the next one's.

There are five kinds: calm, gusty, brittle, patchy and stormy. A season has them all, never the same one twice running, and no storm on its first two mornings. The crests share 2200 units on the first morning and 860 on the seventh, and the fog thins too. A season's number is typed in digits, and spaces around it or zeros before it are ignored.

A day uses 500 units. The beetle keeps a reserve of up to 300, which starts empty, and a morning's thirst is 500 less the reserve. After a win, the reserve is the old one plus what was drunk, less 500, and anything over 300 overflows. Beads left on the shell don't count. The water gauge runs to the thirst, and then to what fills the reserve. The advice aims for the thirst, speaks of the reserve and never of stars, and never suggests a try that the player hasn't got.

A season has three spare tries. After a morning's first move, losing it, starting over, quitting to the title, or reloading or closing the page spends one, and the morning is played again with the reserve that it began with. With none left, any of these ends the season. Before the first move they're free, and pausing always is. A key that's held ready is a first move. A season's end is shown over the title, at each visit until it's dismissed.

The result of a win on mornings 1 to 6 offers "Play it again" if there's a spare try. It asks first, and declining, by its button or by Escape, goes back to the result. Accepting spends one spare try at once and strikes the win off. The same morning then waits for its first move, with the same ridge, weather and thirst, like any that isn't won yet. The new win stands even if it's smaller. The offer ends when the player leaves the result or reloads. Enter on the result starts the next morning, and on the question it keeps the win.

Opening the page in another window costs nothing, though that window shows a morning that's under way as given up until it's won. Making a move in the season there does spend the try, or beginning another ends it. The first window's morning is then stopped, and the player is told why. Either also ends the first window's offer to play a morning again. If its question is open, that goes to the title with the same reason.

A season earns no stars, and never changes the five mornings' bests. The best season is the one with the most mornings won, and then the most drunk on them. The earlier keeps a tie. It's updated at each win, and isn't lowered when a win is struck off.

## What's saved

The browser keeps each morning's best, and whether the sound is on. If some of the bests are damaged, the rest are still shown and kept. If the saved text isn't JSON, or has no best that can be read, the game starts with none, and the next save sets that text aside under "records.unread".

It also keeps the season in progress and the best season, each apart from the rest. Beginning another season asks first. A season whose save is damaged, or doesn't add up, is dropped, and the title says so until the player has looked at a new one. A best season that can't be read is set aside under "best_season.unread" at the next win. With storage full, a season can still be played through. The player is told that it isn't saved in its dialogs, and over the figures by the close-up while the sun waits.

If a win can't be saved, its result says so. Any other notice, such as that the sound's setting couldn't be saved, lies over the figures by the close-up until it's dismissed. During play, none covers a pad, a gauge, the advice or the close-up. On a phone's title, the choices take the place of the close-up and its figures, and a notice lies over those.

## The rules

These are proved, of the code in site/src/rules. They cover a season's mornings too, wherever they aren't about stars or a morning's best. That it never panics, and that the page passes it the right keys and shows its answers, are only tested.

- Water is counted in whole units, and every unit caught is on the shell, drunk, spilled or evaporated.
- Merging drops keep their combined amount. The merged drop has the grip and the motion of one of its parts, and lies between them on the way to the mouth.
- No drop rolls unless its amount times the slope in degrees is more than its grip. The slope is within 30° of the beetle's tilt, and the ground's share of it is only tested.
- What's drunk in a tick is just the drops that reach the mouth, and what's spilled is just those that cross the rim. Nothing else drinks or spills, and what's drunk is never taken back.
- Nothing goes over the rim unless a drop was sliding sideways, and none slides until the beetle has stumbled.
- Every fall sets every bead sliding sideways, and is counted as one stumble. A shake leaves each bead's amount, place and grip alone.
- A crust that breaks always fells the beetle. Nothing else fells one that's tilted by 15° or less.
- A steeper stance meets more of the same fog or wind. In every tick, all the fog that it meets goes to make water, while the crest has any. That the wind makes it wobble and fall is only tested.
- A morning is won exactly when the beetle has drunk enough and is at its burrow before sunrise. It's lost at sunrise, and the game doesn't change once it's over.
- Every unit caught is counted against the crest underfoot, and no crest gives more than its water. So a second star takes at least 100 units from outside the crest that gave the most.
- A beetle that walks flat to a crest, plays there in any way at all, and walks flat to the burrow catches fewer than 100 on the others, however thick the fog, and so earns one star at most. The proof leaves out a beetle that halts, turns back or stumbles on either walk, that leaves the crest dazed or with its rear up, or that waits at the burrow. Those can catch more. That such a walk does reach the burrow is only tested.
- "Hold it there" never shows while the beetle could be more than 5° steeper without wobbling. "Hold it there", "Raise your rear", "Let go now" and the lines that say it has drunk enough never show while the wind is too strong for its stance, or its crest has fewer than 20 units left. A beetle that isn't rising yet is told to raise its rear only if it could be over 25° steeper, or all the way up, without wobbling. "Let go now" shows only if it couldn't. "Drink what you can here" never shows on a crest with fewer than 20 units left, and "The fog here is gone" shows only to a thirsty beetle at the burrow of such a crest. That they show when they should, and all the other advice, are only tested.
- A morning's best is never lowered, and only a win on that morning raises it, to what was drunk. A season's game changes none, and earns no stars. Keeping the bests in the browser is only tested.
- Every unit drunk on a season's won mornings is used, overflowed or in the reserve, and the totals say so. A morning's thirst is 500 less its reserve, which is what the last win left. Nothing overflows unless the reserve is full.
- A season counts a morning only in its turn and once, when its game is won, and for just what was drunk. A win costs no try. A try that's begun and not won leaves the same morning and reserve with one spare try fewer, or ends the season if there were none. That the page begins a try at the first move is only tested.
- A win can be struck off exactly when it's on mornings 1 to 6, there's a spare try, and the season is still as that win left it. That takes away just that win, costs exactly one spare try, and leads to the same morning with the reserve that it began with. It then starts with the same ridge, weather and thirst. A refusal changes nothing. That the page offers it only on that result, and does it only when the player accepts, is only tested.
- The best season is replaced just by one with more mornings won, or as many and more drunk, so it's never lost or lowered. That it's updated at each win, left alone when one is struck off, and kept in the browser, is only tested.
- In a season, the advice never gives its line about stars, nor its line about starting over when there's no spare try. It says to stay and fill the reserve only between the thirst and a full reserve, and that the reserve is full only when it would be. That no other line speaks of stars or tries is only tested.

It's checked on every call that a new bead lands within the rim, and that a season's morning has three to six crests and lasts 60 to 80 seconds.

These are only tested:

- Which drops touch, that those always merge, which of two grips is kept, that a drop that's heavy enough does roll to the mouth, and that beads evaporate.
- The ridge's shape, the wear of its crusts, the weather and the walking.
- That a player who presses only the keys that the advice's words ask for wins each of the five mornings without a stumble, looking at it as seldom as every 0.4 seconds. The player may first spend a second trying any stance.
- That a player who obeys each line up to 0.4 seconds late wins in the same way. One who's always late by the same time, from 0.1 to 0.4 seconds, is never told to tilt twice running in a steady wind, and sees five lines at most in a morning that last under 0.3 seconds.
- That three stars can be won on each morning, that scripted players who stand or shuffle on one crest earn one star at most, and that hiding by the burrow loses.
- That a player who hurries to the burrow and then does what the advice says wins First fog and Sea wind, looking at it as seldom as every 0.4 seconds.
- That a beetle that's sent left is kept to it until it's up on a crest, and that once it's been sent right again, it drinks before it's next sent left. The player in these tests keeps the steepest steady stance.
- That a scripted player wins all 6,993 mornings of the seasons with an empty reserve, and in every season drinks at most two thirds as much on the seventh as on the first. It averages about 1620 on the first and 670 on the seventh, and its least is 521.
- That a player who obeys each line 0.2 seconds late wins the first two mornings of all 999 seasons. Other reserves, and lateness up to 0.4 seconds, are sampled.
- Choosing a season, its forecasts, its results and its end, each way of spending a try, playing a won morning again by keys and by touch, a damaged or unsaved season, and two windows that play the same one.
- That a saved best keeps its stars, and is still read beside damaged ones, and that damaged records or full storage don't stop the game. That a failed save is reported, and where.
- That a morning waits for the first move, that nothing else starts it, and that the wait changes nothing in it.
- The controls, the menus, and the figures that the page shows, which match the rules' own through random keys and pauses. That random clicks, keys and reloads don't break the page.
- That Pause and Sound answer each tap once, with or without a finger on a pad. That First fog and a season's morning can be won by touch alone, and that each screen fits five sizes of phone, down to 320 by 568 either way up. That nothing covers the beetle or its arc in 84 sizes of window, in play or on the title. These are sizes in Chromium, and no real phone has been tried.
- Some pixels of the beetle, the beads, the fog, a crust, a dry crest and the sun. The rest of the drawing was checked by eye. The sounds run in the tests, but nobody has listened to them.

## The code

site/src/rules has the game, with no vars or views. Its one_crest.stet and shelter.stet are the proof about one crest, and the page runs neither. That proof allows for six crests at most, none higher than 105. Its dry_morning.stet draws the seasons, so a change there changes the seasons that people have shared. site/src/draw paints the two canvases from it. The files beside app.stet have the state and the views.

The page uses Stet's look, icons, dialog, data table, notices, tooltips and shortcuts. The four movement keys don't go through shortcuts, which reports presses but not releases. Nor does Escape, which a tooltip would take first. The question about playing again is a dialog of its own, since the ready-made one wouldn't pass on M or a key that's held ready. The advice isn't a toast, since it has to last exactly as long as it's true. Nor is a failed save, since a toast floats over the game.
