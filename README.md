# Headstand in the Fog

This is a small game for a web browser, about a Namib beetle that drinks by standing on its head. You walk it along a crumbling ridge, and raise its rear until the fog beads on its back and rolls to its mouth. You win a morning by drinking enough and reaching the burrow before the sun clears the dune.

There are five mornings of a minute or so, and drinking more earns up to three stars on each. There are also 999 dry seasons, each of seven new mornings with water carried between them.

## Running it

The game is written in Stet, whose pages are experimental.

    stet run --watch    # serves the game, and prints the address to open
    stet prove          # proves the claims, in about a minute
    stet test           # needs Chromium, and takes up to half an hour

## Playing a morning

| To | Press |
|-|-|
| Walk | ← and →, or A and D |
| Raise or lower the rear | ↑ and ↓, or W and S |
| Pause | P or Escape |
| Turn the sound off or on | M |

The pads on the screen do the same for fingers or a mouse. Choose a morning and press Start. Walk right to a crest, which gets the most fog and wind, and raise the rear. Blown sand is a gust, and an arc over the beetle fills as it wobbles, so duck before it falls. Move on before the crust cracks under you. A line of advice says what to do next.

**Here is a first win to try.** Open the page, where First fog is already chosen. Hold → and ↑ together, press Enter, and keep holding both. After about 50 seconds the result says "Home before the sun", with one star and 731 units drunk:

> You had 13 seconds to spare, after 1 stumble. The next star takes 119 more units.

## What's proved, and what's only tested

The core of the rules is proved for every way of playing. No water is lost or invented, a drop rolls only when it overcomes its grip, a morning is won just when it should be, and a best is never lowered. Several lines of advice are proved not to show at the wrong time.

The rest is only tested, including the weather, the walking, and that the advice wins. So is the whole page: that it passes on the right keys, shows the rules' answers and never panics. Saving is only tested too, so no best, win or try is proved to outlast a reload or a second window.

Each section below marks its proved rules. The proofs are about site/src/rules, and cover a season's mornings as well as the five. They take each morning's length and water, and the five mornings' thirsts and star goals, from the game's own tables, which aren't proved to match the figures here.

## The rules in full

### Water

**Proved**

- Water is counted in whole units, and every unit caught is on the shell, drunk, spilled or evaporated.
- Merging drops keep their combined amount. The merged drop has the grip and the motion of one of its parts, and lies between them on the way to the mouth.
- No drop rolls unless its amount times the slope in degrees is more than its grip. The slope is within 30° of the beetle's tilt.
- A drop is drunk just when it reaches the mouth, and spilled just when it crosses the rim. What's drunk is never taken back.
- Only a drop that's sliding sideways can cross the rim, and none slides until the beetle has stumbled.

**Checked on every call:** a new bead lands within the rim.

**Only tested**

- Drops that touch always merge, and keep the right grip. Beads evaporate.
- Facing downhill steepens the shell, so smaller beads roll, and one that's heavy enough does reach the mouth.

### The beetle and the ridge

A morning has the same weather every time. Each crest, from the hollow before it to the hollow after it, has only so much water to give, and its sand pales from the top down as it dries. The fog over it clears as the last 40 units go, and doesn't come back that morning.

**Proved**

- A morning is won exactly when the beetle has drunk enough and is at its burrow before sunrise. It's lost at sunrise, and nothing changes once it's over.
- A steeper stance meets more of the same fog or wind. All the fog that it meets goes to make water, while the crest has any.
- Every unit caught is counted against the crest underfoot, even if it's spilled later, and no crest gives more than its water.
- A crust that breaks always fells the beetle. Nothing else fells one that's tilted by 15° or less.
- Every fall counts as one stumble, and sets every bead sliding sideways. The jolt itself changes no bead's amount, place or grip.

**Only tested:** the ridge's shape, the wear of its crusts, the weather, the walking, and that the wind makes the beetle wobble and fall.

### The five mornings and their stars

A morning's thirst is what the beetle has to drink to win it, which earns the first star.

| Morning | Units on each crest | Thirst |
|-|-|-|
| First fog | 700 | 400 |
| Sea wind | 550 | 300 |
| Thin crust | 500 | 450 |
| Wisps | 400 | 400 |
| Gale | 250 | 350 |

A player who hurries to the burrow may lose the last three mornings. One who never ducks may win the first two. A steady walk through Gale may earn two stars, and so may standing past the crusts of two or more crests.

**Proved**

- A second star takes at least 100 units caught away from the crest that gave the most.
- A beetle that plays on just one crest, and walks flat there and home, catches fewer than 100 on the others. So it earns one star at most, however thick the fog. It can catch more if it halts, turns back or stumbles on either walk, leaves the crest dazed or with its rear up, or waits at the burrow.
- A morning's best is never lowered. Only a win on that morning raises it, to what was drunk.

**Only tested**

- Three stars can be won on each morning, and hiding by the burrow loses.
- A flat walk does reach the burrow, and scripted players who stand or shuffle on one crest earn one star at most.

### The advice

The advice aims only for the first star, or in a season for the thirst. A crest is dry here if it has fewer than 20 units left. The advice first picks where to stand.

- It leads to the next whole crust on the right. If there's none, it settles for the sand just past a worn crust, or for a broken crest.
- It says to leave a crust once that will last only a second longer than a flat walk off it takes.
- It says to leave a dry crest, and sends nobody from another crest to one with fewer than 80 units. The burrow counts as part of the last crest.
- It says to get low for each walk to a crest, since a headstand is over three times as slow. A beetle that's low already isn't stopped for a gust on the way.
- A thirsty beetle that has passed all such places is told to walk left until it's up on the nearest, if there's time to drink for 3 seconds and be home with 4 to spare. It's led onto the top if the crust has 7 seconds left, and otherwise to the sand just past it. It's led away from a broken crest if there's time to go back to a whole one.
- A thirsty beetle at the burrow that isn't sent back is told to drink what it can. If the last crest is dry, it's told instead that the fog there is gone, and that the morning can be started over.
- The run for home is called nearly 2 seconds earlier for each worn crust on the way. If the beetle is still thirsty then, "Drink as you go!" takes the place of any warning of a gust or a crust.

It then picks a stance.

- A thirsty beetle is told to raise its rear, and to hold it when it's within 5° of the steepest stance that the wind allows.
- If the wind won't allow a full headstand, it's told to let go 25° short of that stance. That allows for a slow screen and 0.4 seconds to react, so a quicker player ends up lower. The line is skipped if a warning is about to end the rise anyway.
- A beetle that's steep enough to wobble is told to lower its rear a little.
- "Gust!" is kept for a wind that's well above the morning's breeze, or too strong to rise in. So a gust that's weakened by shelter may bring only "Too steep".

**Proved**

- "Hold it there" never shows while the beetle could be more than 5° steeper without wobbling.
- A beetle that isn't rising yet is told "Raise your rear" only if there's room: it could be over 25° steeper, or all the way up, without wobbling. "Let go now" shows only if there isn't.
- Those three lines, and the ones that say it has drunk enough, never show on a dry crest, or while the wind is too strong for its stance.
- "Drink what you can here" never shows on a dry crest. "The fog here is gone" shows only to a thirsty beetle at the burrow, when the last crest is dry.
- In a season, the line about stars never shows, and the one about starting over shows only if there's a spare try.
- It says to stay and fill the reserve only when the thirst is met and the reserve wouldn't be full. It says that the reserve is full only when it would be.

**Only tested**

- The advice picks its places and stances as above, and each line shows when it should.
- A player who does only what the words say wins all five mornings without a stumble, looking as seldom as every 0.4 seconds, even after a second spent trying any stance.
- So does one who obeys up to 0.4 seconds late. The tests try each constant lateness, sample varying ones, and try all 128 ways of answering seven kinds of line either at once or 0.4 seconds late, both in order and skipping a line that's overtaken.
- A player who's always the same 0.1 to 0.4 seconds late is never told to tilt twice running in a steady wind, and sees five lines at most in a morning that last under 0.3 seconds.
- A player who hurries to the burrow and then obeys, as seldom or as late as that, wins First fog and Sea wind, within the limit below.
- A beetle that's sent left, and keeps the steepest steady stance, is kept to it until it's up on a crest. Once it's been sent right again, it drinks before it's next sent left.
- A player who's 0.2 seconds late wins the first two mornings of all 999 seasons. Other reserves, and lateness up to 0.4 seconds, are sampled.

### A dry season

Seasons are numbered 1 to 999, and a number always gives the same seven mornings. The number is typed in digits, and spaces around it or zeros before it are ignored. Before each morning, the player is told its forecast and the next one's.

Each morning has its own ridge and weather, and is one of five kinds: calm, gusty, brittle, patchy and stormy. A season has them all, never the same one twice running, and no storm on its first two mornings. The crests share 2200 units on the first morning and 860 on the seventh, and the fog thins too.

A day uses 500 units, and the beetle keeps a reserve of up to 300, which starts empty. After a win, the reserve is the old one plus what was drunk, less 500, and anything over 300 overflows. The water gauge runs to the morning's thirst, and then to what fills the reserve.

A season has three spare tries. A try begins at a morning's first move. After that, losing, starting over, quitting to the title, or reloading or closing the page spends it. Before that they're free, and pausing always is. A season's end is shown over the title, at each visit until it's dismissed.

**Proved**

- A morning's thirst is 500 less the reserve that the last win left.
- A morning counts only in its turn, only once and only if it's won. It counts for just what was drunk, and not for the beads on the shell. Counting it costs no try, so the next morning has as many spare tries.
- Every unit drunk on the won mornings is used, overflowed or in the reserve, and the totals say so. Nothing overflows unless the reserve is full.
- A try that's begun and not won leaves the same morning and reserve, with one spare try fewer. If there were none, it ends the season.
- A season earns no stars, and changes none of the five mornings' bests.
- The best season is replaced just by one with more mornings won, or as many and more drunk on them. So it's never lowered, and the earlier keeps a tie.

**Checked on every call:** a morning has three to six crests, and lasts 60 to 80 seconds.

**Only tested**

- A scripted player wins all 6,993 mornings with an empty reserve, and in every season drinks at most two thirds as much on the seventh as on the first.
- The page begins and spends a try when it should, and updates the best season at each win.

### Playing a won morning again

A season's result offers "Play it again" until the player leaves it or reloads. It asks first, and declining, by its button or by Escape, goes back to the result. Enter on the result starts the next morning, and on the question it keeps the win. "Spend a try" never appears where "Play it again" was, so a second tap there can't accept.

Accepting takes effect at once, and the morning then waits for its first move like any that isn't won yet. The new win stands even if it's smaller. A best season that the old win set stays until it's beaten, even if it replaced another.

**Proved**

- A won morning can be played again exactly when it's one of mornings 1 to 6, there's a spare try, and the season hasn't moved on. Otherwise the season is left as it was.
- It costs exactly one spare try, and takes just that win out of the season. The morning begins with the same ridge, weather, reserve and thirst.

**Only tested:** the offer and the question work as above by keys and by touch, and leave the best season alone. The two buttons are apart in 108 sizes of window.

### Saving, and second windows

The browser keeps four things, each apart from the rest: the five mornings' bests, the season in progress, the best season, and whether the sound is on.

**A damaged save** doesn't stop the game.

- If some of the mornings' bests are damaged, the rest are still shown and kept. If the text isn't JSON, or has no best that can be read, the game starts with none, and the next save sets that text aside under "records.unread".
- A best season that can't be read is set aside under "best_season.unread" at the next win.
- A season that's damaged, or doesn't add up, is dropped. The title says so until the player has looked at a new one.

**Full storage** doesn't stop it either.

- A win that can't be saved says so on its result. While the season or the best season isn't saved, the season's dialogs say so, and so does a notice while the sun waits.
- Any other notice, such as that the sound's setting couldn't be saved, stays until it's dismissed. Notices lie over the figures by the close-up. On a phone's title, the choices replace the close-up and its figures, and a notice lies over those. During play, none covers a pad, a gauge, the advice or the close-up.
- Once there's room, the five mornings' bests are saved when one of those is next won or lost. The best season is saved at a season's next first move, win or loss.
- If another window has saved meanwhile, the better of the two bests is kept, for each morning and for the season. If that window saved a season, this one's goes on unsaved, and a reload brings back the other's.
- If accepting "Play it again" can't be saved, a reload brings back the win and the try.

**Opening a second window** costs nothing, though it shows a morning that's under way as given up until it's won.

- Making a move in the season there does spend the try, and beginning another season ends it. Either stops the first window's morning, and the player is told why. Either also ends that window's offer to play a morning again. If its question is open, that goes to the title with the same reason.
- In any window, beginning another season asks first if one may still be in play. A season whose last try is under way is shown as over, but the question says that its morning may still be open elsewhere. Declining leaves that morning playable, and winning it counts.
- A closed window looks the same as a paused one, so a reload on the last try brings that question too. A season that an older version of the game saved as over doesn't.
- A season's end that's dismissed in one window is dismissed in all.

**Proved**

- When two windows' bests are put together, each morning has the higher.
- A season counts as in play while it has a try to come, and from the first move of its last try until that try is won or ended.

**Only tested**

- Damaged saves, full storage and two windows are handled as above, and a saved best keeps its stars.
- The page ends a try just when it's lost, quit or started over, and asks before it replaces a season in play.

### The controls and the screen

However a morning is begun, it stands still until a walking or tilting control is first held, and the page says so. A key can be held ready before the game starts or resumes, and is then a first move at once. Leaving the window pauses. A second finger can tap Pause or Sound while one is on a pad.

**Only tested**

- Nothing else starts a morning, and the wait changes nothing in it.
- The page's figures match the rules' own through random keys and pauses. The menus work, and random clicks, keys and reloads don't break the page.
- Pause and Sound answer each tap once. First fog and a season's morning can be won by touch alone.
- Each screen fits five sizes of phone, down to 320 by 568 either way up.
- Nothing covers the beetle or its arc, in play or on the title, in 84 sizes of phone and 96 of larger windows up to 2560 by 1300. The title needs no scrolling in the larger ones.
- Some pixels of the beetle, the beads, the fog, a crust, a dry crest and the sun are right. The rest of the drawing was checked by eye.

### Limits

- The game has only been tried in Chromium, and on no real phone. The sounds run in the tests, but nobody has listened to them.
- The advice doesn't foresee fog, so a visit to a crest can pass without a drink.
- Hurrying to the burrow is only sure to win the first two mornings if the player turns back within 3 seconds.
- P and M go by the letter that's typed, so they do nothing on a Russian layout.
- The question about giving up a season hears neither M nor a key that's first held then.

## The code

Everything is in site/src.

- rules/ has the game, with no vars or views, and draw/ paints the two canvases from it.
- app.stet lays out the page, and play.stet runs its phases and clock.
- saved_records.stet and saved_season.stet keep things in the browser. They share saving.stet, which reads the device and retries a best after a failed save.
- menus.stet, results.stet, season_menus.stet and season_results.stet have the dialogs. Each is drawn in game_dialog.stet's frame, which passes on its keys.
- helpers/ and rules/helpers/ have what the tests share.

rules/dry_morning.stet draws the seasons, so a change there changes the seasons that people have shared.

The claims stand on the code that they're about, and rules/advice_claims.stet defines the terms of the advice's. The proof about one crest is in rules/one_crest.stet and rules/shelter.stet, which the page doesn't run, and allows for six crests at most, none higher than 105.

Some checks look like the code that they check, and have to stay apart from it. They are the claims' own figures, the spec functions, the `Model` in play.tests, and the player in rules/helpers/reader.tests.

The page uses Stet's look, icons, dialog, data table, notices, tooltips and shortcuts. The four movement keys don't go through shortcuts, which reports presses but not releases. Nor does Escape, which a tooltip would take first. The question about playing again is a dialog of its own, since the ready-made one wouldn't pass on M or a key that's held ready. The advice isn't a toast, since it has to last exactly as long as it's true. Nor is a failed save, since a toast floats over the game.
