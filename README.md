# Headstand in the Fog

A small game about a Namib beetle that drinks by standing on its head. Walk it along a crumbling ridge, and raise its rear until the fog beads on its back and rolls to its mouth. Drink enough and reach the burrow before the sun clears the dune. There are five mornings of a minute or so, and drinking more earns up to three stars on each.

    stet run --watch    # serves it, and prints the address
    stet test           # the page tests need Chromium
    stet prove

It's written in Stet, whose pages are experimental. It has only been tried in Chromium.

## Playing

| To | Press |
|-|-|
| Walk | ← and →, or A and D |
| Raise or lower the rear | ↑ and ↓, or W and S |
| Pause | P or Escape. Leaving the window pauses too. |
| Turn the sound off or on | M |

The pads on the screen work with fingers or a mouse. Crests get the most fog and wind, and their crusts crack under you. Gusts show as blown sand, and an arc over the beetle fills as it wobbles. Facing downhill steepens the shell, so smaller beads roll. A morning has the same weather every time.

Each crest, from the hollow before it to the hollow after it, has only so much water to give: 700 units on First fog, 550 on Sea wind, 500 on Thin crust, 400 on Wisps and 250 on Gale. Every unit caught there counts, even if it's spilled later. The crest's sand pales from the top down as it dries. The fog over it clears as the last 40 units go, and doesn't come back that morning.

The advice picks where to stand:

- It leads to the next whole crust on the right. If there's none, it settles for the sand just past a worn crust, or for a broken crest.
- It says to leave a crest that has fewer than 20 units left, and sends nobody to one with fewer than 80.
- A thirsty beetle that has passed all such places is told to walk left until it's up on the nearest, if there's time to drink for 3 seconds and be home with 4 to spare. It's led onto the top if the crust has 7 seconds left, and otherwise to the sand just past it. It's led away from a broken crest if there's time to go back to a whole one.
- It doesn't foresee fog, so a visit can pass without a drink. Going back from the burrow is enough to save the first two mornings, but not the last three.
- The run for home is called nearly 2 seconds earlier for each worn crust on the way.

Once it's there, a thirsty beetle is told to raise its rear until it's within 5° of the steepest stance that the wind allows, and then to hold it. One that's steep enough to wobble is told to lower it a little.

## The rules

These are proved, of the code in site/src/rules. The proofs cover the calls that return, so that nothing panics is only tested.

- Water is counted in whole units, and every unit caught is on the shell, drunk, spilled or evaporated.
- Merging drops keep their combined amount. The merged drop has the grip and the motion of one of its parts, and lies between them on the way to the mouth.
- No drop rolls unless its amount times the slope in degrees is more than its grip. A drop that's moved by a tick rolls exactly when that's so. The slope is within 30° of the beetle's tilt, and the ground's share of it is only tested.
- What's drunk in a tick is just the drops that reach the mouth, and what's spilled is just those that cross the rim. Nothing else drinks or spills, and what's drunk is never taken back.
- Nothing goes over the rim unless a drop was sliding sideways, and none slides until the beetle has stumbled.
- Every fall sets every bead sliding sideways, and is counted as one stumble. A shake leaves each bead's amount, place and grip alone.
- A crust that breaks always fells the beetle. Nothing else fells one that's tilted by 15° or less.
- A steeper stance meets more of the same fog or wind. All the fog that it meets goes to make water, while the crest has any. That more wind builds up more wobble is only tested.
- A morning is won exactly when the beetle has drunk enough and is at its burrow before sunrise. It's lost at sunrise, and the game doesn't change once it's over.
- Every unit caught is counted against the crest underfoot, and no crest gives more than its water. So a beetle earns one star at most if it catches fewer than 100 units off one crest.
- A beetle that walks flat to a crest, plays there in any way at all, and walks flat to the burrow does catch fewer than 100 on the others, however thick the fog. This stops short of a beetle that halts, turns back or stumbles on either walk, that leaves the crest dazed or with its rear up, or that waits at the burrow. That such a walk does reach the burrow is only tested.
- "Hold it there" never shows while the beetle could be more than 5° steeper without wobbling. It isn't told to hold, to rise or to stay for more stars while the wind is too strong for its stance, or its crest has fewer than 20 units left. That each of those shows when it should is only tested.
- Adding a game to the records never lowers one, and only a win sets one. Keeping them in the browser is only tested.

It's checked on every call that a new bead lands within the rim.

These are only tested:

- Which drops touch, that those always merge, which of two grips is kept, and that a rolling drop reaches the mouth.
- The ridge's shape, the wear of its crusts, the weather and the walking.
- That a player who presses only the keys that the advice's words ask for wins every morning without a stumble, looking at it as seldom as every 0.4 seconds. The advice only aims for the first star.
- That three stars can be won on each morning, that scripted players who stand or shuffle on one crest earn one star at most, and that hiding by the burrow loses.
- That a player who hurries to the burrow and then does what the advice says wins First fog and Sea wind, looking at it just as seldom.
- That a beetle that's sent left is kept to it until it's up on a crest, and that once it's been sent right again, it drinks before it's next sent left. The player in these tests keeps the steepest steady stance.
- That a saved best keeps its stars, and that damaged records or full storage don't stop the game.
- The controls, the menus, and the figures that the page shows, which match the rules' own through random keys and pauses. That random clicks, keys and reloads don't break the page.
- That First fog can be won by touch alone, and that each screen fits five sizes of phone, down to 320 by 568 either way up. These are sizes in Chromium, and no real phone has been tried.
- Some pixels of the beetle, the beads, the fog, a crust, a dry crest and the sun. The rest of the drawing was checked by eye. The sounds run in the tests, but nobody has listened to them.

## The code

site/src/rules has the game, with no vars or views. Its one_crest.stet and shelter.stet are the proof about one crest, and the page runs neither. That proof allows for six crests at most, none higher than 105. site/src/draw paints the two canvases from it. The files beside app.stet have the state and the views.

The page uses Stet's look, icons, dialog, tooltips and shortcuts. The four movement keys don't go through shortcuts, which reports presses but not releases. The advice isn't a toast, since it has to last exactly as long as it's true.
