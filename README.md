# The Alleys at Dusk

Spot the one alley that moves between blinks of a town map, and learn whether you notice changes
better when they alter your way home.

An evening is six rounds. In each, you trace a way home through a walled town, by dragging, tapping
or with the arrow keys. Then the map blinks between day and dusk, with a blank in between, and you
have a minute and three guesses to click the passage that opened, closed or shifted. (On a keyboard,
aim with the arrows and press Enter. Escape pauses.) Each town comes twice, turned and retiled: once
with a change that alters the shortest way home, and once with a matched change that doesn't. The
last screen compares your times, and adds them to those of your earlier evenings.

The map flashes about once a second, or half as often at the gentle pace.

It's written in Stet, whose pages are experimental. It has only been tried in Chromium.

    stet run --watch    # serves it at http://127.0.0.1:8080, and needs Node 22.15 or later
    stet prove          # proves the claims
    stet test           # runs the tests
    stet release        # writes the site to site/dist, to be served at the top of a site

## Where the brief was silent

- **What is "your way home"?** It's the shortest route, even if you traced a longer one. You're shown
  it before the hunt. So a change that doesn't matter may still lie on a detour that you took.
- **What is one passage shifting?** It leaves its lane, and runs along the other side of the same
  block. Its area is that of both places, and its distance from the center is their average.
- **How equal is a pair?** Its changes are of one kind, in one town. Their areas are within 2%, and
  their distances from the center within 1 m, in a town that's about 180 m across.
- **What about a miss?** It loses to any find, and counts as 60 s in an average.
- **When is there a verdict?** When a sign test over all of your pairs gives a chance of luck of 5%
  or less. That takes at least two evenings. It's worked out again after each, so someone who plays
  for long enough may get one by luck. And a change that matters usually lies near the route, so the
  game can't tell noticing meaning from looking along the route first.
- **What's kept?** Finished evenings are, in this browser. One that's left or reloaded is dropped.
  A link such as `/?evening=7` always gives the same six rounds, and only the first time that you
  finish them counts.

## The rules, and how they're checked

The page only plays a `Trial` that came from a `Pair`, and the first four rules are claims on those
types. The proofs say nothing of a call that panics or never ends.

| Proved | Only tested |
|-|-|
| The day's and the dusk's plans differ in exactly one passage. | That the maps are drawn from those plans. |
| Home can be reached in both, and no route in either is shorter than the one that's found. | That a town's lanes join the right junctions and have the right lengths. |
| A change matters exactly when the day's shortest route isn't a shortest route at dusk. One that doesn't matter never blocks that route, or changes the distance home. | That a change that matters moves the distance by at least 5 m, and that the other stays off the route. |
| A pair has one change that matters and one that doesn't, matched as above. Turning a shape on the map keeps its area and its distance from the center. | That the shapes which are measured are the ones that are drawn, clear of the markers. That the search finds a pair at all, and that an evening plays both of its changes. |
| A traced walk never jumps, and uses only open lanes. | That the pointer and the keys move it where they should. |
| However late a frame is, the hunt never goes between day and dusk without a blank. Once it has ended, its outcome stays. | That the page shows what the hunt says, the clock, and which guesses count. |
| A change that was missed never wins its pair. A verdict needs six pairs that weren't tied, and never goes against their count. | The sign test, the averages, and that each time is filed under the right change. |
| No evening is in the notebook twice, and adding one loses no other. | Saving it, and sharing it between tabs. |

Tests compare routes and areas with a plain model. Page tests play whole evenings, and read back the
routes, houses, times and verdicts. Colors and the style sheets were only checked by eye.

## The code

It's all in site/src.

| Files | What they hold |
|-|-|
| grid, geometry, routes, town, change, trial, pair | The rules of the maps |
| founding, matchmaker, evening, round | Making up towns and pairs, and putting them in order |
| walk, blink, hunt, score, notebook | The rules of play, and the scoring |
| paths, roofs, scenery, picture, marks | The drawing |
| game | The state |
| app, board, welcome, tracing, hunting, reveal, results, pair_card, history, wording | The screens |

The page uses Stet's look, icons, dialog, toasts, shortcuts and data_table. It leaves out
extra/zoomable, since a drag on the map traces a route, and zooming would undo the match of size and
distance within a pair.
