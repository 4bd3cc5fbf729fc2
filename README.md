# The Alleys at Dusk

This page is a game in which you spot the one alley that moves between blinks of a town map. Over
several evenings, it shows whether you find a change sooner when it alters your way home.

The map flashes about once a second, or half as often at the gentle pace. Please don't play if
flashing pictures affect you.

## Running it

The page is written in Stet, whose pages are experimental. It has only been tried in Chromium.

    stet run --watch    # serves it at http://127.0.0.1:8080, and needs Node 22.15 or later
    stet prove          # proves the claims
    stet test           # runs the tests, and with --scripts those in test/, which need Chromium
    stet release        # writes the site to site/dist, to be served at the top of a site

## Playing an evening

An evening is six rounds, and takes about five minutes. On the first screen you choose a question and
a pace. In each round you trace a way home through a walled town, by dragging, tapping or with the
arrow keys. Then the hunt begins: the map blinks between day and dusk, and you have a minute and three
guesses to click the passage that changes. Escape pauses. Each town comes twice, with two changes that
make a *pair*. The last screen compares your times, and adds them to your earlier evenings.

To try round 1 of evening 7 by keyboard:

1. Open http://127.0.0.1:8080/?evening=7 and choose "Begin the evening".
2. Press ← once, ↑ seven times, → once, ↑ twice, → once, ↓ once and → twice. The page says "Home in 248 m".
3. Choose "Wait for dusk", and wait until you've seen both maps. An alley opens above and to the right
   of the center.
4. Aim at it with → four times and ↑ five times, and press Enter.

The page gives your time, and says "Vinegar Walk opened where two houses had stood" and "It left your
way home alone. The shortest way is still 248 m."

## The rules

Each rule is listed as proved or as only tested. The proofs are about the towns, times and tallies that
the page works out. That it draws and words those rightly, and passes on your clicks and keys, is always
only tested. Nor does a proof cover a call that panics or never ends.

### Towns

A town is about 180 m across. A *lane* is a place where an alley could run, between two neighboring
*junctions*. Its length is the distance between them, to the nearest meter.

These are proved.

- By day and at dusk, a town differs in exactly one passage, which opens, closes or shifts. One that
  shifts leaves its lane, and runs along the other side of the same block.
- Home can be reached in both maps, and *your way home* is the shortest way there.
- A change *matters* exactly when the day's way isn't a shortest way at dusk. It then moves the distance
  home by at least 5 m. Any other change neither blocks the way nor alters that distance.
- By day, and after a change that doesn't matter, the way home leads every other by at least 5 m.
- No change is on a lane that ends at the gate or at home.
- A traced walk never jumps, and uses only open lanes.

These are only tested.

- The two pictures differ in nothing else but their light, and the change is plain to see.
- The walk goes where you lead it, and follows a finger from the moment it lands.
- If you trace a longer way, you're shown the shortest before the hunt. So a change that doesn't matter
  may still lie on your detour.

### Questions and pairs

The question decides how a pair's two changes differ. A link names it by `ask`.

| Question | `ask` | The featured change | Its foil |
|-|-|-|-|
| Way home | none | Matters | Doesn't |
| Meaning | `meaning` | Is a shortcut | Doesn't matter |
| Nearness | `nearness` | Is at most 25 m from the way | Is at least 50 m from it |
| Size | `size` | Has at least 1.5 times the area | Is the smaller |

A change's area is the ground of its lanes. Its distances run from the middle of its lane to the center,
and to the nearest point of the day's way. A shift has the area of both its lanes, and the average of
their distances and of the places where you'd pass them.

These are proved.

- A pair's changes differ as the table says, and neither matters in Nearness or Size.
- They're of one kind, in one town, and their distances from the center are within 1 m. Except in Size,
  their areas are within 2%. In Meaning and Size, their distances from the way are within 2 m.
- No change touches a junction of the day's way, except Way home's featured one. Outside Way home, a
  pair's changes share no lane.
- An evening has three pairs of its question, in three different towns. They're all openings in Meaning,
  and otherwise one of each kind.
- Each change is played once. A town's two rounds aren't in a row, and are given different turns.
  Turning a town alters none of its ways or measures.
- Once an evening has begun, choosing a question makes no new one.

These are only tested.

- The map really is turned and retiled.
- Either change is played first about as often. In Meaning and Size, either is also about as often the
  one that you'd pass first.
- The question stays chosen for the next evening.
- The search finds its pairs, and an evening is ready within a second. Over 1,000 deals on a desktop, Size
  took 0.1 s on average and at most 0.7 s, and Meaning 71 ms and 0.3 s.

### Links and deals

A link such as `/?evening=7&ask=size` gives an evening's number and question. Without a good number, the
page *deals* an evening. It picks one in which the *reveal* that ends a round doesn't ring the spot where
you'll find that town's other change.

These are proved.

- The page's first evening is dealt unless its address gives a number.
- In a dealt evening, the middles of a pair's changes are at least 35 m apart in a straight line,
  whichever way the town faces, and exactly 35 m is enough. A shift's middle is halfway between its lanes'.
- The radii that are worked out for such a pair's rings never make them overlap.

These are only tested.

- The address is read rightly. A missing or unknown `ask` means Way home.
- A link always gives the same six rounds, even if its changes are nearer than 35 m. Choosing a question
  there keeps the number, and leaves the address alone.
- Each question has its own towns for a number.
- Going back to the start deals an evening. So do "Play another evening", and choosing another question
  for an evening that was dealt.
- A deal ends, at the first number that will do, so its link gives the same rounds.
- The last screen copies the evening's link, or shows it if the browser won't.

### The hunt

These are proved.

- Day and dusk take turns, and at ten frames a second or more they last equally long.
- The blank between them is 250 ms, and a late frame can't cut it to less than 150 ms. So below ten frames
  a second the blinking slows down. Below four, the clock does too.
- A hunt begins at the pace that's set, and choosing a pace does nothing once the evening has begun.
- No answer counts before dusk has come. After that, a guess is a find exactly when it's within 7.5 m of
  one of the hunt's target spots, and is timed by the clock.
- A wrong guess is a miss, unless it's that near an earlier one. Time runs out just at a minute, and
  guesses just at the third miss. Once a hunt has ended, its outcome stays.
- A *tap* is a finger that lifts without ever having been more than 10 pixels from where it landed, with
  no other finger on the map meanwhile. Of the touches that the map hears, just those are taken for taps,
  and each is placed where it landed. The distance is judged to a hundredth of a pixel.

These are only tested.

- The hunt is for its round's change, and is given the frames' real times.
- The target spots cover the change. They lie along the middle of each changed lane, and between a shift's
  two lanes, so the 7.5 m isn't from a lane's edge. A find can take in the middle of an adjoining lane,
  but only in a very thin block that of the lane across it.
- A mouse's main button or a pen guesses as it's pressed. A finger guesses only by a tap, as it lifts. A
  pinch, a swipe and a canceled touch do nothing, and the map doesn't zoom.
- A finger is on the map from when it lands there until it lifts, so a thumb beside the map spoils no tap.
  One that's still down from tracing is never a tap, and spoils those of others once it has moved at all.
- A pause hides the map, stops the clock and takes no guesses. A held key can't make the map flash faster.
- All six hunts blink at the chosen pace, and so do the next evening's. The pace starts as Gentle if your
  system asks for less motion.

### Scores and verdicts

These are proved.

- A round's time is filed under the change that it played, and alters no other time.
- The quicker find wins its pair, a find beats a miss, and anything else is a tie. An average is the mean
  to a tenth of a second, with a miss as 60 s.
- There's a verdict exactly when a sign test over the pairs gives a chance of luck of 1% or less. It's for
  the side that won more, and a lead of under eight never gives one.
- It's too early exactly while under eight pairs have a winner. The page then counts the fewest further
  pairs that could bring a verdict, which they do if the leading side wins them all. At 4 to 3, that's 11.

These are only tested.

- The time that's filed is the hunt's, and counting the further pairs always ends.
- Each question has its own tally and verdict, and every saved pair counts toward its own evening's.
- The chance reads "under 1%" just when there's a verdict, and is otherwise the sign test's.
- The bar is strict because luck gets a try after every evening. With no ties, 4.5% of players who have no
  leaning get a verdict by their thirtieth evening, and 7.4% by their hundredth. (Over thirty evenings of
  all four questions, that comes to about 17%.)
- A verdict says which sort of change you find sooner, and not what you notice. Way home can't tell
  noticing from searching along your way first. A verdict for its featured changes says so, and points to
  Meaning and Nearness.

### Saved evenings

The *notebook* is your finished evenings, which are kept in this browser.

These are proved.

- No evening is in the notebook twice, and adding one drops or alters no other. Adding an evening to one
  question, or noting it as seen, leaves the other three as they were.
- Only beginning a hunt, finishing an evening or forgetting writes to storage, and forgetting needs a yes.
  An evening is only added once it's over.

These are only tested.

- Finishing an evening saves it under its question, with all of the earlier ones, and never saves an empty
  notebook over one that can be read. That's tried with up to 1,000. Tabs share their evenings.
- Once you've begun an evening's first hunt, no other try at that number and question counts, even if you
  never finish.
- An evening that's left or reloaded is dropped, and you're asked first. Switching tabs isn't leaving.
- Coming back by Back or Forward is like a reload: you get the first screen, with the address's evening.
  Your pace may stay chosen, and a finished evening may keep its last screen.
- If the notebook can't be read, the first screen says so, and offers to forget it. Finishing an evening
  starts a new one, which gets back any evenings that the tab had read before the damage. If the damage
  came after that evening began, its last screen says so.
- Forgetting leaves nothing of any evening, in any question, readable or not.
- An evening that was saved before there were four questions counts as Way home.

Two things are checked as the page runs. A notebook that has an evening twice, or a time that's out of
range, can't be read. And a new town panics unless its squares are on the map and its lanes at least a
meter long.

### The screens

These are only tested. Apart from them, the colors and the layout were only checked by eye.

- Each pair's card gives the distance between its changes, to the nearest meter. A reveal never does.
- A card shows both changes, however near they are. Neither dims the other's ring or lanes, and a shared
  lane is half in each color. If their middles are under 6 m apart, the blue ring goes round the other.
- A high-contrast theme leaves the blank, the maps, the bars and the beads in their own colors, so the
  flashing is no harsher. A card then puts a small ring of each change's color beside its name.
- On nine sizes of screen, the warning about flashing comes before Begin, and a round's map and its way on
  are in view. The cards and the four tallies fit a phone.

## Known limits

- Ways are added up in rounded meters, so a ruler may disagree with "shortest" and "5 m". About 3% of the
  changes that matter move the drawn way by under 4.7 m, and one moved it by 0.6 m. In 3 of about 90,000
  evenings, another way was shorter, by up to 70 cm.
- Other distances are rounded to a decimeter, and may miss their limits by under 30 cm. Areas are rounded
  down to a square decimeter, and in pixels those of 60 pairs differed by up to 3.6%. Rarely, trees hide
  up to about 6% of a change.
- In about one deal in 10,000, one spot would find both changes of a pair.
- On a slow device, dealing Size can take over a second.
- You hear that a try won't count only on its last screen. And a first try still counts if you pause it,
  and see its answers in another tab.
- A second try counts if the storage was full during the first, or if what's stored as seen is damaged.
- One damaged character can cost every saved evening. The old text is kept under `notebook.unread`, but
  the page can't get it back.
- A tab that once found the storage full may never save again after another tab has, and goes on showing
  evenings that another has forgotten.
- A browser has no lock on its storage, so if two tabs finish within a few milliseconds, one of those
  evenings may be lost.
- A tab that still runs the page from before the four questions counts Way home alone, and saves without
  the other three's evenings. Reload it before you play on.
- After Leave and Stay, or a click beside the map, the arrow keys don't aim until the map has the focus again.
- A reload forgets the pace that you chose.
- The notice of a link that couldn't be copied stays until it's closed, and can cover a button on a phone.

## The code

It's all in site/src. The search only proposes changes, and proved code decides which of them make a pair.
proofs/found has saved searches that make `stet prove` quicker.

| Files | What they hold |
|-|-|
| grid, geometry, routes, town, change, trial, pair | The rules of the maps |
| question | The four questions, and what sets each apart |
| founding, scout, matchmaker, evening, round | Making up towns and pairs, and putting them in order |
| walk, blink, fingers, hunt, score, luck, notebook | The rules of play, and the scoring |
| paths, roofs, scenery, picture, marks, rings | The drawing |
| game, saving, links | The state, the storage and the address |
| app, board, welcome, tracing, hunting, reveal, results, pair_card, history, wording | The screens |

Only about one ordinary town in 100 has a Meaning pair, so scout spares the houses on lanes that match.
Size is the slowest to deal, since only one number in six will do.

The page uses Stet's look, icons, dialog, toasts, shortcuts and data_table. It leaves out extra/zoomable,
since a drag on the map traces a route, and zooming would undo the match of size and distance within a
pair. It leaves out widgets/tabs too: the questions are a setting like the pace, with no panel each, and
the four tallies are meant to be seen together.

### The tests

A file's tests are beside it. The plain ones compare routes, areas and the sign test with slow models, and
measure every pair in 1,000 deals of each question and 1,000 links of all but Way home. The page tests play
whole evenings.

| .tests files | What they hold |
|-|-|
| dealing, pace, keys, layout, leaving, replays, damage, forgetting | Page tests of subjects that have no file |
| player | The steps that play any evening |
| drawing, stored | Helpers for what's drawn, and for what's in storage |
| helpers | The slow models |

The scripts in test/ drive the built site in Chromium, for what a page test can't reach. blinks, drawings,
contrast and rings read its pixels, and readiness times its evenings. leaving goes Back and Forward,
pointers has a pen and a mouse's other buttons, and clipboard refuses to copy.
