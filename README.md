# The Alleys at Dusk

Spot the one alley that moves between blinks of a town map, and learn whether you notice changes
better when they alter your way home.

An evening is six rounds. In each, you trace a way home through a walled town, by dragging, tapping
or with the arrow keys. Then the map blinks between day and dusk, with a blank in between, and you
have a minute and three guesses to click the passage that opened, closed or shifted. (On a keyboard,
aim with the arrows and press Enter. Escape pauses.) Each town comes twice, turned and retiled, with
two changes that differ in what the evening asks about. The last screen compares your times, and adds
them to those of your earlier evenings of that question.

The map flashes about once a second, or half as often at the gentle pace. All six hunts blink at the
pace that you chose. A high-contrast theme leaves the blank and the maps in their own colors, so it makes
the flashing no harsher. Bars and beads keep theirs too, and a card puts a small ring of each change's
color beside its name.

It's written in Stet, whose pages are experimental. It has only been tried in Chromium.

    stet run --watch    # serves it at http://127.0.0.1:8080, and needs Node 22.15 or later
    stet prove          # proves the claims
    stet test           # runs the tests, and with --scripts those in test/, which need Chromium
    stet release        # writes the site to site/dist, to be served at the top of a site

## The four questions

You choose a question on the first screen. It's fixed once the evening begins, and it stays chosen
for the next.

| Question | Its link ends in | One change | The other |
|-|-|-|-|
| Way home | `/?evening=7` | Alters the shortest way home | Doesn't |
| Meaning | `/?evening=7&ask=meaning` | The shortcut, which saves at least 5 m | The other opening, which doesn't matter |
| Nearness | `/?evening=7&ask=nearness` | The nearer change, at most 25 m from the way | The farther change, at least 50 m from it |
| Size | `/?evening=7&ask=size` | The bigger change, with at least 1.5 times the area | The smaller change |

- **The last three vary just one thing.** Apart from what's asked, a pair's changes have one town, one
  kind, areas within 2%, distances from the center within 1 m and distances from the way within 2 m,
  and neither matters. They share no lane, and touch no junction of the day's route. In Meaning and
  Size, either is about as often the one that you'd pass first.
- **A change's distance from the way** runs from the middle of its lane to the nearest point of the
  day's shortest route. For a shift it's the average of its two lanes, and so is the place where you'd
  pass it.
- **All three Meaning pairs are openings.** The other questions have a pair of each kind.
- **Each question has its own towns for a number,** and so is a separate evening, both for counting
  and for having been seen. Choosing a question keeps a link's number, and leaves the address alone.
  A missing or unknown `ask` means Way home, as does an evening that was saved before there were others.
- **Each question has its own tally and verdict,** and a pair counts only toward its own evening's.
  Four tallies give luck four chances: after thirty evenings of each, about 17% of players who have no
  leaning have had a verdict, where one tally gives 4.5%. Forgetting clears all four.
- **An evening is ready within a second.** Only about one ordinary town in 100 has a Meaning pair, so
  Meaning's towns are scouted: lanes that match in area and in distance from the center tend to keep
  their houses. Size is the slowest to deal, since only one number in six will do. Over 1,000 deals in
  Chromium on a desktop, Size took 0.1 s on average and at most 0.7 s, and Meaning 71 ms and 0.3 s.

## A town's two changes are kept apart

In every evening that the page deals you, a pair's two changes are at least 35 m apart, so that the
first reveal doesn't ring the spot where you'll find the second. That goes for all four questions.

- **The distance** is the straight line between the changes' middles, with the town facing one way. A
  shift's middle is halfway between those of its two lanes. Exactly 35 m is enough.
- **The page deals an evening unless a link gives its number.** So it deals at `/`, at `/?ask=size` and
  at a link with a bad number, after you go back to the start, and for "Play another evening". If you
  then choose a question, it deals an evening of that one.
- **A link keeps the rounds that it has always had,** even where its changes are nearer, as in
  `/?evening=7&ask=size`. So does a question that you choose at such a link. The page deals by passing
  over the numbers whose changes are too near, so a dealt evening's link is like any other.
- **Each pair's card gives the distance,** to the nearest meter, whether the evening was dealt or
  linked. A reveal never does.
- **A card shows both changes, however near they are.** Neither dims the other's ring or lanes, and a
  lane that they share is half in each color. Where their middles are under 6 m apart, as for two shifts
  round one block, the blue ring is widened to go round the other.

## A finger guesses only by a tap

In a hunt, a *tap* is a finger that lifts without ever having been more than 10 pixels from where it
landed, with no other finger on the map meanwhile. The guess is at the spot where it landed, and is
made and timed as it lifts. A pinch, a swipe and a touch that the browser cancels do nothing, and the
map doesn't zoom.

- **A finger is on the map from when it lands there until it lifts.** A thumb that rests beside the map
  doesn't spoil a tap. A finger that's still down from tracing is never a tap, and spoils those of
  others once it has moved at all.
- **A mouse or a pen guesses as it's pressed,** and tracing follows a finger from the moment it lands.

## Where the brief was silent

- **What is "your way home"?** It's the shortest route, even if you traced a longer one. You're shown
  it before the hunt. So a change that doesn't matter may still lie on a detour that you took.
- **How exact is "shortest"?** Each lane is rounded to a meter, so the way home has to lead every other
  by 5 m, both by day and after a change that doesn't matter. In 3 of about 90,000 evenings another way
  was still shorter by the ruler, by up to 70 cm.
- **What is one passage shifting?** It leaves its lane, and runs along the other side of the same
  block. Its area is that of both places, and its distance from the center is their average.
- **How equal is a pair?** Its changes are of one kind, in one town. Except in Size, their areas are
  within 2%, as measured on the ground and not in pixels. Their distances from the center are within
  1 m, in a town that's about 180 m across.
- **How short is the blank?** It's 250 ms. Below ten frames a second the blinking slows down, so that
  a late frame can't cut a blank to less than 150 ms. Below four, the clock slows down too.
- **What about a miss?** It loses to any find, and counts as 60 s in an average.
- **How near must a guess be?** Within 7.5 m of the change, which suits a finger. That can take in the
  middle of an adjoining lane that didn't change.
- **When is there a verdict?** When a sign test over a question's pairs gives a chance of luck of 1%
  or less, and just then the chance reads "under 1%". That takes at least eight pairs with a winner.
  It's so strict because it's worked out again after every evening: with no ties, 4.5% of players who
  have no leaning get a verdict by their thirtieth. Luck goes on adding up after thirty evenings, to
  7.4% by the hundredth.
- **How many more pairs does it take?** While it's too early, the page gives the fewest that could bring
  a verdict, which they do if the leading side wins them all. At 4 pairs to 3, that's 11.
- **What does a verdict say?** Which sort of change you find sooner, and not what you notice. In Way
  home, a change that matters usually lies on your way, so those rounds can't tell noticing it from
  searching there first. A verdict for those changes says so, and points to Meaning and Nearness.
- **What's kept?** Finished evenings are, in this browser. One that's left or reloaded is dropped,
  and you're asked first. A link such as `/?evening=7` always gives the same six rounds. Once you've
  begun its first hunt, no other try at it counts, even if you never finish that one.
- **What if you come back by Back or Forward?** An unfinished evening is gone, as after a reload: you get
  the first screen, with the evening that the address gives. Your pace may still be chosen. A finished
  evening may keep its last screen, and switching to another tab isn't leaving.
- **What if the saved evenings can't be read?** The first screen says so, and offers to forget them.
  Finishing an evening starts a new notebook, which gets back any evenings that the tab had read before
  the damage. If the damage came after that evening began, its last screen says so.
- **What about a tab that still runs the page from before the four questions?** It counts Way home
  alone, and never takes another question's pairs for those. But if you play on in it, it saves
  without the other three's evenings, so reload it first.
- **What does forgetting leave?** Nothing of any evening, readable or not.

## The rules, and how they're checked

The search only proposes changes. Proved code then decides which of them make a pair, and the page
plays no others. Below, a *lane* is a place where an alley could run, between two neighboring
*junctions*, and the *notebook* is your saved evenings.

Three limits hold for the whole table.

- **What's on the screen is only tested.** The proofs are about the towns, times and tallies that the
  page works out. They don't show that it draws those, words them rightly, or passes on your clicks and
  keys. Nor do they cover a call that panics or never ends.
- **Ways are measured in rounded meters,** lane by lane, and that adds up. "Shortest" and "5 m" are
  proved in those meters, and a ruler may disagree. About 3% of the changes that matter move the drawn
  way by under 4.7 m, and one moved it by 0.6 m.
- **Other distances are rounded to a decimeter,** and areas down to a square decimeter. So by a ruler,
  such a distance may miss its limit by under 30 cm.

| Proved | Only tested |
|-|-|
| By day and at dusk, a town differs in exactly one passage. | That the two pictures differ in nothing else but their light, and that a high-contrast theme alters neither them nor the blank. |
| Home can be reached by day and at dusk, and no way is shorter than the one that's found. A lane's length is the distance between its junctions, to the nearest meter. | |
| A change matters exactly when the day's shortest way isn't a shortest way at dusk. One that doesn't matter never blocks that way, or changes the distance home. | |
| A change that matters moves the distance home by at least 5 m, and in Meaning shortens it. By day, and after a change that doesn't matter, the way home leads every other by at least 5 m. | |
| A pair's changes differ in what its question asks, and are matched as above, by the ground of just the lanes that change. One of them matters in Way home and Meaning, and neither does in Nearness and Size. Outside Way home they share no lane. | That a change is plain to see. Counted in pixels, the areas of 60 pairs differed by up to 3.6%. |
| No change is on a lane that ends at the gate or at home. None touches the day's way, except Way home's change that matters. | That the search finds a pair at all, and within a second. |
| An evening has three pairs of its question, in three different towns. They're all openings in Meaning, and otherwise one of each kind. Each change is played once. A town's two rounds aren't in a row, and are given different turns. Turning a town alters none of its ways or measures. | That the map is really turned. That either change is played first about as often, and in Meaning and Size is passed first about as often. That a link always gives the same rounds, and each question other towns. |
| In a dealt evening, the middles of a pair's changes are at least 35 m apart, whichever way the town faces. Exactly 35 m counts as apart. The page's first evening is dealt unless its address gives a number. | That later evenings are dealt too: after going back to the start, for "Play another evening", and when you choose another question. That a deal ends, takes the first number that will do, and has the same rounds as its link. That the address is read rightly. That a card gives the distance to the nearest meter, that its rings don't overlap, that the line fits a phone, and that no reveal gives it. That a link's nearer changes both show on their card. |
| A round's time is filed under the change that the round played, and alters no other time. | That the hunt is for that round's change, and that its time is the one that's filed. |
| A traced walk never jumps, and uses only its town's open lanes. | That it goes where you lead it. |
| Day and dusk take turns, and at ten frames a second or more they last equally long. However late a frame is, there's a blank of at least 150 ms between them. | That the hunt is given the frames' real times. Pausing, and that a held key can't make the map flash faster. |
| A hunt begins at the pace that's set, and choosing a pace does nothing once the evening has begun. | That nothing else resets the pace. A test times the views of twelve hunts in a row, at each pace. |
| Choosing a question makes no new evening once one has begun. | That choosing keeps a link's number, that the next evening keeps the question, and that links carry it. |
| Of all the touches that the map hears, just those that make a tap as above are taken for one, and it's placed where its finger landed. Exactly 10 pixels, to a hundredth of one, is still a tap. | That the browser's touches are passed on rightly, that a tap becomes a guess, and that a finger has no other way to guess. That a tap is timed as it lifts, and a click as it's pressed. |
| No answer counts before dusk has come. After that, a guess is a find exactly when it's within 7.5 m of one of the hunt's target spots, and is timed by the clock. A wrong guess is a miss, unless it's that near an earlier one. Time runs out just at a minute, and guesses just at the third miss. Once a hunt has ended, its outcome stays. | That the target spots cover the change. They lie along the middle of each changed lane, and between a shift's two lanes, so the 7.5 m isn't from a lane's edge. That they don't reach the middle of the lane across the block, though in a very thin block they can. |
| The quicker find wins its pair, a find beats a miss, and anything else is a tie. An average is the mean to a tenth of a second, with a miss as 60 s. | |
| There's a verdict exactly when the sign test gives 1% or less, and it's for the side that won more pairs. It's too early exactly while under eight pairs have a winner, and a lead of under eight never gives one. | The percentage that's shown without a verdict. How luck adds up over the evenings. That every saved pair is tallied, under its own question. |
| While it's too early, the pairs that are needed bring a verdict if the leading side wins them all, and fewer never do, whoever wins them. | That counting them ends, which is tried at every such tally. |
| No evening is in the notebook twice, and adding one drops or alters no other. Adding an evening to one question, or noting it as seen, leaves the other three as they were. | That finishing an evening saves it with all of the earlier ones, which is tried with up to 1,000, and never saves an empty notebook over one that can be read. That it's filed under the question that it asked, and that older evenings are read as Way home. That an unfinished evening isn't saved, nor one that you'd seen before. That one that you've left never resumes. |
| Only noting an evening as seen, finishing a round or forgetting writes to storage, and forgetting needs a yes. | That you're told of a notebook that can't be read, and that forgetting leaves nothing stored. That tabs share their evenings. A browser has no lock on its storage, so if two tabs finish within a few milliseconds, one of those two evenings may be lost. |

Two things are checked at run time. A new town's squares have to be on the map and its lanes at least
a meter long, or else it panics. A saved notebook that has an evening twice, or a time that's out of
range, is one that can't be read.

The tests are of three sorts.

- Plain tests compare routes, areas and the sign test with slow models, and try the blinks on
  generated frames. They measure every pair in evenings 0 to 999 of Meaning, Nearness and Size, and
  in 1,000 deals of each question, and check the balances in both.
- Page tests play whole evenings. picture.tests reads six of them back from their drawings alone, and
  checks the page's meters, matches and times against that. game.tests opens `/` a hundred times for
  each question, and measures the evening that begins. board.tests draws gestures of up to three
  fingers at random, and checks the guesses after each step.
- Six scripts look at the built site in Chromium. test/blinks.mjs reads the screen's pixels as each
  view and blank begins and ends, on a desktop and a phone. test/drawings.mjs compares the day's
  markup with the dusk's in six evenings, and their pixels in two. It leaves the roofs on closed lanes
  to the pixels. Both play Way home. test/readiness.mjs times eight links of each question, and five
  deals each of Meaning and Size. test/contrast.mjs forces a light theme's colors and a dark one's on
  every screen, and checks the maps' pixels, the cards' small rings, and that no fill vanishes.
  test/leaving.mjs leaves an evening from each of its screens, and comes back to the page that
  Chromium kept. test/rings.mjs reads the cards' pixels in eight evenings whose rings meet, on a desktop
  and a phone.

Page tests also check, on nine sizes of screen, that the warning about flashing comes before Begin,
and that a round's map and its way on are in view. On two phones, the four tallies have to fit. Apart
from all that, the colors and the layout were only checked by eye.

## The code

It's all in site/src. proofs/found has saved searches that make `stet prove` quicker.

| Files | What they hold |
|-|-|
| grid, geometry, routes, town, change, trial, question, pair | The rules of the maps |
| founding, scout, matchmaker, evening, round | Making up towns and pairs, and putting them in order |
| walk, blink, fingers, hunt, score, luck, notebook | The rules of play, and the scoring |
| paths, roofs, scenery, picture, marks | The drawing |
| game | The state |
| app, board, welcome, tracing, hunting, reveal, results, pair_card, history, wording | The screens |

The page uses Stet's look, icons, dialog, toasts, shortcuts and data_table. It leaves out
extra/zoomable, since a drag on the map traces a route, and zooming would undo the match of size and
distance within a pair. It leaves out widgets/tabs too: the questions are a setting like the pace,
with no panel each, and the four tallies are meant to be seen together.
