# Reviews

## 2027-01-09, at abc2047

**No bug found.** The page did what SPEC.md and TICKET.md ask in all that was tried. The gaps that
README.md names are real, and those that could hurt a player are listed for the owner.

### What was tried

- **The built site in Chromium:** the ticket's cases 5 and 6, odd and repeated link parameters, held
  keys, and the last two screens' buttons on six sizes of screen.
- **Saved evenings:** two tabs on one link, storage that's full, blocked, cleared or damaged,
  forgetting from another tab, and a notebook of 8,000 evenings.
- **The proved rules:** about 50,000 deals (3,500 Meaning, 3,775 Size, 10,025 Way home and 33,199
  Nearness), measured again from their corners by a separate program. The nearest two changes were
  34.97 m apart. Every match held to within 30 cm, but for the one town in point 2.

### For the owner to decide

Each was seen on the page. The likeliest to matter come first.

1. **By a ruler, "at least 5 m" can be much less,** since each lane is rounded to a meter. In round 2
   of `/?evening=189999620&ask=meaning` the reveal says "5 m shorter", and the drawn way is 1.9 m
   shorter. In round 3 of `/?evening=62751322` it says the same of 0.6 m. About 3% of the changes that
   matter move the way by under 4.7 m. That's well beyond the 30 cm that you accepted for distances.
2. **Very rarely, the "shortest" way isn't.** In round 3 of `/?evening=459112358&ask=nearness`, trace
   the way that leaves the gate on the other side from the blue one. It's drawn 248.3 m long and the
   blue one 249.0 m, yet the page says "The blue way is 5 m shorter than yours". From the shorter way,
   the "nearer" change is 76 m off and the "farther" one 9 m. This was one deal in 50,000.
3. **Choosing a question at a link isn't a deal.** Open `/?evening=7` and choose Size: two of its cards
   say 0 m and 14 m apart, and the evening counts. Nobody shared those Size rounds. Should that be dealt?
4. **A guess is measured from the middle line of a lane, and not from its edge.** In round 1 of
   `/?evening=34&ask=size`, a click 6 m from the changed lane's side is "Not there", though README.md
   says "within 7.5 m of the change". Where a block is thin it errs the other way: in round 3 of
   `/?evening=192239169&ask=size`, the middle of the unchanged lane across the block is a find.
5. **One click can still find both changes of a dealt pair.** The shifts in rounds 1 and 5 of
   `/?evening=508297811` are 35 m apart, and one spot between them finds either. About five deals in
   50,000 have such a spot.
6. **One damaged character costs every saved evening.** Cut the end off the stored notebook, open the
   page and finish an evening. You're told, but the tally starts again. The old text is kept under
   `notebook.unread`, and the page has no way to get it back.
7. **After the storage has been full, a tab may never save again.** Finish an evening in tab A while
   it's full, make room, and finish one in tab B. A's later evenings get "couldn't be saved" though
   there's room. If B forgets everything instead, A goes on showing the forgotten evenings.
8. **A second try can count, with no warning.** Play five rounds of a link while the storage is full,
   make room and reload: the next try is counted. So it is if the stored `seen` is damaged.
9. **Two tabs that finish in the same millisecond lose one evening,** with no warning. That happened
   in six of six scripted tries, but a person could hardly do it.
10. **On a slow device a Size deal can pass a second.** With the processor slowed four times, 2 of 60
    did, and the slowest took 1.4 s.

### What's called proved

In a copy, `stet prove` passed with all three of these slips at once, though README.md called each
rule proved:

- Going back to the start gives the link's evening again, and doesn't deal one.
- Finishing an evening first saves an empty notebook over one that can be read.
- A round's map is never turned.

## 2027-01-09, a second review, at 6fe98b7

**No bug found.** This one looked where the first didn't: at fingers, the keyboard, the browser's own
buttons and settings, and whether the last ticket disturbed the links or the balances.

### What was tried

- **Input, on the released site in Chromium:** whole evenings by touch on four phone sizes, and one by
  keyboard alone. Double taps on the buttons that lead on, with the processor slowed six times, skipped
  no screen. A guess landed under the finger on a zoomed page, and a drag that ended off the map let go.
- **The real clock:** a hunt that was left to run out took 60.0 s. Its views lasted 647 to 653 ms, and
  its blanks 247 to 266 ms.
- **The browser:** Back and Forward during a hunt, a page that's restored after another tab has
  forgotten everything, a refused clipboard, forced colors, and sixteen sizes of window.
- **The tallies:** ten splits, with some on each side of a verdict, up to 3,000 pairs, and sorting and
  scrolling a table of 300. README.md's 4.5%, 7.4% and 17% came out the same when worked out exactly.
- **Old links:** 500 numbers in each question gave the same changes, turns and tiles as before the
  ticket, at 59eb272.
- **The balances, in 4,000 deals of each question:** either change was played first 49.7% to 50.3% of
  the time. The shortcut was passed first in 51.2% of its pairs, and the bigger change in 49.1%.
- **Scenery over a change, in those 96,000 rounds:** it hid over 2% of the change in only three. The
  most was about 6%, under the trees in round 3 of `/?evening=27413700&ask=size`.

### For the owner to decide

Each was seen on the page. The likeliest to matter come first.

1. **On a phone, trying to zoom or scroll spends guesses.** Every finger that lands on the map is a
   guess. In round 1 of `/?evening=34&ask=size`, one pinch left "1 guess", and a swipe then gave "Out
   of guesses", which is scored as a miss. Should only a tap count?
2. **You hear that a try won't count only after all six rounds.** Begin the first hunt of `/?evening=7`,
   and open that link again. Its first screen gives no warning, and its last says "this try isn't added".
3. **Back and then Forward doesn't drop the evening,** though README.md says that one that's left is
   dropped. Come to the page from another, press Back during a hunt, agree to leave, and press Forward.
   The hunt goes on, flashing and unpaused, and the evening counts. That may be kinder than the rule.
4. **With forced colors, as in a high-contrast theme, the flashing is harsher.** The blank is then pure
   black or pure white, where it's otherwise about as bright as the maps. The cards' bars vanish too,
   and their text loses the colors that say which ring is which.
5. **A keyboard hunt can lose its aim while the clock runs.** Press Leave, choose Stay and press Escape
   to resume. The arrows do nothing, since the focus is still on Leave, and Enter asks to leave again.
   The arrows also do nothing after a click beside the map.
6. **"At least 1 more pair" can be far too few.** With 4 pairs to 3, the page says "It takes at least 1
   more pair to tell a leaning from luck". No verdict can come in fewer than 11 more.
7. **Gentle is forgotten on a reload.** Someone who chose it gets Brisk on their next visit, unless
   their system asks for less motion. On the first screen, the choice comes after Begin.
8. **An evening can count although its answers were seen.** Begin the first hunt of `/?evening=7` and
   pause. Play all of that link in a second tab, which isn't counted, and then finish the first, which is.
9. **The notice of a link that couldn't be copied stays into the next evening.** At 390 by 664 it covers
   nearly all of "Wait for dusk" until it's closed.
