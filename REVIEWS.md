# Reviews

The bugs in both of these reviews have been fixed, and the owner has settled their questions.
README.md says what holds today.

## 2027-01-08, at da2b616

### Bugs

**1. The headline says that the pulse "mostly died" when nearly all of it went through.**

- Input: open `?row=left-2-15_clay-3-0_steel-40-0_steel-40-0`. A 30 g clay ball and a 400 g steel one
  are lifted together, and strike another 400 g steel one.
- Right answer: a headline that tells that the pulse went through at 2–3. Ball 2 arrives at 28.8 cm/s,
  and ball 3 leaves at 28.7. The same chart reads "through, 93% on" at 2–3, and its totals are "93%
  went on, 0% came back, 7% became heat". SPEC.md has the chart record where the pulse went through,
  turned back or died, and the owner has already called it a fault to say "mostly died" where little
  died.
- What it did: the whole headline is "The pulse mostly died at 1–2." That's the clay's 6%, behind the
  ball that struck. The list of impacts, a kept result's card and the comparison say the same.
- Also: `right-2-15_steel-40-0_steel-40-0_clay-3-0` (93% went on), and
  `both-2-15_clay-10-0_steel-40-1_steel-10-6_steel-10-9_rubber-10-0` (80%). Of 12,680 drawn swings with
  several balls lifted from one end, 498 open with "The pulse mostly died" though over half went on,
  and in 146 of those it's 75% or more.
- Likewise for "turned back": `?row=left-2-17_rubber-2-5_steel-40-0_rubber-40-6` reads only "The pulse
  turned back at 1–2.", over "90% went on, 2% came back" and "through, 88% on" at 2–3.

**2. A ball that's grabbed during slow motion jumps away from the pointer.** This one is minor.

- Input: in a window 1280 px wide, pick "The classic". While the first impact is zoomed in, press on
  ball 1 and drag it 60 px to the left. The page opens with such a zoom, so a first drag can meet this.
- Right answer: the ball stays under the pointer, as it does to within 1 px when the cradle is still.
  README.md says "The picture keeps its size while a ball is dragged", and the owner has asked that
  "a dragged ball stays under the finger".
- What it did: the picture shrank to under half its size as the drag began. The ball ended 132 px to
  the right of the pointer, and so 72 px to the right of where it was grabbed, though it was dragged left.

### For the owner to decide

- **Should one degree change the totals by a third?** README.md says that balls which need over 15 ms
  to cross a gap may meet in a later impact, and a result is only the first impact. So
  `?row=left-2-17_steel-10-10_steel-20-9_wood-3-0&vs=left-2-16_steel-10-10_steel-20-9_wood-3-0` shows
  "Angle: 16° → 17°" as raising "Went on" from 65% to 97%. That comes from where the impact is cut off,
  and the page doesn't say so. In 3 of 1,891 drawn swings, one degree moved that total by 10 or more.
- **Should the angle come back after "Both ends"?** In `?row=left-1-40_steel-40-0_steel-10-0_steel-40-0`,
  choosing "Both ends" lowers it to 28°, as README.md says. Choosing "From left" again leaves it at
  28°, so the next swing isn't the one from before.
- **Should equal shares read as equal?** In `?row=both-1-7_steel-2-0_wood-2-0`, two 20 g balls leave at
  −11.3 and 11.3 cm/s, but the totals are "35% went on, 36% came back". "The classic" from both ends
  reads 49% and 50%. That's within README.md's one point, but it suggests that one side won.

### What was tried, with nothing else found

- In Chromium: swings from both ends, with keeping, rehanging, comparing and Undo; all eight rows to
  try, against their lessons; the keys, with the focus in several places; a drag that ends outside the
  picture; damaged and out-of-range links; eight heavy balls at 360 px; and 1,500 random clicks and slides.
- Two tabs that keep, remove and keep again, a seventh result, and the same result twice. A saved list
  that's been cut short by hand opens as empty with no warning, and its text is set aside.
- The first impacts of 30,000 drawn swings, from either end or both, in a native build of the rules.
  Each kept its momentum and added no energy, every total was within a point, and all 794 exact ties
  were rightward.
- 2,400 drawn swings to their end, in that build. None panicked or failed to stop. Two of the costliest
  stalled Chromium for 0.15 s at most, and kept their balls in the picture at 360 px.
- Not tried: sound, a touch screen, and other browsers.

## 2027-01-08, second review, at 1faa7f3

This one looked where the first didn't: at a swing's later impacts, touch, sound and Undo. The code
hasn't changed since, so the first review's bugs and questions are still open.

### Bugs

**3. Identical balls that are swung from both ends go lopsided, and the middle one is knocked aside.**

- Input: open `?row=both-1-30_steel-10-0_steel-10-0_steel-10-0`, and choose impact 2. These are three
  equal steel balls, with one lifted from each end.
- Right answer: the middle ball stays still, and the ends leave at about −54 and 54 cm/s. The row and
  the lift are their own mirror image, and the table has the balls arrive at 54.2, 0.0 and −54.2.
  Nothing rattles, so README.md's allowance for chaos doesn't apply. A separate model of lossless
  Hertz contacts on pendulums, started from the program's own unrounded velocities after impact 1,
  keeps the middle ball under 0.03 cm/s through impact 5.
- What it did: the balls leave at −56.3, 5.1 and 51.2, with "45% went on, 54% came back". The middle
  ball then swings visibly. The headline changes from "The pulse turned back at 1–2." to "The pulse
  went all the way through." at impact 3.
- Also, in the ticket's own rows: "The classic" with "Both ends" and two lifted has impact 4 arrive at
  55.3, 38.9, 0.0, −38.9 and −55.3. The five leave at −48.8, −37.1, −13.4, 41.6 and 57.7, and ball 3
  then sweeps 29 px in a window 1280 px wide. With one lifted, ball 3 leaves impact 4 at −6.5.
- How often: of 144 swings of three, five or seven equal, touching steel balls, with one lifted from
  each end, 83 give the middle ball over 5% of the arriving speed within five impacts.

**4. The headline says that the pulse "went all the way through" when most of it came back.**

- Input: open `?row=left-1-30_steel-2-3_steel-5-3_steel-14-3_steel-39-0`. One 20 g steel ball strikes
  steel balls of 50 g, 140 g and 390 g.
- Right answer: a headline that tells that half of the pulse turned back. Three of the four balls
  leave leftward, and the totals are "48% went on, 50% came back". "The wall" has 46% and 52%, and
  reads "turned back". SPEC.md has the chart record where the pulse turned back, and the owner has
  already objected to this same headline where 44% became heat.
- What it did: the whole headline is "The pulse went all the way through.", just as for "The classic",
  where 0% comes back. A kept result's card and the comparison say the same.
- Also: `left-1-30_steel-2-10_steel-5-0_steel-2-3_steel-2-3_steel-5-10_steel-14-0_steel-40-0_steel-40-0`
  reads so over "30% went on, 68% came back". It's rare in drawn rows: of 2,527 with one ball lifted
  and that headline, 6 sent a third or more back. But the first input is much like "The whip" reversed.

**Another case of bug 1,** in which the pulse does die, but the headline names the wrong place.
`?row=right-2-30_clay-40-0_steel-10-6_rubber-10-10_clay-2-0` reads only "The pulse mostly died at 3–4."
That contact made 10% heat. Then 82% went through 2–3, and 60% became heat at 1–2.

### For the owner to decide

- **Should "Mixed team" be met by a pulse that only touches steel?**
  `?row=left-1-5_steel-2-0_steel-4-10_wood-10-0_rubber-10-0_clay-10-0` meets it with "88% went on",
  since impact 1 is cut off before ball 2 reaches the wood. At 6°, the pulse crosses the whole row, and
  34% goes on. So the first review's question about one degree arises with a single lifted ball too.
- **Should the angle survive things that are taken back?** The first review asked this of "Both ends".
  It's also lost in these three ways:
  - In "The classic", drag ball 1 out, bring it back and put it down. Nothing swings, but Angle has
    gone from 30° to 5°.
  - In "Odds and ends", slide "Balls lifted" to 5 and back to 1. Angle has gone from 30° to 21°.
  - In "The classic", make ball 1 400 g and ball 2 20 g, which lowers Angle to 17°. Undo brings back
    30°. But pick "The wall" first, and three Undos bring back the classic's balls at 17°.
- **Should a symmetric row always give a symmetric first impact?** In
  `?row=both-1-12_steel-40-4_steel-2-7_steel-10-7_steel-2-4_steel-40-0`, the middle ball leaves at
  8.2 cm/s. Unlike in bug 3, these balls rattle, which README.md allows for. Of 4,000 drawn symmetric
  swings, 12 were over 2 cm/s from their own mirror image.

### What was tried, with nothing else found

- With touch emulated in Chromium: dragging a ball, a slider and a chip, tapping the chart, and the
  layout at 320, 360 and 390 px and on a phone that's turned sideways.
- Pressing a result's Remove twice, by mouse and by touch; Undo in the middle of reordering the row,
  by mouse and by keys; and keeping two results with the browser's storage full, and with it blocked.
- Sound, turned on by its key: the browser's audio runs, and is given a clack for each contact of the
  classic's first impact. Nobody listened.
- In a native build of the rules: 9,000 first impacts against their mirror images, whose totals all
  agreed to within 4 points. Also the 43,913 listed impacts of 1,500 drawn swings: their headlines
  and "back" figures against the balls' motion, and, by calculation, that the zoom has each contact
  that isn't quiet within its width.
- 241 of those impacts in Chromium. Each had the native build's velocities and headline, kept its
  momentum and added no energy.
- Not tried: a real phone, and other browsers.
