# Reviews

## 2027-01-08, at da2b616

### Bugs

**1. The headline says that the pulse "mostly died" when nearly all of it went through.**

- Input: open `?row=left-2-15_clay-3-0_steel-40-0_steel-40-0`. A 30 g clay ball and a 400 g steel one
  are lifted together, and strike another 400 g steel one.
- Right answer: a headline that tells that the pulse went through at 2–3. Ball 2 arrives at 28.8 cm/s,
  and ball 3 leaves at 28.7. The same chart reads "through, 93% on" at 2–3, and its totals are "93%
  went on, 0% came back, 7% became heat". SPEC.md has the chart record where the pulse went through,
  turned back or died, and the owner has already called it a fault to say "mostly died" where little
  died.
- What it did: the whole headline is "The pulse mostly died at 1–2." That's the clay's 6%, behind the
  ball that struck. The list of impacts, a kept result's card and the comparison say the same.
- Also: `right-2-15_steel-40-0_steel-40-0_clay-3-0` (93% went on), and
  `both-2-15_clay-10-0_steel-40-1_steel-10-6_steel-10-9_rubber-10-0` (80%). Of 12,680 drawn swings with
  several balls lifted from one end, 498 open with "The pulse mostly died" though over half went on,
  and in 146 of those it's 75% or more.
- Likewise for "turned back": `?row=left-2-17_rubber-2-5_steel-40-0_rubber-40-6` reads only "The pulse
  turned back at 1–2.", over "90% went on, 2% came back" and "through, 88% on" at 2–3.

**2. A ball that's grabbed during slow motion jumps away from the pointer.** This one is minor.

- Input: in a window 1280 px wide, pick "The classic". While the first impact is zoomed in, press on
  ball 1 and drag it 60 px to the left. The page opens with such a zoom, so a first drag can meet this.
- Right answer: the ball stays under the pointer, as it does to within 1 px when the cradle is still.
  README.md says "The picture keeps its size while a ball is dragged", and the owner has asked that
  "a dragged ball stays under the finger".
- What it did: the picture shrank to under half its size as the drag began. The ball ended 132 px to
  the right of the pointer, and so 72 px to the right of where it was grabbed, though it was dragged left.

### For the owner to decide

- **Should one degree change the totals by a third?** README.md says that balls which need over 15 ms
  to cross a gap may meet in a later impact, and a result is only the first impact. So
  `?row=left-2-17_steel-10-10_steel-20-9_wood-3-0&vs=left-2-16_steel-10-10_steel-20-9_wood-3-0` shows
  "Angle: 16° → 17°" as raising "Went on" from 65% to 97%. That comes from where the impact is cut off,
  and the page doesn't say so. In 3 of 1,891 drawn swings, one degree moved that total by 10 or more.
- **Should the angle come back after "Both ends"?** In `?row=left-1-40_steel-40-0_steel-10-0_steel-40-0`,
  choosing "Both ends" lowers it to 28°, as README.md says. Choosing "From left" again leaves it at
  28°, so the next swing isn't the one from before.
- **Should equal shares read as equal?** In `?row=both-1-7_steel-2-0_wood-2-0`, two 20 g balls leave at
  −11.3 and 11.3 cm/s, but the totals are "35% went on, 36% came back". "The classic" from both ends
  reads 49% and 50%. That's within README.md's one point, but it suggests that one side won.

### What was tried, with nothing else found

- In Chromium: swings from both ends, with keeping, rehanging, comparing and Undo; all eight rows to
  try, against their lessons; the keys, with the focus in several places; a drag that ends outside the
  picture; damaged and out-of-range links; eight heavy balls at 360 px; and 1,500 random clicks and slides.
- Two tabs that keep, remove and keep again, a seventh result, and the same result twice. A saved list
  that's been cut short by hand opens as empty with no warning, and its text is set aside.
- The first impacts of 30,000 drawn swings, from either end or both, in a native build of the rules.
  Each kept its momentum and added no energy, every total was within a point, and all 794 exact ties
  were rightward.
- 2,400 drawn swings to their end, in that build. None panicked or failed to stop. Two of the costliest
  stalled Chromium for 0.15 s at most, and kept their balls in the picture at 360 px.
- Not tried: sound, a touch screen, and other browsers.
