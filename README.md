# The Clacking Relay

This page shows what a desk cradle would do if its balls didn't match. You hang two to eight balls of
steel, wood, rubber and clay, from 20 g to 400 g, with gaps of up to 1 mm. At each impact time slows,
and you watch the squeeze pass from ball to ball. A chart then shows where that pulse went through,
split, turned back or died.

It's made of HTML and SVG, and is written in Stet. Stet's pages are experimental, and this one has
been tried only in Chromium.

## A first swing

Start the page from this folder. That needs Node 22.15 or later.

    stet run --watch

Then open this link:

<http://127.0.0.1:8080/?row=left-1-40_steel-10-0_steel-40-3_clay-40-0>

It lifts one ball from the left to 40°. The row has 100 g of steel, 400 g of steel and 400 g of clay,
with 0.3 mm before the clay, since a link counts in steps of 10 g and 0.1 mm. The ball swings by
itself, or press **Swing** if it doesn't. The chart's headline and totals then read:

> The pulse split at 1–2 and mostly died at 2–3. 36% came back.
>
> 32% went on, 36% came back, 32% became heat

On the chart, time runs down, each ball has a lane, and a ribbon is as wide as the energy that it
carries. "1–2" is the contact between the first two balls. Under it are its verdict, "split", and its
figures: 64% went on into the heavy steel, and 36% went back with the light ball. At 2–3, the clay
turned 31% into heat, and 12% "trails", which means that it stayed with the ball that brought it.

Now press **Keep**, select ball 3, make it steel, and swing again. The foot of the page compares the
two swings. You can also drag a ball aside and let go, change a weight or a gap, or pick one of the
rows to try. **How it works** explains the page and lists its keys.

## What is proved, and what is only tested

`stet prove` proves the program's claims, and `stet test` runs its tests, some of them in Chromium.

It's proved that the balls keep their order and never pull on each other, and that every impact
conserves momentum and adds no energy. That's possible because the forces only propose each push. A
ledger then makes it in whole numbers, and cuts it down if it would take more energy than the squeeze
has stored. It's only tested that a pulse divides as it would among real balls.

Below, a rule that begins with **Proved** holds for every row and every swing. Every other rule is
only tested. The proofs have these limits:

- They cover calls that return. That none panics or runs forever is only tested.
- They say what an impact or a swing may not do, so one that did nothing would pass.
- They're about a cradle's own steps. That the page leaves a swing alone until it has died down, or
  is stopped, is only tested.
- They end at the values that are handed to the views. Choosing which impacts to list, turning
  energies into shares and figures into text, and all of the drawing are only tested.

## The rules

### Motion

- **Proved:** Measured along its arc, each ball lies wholly to the left of the next, whether it's
  swinging or held.
- **Proved:** No push draws two balls together. Wherever the row is cut in two, an impact never gives
  the left part momentum toward the right part.
- **Proved:** An impact conserves momentum exactly, from the velocities that the balls arrive with to
  those that they swing on with. They never leave with more kinetic energy, and none is lifted.
- **Proved:** Between impacts, a ball's velocity changes just as if it hung alone. So does its place,
  unless a touching neighbor pushes it away, and then it only goes down.
- **Proved:** The swing between impacts adds no energy beyond rounding. That's at most 1.5 µJ a
  kilogram in each half millisecond, for a ball within 88° of hanging and slower than 2 m/s.
- Rounding doesn't build up into a gain of energy over a swing.
- Balls swing as pendulums do at small angles, with a little drag, so a high swing is slightly too
  quick. Once no ball swings as far as 1.5 mm, the cradle is put at rest.

### Impacts

- An impact happens when two balls meet, and at no other time. Balls that meet at under 3 mm/s only
  lean on each other.
- Balls push by Hertz's law, and each material gives back a fixed share of a squeeze. The materials'
  figures are typical ones, and weren't measured. Balls don't spin or ring, and a dent stays shallow
  and lasts only until its impact ends.
- How a pulse divides follows from the weights, materials and gaps. The tests compare any two balls
  with the textbook's speeds and with Hertz's dent and time in contact, and five touching spheres
  with their known speeds.
- Whole swings, of any row and lift, are compared with a plain model that shares only the table of
  materials with the code. If no two balls part and meet again in an impact, every velocity agrees to
  2% of the speed at which they met. Balls that rattle are chaotic, so about 1 listed impact in 20 is
  further out. Even then each contact's heat nearly always agrees to 3% of the energy, though one
  impact of 14,688 was 4% out.
- An impact takes no time on the swing's clock. Its dents and the gaps that it crosses decide the
  new velocities, and then each ball goes on from where it was.
- Balls that are more than 2.5 mm apart meet in a later impact, and so may those that need over 15 ms
  to cross a gap. Their contact then reads "quiet".
- An impact is cut off after a quarter of a second. Short of that, it doesn't end just as 1% of its
  energy is coming to a contact. Working out the longest can stall the page for about 0.3 s.
- After a swing's first impact, a rattle is worked out, but isn't slowed or listed. That's an impact
  that changes no ball's velocity by 6 cm/s, nor by enough to give a still ball 2% of the swing's
  energy. One that squeezes a contact with a tenth of the swing's energy is always listed.

### Lifting and dragging

- **Swing** lifts the number that **Balls lifted** shows to the **Angle** that's shown, **From left**,
  **From right** or from **Both ends**. The proofs don't say where a lift puts the balls.
- The angle is limited, so that no string could go slack and no ball flies over the bar. An angle
  that has been lowered or dragged stays where it's left.
- Dragging a ball lifts just that side, and chooses **From left** or **From right**. The rows to try
  have their own lifts.
- **Proved:** Holding a ball aside doesn't move the balls behind it, and only moves those ahead by
  leaning on them.
- **Proved:** A swing begins from the row and lift that are remembered with it, and its listed impacts
  are of that row. Even a dragged ball is let go from the whole degree that **Angle** is set to, so
  any swing can be repeated.
- **Undo** takes back one change to the row, or one run of a slider between swings. It leaves the
  lift alone, unless the change was to one of the rows to try, or was a Rehang.

### Swinging from both ends

- The same number of balls is lifted from each end, to the same angle. That's at most half of the row,
  rounded down, and a larger number is cut down, in a link too. So such a swing always has an impact.
- **Proved:** Every ball starts from rest at the same instant, and each end starts from where it would
  if it were lifted alone. The balls between the hands hang, and no ball is in both hands.
- The limit on the angle counts the weight at both ends, since all of their energy could go to one
  ball. So it can be lower than for either end alone.
- A row that reads the same from either end, in materials, weights and gaps between balls, stays its
  own mirror image, even if it rattles. Each ball's velocity is the opposite of its twin's, and a
  middle ball stays still. The tests check drawn rows exactly, at every step of two seconds.
- **Proved:** No impact and no leaning breaks that mirror. That the lift and a lone ball's swing are
  the same on both sides is only tested.
- Such a swing is charted, kept, rehung and compared like any other.

### The picture

- **Proved:** No ball's center is drawn less than the two radii to the right of the one before it. The
  prover can't follow a sine, so that's checked as each picture is laid out, and a ball is moved
  clear. That this never moves one by more than rounding, and that the radii are right, is only tested.
- **Proved:** Slow motion only shows the row that's hanging.
- The picture exaggerates the squeeze.
- Every ball stays wholly in the picture, except while slow motion is zoomed in, or a ball that was
  grabbed then is still held. The camera pulls back in the last moments of slow motion. The tests
  skip its glide, and only see when that begins.
- The cradle is only drawn smaller when it's set up for a swing that could send an end ball past about
  43°, going by the row's momentum and energy.
- The picture keeps its size and zoom from the moment that a ball is pressed, until it's let go or the
  drag is canceled, and is then fitted to the new swing. So the ball stays within 1 px across of the
  pointer, as far as it can be lifted. Grabbing one during the glide has been tried, but has no test.

### The chart and its totals

- The chart stays on a swing's first impact, so that there's time to read it. Click it to stop time
  at that moment, or choose a later impact from the list below it.
- **Proved:** The chart follows an impact from the balls that came in to those that left. At each
  moment that's charted, the impact has all of its momentum, and all of its energy as motion, squeeze
  or heat. Each ball that takes part is charted with its own energy. The table's last line has the
  row's momentum and energy, before and after.
- A ball takes no part if neither side of it is squeezed at any moment. Its ribbon is gray, it's in no
  baton, and its energy has a fourth total, "took no part", which is left out at 0%. The slightest
  squeeze counts, so a ball that's only grazed has all of its energy counted as going on or coming
  back, even if its velocity doesn't change.
- **Proved:** A ball that's counted as taking no part keeps its velocity, and has no energy going on
  or coming back at any instant.
- "On" is the direction that has most of the energy among the balls that take part, and is rightward
  if there's a tie. So the ribbons and totals show a weaker pulse from the other side as coming back.
- The totals are whole percents of the whole row's energy. Each is within a point of its true figure,
  so equal shares may read a point apart.
- **Proved:** The totals add up to 100, and none is negative.

### A contact's figures and verdict

- A contact has four figures: on, back, heat and trails. Each is rounded by itself, and 0% is left
  out. Verdicts go by the unrounded figures.
- A contact shows all the heat that was made there, including any squeeze that's left at the end, as
  a share of the energy that the impact began with. So the contacts' heat adds up to the chart's
  total, apart from rounding. Heat counts whichever side it came from, so a contact's figures can add
  up to more than the one before it passed on.
- Under 2% of the energy crosses a "quiet" contact, either way. It shows only its heat, so one that
  made 1.7% reads "quiet" and "2% heat".
- **Proved:** A contact whose heat is 2% or more is never called quiet, if no figure is negative.
- **Proved:** A contact never reads "died" unless its heat is at least a third of its four figures.
- "Died" also needs more to become heat than went on or went back. If only the third is missing, the
  contact reads "split".
- Where two pulses meet, a contact tells of the one that's heading "on". So a ball that bounces off
  from the other side can read as "through". A contact that only the weaker pulse reaches tells of
  that one, and its mark faces the other way.

### The headline

The first two proofs are of the contacts and verdicts that are chosen for a headline, and making
sentences of those is only tested. No rule here changes the verdict under a contact.

- **Proved:** A headline passes over a "split", "back" or "died" at a contact whose four figures,
  unrounded, come to under a quarter of those at any one later contact of the same pulse. Quiet
  contacts don't count. It passes over no other contact, up to where the pulse died.
- **Proved:** If the total for "went on" is more than twice the one for heat, the pulse that's heading
  "on" is said to have split where it would have died, and the headline carries on.
- A weaker pulse from the other side gets a sentence of its own.
- **Proved:** If the total that came back is 33% or more, the headline reads "turned back" or gives
  that total. That the text doesn't give it otherwise is only tested.
- A headline that doesn't say "died" ends with the total for heat, if that's 33% or more.

### Challenges

- Challenges go by the totals that are shown. The browser remembers which you've met, and one that's
  been met stays met.
- **Proved:** A swing from both ends meets no challenge. That the page judges the lift that was swung,
  and not one that's been chosen since, is only tested.
- **Proved:** From one end, "Mixed team" is met exactly when 80% or more went on, and a ball of each
  material is counted as taking part. The other challenges' goals are only tested.

### Keeping results

- **Keep** saves a result: the latest swing's first impact, with the row and lift that made it,
  whatever has been charted or changed since. A swing becomes the latest when its balls are let go.
  With no impact, Keep is disabled.
- **Proved:** A new result takes the first free letter from A to F, or is refused if all six are
  taken. Keeping the same row and lift again only names its letter, even then. Keeping or removing a
  result leaves the others as they were.
- The last ball's gap never counts as a difference between two results.
- The browser remembers the list, and its tabs share it. Only each row and lift is saved, and the
  impact is worked out again as the page opens, so six of the longest delay that by about 2 s.
- A result shows exactly the figures that its row and lift give when swung, also after a reload or
  through a link. **Rehang** sets it up and swings it, as one step for Undo.
- Keeping, comparing or removing never disturbs the swing, makes a clack or meets a challenge.

### Comparing

- One result at most is the baseline. Keep makes its result the baseline, unless it's refused, and
  you can choose another or none. Removing the baseline leaves none, even if another tab removes it.
- The comparison sets the baseline against the latest swing's first impact. It has both charts, what
  differs, the change in each total, and each ball's leaving velocity. Equal shares have equally wide
  ribbons, so a shorter row has a narrower chart. Each chart has its own times.
- Balls and contacts are matched by number, whichever side was lifted, but only in rows of one length.
- **Proved:** A matched contact is marked exactly when its verdict is another word, and so not if it
  only faces the other way. In rows of different lengths, none is marked.
- **Proved:** Each change is the difference of the two results' totals, and the changes add up to
  zero. "Took no part" is left out only if both have 0%.
- **Proved:** No difference is found exactly when Keep would call the two results the same. Which
  ones are listed otherwise is only tested.

### Links

- The address holds your row and lift, after `row=`. Its first word is `left`, `right` or `both`.
- While there's a baseline, the address and **Copy link** add `&vs=` and its code. Only the address
  holds that choice, so each tab has its own. One that you haven't kept is called "Shared", and is
  gone once you choose another.
- If `vs` is unreadable or has no impact, the page warns you and opens the row alone.
- If you've asked for less motion, a link doesn't swing by itself. The comparison then shows only the
  baseline until you press Swing.
- Links and kept results from one end give the figures that they always have. The tests pin three to
  the micrometer a second, and many more to the figures that the page shows.

### Sound

- With **Sound** on, each listed impact sounds its clacks once, and again if it's replayed. There's
  one for each contact that isn't quiet, so balls that only nudge each other make none. The tests
  hear what's sent to the speaker, but nobody has listened to it.
- If replaying one impact breaks into another's slow motion, the rest of that one's clacks come when
  the swing goes on. Stopping the swing drops them.

### Small windows

- From 360 px to 1600 px wide, neighboring contacts' figures stay apart, and the headline keeps each
  contact's name on one line. That's measured in one machine's fonts.
- At 360 px and at 1280 px, the three choices of end fit, and the page doesn't scroll sideways.

## The code

It's all in site/src, and `stet release` builds it into site/dist. The rules have no vars or views,
and read best in this order:

1. `units` says what the whole numbers count, and `ball` and `side` say what they're about.
2. `impact` works out one impact. Each `contact` of its `chain` proposes a push, which the `ledger`
   makes.
3. `cradle` swings the row between impacts, by `pendulum` and `leaning`. A `lift` and a row are a
   `setup`, from which a swing begins.
4. `mirror` has all that's special about a mirrored row, and can be skipped at first.
5. `pulse` reads an impact as an `instant` for each frame and a `passage` for each contact, which has
   its figures and verdict. From those come the `totals` and the `headline`, which `words` words.
6. `player` plays a swing as it's watched. It leaves out each `rattle`, and slows the other impacts by
   `sampling` them.
7. A `trial` is a result, the `album` keeps results, `contrast` compares two, and `link` writes a
   setup as text.

`desk`, `workshop` and `results` hold the page's main state, and `app` puts the views together.

Most tests are beside the file that they test. Among their helpers, `samples` makes rows and swings,
`driving` opens and works the page, and `read_chart`, `read_picture` and `read_results` read it back.
Claims, spec functions and `plain_model` repeat what they check on purpose, so don't merge them with it.

The page uses Stet's look, icons, sortable list, data table, undo history, dialog, toasts and
shortcuts. It leaves extra/sortable/dragging, which is made for lifting a thing by resting a finger
on it, since a ball should move at once. There's no part for charts, so the chart is drawn by hand.
It leaves extra/diff_view, which compares text and not rows of balls. The kept results are cards, and
not a data table, since each has a picture and a headline and there's nothing to sort.
