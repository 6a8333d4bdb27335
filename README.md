# The Clacking Relay

A desk cradle on which you hang two to eight balls of steel, wood, rubber and clay, from 20 g to
400 g, with gaps of up to 1 mm. At each impact time slows, and you watch the squeeze pass from ball
to ball. A chart under the row shows where the pulse went through, split, turned back or died.
Keep a result, and the next swing is compared with it.

It's a web page of HTML and SVG, written in Stet. Stet's pages are experimental, and this one has
been tried only in Chromium.

    stet run --watch    # serves it at http://127.0.0.1:8080, and needs Node 22.15 or later
    stet test           # runs the tests, some of them in Chromium
    stet prove          # proves the claims
    stet release        # writes the site to site/dist

## Using it

- Drag a ball aside and let go, or press **Swing**. A dragged ball is let go from the whole degree
  that **Angle** shows, so any swing can be repeated.
- Lift **From left**, **From right** or from **Both ends** at once. An angle that has been lowered or
  dragged stays where it's left.
- Pick one of the rows to try, or select a ball and change its material, weight and gap.
- Every ball stays wholly in the picture, except while slow motion is zoomed in, or a ball that was
  grabbed then is still held. The camera pulls back in the last moments of slow motion. The cradle is
  only drawn smaller when it's set up for a swing that could send an end ball past about 43°, going
  by the row's momentum and energy.
- The picture keeps its size and zoom from the moment that a ball is pressed, until it's let go or the
  drag is canceled. So the ball stays under the pointer, as far as it can be lifted. The picture is
  then fitted to the new swing.
- The chart stays on a swing's first impact, so that there's time to read it. Click it to stop time
  at that moment, or choose a later impact from the list below it.
- A ball takes no part in an impact if neither side of it is squeezed at any moment. Its ribbon is
  gray, it's in no baton, and its energy has a fourth total, "took no part", which is left out at
  0%. Only the balls that take part set which way is "on".
- The totals are shares of the whole row's energy. They're whole percents that add up to 100, each
  within a point of its true figure, so equal shares may read a point apart. Challenges go by them,
  and one that's been met stays met.
- "Mixed team" needs a ball of each material to take part, and not just to hang in the row.
- Each figure under a contact is rounded by itself, and 0% is left out. A quiet contact shows only
  its heat. Verdicts go by the unrounded figures, so one that made 1.7% reads "quiet" and "2% heat".
- An impact may end while a slow ball is still crossing a gap. That contact then reads "quiet", and
  the balls may meet in a later impact.
- A contact reads "died" only if more became heat than went on or went back, and the heat is at
  least a third of its four figures together: on, back, heat and trails. With less, it reads
  "split".
- A headline passes over a "split", "back" or "died" at a contact whose four figures, unrounded, come
  to under a quarter of those at any one later contact of the same pulse. Quiet contacts don't count.
- If the total that's shown for "went on" is more than twice the one for heat, the pulse that's
  heading "on" is said to have "split" where it would have "mostly died", and its story carries on.
  Neither of these rules changes the verdict under a contact.
- A headline that doesn't say "turned back" adds the total that came back, if that's 33% or more.
- A headline that doesn't say "died" ends with the total for heat, if that's 33% or more.
- Where two pulses meet, a contact tells of the one that's heading with most of the energy, among
  the balls that take part. So a ball that bounces off from the other side can read as "through".
- A contact that only a weaker pulse from the other side reaches tells of that one. Its mark faces
  the other way, and the headline gives it a sentence of its own.
- With **Sound** on, each listed impact sounds its clacks once, and again if it's replayed. There's
  one for each contact that isn't quiet, so an impact in which the balls only nudge each other has
  none. If replaying one impact breaks into another's slow motion, the rest of that one's clacks
  come when the swing goes on. Stopping the swing drops them.
- **Undo** takes back one change to the row, or one run of a slider between swings. It leaves the
  lift alone, unless the change was to one of the rows to try, or was a Rehang.
- The address holds your row, so it can be shared. The browser remembers which challenges you've met.
- **How it works** explains the chart, swinging from both ends and the comparison, and lists the keys.

### Swinging from both ends

- With **Both ends** chosen, Swing lifts the number that **Balls lifted** shows from each end, to the
  same angle, and lets them all go together. Each end starts from where it would if it were lifted
  alone.
- No ball can be in both hands, so at most half of the row is lifted from each end, rounded down. A
  larger number is cut down to that, in a link too. So such a swing always has an impact.
- The limit on **Angle** counts the weight at both ends, since all of their energy could go to one
  ball. So it can be lower than for either end alone.
- The chart reads as in any impact where two pulses meet. If the two ends bring the same energy, "on"
  is rightward. As always, a ball that takes no part brings none.
- A row that reads the same from either end, in materials, weights and gaps between balls, stays its
  own mirror image, even if it rattles. Each ball's velocity is the opposite of its twin's, and a
  middle ball stays still.
- It meets no challenge. That goes by the lift that was swung, whatever has been chosen since.
- It's kept, rehung and compared like any other swing. In a link, `both` stands where `left` or
  `right` does, for `row` and for `vs`.
- Dragging a ball lifts just that side, and chooses **From left** or **From right**. The rows to try
  keep their own lifts.

### Keeping and comparing

- **Keep** saves a result: the latest swing's first impact, with the row and lift that made it,
  whatever has been charted or changed since. A swing becomes the latest when its balls are let go.
  With no impact, Keep is disabled.
- The browser remembers up to six results, A to F, and a new one takes the first free letter. A
  seventh is refused. Keeping the same row and lift again only names its letter, even if there are
  six. The last ball's gap never counts as a difference.
- **Rehang** sets a result up and swings it, as one step for Undo.
- One result at most is the baseline. Keep makes its result the baseline, unless it's refused, and
  you can choose another or none. Removing the baseline leaves none, even if another tab removes it.
- The comparison is at the foot of the page, and sets the baseline against the latest swing's first
  impact. It has both charts, what differs, the change in each total, and each ball's leaving
  velocity. Equal shares have equally wide ribbons, so a shorter row has a narrower chart. Each chart
  has its own times.
- Balls and contacts are matched by number, whichever side was lifted. A contact is marked if its
  verdict is another word, and not if it only faces the other way. Rows of different lengths aren't
  matched.
- While there's a baseline, the address and **Copy link** add `&vs=` and its code. Only the address
  holds the choice of baseline, so each tab has its own. One that you haven't kept is called "Shared",
  and is gone once you choose another. If `vs` is unreadable or has no impact, the page warns you and
  opens the row alone.
- If you've asked for less motion, a link doesn't swing by itself. The comparison then shows only the
  baseline until you press Swing.

## The rules

These are proved, for every row and every swing:

- **Balls keep their left-to-right order.** Measured along its arc, each lies wholly to the left of
  the next, whether it's swinging or held. In the picture, no center is less than the two radii to
  the right of the one before it, and slow motion only shows the row that's hanging.
- **Balls never pull on each other.** No push within an impact draws two balls together. Wherever
  the row is cut in two, an impact never gives the left part momentum toward the right part. Between
  impacts, each ball's velocity changes just as it would if the ball hung alone. So does its place,
  unless a neighbor that's touching it pushes it away. Holding a ball aside doesn't move the balls
  behind it, and only moves those ahead by leaning on them.
- **Every impact conserves momentum,** exactly, from the velocities that the balls arrive with to
  those that they swing on with.
- **No impact adds energy.** The balls never leave with more kinetic energy than they came with,
  and no ball is lifted.
- **The swing between impacts adds no energy beyond rounding.** That's at most 1.5 µJ a kilogram in
  each half millisecond, for a ball that's within 88° of hanging and slower than 2 m/s. A ball that
  gives way to its neighbor only goes down.
- **The chart follows an impact from the balls that came in to those that left.** At each moment
  that's charted, the impact has all of its momentum, and all of its energy as motion, squeeze or
  heat. Each ball that takes part is charted with its own energy. The table's last line has the row's
  momentum and energy, before and after.
- **A ball that's counted as taking no part keeps its velocity,** and has no energy going on or
  coming back at any instant of the chart. That it's counted so whenever it isn't squeezed is only
  tested.
- **The chart's totals add up to 100,** and none is negative. That each is within a point of its true
  figure is only tested.
- **A contact never reads "died" unless its heat is a third or more of its four figures.** That it
  does read so when it should is only tested.
- **A headline never has the pulse that's heading "on" die if over twice as much went on as became
  heat,** going by the totals that are shown. It passes over the contacts that the rule of a quarter
  says, and over no other that isn't quiet, up to where the pulse died. That's proved of the contacts
  and fates that are chosen for it. Putting those into words is only tested.
- **If 33% or more came back, the headline says "turned back" or gives that figure.** That it isn't
  given otherwise, and the sentence about heat, are only tested.
- **Each change in a total is the difference of the two results' totals, and the changes add up to
  zero.** "Took no part" is left out only if both have 0%.
- **The comparison finds no differences exactly when Keep would call the two results the same.** Which
  ones it lists otherwise is only tested. In rows of one length, a contact is marked exactly when its
  verdicts differ, and in other rows none is.
- **Keeping or removing a result leaves the others in the list as they were.** A new one takes the
  first free letter. Keep refuses a result only if it's new and six are kept. Saving the list in the
  browser, sharing it between tabs and reading each row and lift back are only tested.
- **A swing begins from the row and lift that are remembered with it,** at a whole degree even if it
  was dragged, and its listed impacts are of that row.
- **Both ends are let go at the same instant, each from where it would be if it were lifted alone**
  to the same angle. Every ball starts from rest, the balls between the hands hang, and no ball is in
  both hands.
- **No impact or lean makes a mirrored row lopsided.** If twins would be in opposite places with
  opposite velocities after swinging alone, then they are after any impacts and any giving way, exactly.
  That the lift and a lone ball's swing are the same on both sides is only tested.
- **A result whose lift is from both ends meets no challenge.** That the page judges the lift that was
  swung, and not one that's been chosen since, is only tested.
- **From one end, "Mixed team" is met exactly when the total that went on is 80% or more, and a ball of
  each material is counted as taking part.** The other challenges' goals are only tested.

The rules of motion hold because the forces only propose each push. A ledger then makes it in whole
numbers, and cuts it down if it would take more energy than the squeeze has stored. Likewise, a
swinging ball is stopped at its neighbor's surface, and a ball that would be drawn across its
neighbor is moved clear.

This is where the proofs stop:

- They cover calls that return. That none panics or runs forever is only tested.
- They say what an impact may not do, and one that did nothing would pass. Likewise for a lone ball's
  swing: its period and its drag are only tested.
- They don't say where a lift puts the balls. That the right balls rise to the angle that's shown,
  and the row's limit on that angle, are only tested, for one end or both.
- They're about a cradle's own steps. That the page leaves a swing alone until it has died down, or
  is stopped, is only tested.
- The prover can't follow a sine, so the drawn order is checked as each picture is laid out. That
  this never moves a ball by more than rounding, and that the radii are right, is only tested.
- They end at the values that are handed to the views. Choosing which impacts to list, turning
  energies into shares and figures into text, and all of the drawing are only tested.

These are only tested:

- **A result shows exactly the figures that its row and lift give when swung,** also after a reload
  or through a link. Only the row and lift are saved, and the impact is worked out again. In drawn
  swings, it's equal in every figure to the one that the page lists.
- **Keeping, comparing or removing never disturbs the swing, makes a clack or meets a challenge.** A
  page on which that's done is compared with one that's left alone. Which result is the baseline is
  only tested too.
- **Links and kept results from one end give the figures that they always have.** Three are pinned to
  the micrometer a second, and many more to the figures that the page shows.
- **A mirrored row that's swung from both ends stays mirrored** from the lift on. Drawn rows are checked
  exactly, at every step of their first two seconds, and are compared with the plain model.
- If the two ends bring the same energy, "on" is rightward. The three choices of end fit at 360 px.
- The two compared charts have one scale, and the page doesn't scroll sideways. That's measured at
  1280 px and at 360 px.
- **How a pulse divides follows from the weights, materials and gaps.** Any two balls are compared
  with the textbook's formula for their speeds, and with Hertz's for their dent and their time in
  contact. Five touching spheres are compared with their known speeds. Whole swings, of two to eight
  balls with any number lifted from either end or both, are compared with a plain model that shares
  only the table of materials with the code. If no two balls part and meet again in an impact, every
  velocity agrees to 2% of the speed at which they met. Balls that rattle are chaotic, so their final
  speeds are plausible, and not exact: about 1 listed impact in 20 is further out than that. Each
  contact's heat nearly always agrees to 3% of the energy even then. One impact of 14,688 was 4% out.
- An impact happens when two balls meet and at no other time, and its dents stay shallow. Rounding
  doesn't build up into a gain of energy over a swing, and no ball flies over the bar.
- An impact doesn't end just as 1% of its energy is coming to a contact, unless it runs out of time.
  One that squeezes a contact with a tenth of the swing's energy is always listed.
- **The energy of a ball that isn't touched is never shown as going on or coming back.** The
  heading, the totals, the ribbons and the batons are compared with the velocities, in every listed
  impact.
- **The heat under the contacts adds up to the chart's total,** apart from rounding, in every listed
  impact. Each contact shows all the heat that was made there, as a share of the energy that the
  impact began with. That includes any squeeze that's left when the impact ends.
- **A contact that turned 2% or more of the energy into heat is never called quiet.** Choosing the
  verdict is proved to keep this, if no figure is negative. Working out the figures is only tested.
  So is the rule that under 2% of the energy crosses a quiet contact, either way.
- **Every ball stays in the picture.** The tests skip the camera's glide, and only see when it
  begins.
- **A grabbed ball stays under the pointer,** to within 1 px across, whether or not the camera is zoomed
  in. Grabbing one in the middle of the camera's glide has been tried, but has no test.
- Neighboring contacts' figures stay apart, and the headline keeps each contact's name on one line.
  That's measured in windows from 360 px to 1600 px wide, in one machine's fonts.
- All that the page shows: the picture, the slow motion, the chart, its verdicts and the figures.
- **With sound on, no listed impact loses its clacks or sounds them twice,** unless it's replayed or
  the swing is stopped in the middle of it. The tests hear what the page sends to the speaker, but
  nobody has listened to it.

## What's simplified

- Balls push by Hertz's law, and each material gives back a fixed share of a squeeze. The materials'
  figures are typical ones, and weren't measured. Balls don't spin or ring, and a dent lasts only
  until its impact ends.
- Balls swing as pendulums do at small angles, so a high swing is a little too quick. The lift is
  limited so that no string could go slack.
- An impact takes no time on the swing's clock. Its dents and the gaps that it crosses decide the
  new velocities, and then each ball goes on from where it was. Balls that are more than 2.5 mm
  apart meet in a later impact, and so may those that need over 15 ms to cross a gap. An impact is
  cut off after a quarter of a second. Working out such a long one can stall the page for about 0.3 s.
  Kept results are worked out as the page opens, so six of the longest delay that by about 2 s.
- After a swing's first impact, a rattle is worked out, but isn't slowed or listed. That's an impact
  that changes no ball's velocity by 6 cm/s, nor by enough to give a still ball 2% of the swing's
  energy. Balls that meet at under 3 mm/s only lean on each other. Once no ball swings as far as
  1.5 mm, the cradle is put at rest.
- The slightest squeeze counts as taking part, even one that's too faint to change a velocity. So a
  ball that's only grazed has all of its energy counted as going on or coming back.
- The picture exaggerates the squeeze. The chart follows the direction that has most of the energy
  among the balls that take part, so when balls come in from both ends, the ribbons and totals show
  the weaker pulse as coming back. Heat counts whichever side it came from, so a contact's figures
  can add up to more than the one before it passed on.

## The code

It's all in site/src. The rules have no vars or views, and read best in this order: `ball`, `ledger`,
`contact`, `mirror`, `impact`, `pendulum`, `cradle`, `lift`, `pulse` and `player`, and then `trial`,
`album` and `contrast` for kept results. `course` chooses what a headline tells, and `words` words it.
`desk`, `workshop` and `results` hold the page's main state, and `app` puts the views together. The
plain model is plain_model.tests.

The page uses Stet's look, icons, sortable list, data table, undo history, dialog, toasts and
shortcuts. It leaves extra/sortable/dragging, which is made for lifting a thing by resting a finger
on it, since a ball should move at once. There's no part for charts, so the chart is drawn by hand.
It leaves extra/diff_view, which compares text and not rows of balls. The kept results are cards, and
not a data table, since each has a picture and a headline and there's nothing to sort.
