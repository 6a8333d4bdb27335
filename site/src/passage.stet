// What became of a pulse at one contact: the four figures under it on the chart, and its verdict.
// Every energy here is a share of what the balls had as the impact began.
import ./instant { Instant }
import ./side { Side }

// Less than this share of the energy is too little to tell of.
const least_told = 0.02

pub table Verdict | label: Str | phrase: Str {
  through         | "through"  | "went through"
  split           | "split"    | "split"
  back            | "back"     | "turned back"
  died            | "died"     | "mostly died"
  quiet           | "quiet"    | "not reached"
}

// What became of the energy that reached a contact, going toward `heading`. What `trails` stayed
// with the ball that brought it, which followed on behind. `heat` is all that was made there. Balls
// on both sides can feed that, so the four may add up to more than the pulse's strength.
pub data Passage { heading: Side, onward: F64, back: F64, heat: F64, trails: F64 }

pub fn Passage.arrived(self) -> F64 { @onward + @back + @heat + @trails }

// Which of a passage's figures stands out. Heat can do so and still be small beside what trails.
type Lead = too_little | onward | back | heat | no_figure

fn Passage.lead(self) -> Lead {
  // A ball may be carrying much of the energy, and yet never meet its neighbor.
  if @onward + @back + @heat < least_told { return :too_little }
  arrived = @arrived()
  if @onward >= arrived * 0.75 { return :onward }
  if @back > arrived / 2.0 { return :back }
  if @heat > max(@onward, @back) { :heat } else { :no_figure }
}

pub fn Passage.verdict(self) -> Verdict {
  claim if @heat >= 0.02 and @onward >= 0.0 and @back >= 0.0 { result != :quiet }

  // A pulse has only died where its heat is at least a third of the four figures.
  claim if result == :died { not (@heat < (@onward + @back + @heat + @trails) / 3.0) }

  match @lead() {
    :too_little => :quiet
    :onward => :through
    :back => :back
    :heat => if @heat < @arrived() / 3.0 { :split } else { :died }
    :no_figure => :split
  }
}

// Where the pulse hardly acts, a weaker one may be coming the other way. That's the one that's told
// of, if it did something else there.
pub fn passage_at(contact: Int, instants: [Instant]) -> Passage {
  heading = instants[0].heading
  along = passage_toward(heading, contact, instants)
  if along.onward + along.back >= least_told { return along }

  against = passage_toward(heading.opposite(), contact, instants)
  acts_more = against.onward + against.back > along.onward + along.back

  // Comparing verdicts won't do, since "split" covers two leads. A pulse that only made some heat
  // can read "split", and would then hide another that really was divided.
  if acts_more and against.lead() != along.lead() { against } else { along }
}

// Energy that crosses a contact may be sent back over it from further along. It still went through
// here, so this goes by how far the energy beyond the contact rose, and not by where it ended.
fn passage_toward(side: Side, contact: Int, instants: [Instant]) -> Passage {
  (near, far) = near_and_far(side, contact)
  last = instants[instants.size - 1]
  from_far = instants.map(instant => instant.energy_from(far, side))
  onward = greatest_rise(from_far, from_far[0])
  stopped = max(brought_toward(side, contact, instants) - onward, 0.0)
  still_moving = max(stopped - last.heat[contact], 0.0)
  trails = last.motion_toward(side, near).clamp(0.0, still_moving)

  // A squeeze that's left when the impact ends is never given back.
  heat = last.heat[contact] + last.stored[contact]
  Passage { heading: side, onward, back: still_moving - trails, heat, trails }
}

// The energy that a pulse itself brings to a contact, including what the near ball began with.
pub fn brought_toward(side: Side, contact: Int, instants: [Instant]) -> F64 {
  (near, _) = near_and_far(side, contact)
  from_near = instants.map(instant => instant.energy_from(near, side))
  greatest_rise(from_near, from_near[0] - max(instants[0].motion_toward(side, near), 0.0))
}

// A contact's two balls, in the order that a pulse going toward this side meets them.
fn near_and_far(side: Side, contact: Int) -> (Int, Int) {
  if side == :right { (contact, contact + 1) } else { (contact + 1, contact) }
}

fn greatest_rise(levels: [F64], start: F64) -> F64 {
  var lowest = start, rise = 0.0
  for level in levels {
    lowest = min(lowest, level)
    rise = max(rise, level - lowest)
  }

  rise
}
