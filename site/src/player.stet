// Plays a swing as it's watched. The balls are lifted and let go, and at each impact the swing
// waits while that impact is shown in slow motion.
import ./clack { Clack, clacks_between }
import ./cradle { Cradle, Row }
import ./instant { Instant }
import ./pendulum { tick_seconds }
import ./lift { Lift, min_degrees }
import ./pulse { Pulse }
import ./rattle { is_rattle, jolt }
import ./sampling { instant_at, seconds_per_progress }
import ./setup { Setup }
import ./side { Side }

const lifting_seconds = 0.8

pub type Phase = still | lifting(progress: F64) | held(degrees: F64) | swinging

// A pulse, and the cradle as it was when that pulse ran through it.
pub type Record { pub readonly pulse: Pulse, pub readonly cradle: Cradle }
  claim @pulse.balls == @cradle.balls

// How far the slow motion of a recorded pulse has got, from 0 to 1.
pub data SlowMotion { index: Int, progress: F64 = 0.0 }

pub type Player {
  pub readonly cradle: Cradle,
  pub readonly phase: Phase = :still,
  pub readonly is_paused: Bool = false,
  // The row and lift of the latest swing, which made the records.
  pub readonly swung: Setup? = none,
  pub readonly records: List<Frozen<Record>> = [],
  pub readonly slow_motion: SlowMotion? = none,
  // The pulse that's being studied, whose slow motion is the slowest.
  pub readonly chosen: Int = 0,
  wanted_lift: Lift,
  // One tick can end with several impacts, which are shown in turn.
  waiting: List<Pulse> = [],
  // Time that has passed, but doesn't yet make up a tick.
  spare_seconds: F64 = 0.0,
  // How far the latest record's clacks have been given out, from 0 to 1.
  heard_to: F64 = 1.0,
  // What `flight_radians` stays at while the balls swing, whatever lift is chosen.
  swing_flight: F64? = none,
}
  // Slow motion only ever shows the row that's hanging.
  claim if @slow_motion is some(motion) {
    0 <= motion.index < @records.size and @records[motion.index].cradle.balls == @cradle.balls
  }
  claim every record in @records { record.cradle.balls == @records[0].cradle.balls }
  claim if @phase == :swinging {
    every record in @records { record.cradle.balls == @cradle.balls }
  }
  claim every record in @records { @swung?.balls == record.cradle.balls }
  claim if @phase == :swinging { @swung?.balls == @cradle.balls }
  claim every pulse in @waiting { pulse.balls == @cradle.balls }
  claim if @phase is :held(_) { @slow_motion is none }

pub fn Player.new(balls: Row, lift: Lift) -> Player {
  Player { cradle: Cradle(balls), wanted_lift: lift }
}

pub fn Player.lift(self) -> Lift { @wanted_lift.fitted(@cradle.balls) }

pub fn Player.setup(self) -> Setup { Setup { balls: @cradle.balls, lift: @lift() } }

pub fn Player.set_lift(edit self, lift: Lift) { @wanted_lift = lift }

pub fn Player.is_under_way(self) -> Bool {
  @slow_motion is not none or @phase is :lifting(_) | :swinging
}

pub fn Player.has_stale_records(self) -> Bool {
  @records.first() is some(record) and record.cradle.balls != @cradle.balls
}

// The radians that the picture needs room for: those of the swing that's under way, or else of the
// next one and of any impact that's being replayed.
pub fn Player.flight_radians(self) -> F64 {
  if @swing_flight is some(flight) { return flight }
  next = @setup().lifted().flight_radians()
  motion = @slow_motion else return next
  max(next, @records[motion.index].cradle.flight_radians())
}

// Stops the swing and hangs this row. What has been recorded stays until the next swing.
pub fn Player.hang(edit self, balls: Row) {
  @cradle = Cradle(balls)
  @phase = :still
  @swing_flight = none
  @waiting.clear()
  @slow_motion = none
  @is_paused = false
}

pub fn Player.stop(edit self) { @hang(copy @cradle.balls) }

pub fn Player.start(edit self) {
  @stop()
  @phase = :lifting(0.0)
}

// Holds a ball at an angle, which is positive to the right.
pub fn Player.hold(edit self, at: Int, degrees: F64) {
  @stop()
  side: Side = if degrees < 0.0 { :left } else { :right }
  lift = Lift.by_ball(@cradle.balls, at, side, degrees.abs().round().to_int_clamped(0, 90))
  allowed = min(degrees.abs(), F64(lift.highest_degrees(@cradle.balls)))
  if allowed >= F64(min_degrees) { @wanted_lift = lift.fitted(@cradle.balls) }
  @cradle = lift.cradle_at(@cradle.balls, allowed)
  @phase = :held(allowed)
}

// A ball that has been brought back to its place is just put down.
pub fn Player.let_go(edit self) {
  :held(degrees) = @phase else return
  if degrees >= F64(min_degrees) { @begin_swing() } else { @stop() }
}

// A dragged ball may be between two degrees, but it's let go from the whole one that's shown.
fn Player.begin_swing(edit self) {
  proved require @slow_motion is none
  claim @swung == old @setup() and @cradle == old @setup().lifted() and @records.is_empty()

  chosen_setup = @setup()
  @cradle = chosen_setup.lifted()
  @swung = chosen_setup
  @phase = :swinging
  @swing_flight = @cradle.flight_radians()
  @records.clear()
  @chosen = 0
  @heard_to = 1.0
  @spare_seconds = 0.0
}

pub fn Player.toggle_pause(edit self) { @is_paused = @is_under_way() and not @is_paused }

pub fn Player.replay(edit self, index: Int) {
  if not (0 <= index < @records.size) or @phase is :held(_) { return }
  @chosen = index
  if @has_stale_records() { return }
  @slow_motion = SlowMotion { index }
  @is_paused = false
}

// Stops time at one moment of a recorded pulse. If that one was showing, this returns the clacks
// that were passed on the way.
pub fn Player.freeze(edit self, index: Int, progress: F64) -> List<Clack> {
  earlier = copy @slow_motion
  @replay(index)
  motion = @slow_motion else return []
  moment = progress.clamp(0.0, 1.0)
  @slow_motion = SlowMotion { ..motion, progress: moment }
  @is_paused = true
  if earlier is some(from) and from.index == index {
    @hear(index, from.progress, moment)
  } else {
    []
  }
}

// Moves on by some of the watcher's seconds, and returns the clacks that came in them. A pace of 2
// plays slow motion twice as fast as usual, and with none, impacts aren't slowed.
pub fn Player.advance(edit self, seconds: F64, pace: F64?) -> List<Clack> {
  if @is_paused { return [] }
  if @slow_motion is some(motion) {
    progress = motion.progress + seconds * (pace else 1.0) / @slow_seconds(motion.index)
    @slow_motion = if progress < 1.0 { SlowMotion { ..motion, progress } } else { none }
    return @hear(motion.index, motion.progress, progress)
  }

  match @phase {
    :lifting(progress) => @raise(progress + seconds / lifting_seconds)
    :swinging => return @swing(seconds, pace is not none)
    :still | :held(_) => {}
  }

  []
}

// The clacks in a part of a recorded pulse. They come together, so they share the volume.
fn Player.hear(edit self, index: Int, from: F64, to: F64) -> List<Clack> {
  if index == @records.size - 1 { @heard_to = max(@heard_to, to) }
  clacks = clacks_between(@records[index].pulse, from, to)
  clacks.map(clack => Clack { ..clack, loudness: clack.loudness / F64(clacks.size) })
}

// The balls ease up to their height, and wait there for the last quarter of the time.
fn Player.raise(edit self, progress: F64) {
  proved require @slow_motion is none

  part = min(progress / 0.75, 1.0)
  eased = part * part * (3.0 - 2.0 * part)
  @cradle = @lift().cradle_at(@cradle.balls, F64(@lift().degrees) * eased)
  if progress < 1.0 { @phase = :lifting(progress) } else { @begin_swing() }
}

fn Player.swing(edit self, seconds: F64, slows: Bool) -> List<Clack> {
  proved require @phase == :swinging

  var clacks = List<Clack>()
  @spare_seconds += seconds
  while @slow_motion is none {
    if @heard_to < 1.0 {
      // The latest impact wasn't slowed, or a replay of another one cut its slow motion short.
      clacks.append(@hear(@records.size - 1, @heard_to, 1.0))
    } else if not @waiting.is_empty() {
      @record(@waiting.remove(0), slows)
    } else if @spare_seconds >= tick_seconds {
      @spare_seconds -= tick_seconds
      @waiting = @cradle.tick().map(impact => Pulse(impact))
    } else {
      break
    }
  }

  if @slow_motion is none and @cradle.is_nearly_still() { @stop() }
  clacks
}

fn Player.record(edit self, take pulse: Pulse, slows: Bool) {
  proved require @phase == :swinging and pulse.balls == @cradle.balls

  if @records.first() is some(first) and is_rattle(pulse, first.pulse) { return }
  if slows { @slow_motion = SlowMotion { index: @records.size } }
  @records.push(Frozen.of(Record { pulse, cradle: @cradle }))
  @heard_to = 0.0
}

// How long a pulse's slow motion lasts. A swing has dozens, so all but the chosen one are brief.
fn Player.slow_seconds(self, index: Int) -> F64 {
  full = (F64(@records[index].pulse.instants.size) / 20.0).clamp(2.5, 6.0)
  if index == @chosen { full } else { full * (jolt(@records[index].pulse) * 0.7).clamp(0.12, 0.4) }
}

// What slow motion is showing. The factor is how many times slower than life it's running, and the
// seconds left are the watcher's.
pub data Slowed { index: Int, record: Frozen<Record>, now: Instant, factor: F64, seconds_left: F64 }

pub fn Player.slowed(self, pace: F64?) -> Slowed? {
  claim if result is some(shown) { shown.record.cradle.balls == @cradle.balls }

  motion = try @slow_motion
  record = @records[motion.index]
  watched_seconds = @slow_seconds(motion.index) / (pace else 1.0)

  Slowed {
    index: motion.index,
    record,
    now: instant_at(record.pulse, motion.progress),
    factor: watched_seconds / seconds_per_progress(record.pulse, motion.progress),
    seconds_left: watched_seconds * (1.0 - motion.progress),
  }
}
