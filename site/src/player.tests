import ./lift { Ends }
import ./samples { clay, drawn_setup, listed_pulses, played, rubber, steel, strike }

fn three_steel() -> Player { Player(List.filled(3, steel(100, gap: 2)), Lift {}) }

fn watch(edit player: Player, seconds: F64, pace: F64? = 1.0, frame: F64 = 0.02) {
  for _ in 0..(seconds / frame).round().to_int_clamped() { _ = player.advance(frame, pace) }
}

test "the swing waits while an impact is shown, and then goes on" {
  var player = three_steel()
  player.start()
  watch(edit player, 1.1)
  expect player.records.size == 1 and player.slow_motion?.index == 0

  waiting = copy player.cradle
  watch(edit player, 2.0)
  expect player.cradle == waiting
  watch(edit player, 0.6)
  expect player.slow_motion is none and player.cradle.radians(2) > 0.4
  watch(edit player, 0.3)
  expect player.slow_motion?.index == 1
}

test "what happens doesn't depend on the frame rate or the slow motion" {
  var slowed = Player([steel(100), rubber(200), clay(50)], Lift {})
  slowed.start()
  var hurried = copy slowed
  watch(edit slowed, 90.0, frame: 0.007)
  watch(edit hurried, 90.0, pace: none, frame: 0.05)
  expect slowed.phase == :still and hurried.phase == :still
  expect slowed.records.size > 1 and slowed.records == hurried.records
}

fn clacks_in(edit player: Player, frames: Int) -> Int {
  var count = 0
  for _ in 0..frames { count += player.advance(0.02, 1.0).size }
  count
}

// Each impact of three balls has two clacks. The replay begins between those of the second.
test "an impact whose slow motion is broken into by a replay is heard out afterward, and only once" {
  var player = three_steel()
  player.start()
  while player.records.size < 2 { _ = clacks_in(edit player, 1) }
  while clacks_in(edit player, 1) == 0 {}

  index = each(0, 1)
  player.replay(index)
  var replayed = 0
  while player.slow_motion is not none { replayed += clacks_in(edit player, 1) }
  expect replayed == 2
  expect clacks_in(edit player, 5) == if index == 0 { 1 } else { 0 }
}

test "a drag becomes the lift that the next swing repeats" {
  var player = three_steel()
  player.hold(1, 75.0)
  player.let_go()
  expect player.phase == :swinging and player.lift() == Lift { ends: :right, count: 2, degrees: 40 }
}

test "a dragged ball is let go just as Swing would let it go" (balls: Row, at: u8, tenths: i16) {
  var dragged = Player(balls, Lift {})
  dragged.hold(Int(at) % balls.size, F64(tenths % 500) / 10.0)
  dragged.let_go()
  if (tenths % 500).abs() < 50 {
    expect dragged.phase == :still and dragged.swung is none
    return
  }

  var repeated = copy dragged
  repeated.start()
  _ = repeated.advance(lifting_seconds, none)
  expect dragged.swung == dragged.setup() and repeated == dragged
}

test "a swing's row and lift are remembered until the next one is let go" {
  var player = three_steel()
  player.start()
  player.set_lift(Lift { degrees: 25 })
  watch(edit player, 1.1)
  player.set_lift(Lift { degrees: 10 })
  player.hang([clay(50), clay(50)])
  player.start()
  watch(edit player, 0.7)
  expect player.swung == Setup { balls: three_steel().cradle.balls, lift: Lift { degrees: 25 } }
  watch(edit player, 0.2)
  expect player.swung == Setup { balls: [clay(50), clay(50)], lift: Lift { degrees: 10 } }
  expect player.records.is_empty()
}

test "a ball that is put back doesn't swing" {
  var player = three_steel()
  player.hold(0, -2.0)
  player.let_go()
  expect player == three_steel()
}

type Step =
  | start
  | stop
  | hold(u8, i8)
  | let_go
  | pause
  | replay(u8)
  | freeze(u8, u8)
  | hang(Row)
  | watch

test "whatever is done in whatever order, slow motion shows the row that is hanging" (
  steps: List<Step>,
) {
  set_time_limit(120s)
  var player = three_steel()
  for step in steps {
    match step {
      :start => player.start()
      :stop => player.stop()
      :hold(at, degrees) => player.hold(Int(at) % player.cradle.balls.size, F64(degrees))
      :let_go => player.let_go()
      :pause => player.toggle_pause()
      :replay(index) => player.replay(index)
      :freeze(index, hundredths) => _ = player.freeze(index, F64(hundredths) / 100.0)
      :hang(balls) => player.hang(balls)
      :watch => watch(edit player, 1.1)
    }

    if player.slow_motion is some(motion) {
      expect player.records[motion.index].cradle.balls == player.cradle.balls
    }

    expect player.is_under_way() or not player.is_paused
  }
}

test "an impact that was waiting to be shown doesn't turn up in the next swing" {
  var player = Player { ..three_steel(), waiting: [Pulse(strike([clay(50), clay(50)]))] }
  player.start()
  watch(edit player, 1.1)
  expect player.records[0].pulse.balls == player.cradle.balls
}

test "any impact that squeezes a contact with a tenth of the swing's energy is listed" (
  balls: Row,
  ends: Ends,
  count: u8,
  degrees: u8,
) {
  set_time_limit(120s)

  // Faint impacts matter most in a low swing, so this draws from 5° to 16°.
  setup = drawn_setup(balls, ends, count, 35 - degrees % 12)
  listed = listed_pulses(setup, 20).map(pulse => pulse.before)
  var swinging = setup.lifted()
  heights = List.filled_by(balls.size, i => 0.13 * (1.0 - swinging.radians(i).cos()))
  joules = List.filled_by(balls.size, i => balls[i].kilograms() * 9.81 * heights[i]).sum()

  for _ in 0..2000 {
    for found in swinging.tick() {
      is_hard = found.frames.any(frame => frame.squeezes.any(squeeze => squeeze >= joules / 10.0))
      expect not is_hard or listed.has(found.before)
    }

    if swinging.is_nearly_still() { break }
  }
}

// In millimeters. A pendulum of 13 cm turns through 8.687 radians of its cycle in a second.
fn widest_swing(cradle: Cradle) -> F64 {
  reaches = List.filled_by(cradle.balls.size, i => {
    (F64(cradle.offsets[i]) / 1e6).hypot(F64(cradle.bodies[i].velocity) / 1e3 / 8.687)
  })

  reaches.max() else panic("a row has balls")
}

// The proofs are about a cradle's own ticks, and would let the player hang another in its place.
test "a swing is left alone until no ball swings as far as 1.5 mm" {
  set_time_limit(120s)
  balls: Row = each(
    [20, 370, 400, 110, 20, 230, 400, 400].map(grams => steel(grams, gap: 3)),
    [clay(100), clay(100)],
    [rubber(60), steel(300, gap: 10), clay(20)],
  )

  var player = played(Setup { balls }, 8)
  var alone = copy player.cradle
  while player.phase == :swinging {
    expect player.cradle == alone and widest_swing(alone) > 1.499
    _ = player.advance(tick_seconds, none)
    _ = alone.tick()
  }

  expect widest_swing(alone) < 1.501
}
