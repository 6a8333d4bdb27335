import ./ball { Ball }
import ./cradle { Row }
import ./lift { Ends }
import ./passage { Verdict }
import ./samples {
  are_near, clay, drawn_setup, first_pulse, listed_pulses, parsed, rubber, steel, strike, wood,
}
import ./totals { Totals }

fn verdicts(pulse: Pulse) -> List<Verdict> { pulse.passages.map(passage => passage.verdict()) }

fn shares(passage: Passage) -> List<F64> {
  [passage.onward, passage.back, passage.heat, passage.trails]
}

// Without loss, a ball passes on 4ab / (a + b)² of its energy, which is 64% for weights of 1 and 4.
test "a heavier ball sends the rest of the pulse back, and a lighter one leaves it to follow on" {
  into_heavy = Pulse(strike([steel(100), steel(400)]))
  expect are_near(shares(into_heavy.passages[0]), [0.64, 0.36, 0.0, 0.0], 0.01)
  expect Totals(into_heavy) == Totals { onward: 64, back: 35, heat: 1, idle: 0 }

  into_light = Pulse(strike([steel(400), steel(100)]))
  expect are_near(shares(into_light.passages[0]), [0.64, 0.0, 0.0, 0.36], 0.01)
  expect verdicts(into_heavy) == [:split] and verdicts(into_light) == [:split]
}

// With a restitution of √0.02, the balls leave at 0.429 and 0.571 m/s.
test "the pulse dies in clay" {
  pulse = Pulse(strike([steel(100), clay(100)]))
  expect are_near(shares(pulse.passages[0]), [0.326, 0.0, 0.49, 0.184], 0.005)
  expect verdicts(pulse) == [:died]
}

test "an echo is put down to the contact that caused it, from either side" {
  balls = [steel(40), steel(40), steel(40), steel(400)]
  expect verdicts(Pulse(strike(balls))) == [:through, :through, :back]

  leftward = Pulse(strike(balls.reversed(), velocities: [0.0, 0.0, 0.0, -1.0]))
  expect leftward.heading == :left and verdicts(leftward) == [:back, :through, :through]
}

// The ends only have the same weights and gaps. Their materials, and the balls between, may differ.
test "if the two ends bring the same energy, on is rightward" (balls: Row, count: u8, degrees: u8) {
  set_time_limit(120s)
  var matched: List<Ball> = balls
  (lifted, last) = (drawn_setup(balls, :both, count, degrees).lift.count, balls.size - 1)
  for i in 0..lifted { matched[last - i].weight = balls[i].weight }
  for i in 0..lifted - 1 { matched[last - i - 1].gap = balls[i].gap }
  expect first_pulse(drawn_setup(matched, :both, count, degrees)).heading == :right
}

test "ends of the same weight tie however it's shared out, and ten grams breaks the tie" {
  (grams, heading) = each((300, Side.right), (310, Side.left))
  balls = [steel(200), wood(200), rubber(50), clay(100), steel(grams)]
  expect first_pulse(drawn_setup(balls, :both, 1, each(u8(0), u8(35)))).heading == heading
}

test "the contacts behind a pulse aren't reached" {
  pulse = Pulse(strike(List.filled(3, steel(100, gap: 5)), velocities: [0.0, 1.0]))
  expect verdicts(pulse) == [:quiet, :through]
}

test "what goes through one contact is what arrives at the next" (balls: Row) {
  pulse = Pulse(strike(balls))
  var arriving = 1.0
  for contact, passage in pulse.passages {
    expect (pulse.strength(contact) - arriving).abs() < 1e-6

    // The figures go beyond that only by heat, from an echo or from a squeeze that's left over.
    echo_heat = max(passage.onward + pulse.end().heat[contact] - arriving, 0.0)
    expect (passage.arrived() - arriving - echo_heat - pulse.end().stored[contact]).abs() < 1e-6
    arriving = passage.onward
  }
}

// The share of their energy that the balls lost, going by their velocities alone.
fn share_lost(pulse: Pulse) -> F64 {
  before = pulse.before.sum(body => body.weight * body.velocity * body.velocity)
  after = pulse.after.sum(body => body.weight * body.velocity * body.velocity)
  F64(before - after) / F64(before)
}

fn expect_all_heat_placed(pulse: Pulse) {
  expect pulse.passages.sum(passage => passage.heat).is_near(share_lost(pulse), 1e-9)
  for contact, passage in pulse.passages {
    expect passage.heat >= pulse.end().heat[contact]
    expect passage.heat < 0.02 or passage.verdict() != :quiet
  }
}

test "all that the balls lose in any impact is heat at the contact that made it" (
  balls: Row,
  ends: Ends,
  count: u8,
  degrees: u8,
) {
  set_time_limit(120s)
  for pulse in listed_pulses(drawn_setup(balls, ends, count, degrees), 25) {
    expect_all_heat_placed(pulse)
  }
}

test "a squeeze that's left when its impact ends is heat too" {
  code = "left-2-13_steel-2-6_steel-2-0_steel-2-10_steel-40-9_steel-35-10_steel-17-1_steel-2-0"
  pulse = listed_pulses(parsed(code), 12)[0]
  expect pulse.end().stored.sum() > 0.001
  expect_all_heat_placed(pulse)
}

// Of the main pulse, 1.6% goes on at 3–4, 1.8% is heat and 64% trails. From the right, 5% goes on.
test "a main pulse that hardly acts gives way to the other, though both would read as split" {
  setup = parsed("right-1-9_wood-24-0_rubber-25-6_wood-34-0_steel-6-1")
  pulse = listed_pulses(setup, 30)[5]
  expect pulse.heading == :right and pulse.passages[2].heading == :left
  expect pulse.passages[2].verdict() == :split
}

// What some balls and the contacts between them gained, going by the velocities and the heat.
fn share_gained(pulse: Pulse, from: Int, to: Int) -> F64 {
  motion = pulse.after[from..to].sum(Body.joules) - pulse.before[from..to].sum(Body.joules)
  heat = pulse.passages[from..to - 1].sum(passage => passage.heat)
  motion / pulse.before.sum(Body.joules) + heat
}

test "under 2% of the energy crosses a quiet contact, either way, in any impact" (
  balls: Row,
  ends: Ends,
  count: u8,
  degrees: u8,
) {
  set_time_limit(120s)
  for pulse in listed_pulses(drawn_setup(balls, ends, count, degrees), 25) {
    for contact, passage in pulse.passages {
      if passage.verdict() != :quiet { continue }
      expect share_gained(pulse, 0, contact + 1).abs() < 0.02
      expect share_gained(pulse, contact + 1, balls.size).abs() < 0.02
    }
  }
}
