// Compares all that's shown as going on or coming back with the velocities of the balls that were
// touched, in every listed impact of a swing.
import ./cradle { Row }
import ./ledger { Body }
import ./lift { Ends }
import ./pulse { Pulse }
import ./ribbons { Kind, ribbons_of }
import ./samples { drawn_setup, listed_pulses, steel, strike }
import ./shapes { batons }
import ./side { Side }
import ./totals { Totals }

// A squeeze can fall between two frames, but then it shows in the ball's velocity.
fn touched_balls(pulse: Pulse) -> List<Int> {
  List.filled_by(pulse.balls.size, ball => ball).filter(ball => {
    pulse.after[ball] != pulse.before[ball]
      or pulse.instants.any(
        now => [ball - 1, ball].any(at => (now.squeezes.get(at) else 0.0) > 0.0)
      )
  })
}

// The share of the whole row's energy that the touched balls have in moving toward a side.
fn share_toward(side: Side, bodies: [Body], pulse: Pulse) -> F64 {
  moving = touched_balls(pulse).filter(ball => bodies[ball].meters_a_second() * side.sign > 0.0)
  moving.sum(ball => bodies[ball].joules()) / pulse.before.sum(Body.joules)
}

fn width_at_foot(pulse: Pulse, kind: Kind) -> F64 {
  ribbons = ribbons_of(pulse).filter(ribbon => ribbon.kind == kind)
  ribbons.sum(ribbon => ribbon.shares[ribbon.shares.size - 1])
}

fn expect_only_touched_balls_counted(pulse: Pulse) {
  (ahead, behind) = (pulse.heading, pulse.heading.opposite())
  expect share_toward(ahead, pulse.before, pulse) >= share_toward(behind, pulse.before, pulse)

  (onward, back) =
    (share_toward(ahead, pulse.after, pulse), share_toward(behind, pulse.after, pulse))
  expect F64(Totals(pulse).onward).is_near(100.0 * onward, 1.0)
  expect F64(Totals(pulse).back).is_near(100.0 * back, 1.0)

  // A ribbon of under 0.1% isn't drawn.
  expect width_at_foot(pulse, :onward).is_near(onward, 0.008)
  expect width_at_foot(pulse, :back).is_near(back, 0.008)

  places = pulse.balls.map(_ => 0.0)
  (onward_baton, back_baton) = batons(pulse.end(), places, places)
  expect onward_baton.share.is_near(onward + pulse.end().stored.sum(), 1e-9)
  expect back_baton.share.is_near(back, 1e-9)
}

fn expect_the_rest_counted_apart(pulse: Pulse) {
  joules = pulse.before.sum(Body.joules)
  idle = 1.0 - touched_balls(pulse).sum(ball => pulse.before[ball].joules()) / joules
  expect F64(Totals(pulse).idle).is_near(100.0 * idle, 1.0)
  expect F64(Totals(pulse).heat)
    .is_near(100.0 - 100.0 * pulse.after.sum(Body.joules) / joules, 0.501)
  expect width_at_foot(pulse, :idle).is_near(idle, 0.008)
}

test "only the balls that are touched set the heading, go on or come back" (
  balls: Row,
  ends: Ends,
  count: u8,
  degrees: u8,
) {
  set_time_limit(120s)
  for pulse in listed_pulses(drawn_setup(balls, ends, count, degrees), 25) {
    expect_only_touched_balls_counted(pulse)
    expect_the_rest_counted_apart(pulse)
  }
}

// Ball 1 is touching ball 2, and is faster or slower by a hundredth of a millimeter a second.
test "the slightest squeeze counts, even one that's too faint to change a velocity" {
  balls = [steel(400), steel(400), steel(20)]
  pressing = Pulse(strike(balls, velocities: [0.50001, 0.5, 0.5]))
  expect pressing.takes_part == [true, true, false] and pressing.after == pressing.before
  expect Totals(pressing) == Totals { onward: 98, back: 0, heat: 0, idle: 2 }

  parting = Pulse(strike(balls, velocities: [0.49999, 0.5, 0.5]))
  expect Totals(parting) == Totals { onward: 0, back: 0, heat: 0, idle: 100 }
}

// Ball 1 is flying away with most of the energy. Of the two that meet, ball 2 has more.
test "where two pulses meet, a ball that takes no part doesn't choose which is told of" {
  pulse = Pulse(strike(List.filled(3, steel(100, gap: 5)), velocities: [-1.0, 0.5, -0.3]))
  expect pulse.heading == :right and pulse.passages[1].heading == :right
  expect Totals(pulse) == Totals { onward: 19, back: 6, heat: 0, idle: 75 }
}
