import ./cradle { Row }
import ./experiments
import ./lift { Ends, Lift }
import ./samples { are_near, drawn_setup, steel, wood }
import ./setup { Setup }

// Their radii are 14.52, 50.31 and 14.52 mm, so with the gap the row is 159.7 mm wide.
test "the balls hang side by side, with their gaps, about the middle of the bar" {
  balls = [steel(100, gap: 10), wood(400), steel(100)]
  centers = Layout(balls).centers(Cradle(balls))
  expect are_near(centers.map(center => center.0), [-65.33, 0.5, 65.33], 0.01)
}

// So the order that's drawn is the cradle's own, and isn't only made by moving a ball clear.
test "each ball is drawn at the end of its string, all through any swing" (
  balls: Row,
  ends: Ends,
  count: u8,
  degrees: u8,
) {
  set_time_limit(120s)
  plan = Layout(balls)
  var swinging = drawn_setup(balls, ends, count, degrees).lifted()
  for _ in 0..1500 {
    for i, (x, y) in plan.centers(swinging) {
      radians = F64(swinging.offsets[i]) / 130e6
      expect (x - plan.pivots[i] - 130.0 * radians.sin()).abs() < 1e-9
      expect (y - 130.0 * radians.cos()).abs() < 1e-9
    }

    _ = swinging.tick()
  }
}

fn layout_for(swung: Setup) -> Layout {
  Layout(swung.balls, flight: swung.lifted().flight_radians())
}

test "no ball needs the margin, in any swing" (balls: Row, ends: Ends, count: u8, degrees: u8) {
  set_time_limit(120s)

  // Only a high swing comes near the edge, so this draws from 29° to 40°.
  swung = drawn_setup(balls, ends, count, degrees % 12)
  plan = layout_for(swung)
  var swinging = swung.lifted()
  for _ in 0..3000 {
    for i, (x, y) in plan.centers(swinging) {
      expect x.abs() + plan.radii[i] <= plan.width() / 2.0 - flight_margin
      expect y - plan.radii[i] >= top
    }

    _ = swinging.tick()
  }
}

test "room is only taken for a swing that may need it" {
  roomy = experiments.all.filter(row => layout_for(row.setup).room > 92.0)
  expect roomy.map(row => row.title) == ["The whip"]
  expect layout_for(Setup { balls: roomy[0].setup.balls, lift: Lift { degrees: 15 } }).room == 92.0

  // One ball can't send another off at over twice its speed, and balls that swing as one never
  // meet.
  expect layout_for(Setup { balls: [steel(400), steel(20)], lift: Lift { degrees: 17 } }).room
    == 92.0
  expect layout_for(Setup {
    balls: List.filled(5, steel(100)),
    lift: Lift { count: 5, degrees: 40 },
  }).room == 92.0
}
