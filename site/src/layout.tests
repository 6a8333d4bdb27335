import ./cradle { Row }
import ./pulse { Side }
import ./samples { are_near, drawn_setup, steel, wood }

// Their radii are 14.52, 50.31 and 14.52 mm, so with the gap the row is 159.7 mm wide.
test "the balls hang side by side, with their gaps, about the middle of the bar" {
  balls = [steel(100, gap: 10), wood(400), steel(100)]
  centers = Layout(balls).centers(Cradle(balls))
  expect are_near(centers.map(center => center.0), [-65.33, 0.5, 65.33], 0.01)
}

// So the order that's drawn is the cradle's own, and isn't only made by moving a ball clear.
test "each ball is drawn at the end of its string, all through any swing" (
  balls: Row,
  side: Side,
  count: u8,
  degrees: u8,
) {
  set_time_limit(120s)
  (plan, lift) = (Layout(balls), drawn_setup(balls, side, count, degrees).lift)
  var swinging = lift.cradle_at(balls, F64(lift.degrees))
  for _ in 0..1500 {
    for i, (x, y) in plan.centers(swinging) {
      radians = F64(swinging.offsets[i]) / 130e6
      expect (x - plan.pivots[i] - 130.0 * radians.sin()).abs() < 1e-9
      expect (y - 130.0 * radians.cos()).abs() < 1e-9
    }

    _ = swinging.tick()
  }
}
