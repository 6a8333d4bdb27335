import ./cradle { Cradle, Row }
import ./samples { drawn_setup }

// The left half of the row, and its reflection. The last ball's gap is left as it was drawn.
fn reflected(balls: Row) -> Row {
  var row: List<Ball> = balls
  last = row.size - 1
  for i in 0..row.size / 2 {
    row[last - i] = Ball { ..balls[i], gap: row[last - i].gap }
    row[last - 1 - i].gap = balls[i].gap
  }

  row
}

fn expect_opposite(figures: [Int]) { expect figures.reversed().map(figure => -figure) == figures }

// This looks at rattles too, and between impacts, where balls lean on each other.
fn expect_stays_mirrored(take swinging: Cradle, ticks: Int) {
  for _ in 0..ticks {
    for found in swinging.tick() {
      expect found.takes_part.reversed() == found.takes_part
      for frame in found.frames {
        expect_opposite(frame.bodies.map(body => body.velocity))
        expect frame.accounts.reversed() == frame.accounts
        expect frame.squeezes.reversed() == frame.squeezes
      }
    }

    expect_opposite(swinging.offsets)
    expect_opposite(swinging.bodies.map(body => body.velocity))
  }
}

test "a mirrored row that's swung from both ends is exactly mirrored at every moment" (
  balls: Row,
  count: u8,
  degrees: u8,
) {
  set_time_limit(120s)
  expect_stays_mirrored(drawn_setup(reflected(balls), :both, count, degrees).lifted(), 4000)
}
