// Helpers that several files of tests share.
import ./ball { Ball, Gap }
import ./impact { Impact }
import ./ledger { Body }
import ./player { Player }
import ./pulse { Pulse }
import ./setup { Setup }

pub fn steel(grams: Int, gap: Gap = 0) -> Ball {
  Ball { material: :steel, weight: grams / 10, gap }
}

pub fn wood(grams: Int) -> Ball { Ball { material: :wood, weight: grams / 10 } }

pub fn rubber(grams: Int) -> Ball { Ball { material: :rubber, weight: grams / 10 } }

pub fn clay(grams: Int) -> Ball { Ball { material: :clay, weight: grams / 10 } }

// The impact among balls that are in their places, and have these velocities in meters a second.
// Any further balls are still.
pub fn strike(balls: [Ball], velocities: [F64] = [1.0]) -> Impact {
  bodies = List.filled_by(balls.size, i => {
    Body {
      weight: balls[i].weight,
      velocity: ((velocities.get(i) else 0.0) * 1e6).to_int_clamped(),
    }
  })

  impact.resolve(
    balls,
    bodies,
    balls[..balls.size - 1].map(ball => ball.gap_millimeters() / 1000.0),
  )
}

pub fn are_near(found: [F64], expected: [F64], tolerance: F64) -> Bool {
  found.size == expected.size
    and found.size.all_below(i => (found[i] - expected[i]).abs() <= tolerance)
}

// The first impact of a swing, as the page would record it.
pub fn first_pulse(setup: Setup) -> Pulse {
  var playing = Player(setup.balls, setup.lift)
  playing.start()
  for _ in 0..12 { playing.advance(0.1, none) }
  playing.records[0].pulse
}
