// Balls, rows and swings for the tests to use. Nothing here opens a page.
import random { Rng }
import ./ball { Ball, Gap, Material }
import ./cradle { Row }
import ./experiments
import ./impact { Impact }
import ./ledger { Body }
import ./lift { Ends, Lift, max_degrees, min_degrees }
import ./link
import ./player { Player }
import ./pulse { Pulse }
import ./setup { Setup }

pub fn steel(grams: Int, gap: Gap = 0) -> Ball {
  Ball { material: :steel, weight: grams / 10, gap }
}

pub fn wood(grams: Int) -> Ball { Ball { material: :wood, weight: grams / 10 } }

pub fn rubber(grams: Int) -> Ball { Ball { material: :rubber, weight: grams / 10 } }

pub fn clay(grams: Int) -> Ball { Ball { material: :clay, weight: grams / 10 } }

// The impact among balls that are in their places, and have these velocities in meters a second.
// Any further balls are still.
pub fn strike(balls: [Ball], velocities: [F64] = [1.0]) -> Impact {
  bodies = List.filled_by(balls.size, i => {
    Body {
      weight: balls[i].weight,
      velocity: ((velocities.get(i) else 0.0) * 1e6).to_int_clamped(),
    }
  })

  impact.resolve(balls, bodies, balls[..balls.size - 1].map(ball => F64(ball.gap) / 10.0 / 1000.0))
}

pub fn are_near(found: [F64], expected: [F64], tolerance: F64) -> Bool {
  found.size == expected.size
    and found.size.all_below(i => (found[i] - expected[i]).abs() <= tolerance)
}

pub fn parsed(code: Str) -> Setup { link.parse(code) else panic("{code} can't be read") }

pub fn ready_made(title: Str) -> Setup {
  (experiments.all.first_where(row => row.title == title) else panic("no such row")).setup
}

// Any balls. Half of them touch, so that several contacts are squeezed at once.
pub fn drawn_row(edit rng: Rng, size: Int) -> Row {
  List.filled_by(size, _ => {
    gap = if rng.below(2) == 0 { 0 } else { 1 + rng.below(10) }
    Ball { material: any_material(edit rng), weight: 2 + rng.below(39), gap }
  })
}

// Balls whose gaps are at most 0.3 mm, of the materials that `material` draws.
pub fn drawn_close_row(edit rng: Rng, size: Int, material: fn(edit Rng) -> Material) -> Row {
  List.filled_by(size, _ => {
    Ball { material: material(edit rng), weight: 2 + rng.below(39), gap: rng.below(4) }
  })
}

pub fn any_material(edit rng: Rng) -> Material { Material.all[rng.below(4)] }

// Makes a swing out of generated values. One hand never has every ball, so there's an impact.
pub fn drawn_setup(balls: Row, ends: Ends, count: u8, degrees: u8) -> Setup {
  most = if ends == :both { balls.size / 2 } else { balls.size - 1 }
  wanted = Lift {
    ends,
    count: 1 + Int(count) % most,
    degrees: max_degrees - Int(degrees) % (max_degrees - min_degrees + 1),
  }

  Setup { balls, lift: wanted.fitted(balls) }
}

// The left half of the row, and its reflection. The last ball's gap is left as it was drawn.
pub fn reflected(balls: Row) -> Row {
  var row: List<Ball> = balls
  last = row.size - 1
  for i in 0..row.size / 2 {
    row[last - i] = Ball { ..balls[i], gap: row[last - i].gap }
    row[last - 1 - i].gap = balls[i].gap
  }

  row
}

// A swing at full speed, this many tenths of a second after Swing is pressed. The lift takes eight.
pub fn played(setup: Setup, tenths: Int) -> Player {
  var playing = Player(setup.balls, setup.lift)
  playing.start()
  for _ in 0..tenths { _ = playing.advance(0.1, none) }
  playing
}

// The impacts that the page would list by then.
pub fn listed_pulses(setup: Setup, tenths: Int) -> List<Pulse> {
  played(setup, tenths).records.map(record => record.pulse)
}

pub fn first_pulse(setup: Setup) -> Pulse { listed_pulses(setup, 12)[0] }
