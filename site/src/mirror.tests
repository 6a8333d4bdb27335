import ./cradle { Cradle, Row }
import ./ledger { Account }
import ./samples { clay, drawn_setup, parsed, played, reflected, steel }

fn expect_opposite(figures: [Int]) { expect figures.reversed().map(figure => -figure) == figures }

// This looks at rattles too, and between impacts, where balls lean on each other.
fn expect_stays_mirrored(take swinging: Cradle, ticks: Int) {
  for _ in 0..ticks {
    for found in swinging.tick() {
      expect found.takes_part.reversed() == found.takes_part
      for frame in found.frames {
        expect_opposite(frame.bodies.map(body => body.velocity))
        expect frame.accounts.reversed() == frame.accounts
        expect frame.squeezes.reversed() == frame.squeezes
      }
    }

    expect_opposite(swinging.offsets)
    expect_opposite(swinging.bodies.map(body => body.velocity))
  }
}

test "a mirrored row that's swung from both ends is exactly mirrored at every moment" (
  balls: Row,
  count: u8,
  degrees: u8,
) {
  set_time_limit(120s)
  expect_stays_mirrored(drawn_setup(reflected(balls), :both, count, degrees).lifted(), 4000)
}

// The two middle balls come to lean on each other across their gap, too slowly for an impact.
test "balls that lean on each other give way evenly" {
  balls = [steel(20), Ball { ..clay(30), gap: 1 }, clay(30), steel(20)]
  expect_stays_mirrored(drawn_setup(balls, :both, 0, 0).lifted(), 4000)
}

// These are in nanometers, two seconds after the balls are let go.
test "a mirrored row that's swung from one end goes on just as it always has" {
  (code, offsets): (Str, List<Int>) = each(
    ("left-1-30_steel-10-0_steel-10-0_steel-10-0", [-7492918, 1242399, 2686932]),
    ("right-1-40_steel-2-0_clay-3-1_clay-3-0_steel-2-0", [938020, 938020, 918284, 918284]),
  )
  expect played(parsed(code), 28).cradle.offsets == offsets
}

// Each outer ball brings 10 × 3000², and has 30 taken from its velocity by each unit.
test "a ball that's pushed from both sides stays still, and each side stores its own ball's energy" {
  var ledger = Ledger([(10, 3000), (30, 0), (10, -3000)].map(((weight, velocity)) => Body {
    weight,
    velocity,
  }))

  push_twins(edit ledger, 0, 100, 100)
  expect ledger.bodies.map(body => body.velocity) == [0, 0, 0]
  expect ledger.accounts == List.filled(2, Account { stored: 90_000_000, heat: 0, impulse: 30_000 })

  push_twins(edit ledger, 0, 400, 100)
  expect ledger.bodies.map(body => body.velocity) == [-3000, 0, 3000]
}
