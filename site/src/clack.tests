import ./cradle { Row }
import ./lift { Ends }
import ./samples { clay, drawn_setup, listed_pulses, parsed, steel, strike, wood }

test "each contact clacks once, in its softer ball's voice, and more faintly as the pulse fades" {
  pulse = Pulse(strike([steel(100), wood(100), clay(100), steel(100)]))
  var heard = List<Clack>()
  for step in 0..50 {
    heard.append(clacks_between(pulse, F64(step) / 50.0, F64(step + 1) / 50.0))
  }

  expect heard.map(clack => clack.material) == [:wood, :clay, :clay]

  along_row = clacks_between(pulse, 0.0, 1.0)
  expect along_row[0].loudness > along_row[1].loudness > along_row[2].loudness
}

// Ball 1 has 1 / (1 + 0.9²) of the energy, and the clay turns nearly all of both balls' into heat.
test "a clack's loudness goes by the pulse's strength, and not by the heat" {
  pulse = Pulse(strike([clay(100), clay(100)], velocities: [0.5, -0.45]))
  expect clacks_between(pulse, 0.0, 1.0)[0].loudness.is_near(jolt(pulse) / 1.81.sqrt(), 1e-6)
}

// The heavy ball brings 64% of the energy and stops, and the light one leaves with 99%.
test "a clack is as loud as the pulse that leaves, if that's stronger than the one that came" {
  pulse = Pulse(strike([steel(400), steel(100)], velocities: [0.2, -0.3]))
  expect clacks_between(pulse, 0.0, 1.0)[0].loudness.is_near(jolt(pulse) * 0.99.sqrt(), 0.002)
}

fn expect_every_clack(pulse: Pulse) {
  expect clacks_between(pulse, 0.0, 1.0).size
    == pulse.passages.count(passage => passage.verdict() != :quiet)
}

test "a contact clacks even if its squeeze comes and goes between two frames" {
  code = "right-2-35_steel-36-0_steel-26-0_steel-21-5_steel-13-1_steel-18-0_steel-22-0_steel-2-0_steel-8-3"
  pulse = listed_pulses(parsed(code), 30)[19]
  expect pulse.instants.all(now => now.squeezes[0] == 0.0) and pulse.passages[0].verdict() != :quiet
  expect_every_clack(pulse)
}

test "every contact that isn't quiet has a clack, in any listed impact" (
  balls: Row,
  ends: Ends,
  count: u8,
  degrees: u8,
) {
  set_time_limit(120s)
  for pulse in listed_pulses(drawn_setup(balls, ends, count, degrees), 25) {
    expect_every_clack(pulse)
  }
}
