import ./cradle { Row }
import ./samples { rubber, strike }

test "all of the energy is somewhere at every instant" (balls: Row, hundredths: u8) {
  instant = instant_at(Pulse(strike(balls)), F64(hundredths % 101) / 100.0)
  expect (instant.energy_from(0, :right) - 1.0).abs() < 1e-9
}

test "no energy goes missing between two frames in which a ball turns round" {
  instant = instant_at(Pulse(strike([rubber(20), rubber(60)])), 0.61)
  expect (instant.energy_from(0, :right) - 1.0).abs() < 1e-9
}
