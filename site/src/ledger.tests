fn light_into_heavy() -> Ledger {
  Ledger([Body { weight: 10, velocity: 4000 }, Body { weight: 30, velocity: 0 }])
}

fn velocities(ledger: Ledger) -> List<Int> { ledger.bodies.map(body => body.velocity) }

test "a perfect spring stores the energy of the approach, and gives it all back" {
  var ledger = light_into_heavy()
  ledger.push(0, 100, 100)
  expect velocities(ledger) == [1000, 1000]
  expect ledger.accounts == [Account { stored: 120_000_000, heat: 0, impulse: 30_000 }]

  ledger.push(0, 100, 100)
  expect velocities(ledger) == [-2000, 2000]
  expect ledger.accounts == [Account { stored: 0, heat: 0, impulse: 60_000 }]
}

test "a dead contact stores nothing, so it can't push the balls apart" {
  var ledger = light_into_heavy()
  ledger.push(0, 100, 0)
  ledger.push(0, 100, 0)
  expect velocities(ledger) == [1000, 1000]
  expect ledger.accounts[0].heat == 120_000_000
}

test "a push that would add energy is cut down" {
  var ledger = light_into_heavy()
  ledger.push(0, 800, 100)
  expect velocities(ledger) == [-2000, 2000]
}

test "what is still stored when the balls part becomes heat" {
  var ledger = light_into_heavy()
  ledger.push(0, 100, 75)
  expect ledger.accounts[0].stored == 90_000_000
  ledger.release(0)
  expect ledger.accounts == [Account { stored: 0, heat: 120_000_000, impulse: 30_000 }]
}
