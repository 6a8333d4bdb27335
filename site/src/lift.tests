import ./samples { steel }

test "a lift is cut down to fit the row" {
  even = List.filled(3, steel(100))
  expect Lift {}.fitted(even) == Lift {}
  expect Lift { count: 7, degrees: 90 }.fitted(even) == Lift { count: 3, degrees: 40 }

  uneven: Row = [steel(320), steel(20)]
  expect Lift { ends: :left }.fitted(uneven).degrees == 20
  expect Lift { ends: :right }.fitted(uneven).degrees == 30
}

test "no ball flies as high as the bar" (balls: Row, ends: Ends, count: u8) {
  set_time_limit(120s)
  lift = Lift { ends, count: Int(count), degrees: 90 }.fitted(balls)
  var swinging = lift.cradle_at(balls, F64(lift.degrees))
  for _ in 0..1500 {
    _ = swinging.tick()
    expect balls.size.all_below(i => swinging.radians(i).to_degrees().abs() <= 80.0)
  }
}
