import ./samples { steel }
import ./setup { Setup }

test "a lift is cut down to fit the row" {
  even = List.filled(3, steel(100))
  expect Lift {}.fitted(even) == Lift {}
  expect Lift { count: 7, degrees: 90 }.fitted(even) == Lift { count: 3, degrees: 40 }

  uneven: Row = [steel(320), steel(20)]
  expect Lift { ends: :left }.fitted(uneven).degrees == 20
  expect Lift { ends: :right }.fitted(uneven).degrees == 30
}

test "at most half of the row is lifted from each end" {
  (size, most) = each((2, 1), (3, 1), (4, 2), (5, 2), (8, 4))
  balls: Row = List.filled(size, steel(100))
  expect Lift { ends: :both, count: each(most, most + 1, size) }.fitted(balls).count == most
}

// 80° × √(20 / 320) is 20°, and 80° × √(20 / 640) is 14.1°.
test "the highest angle goes by the weight at both ends" {
  balls: Row = [steel(320), steel(20), steel(320)]
  expect Ends.all.map(ends => Lift { ends }.fitted(balls).degrees) == [20, 20, 14]
}

// 10° on a 130 mm string is 22,689,280 nm.
test "each hand closes the gaps at its own end, and the middle ball hangs" {
  balls: Row = [
    steel(100, gap: 3),
    steel(100, gap: 5),
    steel(100, gap: 7),
    steel(100, gap: 10),
    steel(100),
  ]
  expect Lift { ends: :both, count: 2 }.cradle_at(balls, 10.0).offsets
    == [-22_389_280, -22_689_280, 0, 22_689_280, 21_689_280]
}

test "no ball flies as high as the bar" (balls: Row, ends: Ends, count: u8) {
  set_time_limit(120s)
  lift = Lift { ends, count: Int(count), degrees: 90 }.fitted(balls)
  var swinging = Setup { balls, lift }.lifted()
  for _ in 0..1500 {
    _ = swinging.tick()
    expect balls.size.all_below(i => swinging.radians(i).to_degrees().abs() <= 80.0)
  }
}
