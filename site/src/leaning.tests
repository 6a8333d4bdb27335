import ./samples { steel }

test "of two balls that lean on each other, the higher gives way, and no third ball follows" {
  balls = List.filled(3, steel(100))
  expect give_way(balls, [0, 500, 300]) == [0, 300, 300]
  expect give_way(balls, [-300, -500, 0]) == [-300, -300, 0]
  expect give_way(balls, [200, -100, 700]) == [0, 0, 700]
}
