test "a link reads back as the setup that it was written for" (balls: Row, wanted: Lift) {
  shared = Setup { balls, lift: wanted.fitted(balls) }
  expect parse(write(shared)) == shared
}

test "a damaged link is refused" {
  code = each(
    "",
    "left-1-30",
    "left-1-30_steel-10-0",
    "left-1-30_steel-10-0_steel-10",
    "left-1-30_steel-10-0_glass-10-0",
    "left-1-30_steel-10-0_steel-41-0",
    "left-1-30_steel-10-11_steel-10-0",
    "up-1-30_steel-10-0_steel-10-0",
  )
  expect parse(code) is none
}

expect parse("left-1-30" + "_clay-2-0".repeat(9)) is none
expect parse("left-99-999_clay-2-0_clay-2-0")?.lift == Lift { count: 2, degrees: 40 }

expect parse("both-99-999" + "_clay-2-0".repeat(3))?.lift
  == Lift { ends: :both, count: 1, degrees: 40 }
