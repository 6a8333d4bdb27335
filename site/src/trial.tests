import ./cradle { Row }
import ./lift { Lift }
import ./link
import ./pulse { Side }
import ./samples { drawn_setup, first_pulse, played, steel }

test "a result that's read from its code has the very impact that its swing is listed with" (
  balls: Row,
  side: Side,
  count: u8,
  degrees: u8,
) {
  set_time_limit(120s)
  swung = drawn_setup(balls, side, count, degrees)
  found = run(link.parse(link.write(swung)) else panic("unreadable")) else panic("no impact")
  expect found.setup == swung and found.pulse.value == first_pulse(swung)
}

test "the lowest lift crosses the widest gaps" {
  lift = Lift { side: each(Side.left, Side.right), count: each(1, 7), degrees: 5 }
  expect run(Setup { balls: List.filled(8, steel(100, gap: 10)), lift }) is not none
}

// The gaps close a little less with each swing to and fro, so the first few are the nearest misses.
test "with every ball lifted there's no result, and the swing has no impact" (
  balls: Row,
  side: Side,
  degrees: u8,
) {
  set_time_limit(120s)
  lift = Lift { side, count: balls.size, degrees: Int(degrees) % 41 }.fitted(balls)
  expect run(Setup { balls, lift }) is none
  expect played(Setup { balls, lift }, 24).records.is_empty()
}
