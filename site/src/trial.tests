import ./cradle { Row }
import ./lift { Ends, Lift }
import ./link
import ./samples { drawn_setup, first_pulse, parsed, played, steel }

test "a result that's read from its code has the very impact that its swing is listed with" (
  balls: Row,
  ends: Ends,
  count: u8,
  degrees: u8,
) {
  set_time_limit(120s)
  swung = drawn_setup(balls, ends, count, degrees)
  found = run(parsed(link.write(swung))) else panic("no impact")
  expect found.setup == swung and found.pulse.value == first_pulse(swung)
}

test "the lowest lift crosses the widest gaps" {
  lift = Lift { ends: each(Ends.left, Ends.right), count: each(1, 7), degrees: 5 }
  expect run(Setup { balls: List.filled(8, steel(100, gap: 10)), lift }) is not none
}

test "the lowest lift from both ends crosses the widest gaps, even with no ball left hanging" {
  lift = Lift { ends: :both, count: each(1, 4), degrees: 5 }
  expect run(Setup { balls: List.filled(8, steel(100, gap: 10)), lift }) is not none
}

// The gaps close a little less with each swing to and fro, so the first few are the nearest misses.
test "with every ball lifted there's no result, and the swing has no impact" (
  balls: Row,
  is_from_left: Bool,
  degrees: u8,
) {
  set_time_limit(120s)
  ends: Ends = if is_from_left { :left } else { :right }
  lift = Lift { ends, count: balls.size, degrees: Int(degrees) % 41 }.fitted(balls)
  expect run(Setup { balls, lift }) is none
  expect played(Setup { balls, lift }, 24).records.is_empty()
}

// Links and kept results hold only a code, so its figures mustn't drift. These are in µm/s. The
// second code asks for more degrees than its row allows, and the last two lift over half of theirs.
test "a code for a swing from one end gives the very figures that it always has" {
  (code, velocities): (Str, List<Int>) = each(
    (
      "left-1-30_steel-8-0_wood-6-0_rubber-6-3_steel-30-3_clay-30-0",
      [-230559, -104662, -30750, 135540, 106440],
    ),
    (
      "right-3-40_steel-10-0_wood-20-2_rubber-10-4_steel-30-2",
      [-753820, -705253, -363291, -379157],
    ),
    (
      "left-4-12_clay-5-1_steel-40-0_wood-2-10_steel-9-3_rubber-17-0",
      [128240, 122364, 187517, 183595, 289197],
    ),
  )

  found = run(parsed(code)) else panic("no impact")
  expect found.pulse.after.map(body => body.velocity) == velocities
}
