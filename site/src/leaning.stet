// How neighbors stay out of each other between impacts. An offset is how far a ball is along its
// arc, in nanometers to the right of where it hangs.
import ./ball { Ball, gap_nanometers }

// No ball has come further toward its neighbor than the gap between them allows. A step of gap is
// 100,000 nm.
pub spec fn are_apart(balls: [Ball], offsets: [Int]) -> Bool {
  offsets.size <= balls.size
    and every i in 1..offsets.size { offsets[i - 1] - offsets[i] <= balls[i - 1].gap * 100_000 }
}

// A ball that isn't where it would be alone has been pushed there, by a neighbor that's touching
// it. It has given way toward where it hangs, so it hasn't been lifted.
pub spec fn are_only_pushed(balls: [Ball], alone: [Int], offsets: [Int]) -> Bool {
  alone.size == balls.size and offsets.size == balls.size and every i, offset in offsets {
    (offset <= alone[i] or (offset <= 0 and touches_next(balls, offsets, i - 1)))
      and (offset >= alone[i] or (offset >= 0 and touches_next(balls, offsets, i)))
  }
}

pub spec fn touches_next(balls: [Ball], offsets: [Int], at: Int) -> Bool {
  0 <= at < min(balls.size, offsets.size) - 1
    and offsets[at] - offsets[at + 1] == balls[at].gap * 100_000
}

// Where two balls lean on each other, the higher one gives way, since lifting one would add energy.
pub fn give_way(balls: [Ball], wanted: [Int]) -> List<Int> {
  require wanted.size == balls.size and wanted.size >= 1
  claim result.size == wanted.size and are_apart(balls, result)
  claim every i, offset in result { min(0, wanted[i]) <= offset <= max(0, wanted[i]) }
  claim are_only_pushed(balls, wanted, result)
  claim if are_apart(balls, wanted) { result == wanted }

  var offsets: List<Int> = wanted
  for i in 1..offsets.size {
    offsets[i] = max(offsets[i], min(0, offsets[i - 1] - gap_nanometers(balls[i - 1].gap)))
  }

  // The first pass has only moved a ball rightward, until it's clear of its neighbor or hangs.
  spec first_pass = offsets
  prove every k in 1..offsets.size {
    first_pass[k] == max(wanted[k], min(0, first_pass[k - 1] - gap_nanometers(balls[k - 1].gap)))
  }

  for i in reverse 1..offsets.size {
    // After the first pass, only a ball that has swung to the right can still need to give way.
    invariant every k in 1..offsets.size {
      offsets[k] >= min(0, offsets[k - 1] - gap_nanometers(balls[k - 1].gap))
    }

    invariant every k, offset in offsets {
      offset == first_pass[k]
        or (k >= i - 1 and 0 <= offset < first_pass[k] and touches_next(balls, offsets, k))
    }

    offsets[i - 1] = min(offsets[i - 1], offsets[i] + gap_nanometers(balls[i - 1].gap))
  }

  offsets
}
