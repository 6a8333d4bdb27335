// A row of balls and the way that it's swung, which is all that a person chooses.
import ./cradle { Cradle, Row, max_balls, min_balls }
import ./lift { Lift }

pub data Setup { balls: Row, lift: Lift = Lift {} }

// The cradle as its balls are let go. Every swing begins here, so any swing can be repeated.
pub fn Setup.lifted(self) -> Cradle { @lift.cradle_at(@balls, F64(@lift.degrees)) }

// If every ball is lifted, they swing as one.
pub fn Setup.has_impact(self) -> Bool { @lift.count < @balls.size }

// The last ball has no neighbor on its right, so its gap changes nothing.
pub fn Setup.is_same_as(self, other: Setup) -> Bool {
  @lift == other.lift and @balls.size == other.balls.size and @balls.size.all_below(i => {
    (mine, theirs) = (@balls[i], other.balls[i])
    mine.material == theirs.material
      and mine.weight == theirs.weight
      and (mine.gap == theirs.gap or i == @balls.size - 1)
  })
}

// Hangs a copy of a ball to its right, if there's room.
pub fn with_copy(balls: Row, at: Int) -> Row {
  if balls.size == max_balls { balls } else { balls[..at + 1] + balls[at..] }
}

pub fn without(balls: Row, at: Int) -> Row {
  if balls.size == min_balls { balls } else { balls[..at] + balls[at + 1..] }
}

pub fn moved<T: Copy>(items: [T], from: Int, to: Int) -> List<T> {
  var rest = items[..from] + items[from + 1..]
  rest.insert(to, items[from])
  rest
}

expect moved([1, 2, 3, 4], 0, 2) == [2, 3, 1, 4] and moved([1, 2, 3, 4], 3, 1) == [1, 4, 2, 3]
