// How a swing begins: some balls at one end of the row, or at both, are drawn aside, and let go.
import ./ball { Ball }
import ./cradle { Cradle, Row }
import ./pendulum { offset_at }
import ./side { Side }

pub const min_degrees = 5
pub const max_degrees = 40

// A string would go slack if its ball flew much higher than this.
const slack_degrees = 80.0

// Where a lift is from. The columns word that for a button, a difference and a result.
pub table Ends | choice: Str  | label: Str  | phrase: Str {
  left         | "From left"  | "left"      | "the left"
  right        | "From right" | "right"     | "the right"
  both         | "Both ends"  | "both ends" | "each end"
}

// No ball can be in both hands.
pub fn Ends.highest_count(self, balls: Row) -> Int {
  if self == :both { balls.size / 2 } else { balls.size }
}

// The count is of the balls at each end that's lifted.
pub data Lift { ends: Ends = :left, count: Int = 1, degrees: Int = 30 }

// The lift in which this ball is the one that's held.
pub fn Lift.by_ball(balls: Row, at: Int, side: Side, degrees: Int) -> Lift {
  match side {
    :left => Lift { ends: :left, count: at + 1, degrees }
    :right => Lift { ends: :right, count: balls.size - at, degrees }
  }
}

// The highest lift that would be safe even if all of its energy went to the lightest ball.
pub fn Lift.highest_degrees(self, balls: Row) -> Int {
  (left, right) = (weight_of(balls[..@count]), weight_of(balls[balls.size - @count..]))
  lifted = match @ends {
    :left => left
    :right => right
    :both => left + right
  }

  lightest = balls.map(ball => Int(ball.weight)).min() else panic("a row has balls")
  ratio = F64(lightest) / F64(lifted)
  (slack_degrees * ratio.sqrt()).floor().to_int_clamped(min_degrees, max_degrees)
}

fn weight_of(balls: [Ball]) -> Int { balls.sum(ball => Int(ball.weight)) }

// The nearest lift that this row allows.
pub fn Lift.fitted(self, balls: Row) -> Lift {
  claim 1 <= result.count <= balls.size and min_degrees <= result.degrees <= max_degrees
  claim result.ends == @ends

  // The number is only cut down if there aren't that many balls for each hand.
  spec hands = if @ends == :both { 2 } else { 1 }
  claim hands * result.count <= balls.size
  claim if @count >= 1 and hands * @count <= balls.size { result.count == @count }

  lift = Lift { ..self, count: @count.clamp(1, @ends.highest_count(balls)) }
  Lift { ..lift, degrees: @degrees.clamp(min_degrees, lift.highest_degrees(balls)) }
}

// The cradle when its balls have been drawn this many degrees aside.
pub fn Lift.cradle_at(self, take balls: Row, degrees: F64) -> Cradle {
  require 1 <= @count <= @ends.highest_count(balls)

  // Every ball starts from rest, so both ends are let go at the same instant.
  claim result.balls == balls and every body in result.bodies { body.velocity == 0 }

  // An end that's lifted is in the same place, whether or not the other is lifted too.
  claim if @ends != :right {
    every i in 0..@count {
      result.offsets[i] == drawn_aside(balls, :left, @count, degrees).offsets[i]
    }
  }

  claim if @ends != :left {
    every i in balls.size - @count..balls.size {
      result.offsets[i] == drawn_aside(balls, :right, @count, degrees).offsets[i]
    }
  }

  // Neither hand pulls along the balls between them.
  claim if @ends == :both and degrees >= 0.0 {
    every i in @count..balls.size - @count { result.offsets[i] == 0 }
  }

  match @ends {
    :left => drawn_aside(balls, :left, @count, degrees)
    :right => drawn_aside(balls, :right, @count, degrees)
    :both => Cradle.joined(
      drawn_aside(balls, :left, @count, degrees),
      drawn_aside(balls, :right, @count, degrees),
      @count,
    )
  }
}

// The innermost of the lifted balls is the one that's held.
fn drawn_aside(take balls: Row, side: Side, count: Int, degrees: F64) -> Cradle {
  claim if side == :right and degrees >= 0.0 {
    every i in 0..balls.size - count { result.offsets[i] == 0 }
  }

  held = if side == :left { count - 1 } else { balls.size - count }
  Cradle.held(balls, held, offset_at(side.sign * degrees.to_radians()))
}
