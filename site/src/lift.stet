// How a swing begins: some balls at one end of the row are drawn aside, and let go.
import ./ball { Ball }
import ./cradle { Cradle, Row }
import ./pendulum { offset_at }
import ./pulse { Side }

pub const min_degrees = 5
pub const max_degrees = 40

// A string would go slack if its ball flew much higher than this.
const highest_flight = 80.0

// Where a lift is from. The columns word that for a button, a difference and a result.
pub table Ends | choice: Str  | label: Str | phrase: Str {
  left         | "From left"  | "left"     | "the left"
  right        | "From right" | "right"    | "the right"
}

pub data Lift { ends: Ends = :left, count: Int = 1, degrees: Int = 30 }

// The lift in which this ball is the one that's held.
pub fn Lift.by_ball(balls: Row, at: Int, side: Side, degrees: Int) -> Lift {
  match side {
    :left => Lift { ends: :left, count: at + 1, degrees }
    :right => Lift { ends: :right, count: balls.size - at, degrees }
  }
}

// The highest lift that would be safe even if all of its energy went to the lightest ball.
pub fn Lift.highest_degrees(self, balls: Row) -> Int {
  lifted: [Ball] = if @ends == :left { balls[..@count] } else { balls[balls.size - @count..] }
  lightest = balls.map(ball => Int(ball.weight)).min() else panic("a row has balls")
  ratio = F64(lightest) / F64(lifted.sum(ball => Int(ball.weight)))
  (highest_flight * ratio.sqrt()).floor().to_int_clamped(min_degrees, max_degrees)
}

// The nearest lift that this row allows.
pub fn Lift.fitted(self, balls: Row) -> Lift {
  claim 1 <= result.count <= balls.size and min_degrees <= result.degrees <= max_degrees

  lift = Lift { ..self, count: @count.clamp(1, balls.size) }
  Lift { ..lift, degrees: @degrees.clamp(min_degrees, lift.highest_degrees(balls)) }
}

// The cradle when its balls have been drawn this many degrees aside.
pub fn Lift.cradle_at(self, take balls: Row, degrees: F64) -> Cradle {
  match @ends {
    :left => drawn_aside(balls, :left, @count, degrees)
    :right => drawn_aside(balls, :right, @count, degrees)
  }
}

// The innermost of the lifted balls is the one that's held.
fn drawn_aside(take balls: Row, side: Side, count: Int, degrees: F64) -> Cradle {
  held = if side == :left { count - 1 } else { balls.size - count }
  Cradle.held(balls, held, offset_at(side.sign * degrees.to_radians()))
}
