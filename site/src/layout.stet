// Where things go in the picture of the cradle. Its unit is the millimeter, and its origin is the
// middle of the bar.
import ./ball { Ball, gap_millimeters }
import ./cradle { Cradle }
import ./pendulum { string_meters }

pub const string_length = string_meters * 1000.0
pub const top = -16.0

// There's always this much room on each side of the row, which is enough for the highest lift.
const least_room = 92.0
const flight_margin = 4.0
const least_height = 200.0

pub data Layout { pivots: List<F64>, radii: List<F64>, row_width: F64, room: F64 }

// There's room for an end ball to swing out by `flight` radians.
pub fn Layout.new(balls: [Ball], flight: F64 = 0.0) -> Layout {
  radii = balls.map(ball => ball.radius() * 1000.0)
  var centers = List<F64>(), edge = 0.0
  for i, radius in radii {
    if i > 0 { edge += gap_millimeters(balls[i - 1].gap) }
    centers.push(edge + radius)
    edge += 2.0 * radius
  }

  room = max(least_room, string_length * flight.sin() + flight_margin)
  Layout { pivots: centers.map(center => center - edge / 2.0), radii, row_width: edge, room }
}

pub fn Layout.largest_radius(self) -> F64 { @radii.max() else 0.0 }

// The top of the cradle's base.
pub fn Layout.floor(self) -> F64 { top + @height() - 24.0 }

pub fn Layout.width(self) -> F64 { @row_width + 2.0 * @room }

pub fn Layout.height(self) -> F64 {
  max(least_height, string_length + @largest_radius() + 34.0 - top)
}

// The picture is scaled to fit inside its element, which is this many pixels wide and high.
pub fn Layout.millimeters_per_pixel(self, width: F64, height: F64) -> F64 {
  max(@width() / width, @height() / height)
}

// How far a picture of this shape can be enlarged, and still show the balls and their batons.
pub fn Layout.zoom(self, aspect: F64) -> F64 {
  shown_height = @millimeters_per_pixel(aspect, 1.0)
  across = shown_height * aspect / (@row_width + 40.0)
  min(across, shown_height / (2.0 * @largest_radius() + 50.0))
}

// Rounding can make two touching balls overlap by a hair, and then the right one is moved clear.
pub fn Layout.centers(self, hanging: Cradle) -> List<(F64, F64)> {
  claim result.size == @pivots.size
  claim every i in 1..result.size {
    not (result[i].0 < result[i - 1].0 + @radii[i - 1] + @radii[i])
  }

  var centers = List.filled_by(@pivots.size, i => {
    radians = hanging.radians(i)
    (@pivots[i] + string_length * radians.sin(), string_length * radians.cos())
  })

  for i in 1..centers.size {
    touching = centers[i - 1].0 + @radii[i - 1] + @radii[i]
    if centers[i].0 < touching { centers[i].0 = touching }
  }

  centers
}

// The point halfway between the two ends of the row.
pub fn Layout.middle(self, centers: [(F64, F64)]) -> (F64, F64) {
  (first, last) = (centers[0], centers[centers.size - 1])
  (left, right) = (first.0 - @radii[0], last.0 + @radii[centers.size - 1])
  ((left + right) / 2.0, (first.1 + last.1) / 2.0)
}

// The angle of a ball that began at `radians`, and has been moved sideways by this much.
pub fn dragged_degrees(radians: F64, millimeters: F64) -> F64 {
  (radians.sin() + millimeters / string_length).clamp(-1.0, 1.0).asin().to_degrees()
}
