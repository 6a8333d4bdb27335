// The shapes that show a pulse on the cradle. A real squeeze is far too small to see, so these
// exaggerate it.
import ./instant { Instant }

// One side of a ball. `strain` runs from 0 to 1, and `stretch` is how many millimeters the side
// reaches out to close its half of a gap.
pub data Flank { strain: F64 = 0.0, stretch: F64 = 0.0 }

// Both balls at a contact have the same flank there. Past either end of the row there's no contact.
pub fn flank_at(contact: Int, start: Instant, now: Instant) -> Flank {
  squeeze = now.squeezes.get(contact) else return Flank {}
  gap = start.clearances[contact]
  if not gap.is_finite() { return Flank {} }
  closed = (gap - now.clearances[contact]).clamp(0.0, gap)

  // By Hertz's law, a squeeze's depth goes as its energy to the power of 2/5.
  Flank { strain: min(squeeze, 1.0).pow(0.4), stretch: closed * 1000.0 / 2.0 }
}

// A path round a ball that's flattened where it's pressed, and bulges above and below.
pub fn outline(radius: F64, left: Flank, right: Flank) -> Text {
  height = radius * (1.0 + 0.07 * (left.strain + right.strain))
  "M 0 {-height} {half_outline(radius, height, right, 1.0)} {half_outline(radius, height, left, -1.0)} Z"
}

// Half of an ellipse with its tip cut off. The sign is 1 for the right half, and -1 for the left.
fn half_outline(radius: F64, height: F64, flank: Flank, sign: F64) -> Text {
  flat = 0.55 * flank.strain
  reach = radius + flank.stretch
  arc = "A {reach / (1.0 - flat * flat).sqrt()} {height} 0 0 1"
  "{arc} {sign * reach} {-sign * flat * height} V {sign * flat * height} {arc} 0 {sign * height}"
}

// A part of the pulse: its share of the energy, and where along the row that's centered.
pub data Baton { share: F64 = 0.0, x: F64 = 0.0 }

fn Baton.add(edit self, share: F64, x: F64) {
  if share <= 0.0 { return }
  @share += share
  @x += (x - @x) * share / @share
}

// The part that's going onward or is in a squeeze, and the part that's coming back.
pub fn batons(now: Instant, centers: [F64], radii: [F64]) -> (Baton, Baton) {
  var onward = Baton {}, back = Baton {}
  for i, share in now.motion {
    onward.add(share, centers[i])
    back.add(-share, centers[i])
  }

  for i, share in now.stored { onward.add(share, centers[i] + radii[i]) }

  (onward, back)
}
