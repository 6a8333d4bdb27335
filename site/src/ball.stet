// What a ball is made of, and what follows from that.
import math { pi }
import ./units { gap_steps_per_millimeter, grams_per_step, nanometers_per_gap_step }

// Density is in kg/m³, and stiffness is the elastic modulus in pascals. Springiness is the share of
// the work of squeezing a material that it gives back.
pub table Material | label: Str | density: F64 | stiffness: F64 | springiness: F64 {
  steel            | "Steel"    | 7800.0       | 220e9          | 0.99
  wood             | "Wood"     | 750.0        | 4e9            | 0.7
  rubber           | "Rubber"   | 1200.0       | 30e6           | 0.85
  clay             | "Clay"     | 1800.0       | 8e6            | 0.02
}

// Weights and gaps count in the steps that units.stet gives.
pub const min_weight = 2
pub const max_weight = 40
pub const max_gap = 10

pub type Weight = Int where min_weight <= it <= max_weight
pub type Gap = Int where 0 <= it <= max_gap

// The gap is the one to the next ball on the right, while both hang still.
pub data Ball { material: Material, weight: Weight, gap: Gap = 0 }

pub fn Ball.grams(self) -> Int { @weight * grams_per_step }

pub fn Ball.kilograms(self) -> F64 { F64(@grams()) / 1000.0 }

pub fn gap_millimeters(gap: Gap) -> F64 { F64(gap) / F64(gap_steps_per_millimeter) }

pub fn gap_nanometers(gap: Gap) -> Int { gap * nanometers_per_gap_step }

// In meters. A ball is solid, so its size follows from its weight and its material.
pub fn Ball.radius(self) -> F64 {
  volume = @kilograms() / @material.density
  (volume * 3.0 / (4.0 * pi)).cbrt()
}

expect Ball { material: :steel, weight: 10 }.radius().is_near(0.01452, 0.00001)
expect Ball { material: :wood, weight: 40 }.radius().is_near(0.05031, 0.00001)
