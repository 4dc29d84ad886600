// How far a crease is open, from shut to flat. It's kept as the cosine and sine of half the angle,
// since in those terms motion passes from one crease to the next with no trigonometry.
pub data Angle { cos_half: F64, sin_half: F64 }
  where 0.0 <= cos_half <= 1.001
    and 0.0 <= sin_half <= 1.001
    and (cos_half * cos_half + sin_half * sin_half - 1.0).abs() <= 1e-14

// Twice the angle from the x axis to the point (x, y).
pub fn Angle.twice(x: F64, y: F64) -> Angle {
  require 0.0 <= x <= 3e4, 0.0 <= y <= 3e4, x * x + y * y >= 1e-9
  claim never panics

  length = (x * x + y * y).sqrt()
  Angle { cos_half: x / length, sin_half: y / length }
}

pub fn Angle.from_degrees(degrees: F64) -> Angle {
  require 0.0 <= degrees <= 180.0

  half = (degrees / 2.0).to_radians()
  Angle.twice(half.cos().abs(), half.sin())
}

pub fn Angle.cos(self) -> F64 { @cos_half * @cos_half - @sin_half * @sin_half }
pub fn Angle.sin(self) -> F64 { 2.0 * @cos_half * @sin_half }
pub fn Angle.degrees(self) -> F64 { 2.0 * @sin_half.atan2(@cos_half).to_degrees() }
