// The proof that a pleat's two halves can stay joined at any angle, rounding and all.
import ./angle { Angle }
import ./linkage { Linkage }

// With one half of a pleat lifted to `foot_angle`, the way from its ridge to the far glue line is
// as long as the other half. The squares are within 0.01, so the lengths are within 0.001 mm.
pub proof fn pleat_closes(near: F64, far: F64, slack: F64, crease: Angle) {
  require is_pleat(near, far, slack)

  spec linkage = Linkage.pleat(near, far, slack)
  claim stretch(near, far, slack, crease, linkage.foot_angle(crease)).abs() <= 1e-2

  root = (near * far * linkage.stiffness(crease)).sqrt()
  x = linkage.panel * far * crease.cos_half + root
  y = crease.sin_half * far * linkage.span
  terms = quadratic(near, far, slack, crease)

  prove (root * root - near * far * linkage.stiffness(crease)).abs() <= 1e-5
  prove terms.at(x, y).abs() <= 1.0
  prove x * x + y * y >= 1000.0
  scaling_keeps_root(terms, x, y)
  root_closes(near, far, slack, crease, Angle.twice(x, y))
}

spec fn is_pleat(near: F64, far: F64, slack: F64) -> Bool {
  8.0 <= near <= 80.0 and 8.0 <= far <= 80.0 and 0.0 <= slack <= 30.0
}

// The square of the distance that the other half has to cover, less the square of its length.
spec fn stretch(near: F64, far: F64, slack: F64, crease: Angle, foot: Angle) -> F64 {
  dx = near + (far + slack) * foot.cos() - far * crease.cos()
  dy = (far + slack) * foot.sin() - far * crease.sin()
  dx * dx + dy * dy - (near + slack) * (near + slack)
}

spec data Quadratic { xx: F64, xy: F64, yy: F64 }

spec fn Quadratic.at(self, x: F64, y: F64) -> F64 { @xx * x * x + @xy * x * y + @yy * y * y }

// A quarter of `stretch`, in the cosine and the sine of half the foot's angle.
spec fn quadratic(near: F64, far: F64, slack: F64, crease: Angle) -> Quadratic {
  (c, s, panel) = (crease.cos_half, crease.sin_half, far + slack)
  Quadratic {
    xx: far * s * s * (near + far + slack),
    xy: -2.0 * panel * far * s * c,
    yy: far * s * s * (near - panel) - panel * (near - far),
  }
}

proof fn scaling_keeps_root(terms: Quadratic, x: F64, y: F64) {
  require terms.xx.abs() <= 1e5, terms.xy.abs() <= 1e5, terms.yy.abs() <= 1e5
  require 0.0 <= x <= 3e4, 0.0 <= y <= 3e4, x * x + y * y >= 1000.0, terms.at(x, y).abs() <= 1.0

  spec unit = Angle.twice(x, y)
  claim terms.at(unit.cos_half, unit.sin_half).abs() <= 2e-3
}

// Trades each squared cosine for one less a squared sine, which leaves `expands` to finish.
proof fn root_closes(near: F64, far: F64, slack: F64, crease: Angle, foot: Angle) {
  require is_pleat(near, far, slack)
  require quadratic(near, far, slack, crease).at(foot.cos_half, foot.sin_half).abs() <= 2e-3
  claim stretch(near, far, slack, crease, foot).abs() <= 1e-2

  dx = near + (far + slack) * foot.cos() - far * crease.cos()
  dy = (far + slack) * foot.sin() - far * crease.sin()
  plain = in_sines(near, far, slack, crease, foot)

  prove (dx - plain.dx).abs() <= 1e-10
  prove (dx * dx - plain.dx * plain.dx).abs() <= 1e-6
  prove (dy * dy - plain.dy_squared).abs() <= 1e-6
  prove plain.quadratic.abs() <= 2.1e-3
  expands(near, far, slack, crease, foot)
}

spec data InSines { dx: F64, dy_squared: F64, quadratic: F64 }

spec fn in_sines(near: F64, far: F64, slack: F64, crease: Angle, foot: Angle) -> InSines {
  (s, v, panel) = (crease.sin_half, foot.sin_half, far + slack)
  terms = quadratic(near, far, slack, crease)
  mixed = terms.xy * foot.cos_half * v
  InSines {
    dx: near + panel * (1.0 - 2.0 * v * v) - far * (1.0 - 2.0 * s * s),
    dy_squared: 4.0
      * (panel * panel * v * v * (1.0 - v * v) + far * far * s * s * (1.0 - s * s) + mixed),
    quadratic: terms.xx * (1.0 - v * v) + mixed + terms.yy * v * v,
  }
}

proof fn expands(near: F64, far: F64, slack: F64, crease: Angle, foot: Angle) {
  require is_pleat(near, far, slack)

  spec plain = in_sines(near, far, slack, crease, foot)
  spec stretched = plain.dx * plain.dx + plain.dy_squared - (near + slack) * (near + slack)
  claim (stretched - 4.0 * plain.quadratic).abs() <= 1e-6
}
