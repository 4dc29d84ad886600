// The outlines that supports are cut to. In each, x runs along the glue line and y runs up from it,
// and the first edge is the glue line.
import vectors { vec2 }
import ./flat { Point, Polygon, rectangle }
import ./support { Cut }

// A tower's roof begins this far up it.
pub const eaves = 0.68

// Half of a pleat, whose ridge is at y = length. The trim of the front half is cut out of the other
// one, so that one has the same outline with a negative `trim`.
pub fn pleat_half(cut: Cut, width: F64, length: F64, trim: F64) -> Polygon {
  top: Polygon = match cut {
    :rampart => merlons(width, length, trim)
    :house => [
      vec2(width * 0.86, length),
      vec2(width / 2.0, length + trim),
      vec2(width * 0.14, length),
    ]
    else => []
  }

  [vec2(0.0, 0.0), vec2(width, 0.0), vec2(width, length)] + top + [vec2(0.0, length)]
}

// Half of a V-fold, whose ridge is at x = 0.
pub fn v_fold_half(cut: Cut, width: F64, height: F64) -> Polygon {
  top: Polygon = match cut {
    :wall => [vec2(width, height)] + merlons(width, height, -min(5.0, height / 4.0))
    :tower => scaled([(1.0, eaves), (1.2, eaves)], width, height)
    :fir => scaled([(0.5, 0.36), (0.76, 0.33), (0.26, 0.68), (0.48, 0.65)], width, height)
    else => []
  }

  [vec2(0.0, 0.0), vec2(width, 0.0)] + top + [vec2(0.0, height)]
}

pub fn scaled(fractions: [(F64, F64)], width: F64, height: F64) -> Polygon {
  fractions.map(((x, y)) => vec2(x * width, y * height))
}

// Square teeth from right to left, with a level stretch at each end.
fn merlons(width: F64, level: F64, depth: F64) -> Polygon {
  count = (width / 11.0 - 0.5).round().to_int_clamped(1, 14)
  pitch = width / F64(2 * count + 1)
  var corners = List<Point>()
  for tooth in reverse 0..count {
    left = pitch * F64(2 * tooth + 1)
    corners.extend([vec2(left + pitch, level), vec2(left + pitch, level + depth)])
    corners.extend([vec2(left, level + depth), vec2(left, level)])
  }

  corners
}
