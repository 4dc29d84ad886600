// The colors of paper and ink. They're in HSL, so that light and shade are easy to work out.
import ../paper/support { Color }

pub data Paint { hue: Int, saturation: Int, lightness: Int }

pub fn hsl(hue: Int, saturation: Int, lightness: Int) -> Paint {
  Paint { hue, saturation, lightness }
}

// Red and orange are kept for faults, so no paper comes in those.
pub const jammed = hsl(354, 92, 58)
pub const sticking_out = hsl(27, 98, 58)

pub table paper(color: Color) -> Paint {
  :sand  => hsl(40, 56, 86)
  :slate => hsl(214, 20, 72)
  :lilac => hsl(272, 44, 81)
  :sky   => hsl(200, 66, 77)
  :moss  => hsl(142, 36, 48)
  :gold  => hsl(46, 88, 68)
}

// The color of a roof that's printed on this paper.
pub table roof(color: Color) -> Paint {
  :sand  => hsl(212, 48, 46)
  :slate => hsl(250, 30, 42)
  :lilac => hsl(282, 36, 44)
  :sky   => hsl(222, 50, 44)
  :moss  => hsl(160, 40, 28)
  :gold  => hsl(184, 52, 36)
}

pub fn Paint.lighter(self, by: Int) -> Paint {
  Paint { ..self, lightness: (@lightness + by).clamp(0, 100) }
}

// `light` runs from 0 in deep shade to 1 in full light.
pub fn Paint.lit(self, light: F64) -> Paint {
  share = 0.74 + 0.28 * light
  Paint {
    hue: @hue,
    saturation: (F64(@saturation) * (0.6 + 0.4 * light)).to_int_clamped(0, 100),
    lightness: (F64(@lightness) * share).to_int_clamped(0, 100),
  }
}
