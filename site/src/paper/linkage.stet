// A support and the two panels under it make a four-bar linkage. Seen end on, a pleat is this:
//
//     far foot o-----------o ridge
//              |           |
//          far |           | panel = far + slack
//              |           |
//       crease o-----------o near foot
//                  near
//
// Both ways round from the crease to the ridge are the same length, `span`, so it folds flat. A
// V-fold is the same linkage drawn on a sphere round its apex. Its bars are angles, and the same
// formulas hold for their sines.
import ./angle { Angle }

pub data Linkage { near: F64, far: F64, slack: F64, panel: F64, span: F64 }

pub fn Linkage.pleat(near: F64, far: F64, slack: F64) -> Linkage {
  Linkage { near, far, slack, panel: far + slack, span: near + far + slack }
}

// The three angles are in radians, and add up to less than a half turn.
pub fn Linkage.v_fold(near: F64, far: F64, slack: F64) -> Linkage {
  Linkage {
    near: near.sin(),
    far: far.sin(),
    slack: slack.sin(),
    panel: (far + slack).sin(),
    span: (near + far + slack).sin(),
  }
}

// How far the panel on the near foot has lifted from the paper that it's glued to. Every term is
// positive, so no digits cancel, even when the crease is shut or flat.
pub fn Linkage.foot_angle(self, crease: Angle) -> Angle {
  root = (@near * @far * @stiffness(crease)).sqrt()
  Angle.twice(@panel * @far * crease.cos_half + root, crease.sin_half * @far * @span)
}

// The angle between the support's two halves.
pub fn Linkage.ridge_angle(self, crease: Angle) -> Angle {
  Angle.twice(@stiffness(crease).sqrt(), crease.sin_half * (@near * @far).sqrt())
}

// This falls to zero only when the support is pulled flat.
pub fn Linkage.stiffness(self, crease: Angle) -> F64 {
  @span * @slack + @near * @far * crease.cos_half * crease.cos_half
}
