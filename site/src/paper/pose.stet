// Opens a model. The spine's angle sets those of the creases on it, and so on up through the
// layers.
import ./angle { Angle }
import ./flat { Point }
import ./frame { Frame, Place, on_table }
import ./model { Model, base, panel_of, spine }
import ./piece { Half, Piece }
import ./support { Fold }

// How far apart two joined points may be, in millimeters.
const max_gap = 0.001

pub type Pose { pub readonly frames: List<Frame>, folds: List<Folds>, opening: Angle }

// The angles of a piece's three creases.
data Folds { base_foot: Angle, cover_foot: Angle, inside: Angle }

pub fn Pose.new(model: Model, degrees: F64) -> Pose {
  claim holds_together(model, result.frames)

  opening = Angle.from_degrees(degrees)
  cover_frame = on_table.hinged(spine.line, opening.cos(), opening.sin())
  var pose = Pose { frames: [on_table, cover_frame], folds: [], opening }
  for piece in model.pieces {
    crease = pose.angle_under(model, piece)
    pose.frames.extend([pose.lift(piece.base_half, crease), pose.lift(piece.cover_half, crease)])
    pose.folds.push(Folds {
      base_foot: piece.base_half.linkage.foot_angle(crease),
      cover_foot: piece.cover_half.linkage.foot_angle(crease),
      inside: piece.base_half.linkage.ridge_angle(crease),
    })
  }

  if not holds_together(model, pose.frames) { panic("the paper came apart at {degrees}°") }
  pose
}

// The angle of the crease that a piece straddles.
pub fn Pose.angle_under(self, model: Model, piece: Piece) -> Angle {
  :on(id, fold) = piece.support.seat else return @opening
  folds = @folds[model.index_of(id) else panic("a piece was glued before the one under it")]
  match fold {
    :base_foot => folds.base_foot
    :cover_foot => folds.cover_foot
    :inside => folds.inside
  }
}

// The frame of a half that's glued beside a crease which is open at this angle.
pub fn Pose.lift(self, half: Half, crease: Angle) -> Frame {
  angle = half.linkage.foot_angle(crease)
  sin = if half.side == :base { angle.sin() } else { -angle.sin() }
  @frames[half.host].hinged(half.foot, angle.cos(), sin)
}

// Where each piece's marked tip is.
pub fn Pose.tips(self, model: Model) -> List<Place> {
  List.filled_by(model.pieces.size, i => {
    @frames[panel_of(i, model.pieces[i].front)].place(model.pieces[i].tip)
  })
}

// Whether both ends of every glue line and every ridge are in the same place on both their panels.
fn holds_together(model: Model, frames: [Frame]) -> Bool {
  for i, piece in model.pieces {
    for fold in Fold.all {
      crease = piece.crease(fold, panel_of(i, :base))
      (below, above, seam) = (frames[crease.below], frames[crease.above], crease.segment())
      if not (meet(below, above, seam.from) and meet(below, above, seam.to)) { return false }
    }
  }

  true
}

fn meet(a: Frame, b: Frame, point: Point) -> Bool {
  (a.place(point) - b.place(point)).length() <= max_gap
}
