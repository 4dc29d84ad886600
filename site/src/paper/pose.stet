// Opens a model. The spine's angle sets those of the creases on it, and so on up through the
// layers.
import ./angle { Angle }
import ./flat { Point }
import ./frame { Frame, Place, on_table }
import ./joints/hinge_proof
import ./joints/joint_proof
import ./joints/pose_proof { follows, is_joined, is_opened, is_raised, is_well_cut, stays_joined }
import ./model { Model, spine_line }
import ./panels { panel_of }
import ./piece { Crease, Half, Piece }
import ./support { Fold }

// How far apart two joined points may be, in millimeters.
const max_gap = 0.001

pub type Pose {
  pub readonly frames: List<Frame>,
  pub readonly folds: List<Folds>,
  pub readonly opening: Angle,
}

// The angles of a piece's three creases.
pub data Folds { base_foot: Angle, cover_foot: Angle, inside: Angle }

pub fn Folds.at(self, fold: Fold) -> Angle {
  match fold {
    :base_foot => @base_foot
    :cover_foot => @cover_foot
    :inside => @inside
  }
}

pub fn Pose.new(model: Model, degrees: F64) -> Pose {
  claim holds_together(model, result.frames)
  claim every i in 0..model.pieces.size { is_joined(model, result.frames, i) }
  claim is_opened(model, result) and identical(result.opening, Angle.from_degrees(degrees))

  pose = unchecked(model, Angle.from_degrees(degrees))
  if not holds_together(model, pose.frames) { panic("the paper came apart at {degrees}°") }
  pose
}

fn unchecked(model: Model, opening: Angle) -> Pose {
  claim is_opened(model, result) and identical(result.opening, opening)

  // This holds by the geometry, and not because anything was checked.
  claim every i, piece in model.pieces {
    if is_well_cut(model, piece) { stays_joined(model, result.frames, i) }
  }

  cover_frame = on_table.hinged(spine_line, opening.cos(), opening.sin())
  proof joint_proof.is_a_turn(opening, :base)
  proof hinge_proof.hinges(on_table, spine_line, opening.cos(), opening.sin())

  var pose = Pose { frames: [on_table, cover_frame], folds: [], opening }
  for index, piece in model.pieces {
    invariant pose.frames.size == 2 * index + 2 and pose.folds.size == index
    invariant identical(pose.frames[0], on_table) and identical(pose.frames[1], cover_frame)
    invariant every i in 0..index { follows(model, opening, pose.frames, pose.folds, i) }

    crease = pose.angle_under(model, piece)
    pose.frames.extend([pose.lift(piece.base_half, crease), pose.lift(piece.cover_half, crease)])
    pose.folds.push(Folds {
      base_foot: piece.base_half.linkage.foot_angle(crease),
      cover_foot: piece.cover_half.linkage.foot_angle(crease),
      inside: piece.base_half.linkage.ridge_angle(crease),
    })
  }

  prove every i, piece in model.pieces {
    if is_well_cut(model, piece) { stays_joined(model, pose.frames, i) }
  } by {
    pose_proof.joins(model, pose, i)
  }

  pose
}

// The angle of the crease that a piece straddles.
pub fn Pose.angle_under(self, model: Model, piece: Piece) -> Angle {
  :on(id, fold) = piece.support.seat else return @opening
  @folds[model.index_of(id) else panic("a piece was glued before the one under it")].at(fold)
}

// The frame of a half that's glued beside a crease which is open at this angle.
pub fn Pose.lift(self, half: Half, crease: Angle) -> Frame {
  claim 0 <= half.host < @frames.size
  claim is_raised(half, @frames[half.host], result, crease, half.linkage.foot_angle(crease))

  angle = half.linkage.foot_angle(crease)
  sin = if half.side == :base { angle.sin() } else { -angle.sin() }
  frame = @frames[half.host].hinged(half.foot, angle.cos(), sin)
  proof joint_proof.is_a_turn(angle, half.side)
  proof hinge_proof.hinges(@frames[half.host], half.foot, angle.cos(), sin)
  frame
}

// Where each piece's marked tip is.
pub fn Pose.tips(self, model: Model) -> List<Place> {
  List.filled_by(model.pieces.size, i => {
    @frames[panel_of(i, model.pieces[i].front)].place(model.pieces[i].tip)
  })
}

// Whether both ends of every glue line and every ridge are in the same place on both their panels.
fn holds_together(model: Model, frames: [Frame]) -> Bool {
  claim if result {
    every i in 0..model.pieces.size { is_joined(model, frames, i) }
  }

  for i in 0..model.pieces.size {
    if not is_whole(model, frames, i) { return false }
  }

  true
}

fn is_whole(model: Model, frames: [Frame], index: Size) -> Bool {
  claim if result { is_joined(model, frames, index) }

  piece = model.pieces[index]
  is_closed(frames, piece.crease(:base_foot, index))
    and is_closed(frames, piece.crease(:cover_foot, index))
    and is_closed(frames, piece.crease(:inside, index))
}

fn is_closed(frames: [Frame], crease: Crease) -> Bool {
  (below, above, seam) = (frames[crease.below], frames[crease.above], crease.segment())
  meet(below, above, seam.from) and meet(below, above, seam.to)
}

fn meet(a: Frame, b: Frame, point: Point) -> Bool {
  (a.place(point) - b.place(point)).length() <= max_gap
}
