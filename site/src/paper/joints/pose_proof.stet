// The proof that a pose's frames keep the paper joined, before `Pose.new` has checked them.
import ../angle { Angle }
import ../flat { Line }
import ../frame { Frame }
import ./hinge_proof { is_square }
import ./joint_proof { Leaf, are_together, is_lifted }
import ./linkage_proof
import ../model { Model, spine_line }
import ../piece { Crease, Half, Piece }
import ./piece_proof { bars_of, first_spot, foot_end, is_cut_for, last_spot, unit_of }
import ../pose { Folds, Pose }

spec fn is_glued_down(piece: Piece, half: Half, below: Frame, above: Frame) -> Bool {
  are_together(below, above, half.foot.origin) and are_together(below, above, foot_end(piece, half))
}

// Whether both ends of both of a piece's glue lines are where they are on the paper underneath.
spec fn are_feet_joined(model: Model, frames: [Frame], index: Int) -> Bool {
  piece = model.pieces[index]
  is_glued_down(piece, piece.base_half, frames[piece.base_half.host], frames[2 * index + 2])
    and is_glued_down(piece, piece.cover_half, frames[2 * index + 3], frames[piece.cover_half.host])
}

// Whether both ends of its ridge are in the same place on both its halves.
spec fn is_ridge_joined(piece: Piece, this: Frame, that: Frame) -> Bool {
  are_together(this, that, piece.ridge.origin)
    and are_together(this, that, piece.ridge.at(piece.ridge_length, 0.0))
}

pub spec fn is_joined(model: Model, frames: [Frame], index: Int) -> Bool {
  opaque

  0 <= index < model.pieces.size
    and 0 <= model.pieces[index].base_half.host < frames.size
    and 0 <= model.pieces[index].cover_half.host < frames.size
    and 2 * index + 3 < frames.size
    and are_feet_joined(model, frames, index)
    and is_ridge_joined(model.pieces[index], frames[2 * index + 2], frames[2 * index + 3])
}

pub spec fn is_well_cut(model: Model, piece: Piece) -> Bool {
  model.crease(piece.support.seat) is some(crease) and is_cut_for(piece, crease.line)
}

// Whether `frame` is what `Pose.lift` makes of a half, beside a crease that's open at `under`.
pub spec fn is_raised(half: Half, host: Frame, frame: Frame, under: Angle, angle: Angle) -> Bool {
  opaque

  identical(angle, half.linkage.foot_angle(under))
    and if is_square(half.foot) { is_lifted(host, frame, half.foot, half.side, angle) }
}

// Whether a piece was lifted by the angle of its own crease, which came before it.
pub spec fn follows(
  model: Model,
  opening: Angle,
  frames: [Frame],
  folds: [Folds],
  index: Int,
) -> Bool {
  piece = model.pieces[index]
  (base, cover) = (piece.base_half, piece.cover_half)
  under = angle_of_seat(model, opening, folds, index)
  owner_of(model, index) < index
    and 0 <= base.host < 2 * index + 2
    and 0 <= cover.host < 2 * index + 2
    and is_raised(base, frames[base.host], frames[2 * index + 2], under, folds[index].base_foot)
    and is_raised(cover, frames[cover.host], frames[2 * index + 3], under, folds[index].cover_foot)
}

spec fn owner_of(model: Model, index: Int) -> Int {
  :on(id, _) = model.pieces[index].support.seat else return -1
  model.index_of(id) else index
}

spec fn angle_of_seat(model: Model, opening: Angle, folds: [Folds], index: Int) -> Angle {
  :on(_, fold) = model.pieces[index].support.seat else return opening
  folds[owner_of(model, index)].at(fold)
}

pub spec fn is_opened(model: Model, pose: Pose) -> Bool {
  opaque

  pose.frames.size == 2 * model.pieces.size + 2
    and pose.folds.size == model.pieces.size
    and is_lifted(pose.frames[0], pose.frames[1], spine_line, :base, pose.opening)
    and every i in 0..model.pieces.size { follows(model, pose.opening, pose.frames, pose.folds, i) }
}

// Glue lines hold on any crease, and ridges on the spine and on any piece's feet.
pub spec fn stays_joined(model: Model, frames: [Frame], index: Int) -> Bool {
  piece = model.pieces[index]
  are_feet_joined(model, frames, index)
    and (piece.support.seat is :on(_, :inside)
      or is_ridge_joined(piece, frames[2 * index + 2], frames[2 * index + 3]))
}

// This is the result that `Pose` uses. An inside fold is left out, since its angle comes from
// `ridge_angle`, and its rounding grows with each layer.
pub proof fn joins(model: Model, pose: Pose, index: Int) {
  require is_opened(model, pose), 0 <= index < model.pieces.size
  claim if is_well_cut(model, model.pieces[index]) { stays_joined(model, pose.frames, index) }

  (piece, frames, folds) = (model.pieces[index], pose.frames, pose.folds[index])
  if model.crease(piece.support.seat) is some(crease) and is_cut_for(piece, crease.line) {
    under = angle_of_seat(model, pose.opening, pose.folds, index)
    base = Leaf {
      host: frames[piece.base_half.host],
      frame: frames[2 * index + 2],
      foot: piece.base_half.foot,
      angle: folds.base_foot,
    }

    cover = Leaf {
      host: frames[piece.cover_half.host],
      frame: frames[2 * index + 3],
      foot: piece.cover_half.foot,
      angle: folds.cover_foot,
    }

    joins_piece(piece, crease.line, under, base, cover)
    opens_crease(model, pose, index, crease)
  }
}

// Whether one of a crease's two panels is the other, turned about it by this angle.
spec fn is_open_at(below: Frame, above: Frame, crease: Line, angle: Angle) -> Bool {
  is_lifted(below, above, crease, :base, angle) or is_lifted(above, below, crease, :cover, angle)
}

// The spine and each foot are open at just the angle that the pieces on them are lifted for.
proof fn opens_crease(model: Model, pose: Pose, index: Int, crease: Crease) {
  require is_opened(model, pose), 0 <= index < model.pieces.size
  require identical(model.crease(model.pieces[index].support.seat), some(crease)),
    is_square(crease.line)

  spec piece = model.pieces[index]
  spec under = angle_of_seat(model, pose.opening, pose.folds, index)
  claim piece.support.seat is :on(_, :inside)
    or is_open_at(
      pose.frames[piece.base_half.host],
      pose.frames[piece.cover_half.host],
      crease.line,
      under,
    )

  prove follows(model, pose.opening, pose.frames, pose.folds, index)
  if piece.support.seat is :on(_, _) {
    prove follows(model, pose.opening, pose.frames, pose.folds, owner_of(model, index))
  }
}

// On a foot that's on the cover's side, the two halves trade parts in the proof.
proof fn joins_piece(piece: Piece, crease: Line, under: Angle, base: Leaf, cover: Leaf) {
  require is_cut_for(piece, crease), piece.base_half.side == :base, piece.cover_half.side == :cover
  require identical(base.foot, piece.base_half.foot), identical(cover.foot, piece.cover_half.foot)
  require is_raised(piece.base_half, base.host, base.frame, under, base.angle)
  require is_raised(piece.cover_half, cover.host, cover.frame, under, cover.angle)
  claim is_square(crease)
  claim is_glued_down(piece, piece.base_half, base.host, base.frame)
  claim is_glued_down(piece, piece.cover_half, cover.frame, cover.host)
  claim if is_open_at(base.host, cover.host, crease, under) {
    is_ridge_joined(piece, base.frame, cover.frame)
  }

  glues_down(piece, piece.base_half, base)
  glues_down(piece, piece.cover_half, cover)
  (bars, unit) = (bars_of(piece), unit_of(piece))
  if is_lifted(base.host, cover.host, crease, :base, under) {
    linkage_proof.halves_land_together(
      bars, piece.base_half.linkage, piece.cover_half.linkage, unit, under,
    )
    joint_proof.ridge_stays_joined(base, cover, :base, crease, under, bars, first_spot(piece))
    joint_proof.ridge_stays_joined(base, cover, :base, crease, under, bars, last_spot(piece))
  } else if is_lifted(cover.host, base.host, crease, :cover, under) {
    linkage_proof.halves_land_together(
      bars.swapped(),
      piece.cover_half.linkage,
      piece.base_half.linkage,
      unit,
      under,
    )
    joint_proof.ridge_stays_joined(
      cover,
      base,
      :cover,
      crease,
      under,
      bars.swapped(),
      first_spot(piece),
    )
    joint_proof.ridge_stays_joined(
      cover,
      base,
      :cover,
      crease,
      under,
      bars.swapped(),
      last_spot(piece),
    )
  }
}

proof fn glues_down(piece: Piece, half: Half, leaf: Leaf) {
  require is_lifted(leaf.host, leaf.frame, half.foot, half.side, leaf.angle),
    hinge_proof.is_nearby(foot_end(piece, half))
  require half.foot.offset(half.foot.origin).abs() <= 1e-10,
    half.foot.offset(foot_end(piece, half)).abs() <= 1e-10
  claim is_glued_down(piece, half, leaf.host, leaf.frame)
  claim is_glued_down(piece, half, leaf.frame, leaf.host)

  joint_proof.foot_stays_glued(
    leaf.host, leaf.frame, half.foot, half.side, leaf.angle, half.foot.origin,
  )
  joint_proof.foot_stays_glued(
    leaf.host,
    leaf.frame,
    half.foot,
    half.side,
    leaf.angle,
    foot_end(piece, half),
  )
}
