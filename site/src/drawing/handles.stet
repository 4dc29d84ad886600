// The handles that size a piece when they're dragged.
import vectors { vec3 }
import ../paper/card_size { CardSize, standard }
import ../paper/flat { Point }
import ../paper/frame { Place }
import ../paper/model { Model }
import ../paper/piece { Half, Piece }
import ../paper/pose { Pose }
import ../paper/support { Dial, Kind, Support }
import ../paper/trial { Step, degrees }
import ./camera { Lens }

pub type Handle = base_foot | cover_foot | ridge_end | apex

pub table handles(kind: Kind) -> List<Handle> {
  :pleat  => [:base_foot, :cover_foot, :ridge_end]
  :v_fold => [:base_foot, :cover_foot, :ridge_end, :apex]
}

pub table dials(kind: Kind, handle: Handle) -> List<Dial> {
  :pleat  | :base_foot  => [:base_side, :position]
  :pleat  | :cover_foot => [:cover_side, :position]
  :pleat  | :ridge_end  => [:width]
  :v_fold | :base_foot  => [:base_side, :width]
  :v_fold | :cover_foot => [:cover_side, :width]
  :v_fold | :ridge_end  => [:height]
  _       | :apex       => [:position]
}

// Where a handle would be if one of the model's supports had these sizes. What it stands on doesn't
// move, so the model's pose still serves.
pub fn place(model: Model, pose: Pose, support: Support, handle: Handle) -> Place {
  piece = Piece(support, model.crease(support.seat) else panic("a support has no crease"))
  along = F64(support.sizes.width) * if support.cut.kind == :pleat { 0.5 } else { 1.0 }
  match handle {
    :base_foot => on_foot(pose, piece.base_half, along)
    :cover_foot => on_foot(pose, piece.cover_half, along)
    :apex => on_foot(pose, piece.base_half, 0.0)
    :ridge_end => pose.lift(piece.base_half, pose.angle_under(model, piece))
      .place(piece.ridge.at(piece.ridge_length, 0.0))
  }
}

fn on_foot(pose: Pose, half: Half, along: F64) -> Place {
  pose.frames[half.host].place(half.foot.at(along, 0.0))
}

// Turns the handle's dials a notch at a time, for as long as that brings it nearer to the pointer.
pub fn dragged(
  model: Model,
  pose: Pose,
  lens: Lens,
  support: Support,
  handle: Handle,
  pointer: Point,
) -> Support {
  // No crease is longer than this, though a piece's may be longer than a small card's spine.
  longest = max(model.size.length, standard.length)
  var best = support
  loop {
    nearest = neighbors(best, dials(support.cut.kind, handle))
        .filter(it => it.sizes.position <= longest)
        .min_by(
          it => (lens.project(place(model, pose, it, handle)) - pointer).length().ordered_bits()
        )
      else return best
    if nearest == best { return best }
    best = nearest
  }
}

// The support itself comes first, so that it wins a tie.
fn neighbors(support: Support, turning: [Dial]) -> List<Support> {
  var found: List<Support> = [support]
  for dial in turning {
    found =
      found.flat_map(it => [0, -1, 1].map(notch => it.turned(dial, it.sizes.get(dial) + notch)))
  }

  found
}

// The grip that pulls the card open is at the middle of the cover's outer edge.
pub fn grip(size: CardSize, step: Step) -> Place {
  (angle, width) = (degrees(step).to_radians(), F64(size.width))
  vec3(width * angle.cos(), F64(size.length) / 2.0, width * angle.sin())
}

pub fn pulled(lens: Lens, size: CardSize, last: Step, pointer: Point) -> Step {
  var best: Step = 0, least = F64.infinity()
  for step in 0..=last {
    distance = (lens.project(grip(size, step)) - pointer).length()
    if distance < least { (best, least) = (step, distance) }
  }

  best
}
