// Quick looks at how a model's newest piece would fare. Only a pull checks all of the motion.
import ./collision { Glimpse, collisions_at }
import ./collision/kinds { Collision }
import ./goal { Opening, panels_sticking_out }
import ./model { Model }
import ./panels { is_page, piece_of }
import ./sweep { collision_between }
import ./trial { degrees, last_step }

// A quick pull goes this many degrees at a time.
const stride = 5

// Whether it hides, and hits nothing at a few angles.
pub fn seems_sound(model: Model, opening: Opening) -> Bool {
  last = last_step(opening)
  not panels_sticking_out(model).any(panel => is_newest(model, panel))
    and [1, last / 4, last / 2, last * 3 / 4, last].all(step => {
      not has_newest(model, collisions_at(model, degrees(step)))
    })
}

// Where it first hits something, on a quick pull.
pub fn first_hit(model: Model, opening: Opening) -> Glimpse? {
  var before = Glimpse(model, degrees(1))
  for angle in stride..=opening.degrees by stride {
    now = Glimpse(model, F64(angle))
    seen = if collision_between(model, before, now) is some(at) { Glimpse(model, at) } else { now }
    if has_newest(model, seen.collisions) { return seen }
    before = now
  }

  none
}

// Whether it's stopped by meeting a panel face to face, which a look at a few angles never shows.
pub fn is_pressed(model: Model, opening: Opening) -> Bool {
  hit = first_hit(model, opening) else return false
  has_newest(model, hit.collisions.filter(collision => collision.kind == :press))
}

fn is_newest(model: Model, panel: Int) -> Bool {
  not is_page(panel) and piece_of(panel) == model.pieces.size - 1
}

fn has_newest(model: Model, collisions: [Collision]) -> Bool {
  collisions.any(collision => is_newest(model, collision.second))
}
