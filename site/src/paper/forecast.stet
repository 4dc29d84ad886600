// Quick looks at how a model's newest piece would fare. Only a pull checks all of the motion.
import ./collision/kinds { Crossing }
import ./goal { Opening, overhangs }
import ./model { Model, panel_of }
import ./sweep { Glimpse, collision_between, crossings_at }
import ./trial { degrees, last_step }

// A quick pull goes this many degrees at a time.
const stride = 5

// Whether it hides, and hits nothing at a few angles.
pub fn seems_sound(model: Model, opening: Opening) -> Bool {
  last = last_step(opening)
  not overhangs(model).any(panel => is_newest(model, panel))
    and [1, last / 4, last / 2, last * 3 / 4, last].all(step => {
      not has_newest(model, crossings_at(model, degrees(step)))
    })
}

// Where it first hits something, on a quick pull.
pub fn first_hit(model: Model, opening: Opening) -> Glimpse? {
  var before = Glimpse(model, degrees(1))
  for angle in stride..=opening.degrees by stride {
    now = Glimpse(model, F64(angle))
    seen = if collision_between(model, before, now) is some(at) { Glimpse(model, at) } else { now }
    if has_newest(model, seen.survey.crossings + seen.presses) { return seen }
    before = now
  }

  none
}

// Whether it's stopped by meeting a panel face to face, which a look at a few angles never shows.
pub fn is_pressed(model: Model, opening: Opening) -> Bool {
  first_hit(model, opening) is some(hit) and has_newest(model, hit.presses)
}

fn is_newest(model: Model, panel: Int) -> Bool { panel >= panel_of(model.pieces.size - 1, :base) }

fn has_newest(model: Model, crossings: [Crossing]) -> Bool {
  crossings.any(crossing => is_newest(model, crossing.second))
}
