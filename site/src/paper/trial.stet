// A trial pulls the card open from shut, a quarter of a degree at a time, and looks in between
// wherever two panels seem to have changed places.
import ./collision { Glimpse, is_clear }
import ./frame { Place }
import ./goal {
  Goal, Opening, is_in_closed_card, is_off_both_pages, is_on_page, is_reached, panels_sticking_out,
  stands_up,
}
import ./model { Model }
import ./pose { Pose }
import ./sweep { collision_between }

pub const steps_per_degree = 4

// How far the card is open. The page shows no angle between two steps, unless it's frozen there.
pub type Step = Int where 0 <= it <= 180 * steps_per_degree

pub fn degrees(step: Step) -> F64 { F64(step) / F64(steps_per_degree) }
pub fn last_step(opening: Opening) -> Step { opening.degrees * steps_per_degree }

// The step that a pull doesn't get past, and the angle at which it freezes. That's the step's own,
// unless the collision is over by then.
pub data Jam { step: Step, degrees: F64 }

// No collision is found at this step, or on the way to it from the one before.
spec fn gets_past(model: Model, step: Step) -> Bool {
  opaque

  (before, now) = (Glimpse(model, degrees(max(step - 1, 0))), Glimpse(model, degrees(step)))
  is_clear(model, degrees(step)) and collision_between(model, before, now) is none
}

// Panels do collide at the jam's angle, which is within the last quarter of a degree.
spec fn is_real(model: Model, jam: Jam) -> Bool {
  not is_clear(model, jam.degrees)
    and not gets_past(model, jam.step)
    and degrees(max(jam.step - 1, 0)) <= jam.degrees <= degrees(jam.step)
}

fn first_jam(model: Model, last: Step) -> Jam? {
  claim if result is some(jam) { jam.step <= last and is_real(model, jam) }
  claim every step in 0..(result?.step else last + 1) { gets_past(model, step) }

  var before = Glimpse(model, degrees(0))
  for step in 0..=last {
    // Each glimpse serves twice, at the end of one step and at the start of the next.
    invariant is_glimpse(before, model, max(step - 1, 0))

    now = Glimpse(model, degrees(step))
    if jam_at(model, step, before, now) is some(jam) { return jam }
    before = now
  }

  none
}

// The two glimpses are passed in so that each is worked out just once.
fn jam_at(model: Model, step: Step, before: Glimpse, now: Glimpse) -> Jam? {
  proved require is_glimpse(before, model, max(step - 1, 0)), is_glimpse(now, model, step)
  claim (result is none) == gets_past(model, step)
  claim if result is some(jam) { jam.step == step and is_real(model, jam) }

  proof steps_go_forward(step)
  if not now.is_clear() { return Jam { step, degrees: now.degrees } }
  Jam { step, degrees: try collision_between(model, before, now) }
}

spec fn is_glimpse(glimpse: Glimpse, model: Model, step: Step) -> Bool {
  Glimpse(model, degrees(step)) returns _ and identical(glimpse, Glimpse(model, degrees(step)))
}

proof fn steps_go_forward(step: Step) {
  claim 0.0 <= degrees(max(step - 1, 0)) <= degrees(step) <= 180.0
}

pub type Trial { pub readonly model: Model, pub readonly goal: Goal, pub readonly jam: Jam? }
  // The card jams at the first step where a collision is found, and only then.
  claim if @jam is some(jam) {
    jam.step <= last_step(@goal.opening) and is_real(@model, jam)
  }
  claim every step in 0..(@jam?.step else last_step(@goal.opening) + 1) { gets_past(@model, step) }

pub fn Trial.new(model: Model, goal: Goal) -> Trial {
  claim identical(result.model, model) and identical(result.goal, goal)

  Trial { model, goal, jam: first_jam(model, last_step(goal.opening)) }
}

// How far the card opens when it's pulled to `wanted`.
pub fn Trial.pulled_to(self, wanted: Step) -> Step {
  // It stops short only at its full opening, or at a collision.
  claim result <= wanted and result <= last_step(@goal.opening)
  claim result == wanted
    or result == last_step(@goal.opening)
    or not is_clear(@model, @angle_at(result))

  // Paper is never found to pass through paper on the way.
  claim every step in 0..result { gets_past(@model, step) }

  // If paper goes through paper at the angle that's shown, the card is frozen there.
  claim is_clear(@model, @angle_at(result)) == (@jam?.step != result)

  min(wanted, @jam?.step else last_step(@goal.opening))
}

// The angle that the card shows at a step.
pub fn Trial.angle_at(self, step: Step) -> F64 {
  claim if @jam?.step == step {
    degrees(max(step - 1, 0)) <= result <= degrees(step)
  } else {
    result == F64(step) / 4.0
  }

  if @jam is some(jam) and jam.step == step { jam.degrees } else { degrees(step) }
}

pub fn Trial.is_success(self) -> Bool {
  spec opens = every step in 0..=last_step(@goal.opening) { gets_past(@model, step) }
  spec hides = every panel in 0..@model.panel_count() {
    @model.outline(panel).all(corner => is_on_page(corner, @model.size))
  }

  spec reaches = every target in @goal.targets { is_reached(@final_tips(), target) }
  spec stands = any panel in 2..@model.panel_count() {
    any corner in @model.outline(panel) {
      is_off_both_pages(@final_pose().frames[panel].place(corner), @goal.opening)
    }
  }

  claim result == (@model.pieces.size > 0 and opens and hides and stands and reaches)

  // Whatever `hides` looks at, nobody is told that a card works when a corner of it would show.
  claim if result {
    every piece in @model.pieces {
      piece.base_half.outline.all(corner => is_in_closed_card(corner, @model.size))
        and piece.cover_half.outline.all(corner => is_in_closed_card(corner, @model.size))
    }
  }

  prove every i, piece in @model.pieces {
    identical(@model.outline(2 * i + 2), piece.base_half.outline[..])
      and identical(@model.outline(2 * i + 3), piece.cover_half.outline[..])
  }

  tips = @final_tips()
  not @model.pieces.is_empty()
    and @jam is none
    and panels_sticking_out(@model).is_empty()
    and stands_up(@model, @final_pose().frames, @goal.opening)
    and @goal.targets.all(target => is_reached(tips, target))
}

fn Trial.final_pose(self) -> Pose { Pose(@model, F64(@goal.opening.degrees)) }
fn Trial.final_tips(self) -> List<Place> { @final_pose().tips(@model) }
