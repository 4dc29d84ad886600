// A trial pulls the card open from shut, a quarter of a degree at a time.
import ./collision { Crossing, crossings }
import ./frame { Place }
import ./goal { Goal, Opening, is_in_closed_card, is_on_page, is_reached, overhangs }
import ./model { Model }
import ./pose { Pose }

pub const steps_per_degree = 4

// How far the card is open. The page shows no angle between two steps.
pub type Step = Int where 0 <= it <= 180 * steps_per_degree

pub fn degrees(step: Step) -> F64 { F64(step) / F64(steps_per_degree) }
pub fn last_step(opening: Opening) -> Step { opening.degrees * steps_per_degree }

pub fn crossings_at(model: Model, step: Step) -> List<Crossing> {
  crossings(model, Pose(model, degrees(step)).frames)
}

fn is_clear(model: Model, step: Step) -> Bool { crossings_at(model, step).is_empty() }

fn first_jam(model: Model, last: Step) -> Step? {
  claim if result is some(jam) { jam <= last and not is_clear(model, jam) }
  claim every step in 0..(result else last + 1) { is_clear(model, step) }

  for step in 0..=last {
    if not is_clear(model, step) { return step }
  }

  none
}

pub type Trial { pub readonly model: Model, pub readonly goal: Goal, pub readonly jam: Step? }
  // The card jams at the first step where panels collide, and only then.
  claim if @jam is some(jam) {
    jam <= last_step(@goal.opening) and not is_clear(@model, jam)
  }
  claim every step in 0..(@jam else last_step(@goal.opening) + 1) { is_clear(@model, step) }

pub fn Trial.new(model: Model, goal: Goal) -> Trial {
  claim identical(result.model, model) and identical(result.goal, goal)

  Trial { model, goal, jam: first_jam(model, last_step(goal.opening)) }
}

// How far the card opens when it's pulled to `wanted`.
pub fn Trial.pulled_to(self, wanted: Step) -> Step {
  // It stops short only at its full opening, or at a collision.
  claim result <= wanted and result <= last_step(@goal.opening)
  claim result == wanted or result == last_step(@goal.opening) or not is_clear(@model, result)

  // Paper never passes through paper on the way.
  claim every step in 0..result { is_clear(@model, step) }

  min(wanted, @jam else last_step(@goal.opening))
}

pub fn Trial.is_success(self) -> Bool {
  spec opens = every step in 0..=last_step(@goal.opening) { is_clear(@model, step) }
  spec hides = every panel in 0..@model.panel_count() { @model.outline(panel).all(is_on_page) }
  spec reaches = every target in @goal.targets { is_reached(@final_tips(), target) }
  claim result == (@model.pieces.size > 0 and opens and hides and reaches)

  // Whatever `hides` looks at, nobody is told that a card works when a corner of it would show.
  claim if result {
    every piece in @model.pieces {
      piece.base_half.outline.all(is_in_closed_card)
        and piece.cover_half.outline.all(is_in_closed_card)
    }
  }

  prove every i, piece in @model.pieces {
    identical(@model.outline(2 * i + 2), piece.base_half.outline[..])
      and identical(@model.outline(2 * i + 3), piece.cover_half.outline[..])
  }

  tips = @final_tips()
  not @model.pieces.is_empty()
    and @jam is none
    and overhangs(@model).is_empty()
    and @goal.targets.all(target => is_reached(tips, target))
}

fn Trial.final_tips(self) -> List<Place> { Pose(@model, F64(@goal.opening.degrees)).tips(@model) }
