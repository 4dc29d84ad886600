// Looks for a collision that begins and ends between two angles, as when a tip clips an edge.
import ./collision { Survey }
import ./collision/kinds { Crossing }
import ./collision/press { moment, presses }
import ./model { Model }
import ./pose { Pose }

pub fn crossings_at(model: Model, degrees: F64) -> List<Crossing> {
  glimpse = Glimpse(model, degrees)
  glimpse.survey.crossings + glimpse.presses
}

pub fn is_clear(model: Model, degrees: F64) -> Bool { Glimpse(model, degrees).is_clear() }

// The panels of a card that's open at some angle.
pub data Glimpse { degrees: F64, survey: Survey, presses: List<Crossing> }
  where 0.0 <= degrees <= 180.0

pub fn Glimpse.new(model: Model, degrees: F64) -> Glimpse {
  claim identical(result.degrees, degrees)

  pose = Pose(model, degrees)
  survey = Survey(model, pose.frames)
  pressed = presses(model, degrees, pose.frames, survey.plates)
  Glimpse { degrees, survey, presses: pressed }
}

pub fn Glimpse.is_clear(self) -> Bool { @survey.crossings.is_empty() and @presses.is_empty() }

// Whether no two panels can have changed places on the way to a nearby angle. The layers of a shut
// card came from no side, so they may part either way.
fn Glimpse.leads_to(self, next: Glimpse) -> Bool {
  @survey.misses_as(next.survey) and (@degrees == 0.0 or not @survey.parts_by(next.survey))
}

// Halves the way for as long as some two panels seem to have changed places on it.
pub fn collision_between(model: Model, before: Glimpse, after: Glimpse) -> F64? {
  claim if result is some(found) {
    before.degrees <= found <= after.degrees and not is_clear(model, found)
  }

  if after.degrees - before.degrees < moment or before.leads_to(after) { return none }

  middle = Glimpse(model, (before.degrees + after.degrees) / 2.0)
  prove before.degrees <= middle.degrees <= after.degrees
  if not middle.is_clear() { return middle.degrees }
  if collision_between(model, before, middle) is some(found) { return found }
  collision_between(model, middle, after)
}
