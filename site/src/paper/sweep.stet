// Looks for a collision that begins and ends between two angles, as when a tip clips an edge.
import ./collision { Crossing, Survey }
import ./model { Model }
import ./pose { Pose }

// Angles that are closer than this many degrees aren't looked between.
const finest = 0.001

pub fn crossings_at(model: Model, degrees: F64) -> List<Crossing> {
  Glimpse(model, degrees).survey.crossings
}

pub fn is_clear(model: Model, degrees: F64) -> Bool { Glimpse(model, degrees).is_clear() }

// The panels of a card that's open at some angle.
pub data Glimpse { degrees: F64, survey: Survey } where 0.0 <= degrees <= 180.0

pub fn Glimpse.new(model: Model, degrees: F64) -> Glimpse {
  claim identical(result.degrees, degrees)

  Glimpse { degrees, survey: Survey(model, Pose(model, degrees).frames) }
}

pub fn Glimpse.is_clear(self) -> Bool { @survey.crossings.is_empty() }

// Halves the way for as long as some two panels seem to have changed places on it.
pub fn collision_between(model: Model, before: Glimpse, after: Glimpse) -> F64? {
  claim if result is some(found) {
    before.degrees <= found <= after.degrees and not is_clear(model, found)
  }

  if after.degrees - before.degrees < finest or before.survey.misses_as(after.survey) {
    return none
  }

  middle = Glimpse(model, (before.degrees + after.degrees) / 2.0)
  prove before.degrees <= middle.degrees <= after.degrees
  if not middle.is_clear() { return middle.degrees }
  if collision_between(model, before, middle) is some(found) { return found }
  collision_between(model, middle, after)
}
