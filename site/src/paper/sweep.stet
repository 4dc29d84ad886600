// Looks for a collision that begins and ends between two angles, as when a tip clips an edge.
import ./collision { Glimpse, is_clear }
import ./collision/press { moment }
import ./model { Model }

// Halves the way for as long as some two panels seem to have changed places on it.
pub fn collision_between(model: Model, before: Glimpse, after: Glimpse) -> F64? {
  claim if result is some(found) {
    before.degrees <= found <= after.degrees and not is_clear(model, found)
  }

  if after.degrees - before.degrees < moment or before.leads_to(after) { return none }

  middle = Glimpse(model, (before.degrees + after.degrees) / 2.0)
  prove before.degrees <= middle.degrees <= after.degrees
  if not middle.is_clear() { return middle.degrees }
  if collision_between(model, before, middle) is some(found) { return found }
  collision_between(model, middle, after)
}
