// Says what collides in a card that's pulled to some angle. To ask, call `collisions_at`. The three
// kinds of collision are in collision/kinds.stet, and the rest of that folder finds them.
import ./collision/kinds { Collision }
import ./collision/press { presses }
import ./collision/survey { Survey }
import ./frame { Frame }
import ./model { Model }
import ./pose { Pose }

pub fn collisions_at(model: Model, degrees: F64) -> List<Collision> {
  Glimpse(model, degrees).collisions
}

pub fn is_clear(model: Model, degrees: F64) -> Bool { Glimpse(model, degrees).is_clear() }

// The collisions that a pose shows by itself. That's all but presses, which take some motion.
pub fn cuts_and_tangles(model: Model, frames: [Frame]) -> List<Collision> {
  Survey(model, frames).cuts_and_tangles
}

// All that collides at one angle, with what it takes to compare that with a nearby one.
pub type Glimpse {
  pub readonly degrees: F64,
  pub readonly collisions: List<Collision>,
  survey: Survey,
} where 0.0 <= degrees <= 180.0

pub fn Glimpse.new(model: Model, degrees: F64) -> Glimpse {
  claim identical(result.degrees, degrees)

  pose = Pose(model, degrees)
  survey = Survey(model, pose.frames)
  collisions = survey.cuts_and_tangles + presses(model, degrees, pose.frames, survey.plates)
  Glimpse { degrees, collisions, survey }
}

pub fn Glimpse.is_clear(self) -> Bool { @collisions.is_empty() }

// Whether no two panels can have changed places on the way to a nearby angle. The layers of a shut
// card came from no side, so they may part either way.
pub fn Glimpse.leads_to(self, next: Glimpse) -> Bool {
  @survey.misses_as(next.survey) and (@degrees == 0.0 or not @survey.parts_by(next.survey))
}
