// Surveys one pose for cuts and tangles. It also notes how every two panels stand to each other,
// so that two surveys can tell whether anything may have happened between them.
import ../frame { Frame }
import ../model { Model }
import ./bounds { Direction }
import ./kinds { Collision }
import ./plate { Plate, Sides, plates_of }
import ./seam { meetings }
import ./span { Span, shared }
import ./tangle { tangles }

// A stretch of paper on the line where two planes meet, by the edges that it runs between.
data Stretch { is_first: Bool, from: Int, to: Int }

// How two panels stand to each other.
type Standing =
  | apart(Direction)
  | first_beside(Sides)
  | second_beside(Sides)
  | in_order(List<Stretch>)

pub type Survey {
  pub readonly plates: List<Plate>,
  standings: List<Standing>,
  pub readonly cuts_and_tangles: List<Collision>,
}

pub fn Survey.new(model: Model, frames: [Frame]) -> Survey {
  plates = plates_of(model, frames)
  var standings = List<Standing>(), found = List<Collision>()
  for second, b in plates {
    for first, a in plates[..second] {
      if plain_miss(a, b) is some(standing) {
        standings.push(standing)
        continue
      }

      way = a.normal.cross(b.normal).normalize_or_zero()
      these = a.spans_across(b, way)
      those = b.spans_across(a, way)
      standings.push(:in_order(order(these, those)))
      for span in shared(these, those) {
        if not span.is_graze() { found.push(Collision.along(span, :cut, first, second)) }
      }
    }
  }

  found.append(tangles(meetings(model, frames, plates), frames))
  Survey { plates, standings, cuts_and_tangles: found }
}

// This is none if the plates are near each other, and each reaches through the other's plane.
fn plain_miss(a: Plate, b: Plate) -> Standing? {
  if a.bounds.gap_to(b.bounds) is some(direction) { return :apart(direction) }
  of_first = a.sides_of(b)
  if not of_first.are_both() { return :first_beside(of_first) }
  of_second = b.sides_of(a)
  if not of_second.are_both() { return :second_beside(of_second) }
  none
}

fn order(these: [Span], those: [Span]) -> List<Stretch> {
  var spans = these.map(span => (span, true)) + those.map(span => (span, false))
  spans.sort_with((a, b) => a.0.from.along < b.0.from.along)
  spans.map(((span, is_first)) => Stretch { is_first, from: span.from.edge, to: span.to.edge })
}

// Whether every two panels miss each other in the same way in two nearby poses. If two don't, one
// may have gone through the other in between.
pub fn Survey.misses_as(self, next: Survey) -> Bool {
  var pair = 0
  for second in 0..@plates.size {
    for first in 0..second {
      is_alike = @standings[pair] == next.standings[pair]
        or share_a_miss(@plates[first], @plates[second], next.plates[first], next.plates[second])
      if not is_alike { return false }
      pair += 1
    }
  }

  true
}

// Whether two panels that lie flat on each other here have parted in a nearby pose. Neither pose
// shows the side that they came from.
pub fn Survey.parts_by(self, next: Survey) -> Bool {
  var pair = 0
  for second, b in @plates {
    for first, a in @plates[..second] {
      is_flat = @standings[pair] is :first_beside(_) and a.is_level_with(b)
      if is_flat and not next.plates[first].is_level_with(next.plates[second]) { return true }
      pair += 1
    }
  }

  false
}

// A standing gives just the first way in which two plates miss, and there may be others.
fn share_a_miss(a: Plate, b: Plate, next_a: Plate, next_b: Plate) -> Bool {
  a.bounds.joined(next_a.bounds).gap_to(b.bounds.joined(next_b.bounds)) is not none
    or not a.sides_of(b).joined(next_a.sides_of(next_b)).are_both()
    or not b.sides_of(a).joined(next_b.sides_of(next_a)).are_both()
}
