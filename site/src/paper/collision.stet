// Finds the panels that pass through each other. Paper has no thickness here, so panels that only
// touch, or lie flat against each other, don't collide unless they're tangled at a crease.
import ./bounds { Bounds, Direction }
import ./frame { Frame, Place }
import ./model { Model }
import ./seam { meetings }
import ./tangle { tangles }

// A point that's nearer than this to a plane, in millimeters, lies on it.
const touching = 1e-6

// A shorter cut than this is put down to rounding.
const graze = 1e-4

// Two panels, and a stretch of the line along which they cut each other.
pub data Crossing { first: Int, second: Int, from: Place, to: Place }

pub type Sheet { pub readonly corners: List<Place>, normal: Place, level: F64, bounds: Bounds }

// The sides of a plane that a sheet has paper on.
data Sides { is_above: Bool, is_below: Bool }

// Where an edge of a sheet meets a line, and how far along the line that is.
pub data End { edge: Int, at: Place, along: F64 }

// A stretch of a line.
pub data Span { from: End, to: End }

// The stretch of a line between two places, which are on no edge in particular.
pub fn Span.between(a: Place, b: Place, way: Place) -> Span {
  (one, other) =
    (End { edge: 0, at: a, along: a.dot(way) }, End { edge: 0, at: b, along: b.dot(way) })
  if one.along < other.along {
    Span { from: one, to: other }
  } else {
    Span { from: other, to: one }
  }
}

pub fn Span.is_graze(self) -> Bool { @to.along - @from.along <= graze }

// A stretch of paper on the line where two planes meet, by the edges that it runs between.
data Stretch { is_first: Bool, from: Int, to: Int }

// How two panels stand to each other.
type Standing =
  | apart(Direction)
  | first_beside(Sides)
  | second_beside(Sides)
  | in_order(List<Stretch>)

// The panels in one pose, with how every two of them stand, and where any cut each other.
pub type Survey {
  pub readonly sheets: List<Sheet>,
  standings: List<Standing>,
  pub readonly crossings: List<Crossing>,
}

pub fn crossings(model: Model, frames: [Frame]) -> List<Crossing> {
  Survey(model, frames).crossings
}

pub fn sheets_of(model: Model, frames: [Frame]) -> List<Sheet> {
  List.filled_by(frames.size, panel => {
    frame = frames[panel]
    corners = model.outline(panel).map(point => frame.place(point))
    normal = frame.normal()
    Sheet { corners, normal, level: normal.dot(frame.origin), bounds: Bounds.of(corners) }
  })
}

pub fn Survey.new(model: Model, frames: [Frame]) -> Survey {
  sheets = sheets_of(model, frames)
  var standings = List<Standing>(), found = List<Crossing>()
  for second, b in sheets {
    for first, a in sheets[..second] {
      if plain_miss(a, b) is some(standing) {
        standings.push(standing)
        continue
      }

      way = a.normal.cross(b.normal).normalize_or_zero()
      these = a.spans_through(b.normal, b.level, way)
      those = b.spans_through(a.normal, a.level, way)
      standings.push(:in_order(order(these, those)))
      for span in shared(these, those) {
        if not span.is_graze() {
          found.push(Crossing { first, second, from: span.from.at, to: span.to.at })
        }
      }
    }
  }

  found.append(tangles(meetings(model, frames, sheets), frames))
  Survey { sheets, standings, crossings: found }
}

// This is none if the sheets are near each other, and each reaches through the other's plane.
fn plain_miss(a: Sheet, b: Sheet) -> Standing? {
  if a.bounds.gap_to(b.bounds) is some(direction) { return :apart(direction) }
  of_first = a.sides_of(b)
  if not of_first.are_both() { return :first_beside(of_first) }
  of_second = b.sides_of(a)
  if not of_second.are_both() { return :second_beside(of_second) }
  none
}

fn order(these: [Span], those: [Span]) -> List<Stretch> {
  var spans = these.map(span => (span, true)) + those.map(span => (span, false))
  spans.sort_with((a, b) => a.0.from.along < b.0.from.along)
  spans.map(((span, is_first)) => Stretch { is_first, from: span.from.edge, to: span.to.edge })
}

// Whether every two panels miss each other in the same way in two nearby poses. If two don't, one
// may have gone through the other in between.
pub fn Survey.misses_as(self, next: Survey) -> Bool {
  var pair = 0
  for second in 0..@sheets.size {
    for first in 0..second {
      is_alike = @standings[pair] == next.standings[pair]
        or share_a_miss(@sheets[first], @sheets[second], next.sheets[first], next.sheets[second])
      if not is_alike { return false }
      pair += 1
    }
  }

  true
}

// Whether two panels that lie flat on each other here have parted in a nearby pose. Neither pose
// shows the side that they came from.
pub fn Survey.parts_by(self, next: Survey) -> Bool {
  var pair = 0
  for second, b in @sheets {
    for first, a in @sheets[..second] {
      is_flat = @standings[pair] is :first_beside(_) and a.is_level_with(b)
      if is_flat and not next.sheets[first].is_level_with(next.sheets[second]) { return true }
      pair += 1
    }
  }

  false
}

// A standing gives just the first way in which two sheets miss, and there may be others.
fn share_a_miss(a: Sheet, b: Sheet, next_a: Sheet, next_b: Sheet) -> Bool {
  a.bounds.joined(next_a.bounds).gap_to(b.bounds.joined(next_b.bounds)) is not none
    or not a.sides_of(b).joined(next_a.sides_of(next_b)).are_both()
    or not b.sides_of(a).joined(next_b.sides_of(next_a)).are_both()
}

fn Sheet.sides_of(self, other: Sheet) -> Sides {
  var sides = Sides { is_above: false, is_below: false }
  for corner in @corners {
    height = other.height_of(corner)
    if height > touching { sides.is_above = true }
    if height < -touching { sides.is_below = true }
  }

  sides
}

fn Sides.joined(self, other: Sides) -> Sides {
  Sides { is_above: @is_above or other.is_above, is_below: @is_below or other.is_below }
}

fn Sides.are_both(self) -> Bool { @is_above and @is_below }

pub fn Sheet.height_of(self, place: Place) -> F64 { @normal.dot(place) - @level }
pub fn Sheet.distance_to(self, place: Place) -> F64 { @height_of(place).abs() }

// Whether all of this sheet is in the other's plane.
pub fn Sheet.lies_in(self, other: Sheet) -> Bool {
  @corners.all(corner => other.distance_to(corner) <= touching)
}

pub fn Sheet.is_level_with(self, other: Sheet) -> Bool { @lies_in(other) and other.lies_in(self) }

// Whether this sheet has paper straight above or below a place. `way` is any that runs along it.
pub fn Sheet.faces(self, place: Place, way: Place) -> Bool {
  @spans_along(place, way).any(span => span.from.along < place.dot(way) < span.to.along)
}

// Where a line in this sheet's plane has its paper on both sides.
pub fn Sheet.spans_along(self, origin: Place, way: Place) -> List<Span> {
  across = way.cross(@normal)
  @spans_through(across, across.dot(origin), way)
}

// Where this sheet goes right through a plane. Cutting just above it and just below it leaves out
// any edge that only rests on it.
fn Sheet.spans_through(self, normal: Place, level: F64, way: Place) -> List<Span> {
  shared(@cut(normal, level + touching, way), @cut(normal, level - touching, way))
}

fn Sheet.cut(self, normal: Place, level: F64, way: Place) -> List<Span> {
  var ends = List<End>()
  for edge, from in @corners {
    to = @corners[(edge + 1) % @corners.size]
    (a, b) = (normal.dot(from) - level, normal.dot(to) - level)
    if (a >= 0.0) != (b >= 0.0) {
      at = from.mix(to, a / (a - b))
      ends.push(End { edge, at, along: at.dot(way) })
    }
  }

  // Along the line, the outline's crossings lead into the paper and out of it by turns.
  ends.sort_with((a, b) => a.along < b.along)
  List.filled_by(ends.size / 2, i => Span { from: ends[2 * i], to: ends[2 * i + 1] })
}

pub fn shared(these: [Span], those: [Span]) -> List<Span> {
  var both = List<Span>()
  for a in these {
    for b in those {
      from = if a.from.along > b.from.along { a.from } else { b.from }
      to = if a.to.along < b.to.along { a.to } else { b.to }
      if from.along < to.along { both.push(Span { from, to }) }
    }
  }

  both
}
