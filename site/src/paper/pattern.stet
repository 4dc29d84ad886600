// The printable pattern: what to cut, where to fold, and which tab goes where.
import ./flat { Line, Point, Polygon, Segment, edges }
import ./layout { Placement, arrange, is_one_piece, prints_top_face }
import ./model { Model, spine_line }
import ./piece { Half }
import ./trial { Trial }

// A glue tab, or the place that one is glued to. `panel` is the one that it's printed with.
pub data Mark { number: Int, panel: Int, outline: Polygon, is_on_back: Bool = false }

// One panel, as it's printed.
pub data Part { placement: Placement, cuts: List<Segment>, folds: List<Segment> }

pub type Pattern {
  pub readonly parts: List<Part>,
  pub readonly tabs: List<Mark>,
  pub readonly places: List<Mark>,
}
  // Every half of every piece has a tab, and the tabs are numbered from 1.
  claim @tabs.size == @parts.size - 2
  claim every i, tab in @tabs { tab.number == i + 1 and tab.panel == i + 2 }

  // Every tab has exactly one place, which is on a part of the pattern, and no place is left over.
  claim every tab in @tabs { @places.count(place => place.number == tab.number) == 1 }
  claim @places.size == @tabs.size
  claim every place in @places { 0 <= place.panel < @parts.size }

  // Gluing the tabs in their order never calls for a part that isn't in the card yet.
  claim every i, place in @places { place.number == i + 1 and place.panel < i + 2 }

spec fn Pattern.marks(self, number: Int, half: Half) -> Bool {
  are_marks_of(half, @tabs[number - 1], @places[number - 1], @parts)
}

// A half's place is printed with the panel that the half is glued to, on the face that it's glued
// to, and covers just the spot where the tab lies in the closed card.
spec fn are_marks_of(half: Half, tab: Mark, place: Mark, parts: [Part]) -> Bool {
  opaque

  is_inside_a_piece = half.host >= 2 and (half.host % 2 == 0) == (half.side == :base)

  is_printed_at(tab.outline, half.tab, parts[tab.panel].placement)
    and place.panel == half.host
    and is_printed_at(place.outline, half.tab, parts[half.host].placement)
    and not tab.is_on_back
    and place.is_on_back == is_inside_a_piece
}

spec fn is_printed_at(printed: [Point], shape: [Point], placement: Placement) -> Bool {
  printed.size == shape.size
    and every i, corner in shape { identical(printed[i], placement.point(corner)) }
}

// Only a design that succeeds has a pattern.
pub fn Pattern.of(trial: Trial) -> Pattern? {
  claim (result is not none) == trial.is_success()
  claim if result is some(pattern) { pattern.tabs.size == 2 * trial.model.pieces.size }
  claim if result is some(pattern) {
    every i, piece in trial.model.pieces {
      pattern.marks(2 * i + 1, piece.base_half) and pattern.marks(2 * i + 2, piece.cover_half)
    }
  }

  if trial.is_success() { draft(trial.model) } else { none }
}

fn draft(model: Model) -> Pattern {
  claim result.tabs.size == 2 * model.pieces.size
  claim every panel in 2..model.panel_count() { result.marks(panel - 1, model.half(panel)) }

  placements = arrange(model)
  parts = List.filled_by(model.panel_count(), panel => part(model, panel, placements[panel]))
  var tabs = List<Mark>(), places = List<Mark>()
  for i, panel in model.piece_panels() {
    invariant every done in 2..i + 2 {
      are_marks_of(model.half(done), tabs[done - 2], places[done - 2], parts)
    }

    (half, number) = (model.half(panel), i + 1)
    tabs.push(Mark { number, panel, outline: placements[panel].polygon(half.tab) })

    // A base half is glued to its host's top face, and a cover half to the one underneath.
    places.push(Mark {
      number,
      panel: half.host,
      outline: placements[half.host].polygon(half.tab),
      is_on_back: (half.side == :base) != prints_top_face(half.host),
    })
  }

  Pattern { parts, tabs, places }
}

// The place that a half's tab is glued to.
pub fn Pattern.place_for(self, panel: Int) -> Mark {
  claim any tab in @tabs { tab.panel == panel and tab.number == result.number }

  @places[@tabs.find_where(tab => tab.panel == panel) else panic("a page has no tab")]
}

pub fn Pattern.sheet_count(self) -> Int {
  // No part is left off the end.
  claim every printed in @parts { printed.placement.sheet < result }

  (@parts.map(part => part.placement.sheet).max() else 0) + 1
}

fn part(model: Model, panel: Int, placement: Placement) -> Part {
  claim identical(result.placement, placement)

  var sides = edges(model.outline(panel))

  // A page that's printed by itself is cut out along its spine too.
  var hinges: List<Line> = if is_one_piece(model.size) { [spine_line] } else { [] }
  if model.owner(panel) is some(piece) {
    half = model.half(panel)
    hinges = [piece.ridge, half.foot]

    // The tab's last side is the glue line, which the outline has already.
    sides.extend(edges(half.tab)[..3])
  }

  var part = Part { placement, cuts: [], folds: [] }
  for side in sides {
    printed = Segment { from: placement.point(side.from), to: placement.point(side.to) }
    if hinges.any(hinge => side.lies_on(hinge)) {
      part.folds.push(printed)
    } else {
      part.cuts.push(printed)
    }
  }

  part
}
