// What a design has to do: stay inside the closed card, stand up in the open one, and bring its
// tips to the targets.
import ./card_size { CardSize }
import ./flat { Point }
import ./frame { Frame, Place }
import ./model { Model }

// A tip that's within this many millimeters of a target has reached it.
pub const reach = 5.0

// A corner that's no more than this many millimeters from a page's plane is lying on it.
const flatness = 1.0

// A corner or a tip that's exactly on a limit mustn't pass or fail by a rounding error.
const leeway = 1e-6

pub table Opening | degrees: Int {
  upright         | 90
  flat            | 180
}

pub data Goal { opening: Opening, targets: List<Place> = [] }

// The closed card in README.md's own figures, so that a slip in the code or a constant shows.
pub spec fn is_in_closed_card(point: Point, size: CardSize) -> Bool {
  -0.000001 <= point.x <= F64(size.width) + 0.000001
    and -0.000001 <= point.y <= F64(size.length) + 0.000001
}

pub fn is_on_page(point: Point, size: CardSize) -> Bool {
  claim result == is_in_closed_card(point, size)

  -leeway <= point.x <= F64(size.width) + leeway and -leeway <= point.y <= F64(size.length) + leeway
}

// The panels that stick out of the closed card. It's convex, so their corners are enough to tell.
pub fn panels_sticking_out(model: Model) -> List<Int> {
  claim every panel in 0..model.panel_count() {
    result.has(panel) == not model.outline(panel).all(corner => is_on_page(corner, model.size))
  }

  claim every panel in result { 0 <= panel < model.panel_count() }

  var found = List<Int>()
  for panel in 0..model.panel_count() {
    if not model.outline(panel).all(corner => is_on_page(corner, model.size)) { found.push(panel) }
  }

  found
}

// Whether a point is no more than `margin` millimeters past any edge of the closed card.
fn is_within(point: Point, size: CardSize, margin: Int) -> Bool {
  F64(-margin) - leeway <= point.x <= F64(size.width + margin) + leeway
    and F64(-margin) - leeway <= point.y <= F64(size.length + margin) + leeway
}

// The farthest that any corner is past one edge of the closed card, rounded up to whole
// millimeters.
pub fn millimeters_out(model: Model) -> Int {
  claim result >= 0 and hides_within(model, result)
  claim result == 0 or not hides_within(model, result - 1)

  // Nobody is told that a piece sticks out by 0 mm.
  claim (result == 0) == every panel in 0..model.panel_count() {
    model.outline(panel).all(corner => is_in_closed_card(corner, model.size))
  }

  var margin = 0
  while not hides_within(model, margin) { margin += 1 }

  margin
}

fn hides_within(model: Model, margin: Int) -> Bool {
  claim result == every panel in 0..model.panel_count() {
    model.outline(panel).all(corner => is_within(corner, model.size, margin))
  }

  for panel in 0..model.panel_count() {
    if not model.outline(panel).all(corner => is_within(corner, model.size, margin)) {
      return false
    }
  }

  true
}

// More than 1 mm from the plane of each page of the open card. The base is where z = 0, and so is
// a flat card's cover. An upright one's is where x = 0.
pub spec fn is_off_both_pages(place: Place, opening: Opening) -> Bool {
  from_cover = if opening == :upright { place.x } else { place.z }
  place.z.abs() > 1.000001 and from_cover.abs() > 1.000001
}

fn is_raised(place: Place, opening: Opening) -> Bool {
  claim result == is_off_both_pages(place, opening)

  place.z.abs() > flatness + leeway and (opening == :flat or place.x.abs() > flatness + leeway)
}

// Whether any piece stands up, given its panels' frames in the fully open card.
pub fn stands_up(model: Model, frames: [Frame], opening: Opening) -> Bool {
  require frames.size == model.panel_count()
  claim result == any panel in 2..model.panel_count() {
    any corner in model.outline(panel) { is_off_both_pages(frames[panel].place(corner), opening) }
  }

  for panel in model.piece_panels() {
    if model.outline(panel).any(corner => is_raised(frames[panel].place(corner), opening)) {
      return true
    }
  }

  false
}

// The tip that's nearest to a target, by its piece's position in the model.
pub data Approach { piece: Size, tip: Place, distance: F64 }

pub fn nearest(tips: [Place], target: Place) -> Approach? {
  var best: Approach? = none
  for piece, tip in tips {
    distance = (tip - target).length()
    if distance < (best?.distance else F64.infinity()) { best = Approach { piece, tip, distance } }
  }

  best
}

pub fn is_reached(tips: [Place], target: Place) -> Bool {
  claim result == any tip in tips { (tip - target).length() <= 5.000001 }

  tips.any(tip => (tip - target).length() <= reach + leeway)
}
