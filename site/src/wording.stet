// Puts what the rules find into words.
import ./named_card { BadSize, NamedCard }
import ./paper/card_size { CardSize, max_length, max_width, min_length, min_width }
import ./paper/collision/kinds { Collision }
import ./paper/design { Design }
import ./paper/frame { Place }
import ./paper/goal { Opening, millimeters_out }
import ./paper/mirror { Refusal }
import ./paper/model { Misfit, Model }
import ./paper/panels { base }
import ./paper/support { Seat, letter, max_supports }
import ./paper/trial { Step, degrees, last_step }

// A page of the card, or the letter of the piece that a panel is half of.
pub fn panel_name(model: Model, panel: Int) -> Text {
  if model.owner(panel) is some(piece) { return letter(piece.support.id) }
  if panel == base { "the base" } else { "the cover" }
}

pub fn listed(names: [Text]) -> Text {
  distinct = without_repeats(names)
  if distinct.size <= 1 { return distinct.join("") }
  "{distinct[..distinct.size - 1].join(", ")} and {distinct[distinct.size - 1]}"
}

fn without_repeats(names: [Text]) -> List<Text> {
  var kept = List<Text>()
  for name in names {
    if not kept.has(name) { kept.push(name) }
  }

  kept
}

pub fn collisions(model: Model, found: [Collision]) -> Text {
  listed(found.map(it => "{panel_name(model, it.second)} hits {panel_name(model, it.first)}"))
}

pub fn sticking_out(model: Model, panels: [Int]) -> Text {
  names = panel_names(model, panels)
  "{listed(names)} {if names.size == 1 { "sticks" } else { "stick" }} out"
}

pub fn how_far_out(model: Model, panels: [Int]) -> Text {
  by = if panel_names(model, panels).size == 1 { "by" } else { "by up to" }
  "{sticking_out(model, panels)} {by} {millimeters_out(model)} mm"
}

fn panel_names(model: Model, panels: [Int]) -> List<Text> {
  without_repeats(panels.map(panel => panel_name(model, panel)))
}

pub fn size(size: CardSize) -> Text { "{size.width} by {size.length} mm" }

pub fn seat(seat: Seat) -> Text {
  if seat is :on(id, fold) { "{letter(id)}'s {fold.label}" } else { "The spine" }
}

pub fn misfit(misfit: Misfit) -> Text {
  match misfit {
    :off_crease(id) => "{letter(id)} would run past the end of its crease."
    :off_paper(id) => "One of {letter(id)}'s glue tabs would hang off the paper."
    :tabs_overlap(id, other) => "The glue tabs of {letter(other)} and {letter(id)} would overlap."
  }
}

pub const full_card = "A card holds {max_supports} pieces at most."

// A twin that wasn't added has no letter, so it's known by its original's.
pub fn no_twins(why: Refusal) -> Text {
  match why {
    :not_on_a_foot => "Only a piece on another's foot can be mirrored."
    :too_many => full_card
    :unglued(id, :off_crease(_)) => "{letter(id)}'s twin would run past the end of its crease."
    :unglued(id, :off_paper(_)) => "A glue tab of {letter(id)}'s twin would hang off the paper."
    :unglued(id, :tabs_overlap(_, other)) =>
      "The glue tabs of {letter(id)}'s twin and of {letter(other)} would overlap."
  }
}

pub fn bad_size(why: BadSize) -> Text {
  match why {
    :width => "The width has to be a whole number from {min_width} to {max_width} mm."
    :length => "The length has to be a whole number from {min_length} to {max_length} mm."
    :unglued(refused, cause) => "The card can't be {size(refused)}. {misfit(cause)}"
  }
}

pub fn pieces(design: Design) -> Text { design.supports.size.with_noun("piece", "pieces") }

pub fn loss(card_title: Str, design: Design) -> Text {
  "Your design on {card_title}, with its {pieces(design)}, will be lost. Undo can bring it back, but not after a reload."
}

// The card is none if it's unreadable.
pub fn deletion(card: NamedCard?) -> Text {
  known = card else return "This unreadable card will be lost. That can't be undone."
  "“{known.name}”, with its {pieces(known.draft.design)}, will be lost. That can't be undone."
}

// This is to the nearest degree, except where the card would then seem to be shut or fully open.
pub fn angle(step: Step) -> Text {
  exact = degrees(step)
  if 0.0 < exact < 1.0 { return "{exact}°" }
  is_nearly_open = Opening.all.any(opening => exact.ceil() == F64(opening.degrees))
  "{(if is_nearly_open { exact.floor() } else { exact }).to_fixed(0)}°"
}

// How to move a tip by `offset`, as it looks from the front of the card.
pub fn directions(offset: Place, opening: Opening) -> Text {
  (right, back) = if opening == :flat { (offset.x, offset.y) } else { (offset.y, -offset.x) }
  moves = [(offset.z, "up", "down"), (right, "right", "left"), (back, "back", "forward")]
  moves
    .filter(move => move.0.abs() >= 1.0)
    .map(((by, more, less)) => "{by.abs().to_fixed(0)} mm {if by > 0.0 { more } else { less }}")
    .join(", ")
}

expect listed([]) == ""
  and listed(["A", "A"]) == "A"
  and listed(["A", "B", "A", "C"]) == "A, B and C"

expect angle(0) == "0°" and angle(1) == "0.25°" and angle(319) == "80°"

test "only a card that's shut or fully open reads as that" {
  last = last_step(each(Opening.all))
  for step in 1..last {
    expect angle(step) != angle(0) and angle(step) != angle(last)
  }
}
