// The piece that's selected or being placed, and the things that can be done to it.
import widgets/dialog
import ../cards { is_own, usual_cut }
import ../named_card { Draft }
import ../paper/design { Design }
import ../paper/mirror { mirrored }
import ../paper/model { Misfit, misfit }
import ../paper/suggestion { plain_support, suggest }
import ../paper/support { Dial, Id, Kind, Seat, Support, letter }
import ../paper/turning
import ../wording
import ./motion
import ./notices
import ./workshop

type Mode = idle | editing(Id) | placing(Kind)

var mode = Mode.idle

// Why the latest change was refused or cut short, with the draft that it was said of.
var last_refusal: (Draft, Text)? = none

// Whether the page may scroll to a refusal. If it's `overdue`, one came during a pause.
type Scrolling = allowed | paused | overdue

var scrolling = Scrolling.allowed

// The crease whose name is under the pointer or has the focus.
pub var pointed_at: Seat? = none

pub live selected: Support? = if @mode is :editing(id) { workshop.design.find(id) } else { none }
pub live placing: Kind? = if @mode is :placing(kind) and has_room() { kind } else { none }

pub live refusal: Text = if @last_refusal is some((draft, why)) and draft == workshop.draft {
  why
} else {
  ""
}

pub fn has_room() -> Bool { workshop.design.free_id() is not none }

fn switch_to(next: Mode) {
  @mode = next
  @last_refusal = none
  @pointed_at = none
  @scrolling = :allowed
  workshop.end_undo_step()
}

// A refusal is said below the sliders, which on a small screen may be out of sight.
fn refuse(why: Str) {
  @last_refusal = (workshop.draft, why)
  if @scrolling == :allowed { Window.scroll_into_view("refusal") } else { @scrolling = :overdue }
}

// While a pointer is down on a slider or a handle, scrolling would move that out from under it.
pub fn pause_scrolling() { @scrolling = :paused }

pub fn resume_scrolling() {
  if @scrolling == :overdue and not @refusal.is_empty() { Window.scroll_into_view("refusal") }
  @scrolling = :allowed
}

pub fn put_down() { switch_to(:idle) }

pub fn select(id: Id) {
  switch_to(:editing(id))
  motion.lay_open()
}

// An empty card has only its spine, so there's no crease to choose.
pub fn start_placing(kind: Kind) {
  if @placing == kind { return put_down() }
  switch_to(:placing(kind))
  motion.lay_open()
  if workshop.design.supports.is_empty() { place(:spine) }
}

pub fn point_at(seat: Seat) { @pointed_at = seat }

pub fn point_away(seat: Seat) {
  if @pointed_at == seat { @pointed_at = none }
}

pub fn place(seat: Seat) {
  kind = @placing else return
  id = workshop.design.free_id() else return
  plain = plain_support(id, seat, usual_cut(workshop.card, kind))
  support = suggest(workshop.model, workshop.goal.opening, plain)
    else return refuse("There's no room to glue one there. Try another crease.")

  var design = copy workshop.design
  _ = design.add(support)
  workshop.change(design)
  select(id)
}

// Every turn is part of the same step to undo, until `workshop.end_undo_step` is called.
pub fn turn(settings: [(Dial, Int)]) {
  var stopped_by: Misfit? = none
  for (dial, value) in settings {
    support = @selected else return
    turned = turning.turn(workshop.design, workshop.size, support, dial, value)
    workshop.change_in_undo_step(turned.design)
    if turned.stopped_by is some(why) { stopped_by = why }
  }

  if stopped_by is some(why) { refuse(wording.misfit(why)) }
}

pub fn restyle(changed: Support) {
  var design = copy workshop.design
  design.replace(changed)
  if misfit(design, workshop.size) is some(why) { return refuse(wording.misfit(why)) }
  workshop.change(design)
}

pub fn mirror() {
  support = @selected else return
  first_twin = workshop.design.supports.size
  whole = mirrored(workshop.design, workshop.size, support) catch why {
    return refuse(wording.no_twins(why))
  }

  workshop.change(whole)

  // The change is dropped if another tab turns out to have changed the card first.
  if workshop.design == whole { select(whole.supports[first_twin].id) }
}

pub fn remove() {
  support = @selected else return
  rest = workshop.design.without(support.id)
  others = workshop.design.supports.size - rest.supports.size - 1
  workshop.change(rest)
  put_down()
  if others > 0 {
    notices.show("Peeled off {letter(support.id)} and {others.with_noun("piece", "pieces")} on it.")
  }
}

// Puts another design on the card, but asks first if that would lose someone's own.
pub action offer(replacement: Design) {
  skip if running

  (chosen, seen) = (copy workshop.choice, copy workshop.shown)
  if is_own(workshop.card, seen.draft.design) {
    agreed = await dialog.confirm(
      "Replace your design?",
      detail: wording.loss(seen.name, seen.draft.design),
      accept: "Replace it",
      decline: "Keep mine",
      is_destructive: true,
    )
    if not agreed { return }
  }

  // Another tab may have saved a design that this one hasn't heard of yet.
  workshop.read_again()
  if workshop.choice == chosen and workshop.shown == seen { replace_all(replacement) }
}

// The question is about one card as it was, so it goes when another tab changes or deletes that.
task withdraw_offer {
  restart on workshop.choice, workshop.shown

  offer.stop()
}

fn replace_all(design: Design) {
  workshop.change(design)
  put_down()
}
