// The card that's on the table, and its design. Every change is saved at once, and can be undone.
import storage
import extra/undo
import ../cards { Card, first_design }
import ../paper/card_size { standard }
import ../paper/design { Design }
import ../paper/model { Model }
import ../portfolio { Portfolio }
import ./editor
import ./motion

live portfolio = storage.slot(
  "one-pull.designs",
  Portfolio(),
  from_text: read_portfolio,
  to_text: Portfolio.to_text,
  on.outside_change: catch_up(),
)

live last_opened = storage.slot<Text>("one-pull.card", "")

pub var card = Card.from_name(@last_opened.value) else Card.showpiece

// A card's history, and the design that it leads to.
data Trail { history: undo.History<Design>, latest: Design }

// These are by the names of their cards, as the designs are.
var trails = Map<Text, Trail>()

// While this is true, changes are all part of one drag, and make one step to undo.
var is_in_gesture = false

pub live size = standard
pub live goal = @card.goal()

live saved = @portfolio.value.find(@card.name)
pub live design = if @saved is :sound(found) { found } else { first_design(@card) }
pub live is_damaged = @saved is :damaged
pub live model = Model.of(@design, @size) catch _ { panic("a card's first design can't be glued") }
pub live can_undo = @trails.get(@card.name)?.history.can_undo() else false
pub live can_redo = @trails.get(@card.name)?.history.can_redo() else false

pub fn open(chosen: Card) {
  @card = chosen
  @last_opened.set(chosen.name)
  start_afresh()
  editor.put_down()
}

fn read_portfolio(text: Str) -> Portfolio? { Portfolio.of(text, Card.all.map(it => it.name)) }

pub fn read_again() { @portfolio.read_again() }

// Undo mustn't erase what another tab has done to a card.
fn catch_up() {
  newest = copy @portfolio.value
  @trails.retain((name, trail) => newest.find(name) == :sound(trail.latest))
  start_afresh()
}

fn start_afresh() {
  end_gesture()
  motion.forget_trial()
}

pub fn change(changed: Design) {
  end_gesture()
  change_in_gesture(changed)
  end_gesture()
}

pub fn change_in_gesture(changed: Design) {
  if changed == @design { return }
  if not @is_in_gesture {
    before = copy @design
    fresh = Trail { history: undo.History<Design>.new(), latest: before }
    @trails.get_or_insert(@card.name, fresh).history.record(before)
  }

  keep(changed)
  @is_in_gesture = true
}

pub fn end_gesture() { @is_in_gesture = false }

pub fn undo() {
  var earlier = copy @design
  if edit @trails.get(@card.name) is some(trail) and trail.history.undo(edit earlier) {
    keep(earlier)
  }
}

pub fn redo() {
  var later = copy @design
  if edit @trails.get(@card.name) is some(trail) and trail.history.redo(edit later) { keep(later) }
}

fn keep(changed: Design) {
  name: Text = @card.name
  if edit @trails.get(name) is some(trail) { trail.latest = changed }
  @portfolio.change(it => it.put(name, changed))
  end_gesture()
  motion.forget_trial()
}
