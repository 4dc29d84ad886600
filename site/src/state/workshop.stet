// The card that's on the table, and its design. Every change is saved at once, and can be undone.
import storage
import extra/undo
import ../cards { Card, Choice, first_design, goal_of }
import ../named_card { BadSize, Draft, Name, NamedCard }
import ../paper/design { Design }
import ../paper/goal { Opening }
import ../paper/model { Model }
import ../portfolio { Portfolio }
import ./card_store
import ./editor
import ./motion

live portfolio = storage.slot(
  "one-pull.designs",
  Portfolio(),
  from_text: read_portfolio,
  to_text: Portfolio.to_text,
  on.outside_change: catch_up_with_portfolio(),
)

live other_tabs = storage.watch(card_store.prefix, on.outside_change: catch_up_with_mine())

live last_opened = storage.slot<Text>("one-pull.card", "")

// A tab that shows one of someone's own cards comes back to it, whatever other tabs have opened.
live open_here = storage.slot<Text>("one-pull.card-here", "", area: :session, shows_notice: false)

pub var choice = first_choice()

// A card's history, and the draft that it leads to.
data Trail { history: undo.History<Draft>, latest: Draft }

var trails = Map<Choice, Trail>()

// While this is true, each change joins the latest step to undo, as those of one drag do.
var is_in_undo_step = false

// This is none for one of someone's own.
pub live card: Card? = if @choice is :given(given) { given } else { none }

live saved = @card.map(given => @portfolio.value.find(given.name))
pub live is_damaged = @saved is some(:damaged)

pub live shown: NamedCard = match @choice {
  :given(given) =>
    given.with_design(if @saved is some(:sound(found)) { found } else { first_design(given) })
  :mine(id) => card_store.find(id) else panic("the open card can't be read")
}

pub live title = @shown.name
pub live draft = @shown.draft
pub live design = @draft.design
pub live size = @draft.size
pub live goal = goal_of(@card, @draft.opening)
pub live model = Model.of(@design, @size) catch _ { panic("a card's first design can't be glued") }
pub live is_unsaved = @choice is :mine(id) and card_store.is_unsaved(id)
pub live can_undo = @trails.get(@choice)?.history.can_undo() else false
pub live can_redo = @trails.get(@choice)?.history.can_redo() else false

fn first_choice() -> Choice {
  name = if @open_here.value.is_empty() { @last_opened.value } else { @open_here.value }
  if Card.from_name(name) is some(given) { return :given(given) }
  if card_store.find(name) is none { :given(:showpiece) } else { :mine(name) }
}

task note_open_card {
  restart on @choice

  @open_here.set(if @choice is :mine(id) { id } else { "" })
}

pub fn open(chosen: Choice) {
  @choice = chosen
  @last_opened.set(chosen.name())
  start_afresh()
  editor.put_down()
}

fn read_portfolio(text: Str) -> Portfolio? { Portfolio.of(text, Card.all.map(it => it.name)) }

pub fn read_again() {
  @portfolio.read_again()
  catch_up_with_mine()
}

// Undo mustn't erase what another tab has done to a card.
fn catch_up_with_portfolio() {
  newest = copy @portfolio.value
  @trails.retain((whose, trail) => match whose {
    :given(given) => newest.find(given.name) == :sound(trail.latest.design)
    :mine(_) => true
  })

  if @choice is :given(_) { start_afresh() }
}

fn catch_up_with_mine() {
  seen = copy @draft
  card_store.read_again()
  follow_mine(seen)
}

// Forgets what was known of any card that has changed or gone. `seen` is what was on the table.
fn follow_mine(seen: Draft) {
  @trails.retain((whose, trail) => match whose {
    :given(_) => true
    :mine(id) => card_store.find(id)?.draft == trail.latest
  })

  :mine(id) = @choice else return
  newest = card_store.find(id) else return open(:given(:showpiece))
  if newest.draft != seen { start_afresh() }
}

pub fn delete(id: Str) {
  seen = copy @draft
  card_store.delete(id)
  follow_mine(seen)
}

fn start_afresh() {
  end_undo_step()
  motion.forget_trial()
}

pub fn change(changed: Design) {
  end_undo_step()
  change_in_undo_step(changed)
  end_undo_step()
}

pub fn change_in_undo_step(changed: Design) { redraft(Draft { ..@draft, design: changed }) }

pub fn resize(width: Int, length: Int) fails BadSize { reshape(@draft.resized(width, length)) }
pub fn open_to(opening: Opening) { reshape(Draft { ..@draft, opening }) }

// The cards that come with the page keep their size and their opening.
fn reshape(changed: Draft) {
  if @choice is :given(_) { return }
  end_undo_step()
  redraft(changed)
  end_undo_step()
}

fn redraft(changed: Draft) {
  if changed == @draft { return }
  if not @is_in_undo_step {
    before = copy @draft
    fresh = Trail { history: undo.History<Draft>.new(), latest: before }
    @trails.get_or_insert(@choice, fresh).history.record(before)
  }

  @is_in_undo_step = keep(changed)
}

pub fn end_undo_step() { @is_in_undo_step = false }

pub fn undo() {
  var earlier = copy @draft
  if edit @trails.get(@choice) is some(trail) and trail.history.undo(edit earlier) {
    _ = keep(earlier)
  }
}

pub fn redo() {
  var later = copy @draft
  if edit @trails.get(@choice) is some(trail) and trail.history.redo(edit later) { _ = keep(later) }
}

// Returns false if another tab turns out to have changed the card first, which then stands.
fn keep(changed: Draft) -> Bool {
  start_afresh()
  if edit @trails.get(@choice) is some(trail) { trail.latest = changed }
  match copy @choice {
    :given(given) => @portfolio.change(it => it.put(given.name, changed.design))
    :mine(id) => return save_mine(id, NamedCard { ..@shown, draft: changed })
  }

  true
}

pub fn rename(name: Name) {
  if copy @choice is :mine(id) { _ = save_mine(id, NamedCard { ..@shown, name }) }
}

fn save_mine(id: Str, changed: NamedCard) -> Bool {
  if card_store.save(id, changed) { return true }
  catch_up_with_mine()
  false
}
