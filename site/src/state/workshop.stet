// The card that's on the table, and its design. Every change is saved at once, and can be undone.
import json { Json }
import storage
import extra/undo
import ../cards { Card, first_design }
import ../paper/design { Design }
import ../paper/fitting { misfit }
import ../paper/model { Model }
import ./editor
import ./motion

// The designs that have been worked on, by the names of their cards.
data Portfolio { designs: Map<Text, Design> = Map() }
Portfolio is Json

live portfolio = storage.slot("one-pull.designs", Portfolio {}, on.outside_change: start_afresh())
live last_opened = storage.slot<Text>("one-pull.card", "")

pub var card = Card.from_name(@last_opened.value) else Card.showpiece
var history = undo.History<Design>.new()

// While this is true, changes are all part of one drag, and make one step to undo.
var is_in_gesture = false

pub live goal = @card.goal()

pub live design = match @portfolio.value.designs.get(@card.name) {
  some(saved) if misfit(saved) is none => saved
  else => first_design(@card)
}

pub live model = Model.of(@design) catch _ { panic("a card's first design can't be glued") }
pub live can_undo = @history.can_undo()
pub live can_redo = @history.can_redo()

pub fn open(chosen: Card) {
  @card = chosen
  @last_opened.set(chosen.name)
  start_afresh()
  editor.put_down()
}

fn start_afresh() {
  @history.clear()
  end_gesture()
  motion.forget_trial()
}

pub fn change(changed: Design) {
  end_gesture()
  change_in_gesture(changed)
  end_gesture()
}

pub fn change_in_gesture(changed: Design) {
  if changed == @design { return }
  if not @is_in_gesture { @history.record(@design) }
  keep(changed)
  @is_in_gesture = true
}

pub fn end_gesture() { @is_in_gesture = false }

pub fn undo() {
  var earlier = copy @design
  if @history.undo(edit earlier) { keep(earlier) }
}

pub fn redo() {
  var later = copy @design
  if @history.redo(edit later) { keep(later) }
}

fn keep(changed: Design) {
  name: Text = @card.name
  @portfolio.change(it => it.designs[name] = copy changed)
  end_gesture()
  motion.forget_trial()
}
