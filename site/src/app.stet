import icons { Icon }
import widgets/dialog
import widgets/tabs
import widgets/toasts
import ./cards { Card, Choice }
import ./state/card_store
import ./state/editor
import ./state/motion
import ./state/my_cards
import ./state/progress
import ./state/workshop
import ./views/bench { Bench }
import ./views/card_list { CardList }
import ./views/help
import ./views/printout { Printout }
import ./views/report { Report }
import ./views/stage { Stage }

// Nothing on the page replaces someone's own design unless they've just agreed to it.
claim before editor.replace_all(_) { cards.is_own returned false or dialog.confirm returned true }

// Every other change is to one piece, the size or the opening, or is Mirror, Undo or Redo.
claim never uses workshop.keep except [
  editor.replace_all,
  editor.place,
  editor.turn,
  editor.restyle,
  editor.mirror,
  editor.remove,
  workshop.resize,
  workshop.open_to,
  workshop.undo,
  workshop.redo,
]

// Nothing deletes a card unless someone has just agreed to it.
claim before card_store.delete(_) { dialog.confirm returned true }

// One of someone's own cards is written only when it's added, renamed or changed as above.
claim never uses card_store.save except [my_cards.add, workshop.rename, workshop.keep]

// The castle opens by itself, to show what the page is for.
task greet {
  if workshop.card == :showpiece and not Window.matches_media("(prefers-reduced-motion: reduce)") {
    motion.play(starts_shut: true)
  }
}

view Page() {
  <div class="app" on.keydown={help.press(event)}>
    <header>
      <h1><Icon name={icons.castle}/>"Opening With One Pull"</h1>
      <tabs.Tabs
        id="cards"
        aria-label="Cards"
        items={Card.all.map(card => Choice.given(card))}
        selected={workshop.choice}
        on.select={workshop.open(value)}
      >
        view label(choice) {
          :given(card) = choice else return
          {card.title}
          if progress.is_solved(card) {
            <span class="solved" title="Solved"><Icon name={icons.check}/></span>
          }
        }
      </tabs.Tabs>
      <CardList/>
      <help.Help/>
    </header>
    <main>
      <tabs.Panel id="cards" class="table">
        <Report/>
        <Stage key={workshop.choice.name()}/>
        <Bench/>
      </tabs.Panel>
    </main>
    <Printout/>
    <dialog.ConfirmDialog/>
    <toasts.ToastList/>
  </div>
}
