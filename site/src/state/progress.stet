// The challenges that have been met.
import json { Json }
import storage
import ../cards { Card }
import ./motion
import ./workshop

data Solved { cards: List<Text> = [] }
Solved is Json

live solved = storage.slot("one-pull.solved", Solved {})

pub fn is_solved(card: Card) -> Bool { @solved.value.cards.has(card.name) }

task note_successes {
  restart on motion.verdict

  trial = motion.verdict else return
  card = workshop.card else return
  if trial.is_success() and card.is_challenge() and not is_solved(card) {
    name: Text = card.name
    @solved.change(it => it.cards.push(copy name))
  }
}
