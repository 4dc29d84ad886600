// The challenges that have been met.
import storage
import ../cards { Card }
import ./motion
import ./workshop

live solved = storage.slot<List<Text>>("one-pull.solved", [])

pub fn is_solved(card: Card) -> Bool { @solved.value.has(card.name) }

task note_successes {
  restart on motion.verdict

  trial = motion.verdict else return
  if trial.is_success() and workshop.card.is_challenge() and not is_solved(workshop.card) {
    name: Text = workshop.card.name
    @solved.change(it => it.push(copy name))
  }
}
