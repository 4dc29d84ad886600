// The things that can be done to a card as a whole.
import ../named_card { NamedCard }
import ./card_store
import ./workshop

// Adds a card of one's own, and opens it.
pub fn add(card: NamedCard) {
  workshop.read_again()
  id = card_store.new_id()
  if card_store.save(id, card) { workshop.open(:mine(id)) }
}
