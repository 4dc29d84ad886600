// The things that can be done to a card as a whole.
import browser
import widgets/dialog
import ../named_card { NamedCard }
import ../wording
import ./card_store
import ./notices
import ./workshop

// Adds a card of one's own, and opens it.
pub fn add(card: NamedCard) {
  workshop.read_again()
  id = card_store.new_id()
  if card_store.save(id, card) { workshop.open(:mine(id)) }
}

// A copy looks just like its original, so the page says that something has happened.
pub fn copy_open_card() {
  add(workshop.shown)
  notices.show("You're now working on a copy.")
}

pub fn save_as_file() {
  Files.download(File([workshop.shown.to_text()], "{workshop.title}.json"))
}

// Returns false, and adds nothing, if the file isn't a card that can be opened.
pub fn open_file(file: File) -> Bool {
  text = await Files.read_text(file) else return false
  add(NamedCard.from_text(text) else return false)
  true
}

// The card that someone was last asked about deleting, and its text at the time.
var asked_about: (Text, Text?)? = none
live is_question_stale = @asked_about is some((id, seen)) and card_store.text_of(id) != seen

pub action offer_to_delete(id: Text) {
  skip if running

  @asked_about = (id, card_store.text_of(id))
  agreed = await dialog.confirm(
    "Delete this card?",
    detail: wording.deletion(card_store.find(id)),
    accept: "Delete it",
    decline: "Keep it",
    is_destructive: true,
  )
  if not agreed { return }

  // Another tab may have saved a change that this one hasn't heard of yet.
  workshop.read_again()
  if not @is_question_stale { workshop.delete(id) }
}

// The question is about one card as it was, so it goes when another tab changes or deletes that.
task withdraw_question {
  run while @is_question_stale

  offer_to_delete.stop()
}
