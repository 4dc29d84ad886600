// Keeps someone's own cards in the browser. Each has a key to itself, so that nothing that's done
// to one card, in any tab, rewrites another.
import uuid
import ../named_card { NamedCard }

pub const prefix = "one-pull.mine/"

// Each card's text by its id, as this tab last read or wrote it.
var stored = read_all()

// Newer texts that the browser had no room for. They last until the page is reloaded.
var unsaved = Map<Text, Text>()

// An id begins with the time when its card was made, so the oldest comes first.
pub live ids = (@stored.keys() + @unsaved.keys().filter(id => not @stored.has(id))).sorted()

fn key_of(id: Str) -> Text { prefix + id }

// No two cards share a key, and none has the key of the designs on the page's own cards.
pub proof fn keeps_cards_apart(id: Str, other: Str) {
  claim id == other or key_of(id) != key_of(other)
  claim key_of(id) != "one-pull.designs"
}

fn read_all() -> Map<Text, Text> {
  var texts = Map<Text, Text>()
  for key in Storage.keys(:local) {
    id = key.strip_prefix(prefix) else continue
    texts[id] = Storage.get(:local, key) else continue
  }

  texts
}

// What another tab has done to a card takes the place of anything that this one couldn't save.
pub fn read_again() {
  (known, newest) = (copy @stored, read_all())
  @unsaved.retain((id, _) => newest.get(id) == known.get(id))
  @stored = newest
}

pub fn text_of(id: Str) -> Text? { @unsaved.get(id) else @stored.get(id) }

// This is none if the card has been deleted, or is unreadable.
pub fn find(id: Str) -> NamedCard? { NamedCard.from_text(try text_of(id)) }

pub fn is_unsaved(id: Str) -> Bool { @unsaved.has(id) }

// An id that comes after all the others, even if the clock has been set back.
pub fn new_id() -> Text {
  newest = @ids.filter_map(id => uuid.parse(id)).last()
  "{uuid.v7_after(newest, Clock.now(), Random.bytes(16))}"
}

// Returns false, and saves nothing, if another tab has changed or deleted the card, and this one
// hasn't heard of that yet.
pub fn save(id: Str, card: NamedCard) -> Bool {
  claim before Storage.set(_, key, text) { key == key_of(id) and text == card.to_text() }

  if Storage.get(:local, key_of(id)) != @stored.get(id) { return false }
  text = card.to_text()
  if Storage.set(:local, key_of(id), text) {
    @stored[id] = text
    _ = @unsaved.swap_remove(id)
  } else {
    @unsaved[id] = text
  }

  true
}

pub fn delete(id: Str) {
  claim before Storage.set(_, key, _) { key == key_of(id) }

  _ = Storage.set(:local, key_of(id), none)
  _ = @stored.swap_remove(id)
  _ = @unsaved.swap_remove(id)
}
