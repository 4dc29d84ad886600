// All that there is to one of someone's own cards, as it's kept in the browser or in a file.
import json { Json }
import unicode
import ./paper/card_size { CardSize, Length, Width, standard }
import ./paper/design { Design }
import ./paper/goal { Opening }
import ./paper/model { Misfit, misfit }

pub const max_name_length = 40

// A character is what a reader would count as one, so a flag or an accented letter is just one.
pub type Name = Text
  where unicode.trim(it) == it and 1 <= unicode.grapheme_count(it) <= max_name_length

pub fn name_from(typed: Str) -> Name? { Name.of(unicode.trim(typed)) }

// The part of a card that's pulled, and that Undo takes back.
pub data Draft { size: CardSize, opening: Opening, design: Design }

fn Draft.can_be_glued(self) -> Bool { misfit(@design, @size) is none }

// Why a card can't be given a size.
pub type BadSize = width | length | unglued(CardSize, Misfit)

pub fn Draft.resized(self, width: Int, length: Int) -> Draft fails BadSize {
  claim succeeds
    == (60 <= width <= 150
      and 80 <= length <= 210
      and misfit(@design, CardSize { width, length }) is none)

  // Every piece keeps all its settings.
  claim if succeeds {
    result.size.width == width
      and result.size.length == length
      and result.design == @design
      and result.opening == @opening
  }

  size = CardSize {
    width: Width.of(width) else fail BadSize.width,
    length: Length.of(length) else fail BadSize.length,
  }

  if misfit(@design, size) is some(why) { fail BadSize.unglued(size, why) }
  Draft { ..self, size }
}

pub data NamedCard { name: Name, draft: Draft }

pub NamedCard is Json { is_saved = true }

pub fn NamedCard.new() -> NamedCard {
  NamedCard { name: "My card", draft: Draft { size: standard, opening: :flat, design: Design() } }
}

pub fn NamedCard.to_text(self) -> Text { json.encode(self) }

// This is none if the text can't be read, breaks a limit, or has a piece that can't be glued.
pub fn NamedCard.from_text(text: Str) -> NamedCard? {
  claim if result is some(card) { json.means(text, card) and card.draft.can_be_glued() }

  card = try json.try_decode<NamedCard>(text)
  if card.draft.can_be_glued() { card } else { none }
}

// A card that's saved, in the browser or as a file, opens as exactly that card.
pub proof fn reads_back(card: NamedCard) {
  claim if card.draft.can_be_glued() { NamedCard.from_text(card.to_text()) == card }
}
