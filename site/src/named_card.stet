// All that there is to one of someone's own cards, as it's kept in the browser or in a file.
import json { Json }
import unicode
import ./paper/card_size { CardSize, Length, Width, standard }
import ./paper/design { Design }
import ./paper/fitting { misfit }
import ./paper/goal { Opening }
import ./paper/model { Misfit }

pub const max_name_length = 40

// A character is what a reader would count as one, so a flag or an accented letter is just one.
pub type Name = Text
  where unicode.trim(it) == it and 1 <= unicode.grapheme_count(it) <= max_name_length

pub fn name_from(typed: Str) -> Name? { Name.of(unicode.trim(typed)) }

// The part of a card that's pulled, and that Undo takes back.
pub data Draft { size: CardSize, opening: Opening, design: Design }

// Why a card can't be given a size.
pub type BadSize = width | length | unglued(CardSize, Misfit)

pub fn Draft.resized(self, width: Int, length: Int) -> Draft fails BadSize {
  size = CardSize {
    width: Width.of(width) else fail BadSize.width,
    length: Length.of(length) else fail BadSize.length,
  }

  if misfit(@design, size) is some(why) { fail BadSize.unglued(size, why) }
  Draft { ..self, size }
}

pub data NamedCard { name: Name, draft: Draft }

pub NamedCard is Json { is_saved = true }

pub fn NamedCard.new() -> NamedCard {
  NamedCard { name: "My card", draft: Draft { size: standard, opening: :flat, design: Design() } }
}

pub fn NamedCard.to_text(self) -> Text { json.encode(self) }

// This is none if the text can't be read, breaks a limit, or has a piece that can't be glued.
pub fn NamedCard.from_text(text: Str) -> NamedCard? {
  card = try json.try_decode<NamedCard>(text)
  if misfit(card.draft.design, card.draft.size) is none { card } else { none }
}
