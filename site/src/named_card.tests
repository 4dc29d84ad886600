import ./designs
import ./paper/samples { random_model }

fn terraces() -> NamedCard {
  size = CardSize { width: 127, length: 178 }
  NamedCard { name: "Steps", draft: Draft { size, opening: :upright, design: designs.terraces() } }
}

test "a name is trimmed, and then has 1 to 40 characters of any kind" {
  expect name_from("  Mia's 6th  ") == "Mia's 6th" and name_from("\u{3000}a\u{a0}") == "a"
  expect name_from(each("", "   ", "\t\u{a0}")) is none
  character = each("W", "}", "ë", "e\u{308}", "城", "🏰", "🇳🇿", "👨\u{200d}👩\u{200d}👧")
  expect name_from(" {character.repeat(40)} ") == character.repeat(40)
  expect name_from(character.repeat(41)) is none
}

test "any card reads back as exactly that card" (
  typed: Text,
  seed: u32,
  size: CardSize,
  opening: Opening,
) {
  design = Design.of(random_model(seed, Int(seed % 7), on: size).pieces.map(it => it.support))
  name = name_from(unicode.first_graphemes(typed, 40)) else `"}{\`
  card = NamedCard { name, draft: Draft { size, opening, design } }
  expect NamedCard.from_text(card.to_text()) == card
}

test "a card is refused if it breaks a limit, or can't be glued" {
  (from, to) = each(
    ("Steps", ""),
    ("Steps", " "),
    ("Steps", "W".repeat(41)),
    (":127", each(":59", ":60", ":151", ":127.5")),
    (":178", each(":79", ":129", ":211")),
    ("upright", "ajar"),
    ("house", "arch"),
    (`"width":100`, `"width":151`),
    (`"id":2`, each(`"id":1`, `"id":16`)),
  )
  text = terraces().to_text()
  expect text.contains(from) and NamedCard.from_text(text.replace(from, to)) is none
}

test "a card that's cut short is refused" {
  text = terraces().to_text()
  for size in 0..text.size { expect NamedCard.from_text(text[..size]) is none }
}
