// The designs that have been worked on, by the names of their cards. Each is read by itself, so
// that damage to one costs no other.
import json { Json, RawJson }
import ./paper/card_size { standard }
import ./paper/design { Design }
import ./paper/model { misfit }

pub type Portfolio {
  // The designs that can be read.
  designs: Map<Text, Design> = Map(),

  // If the saved text wasn't as this page writes it, these are its designs, readable or not. Each
  // is written back as it came, apart from its spacing, until its card is changed.
  originals: Map<Text, RawJson> = Map(),

  // A saved text that was broken as a whole. Any design that's missing may have been in it.
  wreck: Text? = none,
}

pub Portfolio is Json {
  is_saved = true
  skip originals
}

// A portfolio's JSON, with its designs left unread.
data Stored { designs: Map<Text, RawJson>, wreck: Text? = none }
Stored is Json

pub type Found = nothing | damaged | sound(Design)

pub fn Portfolio.new() -> Portfolio { Portfolio {} }

pub fn Portfolio.of(text: Str, card_names: [Str]) -> Portfolio {
  // This is the usual case. Reading it as this type also has Stet check its layout against saved/.
  if json.try_decode<Portfolio>(text) is some(whole) and json.encode(whole) == text { return whole }

  stored = json.try_decode<Stored>(text) else salvage(text, card_names)
  var designs = Map<Text, Design>()
  for name, raw in stored.designs {
    if json.try_decode<Design>(raw.text()) is some(design) { designs[name] = design }
  }

  Portfolio { designs, originals: stored.designs, wreck: stored.wreck }
}

// Takes whatever is still whole after each card's name.
fn salvage(text: Str, card_names: [Str]) -> Stored {
  var designs = Map<Text, RawJson>()
  for name in card_names {
    (_, some(rest)) = text.cut_text("{json.quote(name)}:") else continue
    if leading_object(rest) is some(raw) { designs[name] = raw }
  }

  Stored { designs, wreck: text }
}

// No string in a design has a brace in it, so counting them finds its end.
fn leading_object(text: Str) -> RawJson? {
  var depth = 0
  for i, byte in text.bytes {
    if byte == '{' { depth += 1 }
    if byte == '}' {
      depth -= 1
      if depth <= 0 { return RawJson.read_json(text[..i + 1]) }
    }
  }

  none
}

pub fn Portfolio.to_text(self) -> Text {
  var designs = Map<Text, RawJson>()
  for name, design in @designs { designs[name] = json.encode_raw(design) }
  for name, original in @originals { designs[name] = original }
  json.encode(Stored { designs, wreck: @wreck })
}

pub fn Portfolio.find(self, name: Str) -> Found {
  // A design that can be read and glued is found, whatever has become of the others.
  claim if @designs.get(name) is some(saved) and misfit(saved, standard) is none {
    result == :sound(saved)
  } else {
    result is not :sound(_)
  }

  // No design is set aside in silence.
  claim (result is :nothing)
    == not (@designs.has(name) or @originals.has(name) or @wreck is not none)

  if @designs.get(name) is some(saved) {
    return if misfit(saved, standard) is none { :sound(saved) } else { :damaged }
  }

  if @originals.has(name) or @wreck is not none { :damaged } else { :nothing }
}

pub fn Portfolio.put(edit self, name: Str, design: Design) {
  claim @designs.get(name) == design and not @originals.has(name)

  // What's stored for the other cards stays as it was, even if it can't be read.
  claim @wreck == old @wreck
  claim every other: Text {
    other == name
      or (identical(@originals.get(other), old @originals.get(other))
        and @designs.get(other) == old @designs.get(other))
  }

  @designs[name] = design
  _ = @originals.swap_remove(name)
}
