import ./designs

const names: [Str] = ["first", "middle", "last", "unused"]
const saved = [designs.doorstep(), designs.terraces(), designs.pine()]

fn three() -> Portfolio {
  var portfolio = Portfolio()
  for i, design in saved { portfolio.put(names[i], design) }
  portfolio
}

test "a portfolio is written in the layout that's recorded for it, and reads back" {
  text = three().to_text()
  expect text == json.encode(three())
  for i, design in saved {
    expect Portfolio.of(text, names).find(names[i]) == :sound(design)
  }

  expect Portfolio.of(text, names).find("unused") == :nothing
}

test "a slip at any byte of one design costs no other, and never goes unsaid" {
  (victim, slip) = (each(0..3), each("", "x", "é", ",", `"`, `\`, "\{", "}", "]"))
  (text, target) = (three().to_text(), json.encode(saved[victim]))
  for at in 0..target.size {
    var portfolio =
      Portfolio.of(text.replace(target, target[..at] + slip + target[at + 1..]), names)
    found = portfolio.find(names[victim])
    expect found != :nothing

    portfolio.put("unused", Design())
    reloaded = Portfolio.of(portfolio.to_text(), names)
    for i, design in saved {
      expect reloaded.find(names[i]) == if i == victim { found } else { :sound(design) }
    }
  }
}

test "a text that's cut short keeps the designs before the cut, and owns up to the rest" {
  text = three().to_text()
  for size in 0..text.size {
    portfolio = Portfolio.of(text[..size], names)
    for i, design in saved {
      is_whole = text[..size].contains(json.encode(design))
      expect portfolio.find(names[i]) == if is_whole { :sound(design) } else { :damaged }
    }
  }
}

test "a card whose design is gone doesn't take the next card's" {
  gap = each("", "null", "7")
  portfolio = Portfolio.of(three().to_text().replace(json.encode(saved[0]), gap), names)
  expect portfolio.find("first") == :damaged and portfolio.find("middle") == :sound(saved[1])
}

test "a design that another version wrote is written back as it came" {
  // The first can't be read, the second can't be glued, and the third is sound.
  (from, to) = each(("house", "arch"), (":100,", ":0,"), (":100,", ":90,"))
  foreign = json.encode(saved[0]).replace(from, to).replace(`"id"`, `"glitter":1.50,"id"`)
  var portfolio = Portfolio.of(`{"designs":{"first":` + foreign + "}}", names)
  portfolio.put("last", Design())
  expect portfolio.to_text().contains(`"first":` + foreign)
}
