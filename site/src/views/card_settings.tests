import test_tabs { BrowserTab, css, open_tab }
import ./helpers {
  card_refusal, enter, failures, listed, new_card, piece_count, pull, title, verdict,
}

with test_tabs

test "a name is trimmed, and is refused if it's then empty or too long" {
  tab = open_tab("/")
  new_card(tab)
  enter(tab, "Name", "  Mia's 6th  ")
  expect title(tab) == "Mia's 6th" and tab.value("Name") == "Mia's 6th"

  enter(tab, "Name", each("   ", "a".repeat(41)))
  expect card_refusal(tab) == "A name needs 1 to 40 characters."
    and tab.value("Name") == "Mia's 6th"
  enter(tab, "Name", "🏰".repeat(40))
  expect card_refusal(tab) == ""
  tab.reload()
  expect title(tab) == "🏰".repeat(40)
}

test "typing a name runs no shortcut, and neither Undo nor a pull is about the name" {
  tab = open_tab("/")
  new_card(tab)
  tab.click("Add a V-fold")
  pull(tab)
  enter(tab, "Name", "pbv?")
  tab.press_in("Name", "delete")
  expect piece_count(tab) == 1 and tab.is_enabled("Printable pattern")
  tab.click("Undo")
  expect listed(tab) == ["pbv? 110 by 160 mm · 0 pieces"]
}

test "a name that's still being typed goes to its own card, and not to the next" {
  tab = open_tab("/")
  new_card(tab)
  tab.type("Name", "One")
  new_card(tab)
  expect tab.value("Name") == "My card"
  expect listed(tab) == ["One 110 by 160 mm · 0 pieces", "My card 110 by 160 mm · 0 pieces"]

  tab.click("Castle")
  expect tab.count(css(".settings")) == 0
}

fn size(tab: BrowserTab) -> Text { "{tab.value("Card width")} by {tab.value("Card length")}" }

test "a size at which pieces stick out is taken, and one that would unglue a piece isn't" {
  tab = open_tab("/")
  tab.click("Copy to my cards")
  tab.click("A6")
  enter(tab, "Card width", "85")
  expect failures(tab) == ["Hides when closed A, B and C stick out by up to 4 mm"]
  expect verdict(tab) == "It opens, but A, B and C stick out when it's closed."
  expect tab.is_disabled("Printable pattern")

  enter(tab, "Card width", "70")
  expect card_refusal(tab)
    == "The card can't be 70 by 148 mm. One of A's glue tabs would hang off the paper."
  expect size(tab) == "85 by 148"
  tab.click("Undo")
  expect size(tab) == "105 by 148" and card_refusal(tab) == ""

  enter(tab, "Card length", "125")
  expect card_refusal(tab)
    == "The card can't be 105 by 125 mm. One of J's glue tabs would hang off the paper."
  enter(tab, "Card length", "126")
  expect card_refusal(tab) == "" and listed(tab) == ["Castle 105 by 126 mm · 9 pieces"]
}

test "a size that's out of range is refused on an empty card too" {
  tab = open_tab("/")
  new_card(tab)
  for typed in ["59", "151", "100.5", "", "wide", "99999999999999999999"] {
    enter(tab, "Card width", typed)
    expect card_refusal(tab) == "The width has to be a whole number from 60 to 150 mm."
  }

  for typed in ["79", "211", "-100"] {
    enter(tab, "Card length", typed)
    expect card_refusal(tab) == "The length has to be a whole number from 80 to 210 mm."
  }

  expect size(tab) == "110 by 160" and tab.is_disabled("Undo")
  for (width, length) in [("60", "210"), ("150", "80")] {
    enter(tab, "Card width", width)
    enter(tab, "Card length", length)
    expect size(tab) == "{width} by {length}"
  }
}

test "each usual size is one step to undo, and is refused whole" {
  tab = open_tab("/")
  new_card(tab)
  sizes = ["A6", "US A2", "5 × 7 in", "Square", "A5"].map(preset => {
    tab.click(preset)
    size(tab)
  })

  expect sizes == ["105 by 148", "108 by 140", "127 by 178", "150 by 150", "148 by 210"]
  tab.click("Undo")
  expect tab.texts(css(`.presets [aria-pressed="true"]`)) == ["Square"]
  tab.click("Redo")

  tab.click("Add a Box pleat")
  tab.type("Position", "180")
  tab.click("Square")
  expect card_refusal(tab)
    == "The card can't be 150 by 150 mm. A would run past the end of its crease."
  expect size(tab) == "148 by 210"
}

test "a change of size or opening is checked at once, and needs a new pull" {
  tab = open_tab("/")
  new_card(tab)
  tab.click("Add a Box pleat")
  expect ["Position", "Width", "Trim"].map(dial => tab.value(dial)) == ["80", "44", "5"]
  tab.type("Slack", "0")
  for side in ["Base side", "Cover side"] { tab.type(side, "60") }
  expect failures(tab)
    == ["Hides when closed A sticks out by 15 mm", "Stands up Everything lies flat"]

  tab.click("Opens to 90°")
  enter(tab, "Card width", "124")
  expect failures(tab) == ["Hides when closed A sticks out by 1 mm"]
  enter(tab, "Card width", "125")
  expect verdict(tab) == "It rises!" and tab.is_enabled("Printable pattern")
  enter(tab, "Card width", "124")
  expect tab.is_disabled("Printable pattern") and tab.count(css(".banner")) == 0

  tab.click("Undo")
  expect tab.is_disabled("Printable pattern") and verdict(tab) == "It rises!"
  tab.click("Opens to 180°")
  expect tab.count(css(".banner")) == 0 and tab.texts(css(".angle")) == ["180°"]
  tab.click("Undo")
  expect tab.texts(css(".angle")) == ["90°"] and size(tab) == "125 by 160"
}

test "Start over removes only the pieces" {
  tab = open_tab("/")
  tab.click("Copy to my cards")
  tab.click("A5")
  tab.click("Opens to 90°")
  tab.click("Start over")
  tab.click("Replace it")
  tab.reload()
  expect listed(tab) == ["Castle 148 by 210 mm · 0 pieces"] and tab.texts(css(".angle")) == ["90°"]
}
