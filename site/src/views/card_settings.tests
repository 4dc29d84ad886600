import test_tabs { BrowserTab, css, open_tab }
import ./helpers { enter, listed, new_card, piece_count, title }

with test_tabs

fn refusal(tab: BrowserTab) -> Text { tab.texts(css(".refusal")).join("") }

test "a name is trimmed, and is refused if it's then empty or too long" {
  tab = open_tab("/")
  new_card(tab)
  enter(tab, "Name", "  Mia's 6th  ")
  expect title(tab) == "Mia's 6th" and tab.value("Name") == "Mia's 6th"

  enter(tab, "Name", each("   ", "a".repeat(41)))
  expect refusal(tab) == "A name needs 1 to 40 characters." and tab.value("Name") == "Mia's 6th"
  enter(tab, "Name", "🏰".repeat(40))
  expect refusal(tab) == ""
  tab.reload()
  expect title(tab) == "🏰".repeat(40)
}

test "typing a name runs no shortcut, and neither Undo nor a pull is about the name" {
  tab = open_tab("/")
  new_card(tab)
  tab.click("Add a V-fold")
  tab.type("Opening", "0")
  tab.type("Opening", "720")
  enter(tab, "Name", "pbv?")
  tab.press_in("Name", "delete")
  expect piece_count(tab) == 1 and tab.is_enabled("Printable pattern")
  tab.click("Undo")
  expect listed(tab) == ["pbv? 110 by 160 mm · 0 pieces"]
}

test "a name that's still being typed goes to its own card, and not to the next" {
  tab = open_tab("/")
  new_card(tab)
  tab.type("Name", "One")
  new_card(tab)
  expect tab.value("Name") == "My card"
  expect listed(tab) == ["One 110 by 160 mm · 0 pieces", "My card 110 by 160 mm · 0 pieces"]

  tab.click("Castle")
  expect tab.count(css(".settings")) == 0
}
