import test_tabs { BrowserTab, css, open_tab }
import ../cards { Card, first_design }
import ./helpers { enter, listed, new_card, open_mine, piece_count, saved_file, title }

with test_tabs

const refused = "That file isn't a card that can be opened."

// Leaves the list open if the file is refused.
fn open_file(tab: BrowserTab, contents: [u8]) {
  tab.add_file("card.json", "application/json", contents)
  if tab.count(css(".card-list")) == 0 { tab.click("My cards") }
  tab.type(css("input[type=file]"), "card.json")
}

test "a file opens as the card that was saved, in another browser, as often as it's opened" {
  name = `Zoë "}{" <3`
  tab = open_tab("/")
  for button in ["Terraces", "Show me", "Copy to my cards", "5 × 7 in"] { tab.click(button) }
  enter(tab, "Name", name)
  file = saved_file(tab)

  other = open_tab("/", browser: "friend")
  for _ in 0..2 {
    open_file(other, file.bytes)
    expect title(other) == name and other.texts(css(".angle")) == ["90°"]
    expect other.count(css(".target")) == 0 and saved_file(other) == file
    expect other.texts(css("[role=treeitem]")) == tab.texts(css("[role=treeitem]"))
  }

  other.click("C · House cover-side foot")
  other.click("Remove")
  rows = ["{name} 127 by 178 mm · 3 pieces", "{name} 127 by 178 mm · 2 pieces"]
  expect listed(other) == rows
  open_mine(other, 1)
  expect saved_file(other) == file

  narrowed = file.replace(`"width":127`, `"width":60`)
  for bad in ["".bytes, file.bytes[..file.size / 2], narrowed.bytes, [0xff, 0xfe, 0]] {
    open_file(other, bad)
    expect other.is_visible(refused) and other.texts(css(".entry")) == rows
    other.click("Close")
    other.click("My cards")
    expect not other.is_visible(refused)
  }
}

test "each card that comes with the page can be saved as a file" {
  tab = open_tab("/")
  for card in Card.all {
    tab.click(card.title)
    expect NamedCard.from_text(saved_file(tab)) == card.with_design(first_design(card))
    expect tab.downloads().last()?.name == "{card.title}.json"
  }
}

test "the list can be used with the keys alone" {
  tab = open_tab("/")
  tab.click("Copy to my cards")
  tab.press_in("My cards", "enter")
  tab.press("enter")
  expect title(tab) == "My card" and tab.is_focused("My cards")

  // The focus goes from New card, past Open a file, to the first row.
  for key in ["enter", "tab", "tab", "enter"] { tab.press(key) }
  expect title(tab) == "Castle" and piece_count(tab) == 9
  for key in ["enter", "tab", "tab", "tab", "enter", "tab", "enter"] { tab.press(key) }
  expect tab.texts(css(".entry")) == ["My card 110 by 160 mm · 0 pieces"]
  tab.press("escape")
  expect tab.count(css("dialog")) == 0
}

fn fits_a_phone(tab: BrowserTab, target: Str) -> Bool {
  box = tab.bounding_box(css(target))
  0.0 <= box.x and box.x + box.width <= 360.0 and not tab.overflows_horizontally(css(target))
}

test "the longest name fits a phone, on its card, in the list and in a question" {
  tab = open_tab("/")
  tab.resize(360, 740)
  new_card(tab)
  enter(tab, "Name", "W".repeat(40))
  expect fits_a_phone(tab, "html")
  tab.click("My cards")
  expect fits_a_phone(tab, ".card-list")
  tab.click("Delete {"W".repeat(40)}")
  expect fits_a_phone(tab, ".confirm")
}
