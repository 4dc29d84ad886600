import test_tabs { BrowserTab, css, open_tab }
import ./helpers { piece_count, verdict }

with test_tabs

fn is_in_dialog(tab: BrowserTab, part: Str) -> Bool {
  (it, frame) = (tab.bounding_box(css("dialog {part}")), tab.bounding_box(css("dialog")))
  max(frame.y, 0.0) <= it.y and it.y + it.height <= frame.y + frame.height
}

fn is_at_title(tab: BrowserTab) -> Bool {
  is_in_dialog(tab, "> h2") and is_in_dialog(tab, "> h2 + p")
}

test "the guide opens at its title every time, and the keys alone can close it" {
  (width, height) = each((390, 800), (1024, 700))
  tab = open_tab("/")
  tab.resize(width, height)
  tab.click("How it works")
  expect is_at_title(tab)
  tab.scroll_by(css(".guide"), 0.0, 3000.0)
  expect not is_at_title(tab)
  tab.click("Got it")

  tab.press("?")
  expect is_at_title(tab)
  tab.press("escape")
  expect tab.count(css(".guide")) == 0

  for key in ["?", "tab"] { tab.press(key) }
  expect tab.is_focused("Got it")
  tab.press("enter")
  expect tab.count(css(".guide")) == 0
}

test "every dialog opens at its heading, even in a window that it doesn't fit" {
  opener = each("How it works", "My cards", "Printable pattern", "Start over", "Delete")
  tab = open_tab("/")
  tab.click("Copy to my cards")
  expect verdict(tab) == "It rises!"
  tab.resize(390, 320)
  tab.click(opener)
  expect is_in_dialog(tab, "h2")
}

test "the keys do what the guide says" {
  tab = open_tab("/")
  tab.click("Blank 180°")
  tab.press("v")
  expect tab.texts(css("h3")) == ["V-fold A"]
  tab.press_in("Height", "right")
  tab.press("ctrl+z")
  expect tab.value("Height") == "50"
  tab.press("delete")
  expect piece_count(tab) == 0
  tab.press("ctrl+z")
  tab.press("b")
  expect tab.count(css(".crease")) == 4
  tab.press("escape")
  expect tab.count(css(".crease")) == 0

  // Nothing behind the guide hears a key.
  tab.press("?")
  tab.press("b")
  tab.click("Got it")
  expect tab.count(css(".crease")) == 0
}

test "the guide says what Mirror does" {
  tab = open_tab("/")
  tab.press("?")
  expect tab.has_text(css(".guide"), "Mirror gives a piece on one foot a twin on the other")
}
