import test_tabs { BrowserTab, css, open_tab }
import ../views/helpers { piece_count }

with test_tabs

fn is_asking(tab: BrowserTab) -> Bool { tab.is_visible("Keep mine") }

fn with_a_v_fold() -> BrowserTab {
  tab = open_tab("/")
  tab.click("Blank 180°")
  tab.click("Add a V-fold")
  tab
}

test "Show me asks before it replaces my design, as one step to undo" {
  tab = open_tab("/")
  tab.click("Doorstep")
  tab.click("Add a Box pleat")
  tab.click("Show me")
  expect is_asking(tab) and tab.is_focused("Keep mine")
  tab.press("delete")
  expect piece_count(tab) == 1

  tab.click("Keep mine")
  expect not is_asking(tab)
  tab.reload()
  expect sizes_of_house(tab) == ["80", "24", "24"]

  tab.click("Show me")
  tab.click("Replace it")
  expect tab.is_visible("Ring 1 has tip A") and not is_asking(tab)
  tab.click("Undo")
  expect sizes_of_house(tab) == ["80", "24", "24"] and tab.is_disabled("Undo")
}

fn sizes_of_house(tab: BrowserTab) -> List<Text> {
  tab.click("A · House spine")
  ["Position", "Base side", "Cover side"].map(dial => tab.value(dial))
}

test "Start over asks only about my own design, and Escape keeps it" {
  tab = open_tab("/")
  tab.click("Doorstep")
  tab.click("Show me")
  expect not is_asking(tab) and tab.is_visible("Ring 1 has tip A")
  tab.click("Start over")
  expect not is_asking(tab) and piece_count(tab) == 0

  tab.click("Blank 180°")
  tab.click("Add a V-fold")
  tab.click("Start over")
  expect is_asking(tab)
  tab.press("escape")
  expect not is_asking(tab) and tab.texts(css("h3")) == ["V-fold A"]
}

test "the question goes if another tab changes that card" {
  tab = with_a_v_fold()
  tab.click("Start over")
  expect is_asking(tab)

  other = open_tab("/")
  other.click("A · Wall spine")
  other.type("Height", "40")
  expect not is_asking(tab)
  expect tab.value("Height") == "40" and other.value("Height") == "40"

  other.click("Undo")
  expect not is_asking(tab) and tab.value("Height") == "50"
}

test "the question stays while another tab works on another card" {
  tab = with_a_v_fold()
  tab.click("Start over")
  other = open_tab("/")
  other.click("Doorstep")
  other.click("Add a Box pleat")

  tab.click("Replace it")
  expect piece_count(tab) == 0 and piece_count(other) == 1
  tab.press("ctrl+z")
  expect piece_count(tab) == 1
}

test "a design that this tab hasn't heard of is never replaced" {
  tab = open_tab("/")
  tab.click("Doorstep")
  tab.click("Add a Box pleat")
  saved = tab.stored(:local, "one-pull.designs") else panic("nothing was saved")
  newer = saved.replace(`"position":80`, `"position":70`)

  is_asked = each(true, false)
  tab.click(if is_asked { "Show me" } else { "Undo" })
  tab.store(:local, "one-pull.designs", newer, is_heard: false)
  tab.click(if is_asked { "Replace it" } else { "Show me" })
  expect sizes_of_house(tab) == ["70", "24", "24"]
}

test "the question says what will be lost, and no key gets past it" {
  tab = open_tab("/")
  tab.click("The snag")
  tab.click("A · Fir spine")
  tab.type("Height", "59")
  tab.click("Show me")
  expect tab.is_visible(
    "Your design on The snag, with its 2 pieces, will be lost. Undo can bring it back, but not after a reload."
  )

  // The focus goes from the buttons to the dialog itself, and round again.
  tab.click(css("dialog h2"))
  for _ in 0..4 {
    for key in ["delete", "ctrl+z", "b", "p", "?", "tab"] { tab.press(key) }
  }

  tab.click("Keep mine")
  expect tab.value("Height") == "59" and tab.texts(css(".angle")) == ["180°"]
  expect tab.count(css("dialog, .crease")) == 0
}
