import test_tabs { BrowserTab, css, open_tab }

with test_tabs

fn is_asking(tab: BrowserTab) -> Bool { tab.is_visible("Keep mine") }

fn with_a_v_fold() -> BrowserTab {
  tab = open_tab("/")
  tab.click("Blank 180°")
  tab.click("Add a V-fold")
  tab
}

test "Show me asks before it replaces my design, as one step to undo" {
  tab = open_tab("/")
  tab.click("Doorstep")
  tab.click("Add a Box pleat")
  tab.click("Show me")
  expect is_asking(tab) and tab.is_focused("Keep mine")
  tab.press("delete")
  expect tab.count(css(".folded")) == 2

  tab.click("Keep mine")
  expect not is_asking(tab)
  tab.reload()
  expect sizes_of_house(tab) == ["80", "24", "24"]

  tab.click("Show me")
  tab.click("Replace it")
  expect tab.is_visible("Ring 1 has tip A") and not is_asking(tab)
  tab.click("Undo")
  expect sizes_of_house(tab) == ["80", "24", "24"] and tab.is_disabled("Undo")
}

fn sizes_of_house(tab: BrowserTab) -> List<Text> {
  tab.click("A · House spine")
  ["Position", "Base side", "Cover side"].map(dial => tab.value(dial))
}

test "Start over asks only about my own design, and Escape keeps it" {
  tab = open_tab("/")
  tab.click("Doorstep")
  tab.click("Show me")
  expect not is_asking(tab) and tab.is_visible("Ring 1 has tip A")
  tab.click("Start over")
  expect not is_asking(tab) and tab.count(css(".folded")) == 0

  tab.click("Blank 180°")
  tab.click("Add a V-fold")
  tab.click("Start over")
  expect is_asking(tab)
  tab.press("escape")
  expect not is_asking(tab) and tab.texts(css("h3")) == ["V-fold A"]
}

test "the question goes if another tab changes that card" {
  tab = with_a_v_fold()
  tab.click("Start over")
  expect is_asking(tab)

  other = open_tab("/")
  other.click("A · Wall spine")
  other.type("Height", "40")
  expect not is_asking(tab)
  expect tab.value("Height") == "40" and other.value("Height") == "40"

  other.click("Undo")
  expect not is_asking(tab) and tab.value("Height") == "50"
}
