import test_tabs { BrowserTab, css, open_tab }

with test_tabs

fn pull(tab: BrowserTab) {
  tab.type("Opening", "0")
  tab.press_in("Opening", "end")
}

fn numbers(tab: BrowserTab, target: Str) -> List<Int> {
  tab.texts(css(target)).filter_map(text => text.to_int()).sorted()
}

test "the castle's pattern shows each of its 18 numbers on one tab and one place" {
  tab = open_tab("/")
  pull(tab)
  tab.click("Printable pattern")
  expect numbers(tab, ".sheet .tab text") == List.filled_by(18, i => i + 1)
  expect numbers(tab, ".sheet .place text") == List.filled_by(18, i => i + 1)
}

test "the instructions say where each tab goes, and the sheets print at full size" {
  tab = open_tab("/")
  tab.click("Terraces")
  tab.click("Show me")
  pull(tab)
  tab.click("Get the pattern")
  expect tab.texts(css(".instructions li")) == [
    "Rampart A: tab 1 onto the base, and tab 2 onto the cover.",
    "Rampart B: tab 3 onto the base, and tab 4 onto A.",
    "House C: tab 5 onto A, and tab 6 onto the cover.",
  ]
  expect numbers(tab, `[aria-label="Sheet 1"] .place text`) == [1, 2, 3, 6]

  // A's first tab is 100 mm long, and CSS has 96 pixels to an inch.
  tab.set_printing(true)
  expect tab.bounding_boxes(css(".tab path"))[0].width.is_near(100.0 * 96.0 / 25.4, 0.5)
}

test "there's no pattern until a pull succeeds, or after a change" {
  tab = open_tab("/")
  tab.click("The snag")
  pull(tab)
  expect tab.is_disabled("Printable pattern")
  tab.click("Show me")
  expect tab.is_disabled("Printable pattern")
  pull(tab)
  tab.click("Printable pattern")
  expect tab.count(css(".sheet")) == 2

  open_tab("/").click("Start over")
  expect tab.count(css(".sheet")) == 0 and tab.is_disabled("Printable pattern")
  tab.click("Show me")
  pull(tab)
  expect tab.count(css(".sheet")) == 0 and not tab.is_disabled("Printable pattern")
}

test "a piece's cuts and folds are drawn where they belong" {
  tab = open_tab("/")
  tab.click("Blank 90°")
  tab.click("Add a Box pleat")
  tab.click("Block")
  pull(tab)
  tab.click("Printable pattern")

  // The piece is 44 wide. From y = 14 down it has a tab of 6, a top of 24, a front of 24 and a tab.
  folds = tab.attribute(css(`[aria-label="Sheet 2"] > :nth-child(1 of .fold)`), "d")
  expect folds == "M0.00 68.00L44.00 68.00M44.00 44.00L0.00 44.00"
  cuts = tab.attribute(css(`[aria-label="Sheet 2"] > :nth-child(2 of .cut)`), "d")
  expect cuts
    == "M44.00 68.00L44.00 44.00M0.00 44.00L0.00 68.00"
      + "M0.00 68.00L4.00 74.00M4.00 74.00L40.00 74.00M40.00 74.00L44.00 68.00"
}
