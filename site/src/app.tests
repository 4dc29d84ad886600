import test_tabs { css, open_tab }

test "the castle is drawn at the angle that's chosen" with test_tabs {
  tab = open_tab("/")
  open = tab.attribute(css(".scene > .shadow"), "d")
  tab.type("Opening", "90")
  expect tab.attribute(css(".scene > .shadow"), "d") != open
  expect tab.count(css(".panel")) >= 20
}
