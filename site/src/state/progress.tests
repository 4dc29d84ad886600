import test_tabs { css, open_tab, wait }
import ../views/helpers { pull, title, verdict }

with test_tabs

test "a challenge that's met is ticked for good, and leads to the next" {
  tab = open_tab("/")
  tab.click("Doorstep")
  tab.click("Show me")
  expect tab.count(css(".solved")) == 0
  pull(tab)
  tab.click("Next challenge")
  expect tab.texts(css("h2")) == ["Lone pine"]

  pull(tab)
  tab.reload()
  expect tab.texts(css("[role=tab]:has(.solved)")) == ["Doorstep"]
}

test "a pull that opens but misses a ring doesn't tick its challenge" {
  tab = open_tab("/")
  tab.click("Doorstep")
  tab.click("Add a Box pleat")
  expect verdict(tab) == "It opens, but 1 ring has no tip."
  expect tab.count(css(".solved")) == 0 and tab.is_disabled("Printable pattern")
}

test "Castle leads to the first challenge, and the last leads nowhere" {
  tab = open_tab("/")
  tab.set_frame_rate(10)
  wait(4s)
  tab.click("Try a challenge")
  expect title(tab) == "Doorstep"

  for button in ["Citadel", "Show me"] { tab.click(button) }
  expect verdict(tab) == "It rises!" and tab.texts(css(".banner button")) == ["Get the pattern"]
}
