import test_tabs { css, open_blank_tab, open_tab, wait }
import ./views/helpers { banner, hue, selected }

with test_tabs

test "README.md's first card comes out just as it says" {
  tab = open_tab("/")
  tab.set_frame_rate(10)
  for button in ["Blank 180°", "Add a V-fold", "Add a Box pleat", "A's base-side foot", "House"] {
    tab.click(button)
  }

  tab.type("Trim", "12")
  expect selected(tab) == "B · House base-side foot, lilac paper: 25 24 24 0 44 12"
  tab.click("Mirror")
  expect tab.texts(css("[role=treeitem]"))
    == ["A · Wall spine", "B · House base-side foot", "C · House cover-side foot"]

  tab.click("Pull")
  wait(6s)
  expect banner(tab) == "It rises!"
  tab.click("Get the pattern")
  expect tab.count(css(".sheet")) == 2 and tab.count(css(".sheet .tab")) == 6
  expect tab.texts(css(".instructions li"))[0]
    == "Wall A: tab 1 onto the base, and tab 2 onto the cover."
  expect tab.is_enabled("Print")
}

test "the castle opens by itself" {
  tab = open_tab("/")
  tab.set_frame_rate(10)
  expect tab.texts(css(".angle")) == ["0°"]
  expect hue(tab, 1) == "268"
  wait(4s)
  expect tab.texts(css(".angle")) == ["180°"]
  expect hue(tab, 1) == "44"
  expect tab.count(css(".jammed")) == 0
}

test "the castle waits to be pulled in a browser that asks for reduced motion" {
  tab = open_blank_tab()
  tab.set_reduced_motion(true)
  tab.visit("/")
  tab.set_frame_rate(10)
  for _ in 0..2 {
    expect tab.texts(css(".angle")) == ["180°"] and banner(tab) == ""
    expect tab.texts(css(".check.unknown")) == ["Opens freely Pull to find out"]
    expect tab.is_disabled("Printable pattern")
    wait(4s)
  }

  tab.click("Pull")
  wait(6s)
  expect banner(tab) == "It rises!"
}

test "taking hold of the slider, or of another card, stops a pull" {
  tab = open_tab("/")
  tab.set_frame_rate(10)
  wait(1s)
  tab.type("Opening", "180")
  wait(4s)
  expect tab.texts(css(".angle")) == ["45°"]

  tab.click("Pull")
  wait(1s)
  tab.click("Doorstep")
  expect tab.texts(css(".angle")) == ["90°"]
  wait(500ms)
  expect tab.texts(css(".angle")) == ["90°"]
}

test "the page fits a phone, and the card stays in view beside a slider" {
  tab = open_tab("/")
  tab.resize(360, 740)
  tab.click("Gatehouse")
  tab.click("Add a V-fold")
  tab.type("Height", "56")
  expect not tab.overflows_horizontally(css("html"))
  expect tab.bounding_box(css(".scene")).y >= 0.0
}

test "clicking and typing at random breaks nothing" {
  set_time_limit(120s)
  tab = open_tab("/")
  tab.set_frame_rate(4)
  tab.run_random_steps(80)
  expect tab.count(css(".scene")) == 1
}

test "clicking and typing at random breaks nothing on a card of my own" {
  set_time_limit(120s)
  tab = open_tab("/")
  tab.set_frame_rate(4)
  for button in ["The snag", "Copy to my cards", "A5"] { tab.click(button) }
  tab.run_random_steps(60)
  expect tab.count(css(".scene")) == 1
}
