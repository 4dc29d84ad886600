import test_tabs { BoundingBox, BrowserTab, css, open_tab, wait }
import ../views/helpers {
  act_on, click_middle, listed, new_card, piece_count, refusal, title, verdict,
}

with test_tabs

fn is_under_notice(tab: BrowserTab, target: Str) -> Bool {
  tab.bounding_boxes(css(".toast"))
    .any(toast => { tab.bounding_boxes(target).any(it => it.overlaps(toast)) })
}

test "Undo, Start over and the angle are clear of a notice" {
  (width, height) = each((1400, 900), (1024, 700))
  tab = open_tab("/")
  tab.resize(width, height)
  act_on(tab, "C", "Remove")
  expect tab.is_visible("Peeled off C and 1 piece on it.")
    and not is_under_notice(tab, css(".angle"))
  click_middle(tab, "Undo")
  expect piece_count(tab) == 9

  tab.click("Copy to my cards")
  click_middle(tab, "Start over")
  expect tab.is_visible("Keep mine") and tab.is_visible("You're now working on a copy.")
}

test "a refusal is clear of a notice on a phone" {
  tab = open_tab("/")
  tab.resize(390, 800)
  for (name, tool) in [("C", "Remove"), ("B", "Mirror"), ("C", "Mirror")] {
    act_on(tab, name, tool)
  }

  expect refusal(tab) == "The glue tabs of C's twin and of B would overlap."
  expect tab.count(css(".toast")) == 1 and not is_under_notice(tab, css(".bench .refusal"))
}

fn is_within(inner: BoundingBox, outer: BoundingBox) -> Bool {
  outer.x <= inner.x
    and inner.x + inner.width <= outer.x + outer.width
    and outer.y <= inner.y
    and inner.y + inner.height <= outer.y + outer.height
}

const needed =
  "button:not(.toast *), input, [role=tab], [role=treeitem], .angle, .banner, [role=alert]"

// On a narrow screen the rest of the page scrolls behind the stage, which hides it anyway.
fn covers_something(tab: BrowserTab) -> Bool {
  if tab.count(css("dialog")) > 0 {
    return tab.is_visible(css(".toast")) and is_under_notice(tab, css("dialog :is({needed})"))
  }

  stage = tab.bounding_box(css(".stage"))
  is_on_stage = tab.bounding_boxes(css(".toast")).all(toast => is_within(toast, stage))
  is_under_notice(tab, css(if is_on_stage { ".stage :is({needed})" } else { needed }))
}

test "notices are in view and cover nothing that's needed, on any screen and however it's scrolled" {
  set_time_limit(120s)
  (width, height) = each((1400, 900), (1024, 700), (768, 1024), (390, 800), (320, 760), (844, 390))
  window = BoundingBox { x: 0.0, y: 0.0, width: F64(width), height: F64(height) }
  tab = open_tab("/")
  tab.resize(width, height)
  for name in ["", "C", "B"] {
    if name == "" { tab.click("Copy to my cards") } else { act_on(tab, name, "Remove") }
    wait(300ms)
    toasts = tab.bounding_boxes(css(".toast"))
    expect not toasts.is_empty() and toasts.all(toast => is_within(toast, window))
    expect not covers_something(tab)
  }

  expect tab.is_visible("Peeled off B and 1 piece on it.")

  // The stage has the most on it after a pull, and when it's seen from the side.
  expect verdict(tab) == "It rises!"
  tab.press_in(css(".scene"), "left")
  for control in ["My cards", "Add a V-fold", "Undo", "Delete"] {
    tab.hover(control)
    expect not covers_something(tab)
  }

  for opener in ["How it works", "My cards", "Printable pattern", "Start over"] {
    tab.click(opener)
    wait(300ms)
    expect not covers_something(tab)
    tab.press("escape")
  }

  expect tab.count(css(".toast")) > 0
}

const on_a_copy = "You're now working on a copy."

test "copying any card says so for a moment, and making a new one doesn't" {
  tab = open_tab("/")
  new_card(tab)
  expect not tab.is_visible(on_a_copy)
  name = each("My card", "Doorstep")
  if name == "Doorstep" { tab.click(name) }
  tab.click("Copy to my cards")
  expect tab.is_visible(on_a_copy) and title(tab) == name and listed(tab).size == 2
  wait(10s)
  expect not tab.is_visible(on_a_copy)
}

test "the notice about a copy isn't printed on its pattern" {
  tab = open_tab("/")
  tab.click("Copy to my cards")
  expect verdict(tab) == "It rises!"
  tab.click("Printable pattern")
  expect tab.is_visible(on_a_copy)
  tab.set_printing(true)
  expect not tab.is_visible(on_a_copy)
}

test "removing a piece shows a notice only if others stood on it" {
  tab = open_tab("/")
  act_on(tab, "J", "Remove")
  expect piece_count(tab) == 8 and tab.count(css(".toast")) == 0
  act_on(tab, "A", "Remove")
  expect piece_count(tab) == 3 and tab.is_visible("Peeled off A and 4 pieces on it.")
}
