import test_tabs { BoundingBox, BrowserTab, css, open_tab, wait }
import ./paper/samples { box, bridge, clipped_tip, flipped, peak, rampart, wall }
import ./paper/support { Support }
import ./views/helpers {
  act_on, banner, click_middle, failures, open_design, piece_count, pull, verdict,
}

with test_tabs

// The hue of the paper in the first fragment that's drawn of a panel.
fn hue(tab: BrowserTab, panel: Int) -> Text {
  fill = tab.attribute(
    css(`:nth-child(1 of [data-panel="` + "{panel}" + `"]) > :first-child`),
    "fill",
  ) else ""
  fill.replace("hsl(", "").cut(' ').0
}

test "the castle opens by itself" {
  tab = open_tab("/")
  tab.set_frame_rate(10)
  expect tab.texts(css(".angle")) == ["0°"]
  expect hue(tab, 1) == "268"
  wait(4s)
  expect tab.texts(css(".angle")) == ["180°"]
  expect hue(tab, 1) == "44"
  expect tab.count(css(".jammed")) == 0
}

test "a collision freezes the card, and colors the panels that met" {
  tab = open_tab("/")
  tab.set_frame_rate(10)
  tab.click("The snag")
  expect tab.count(css(".jammed")) == 0
  tab.click("Pull")
  wait(6s)
  expect tab.value("Opening") == "319"

  // The halves that met are the cover halves of the tree and the mountain.
  for panel in [3, 5] { expect hue(tab, panel) == "354" }
  expect tab.count(css(`.jammed:not([data-panel="3"], [data-panel="5"])`)) == 0

  tab.type("Opening", "100")
  expect tab.texts(css(".angle")) == ["25°"]
  tab.type("Opening", "700")
  expect tab.value("Opening") == "319"
  tab.type("Opening", "710")
  expect tab.value("Opening") == "319"
}

test "a collision between two steps freezes the card where it happens" {
  tab = open_design(:blank_flat, clipped_tip())
  tab.type("Opening", "566")
  expect tab.count(css(".impact")) == 0 and tab.count(css(".banner")) == 0

  tab.type("Opening", "720")
  expect tab.value("Opening") == "567" and tab.is_disabled("Printable pattern")
  expect banner(tab) == "Jammed at 142°. B hits A."
  expect tab.count(css(".impact")) == 2
  for panel in [2, 4, 5] { expect hue(tab, panel) == "354" }
  expect hue(tab, 3) != "354"

  tab.click("Lay it open")
  expect tab.count(css(".impact")) == 0 and hue(tab, 2) == "354"
}

test "a roof that comes down flat on another jams the card, with or without slack" {
  var supports = bridge()
  supports[1] = supports[1].turned(:rise, each(0, 1))
  tab = open_design(:blank_flat, supports)
  expect verdict(tab) == "Jammed at 138°. C hits B."
  expect failures(tab) == ["Opens freely C hits B at 138°"]
  expect tab.is_disabled("Printable pattern")
  for roof in [5, 7] { expect hue(tab, roof) == "354" }

  for step in ["0", "720"] { tab.type("Opening", step) }
  expect tab.texts(css(".angle")) == ["138°"]
}

test "gables that meet face to face jam the card too" {
  houses = [box(1, :on(0, :base_foot), 40, 20, 75), box(2, :spine, 30, 70, 15, width: 20)].map(
    it => flipped(Support { ..it, cut: :house }).turned(:height, 30)
  )
  tab = open_design(:blank_upright, [wall(70, 85)] + houses)
  expect verdict(tab) == "Jammed at 46°. C hits B."
}

test "roofs that come level side by side, or stop before they meet, are no jam" {
  expect verdict(open_design(:blank_flat, bridge(at: 15))) == "It rises!"
  expect verdict(open_design(:blank_upright, bridge(at: 75))) == "It rises!"
}

test "the cover is red on the outside too, when a piece goes through it" {
  past_the_spine = peak(1, :on(0, :base_foot), 10, 40, width: 12)
  tab = open_design(:blank_flat, [peak(0, :spine, 100, 60), past_the_spine])
  tab.type("Opening", "700")
  expect banner(tab) == "Jammed at 0.25°. B hits the cover."
  expect hue(tab, 1) == "354"
}

test "taking hold of the slider, or of another card, stops a pull" {
  tab = open_tab("/")
  tab.set_frame_rate(10)
  wait(1s)
  tab.type("Opening", "180")
  wait(4s)
  expect tab.texts(css(".angle")) == ["45°"]

  tab.click("Pull")
  wait(1s)
  tab.click("Doorstep")
  expect tab.texts(css(".angle")) == ["90°"]
  wait(500ms)
  expect tab.texts(css(".angle")) == ["90°"]
}

test "the report says what's wrong with the snag, once it has been pulled" {
  tab = open_tab("/")
  tab.click("The snag")
  expect tab.texts(css(".check.passed .title"))
    == ["Hides when closed", "Stands up", "Ring 1 has tip A", "Ring 2 has tip B"]
  expect tab.texts(css(".check small")) == ["Pull to find out"]

  tab.type("Opening", "700")
  expect failures(tab) == ["Opens freely B hits A at 80°"]
  expect banner(tab) == "Jammed at 80°. B hits A."
  expect tab.count(css(".target.reached")) == 0

  tab.click("Lay it open")
  expect tab.texts(css(".angle")) == ["180°"]
  expect tab.count(css(".jammed")) > 0 and tab.count(css(".target.reached")) == 2
}

test "an empty card opens, but is no success" {
  tab = open_tab("/")
  tab.click("Blank 90°")
  expect verdict(tab) == "It opens, but there's nothing in it yet."
}

const lies_flat = "It opens, but nothing stands up. Give a pleat some slack, or add a V-fold."

test "a pleat that lies flat is no success, and has no pattern" {
  tab = open_tab("/")
  tab.click("Blank 180°")
  tab.click("Add a Box pleat")
  tab.type("Slack", "0")
  expect verdict(tab) == lies_flat and tab.is_disabled("Printable pattern")
  tab.type("Slack", "1")
  expect verdict(tab) == "It rises!" and tab.is_enabled("Printable pattern")

  tab.type("Slack", "0")
  for side in ["Base side", "Cover side"] { tab.type(side, "60") }
  expect verdict(tab) == "It opens, but A sticks out when it's closed."
}

test "one piece that stands up is enough" {
  tab = open_design(:blank_flat, [rampart(0, 30, slack: 0), rampart(1, 100, slack: 18)])
  expect verdict(tab) == "It rises!"
  tab.click("Printable pattern")
  expect tab.texts(css(".tab text:not(.letter)")) == ["1", "2", "3", "4"]
  tab.close()

  expect verdict(open_design(:blank_upright, [rampart(0, 80, slack: 0)])) == "It rises!"
}

test "that nothing stands up is said before a missed ring" {
  expect verdict(open_design(:pine, [rampart(0, 80, slack: 0)])) == lies_flat
}

test "a challenge that's met is ticked for good, and leads to the next" {
  tab = open_tab("/")
  tab.click("Doorstep")
  tab.click("Show me")
  expect tab.count(css(".solved")) == 0
  pull(tab)
  tab.click("Next challenge")
  expect tab.texts(css("h2")) == ["Lone pine"]

  pull(tab)
  tab.reload()
  expect tab.texts(css("[role=tab]:has(.solved)")) == ["Doorstep"]
}

test "a pull that opens but misses a ring doesn't tick its challenge" {
  tab = open_tab("/")
  tab.click("Doorstep")
  tab.click("Add a Box pleat")
  expect verdict(tab) == "It opens, but 1 ring has no tip."
  expect tab.count(css(".solved")) == 0 and tab.is_disabled("Printable pattern")
}

test "one card's verdict isn't carried over to the next" {
  tab = open_tab("/")
  tab.click("Doorstep")
  tab.click("Show me")
  expect verdict(tab) == "It rises!"
  tab.click("The snag")
  expect tab.count(css(".banner")) == 0 and tab.count(css(".jammed")) == 0
  expect tab.texts(css(".check small")) == ["Pull to find out"]
}

test "the keys do what the guide says" {
  tab = open_tab("/")
  tab.click("Blank 180°")
  tab.press("v")
  expect tab.texts(css("h3")) == ["V-fold A"]
  tab.press_in("Height", "right")
  tab.press("ctrl+z")
  expect tab.value("Height") == "50"
  tab.press("delete")
  expect piece_count(tab) == 0
  tab.press("ctrl+z")
  tab.press("b")
  expect tab.count(css(".crease")) == 4
  tab.press("escape")
  expect tab.count(css(".crease")) == 0

  // Nothing behind the guide hears a key.
  tab.press("?")
  tab.press("b")
  tab.click("Got it")
  expect tab.count(css(".crease")) == 0
}

test "the page fits a phone, and the card stays in view beside a slider" {
  tab = open_tab("/")
  tab.resize(360, 740)
  tab.click("Gatehouse")
  tab.click("Add a V-fold")
  tab.type("Height", "56")
  expect not tab.overflows_horizontally(css("html"))
  expect tab.bounding_box(css(".scene")).y >= 0.0
}

test "clicking and typing at random breaks nothing" {
  set_time_limit(120s)
  tab = open_tab("/")
  tab.set_frame_rate(4)
  tab.run_random_steps(80)
  expect tab.count(css(".scene")) == 1
}

test "a card that's a hair from open doesn't read as open" {
  tab = open_tab("/")
  tab.click("Doorstep")
  tab.type("Opening", "0")
  tab.type("Opening", "359")
  expect tab.texts(css(".angle")) == ["89°"] and tab.count(css(".banner")) == 0
  tab.type("Opening", "360")
  expect tab.texts(css(".angle")) == ["90°"] and tab.count(css(".banner")) == 1
}

test "clicking and typing at random breaks nothing on a card of my own" {
  set_time_limit(120s)
  tab = open_tab("/")
  tab.set_frame_rate(4)
  for button in ["The snag", "Copy to my cards", "A5"] { tab.click(button) }
  tab.run_random_steps(60)
  expect tab.count(css(".scene")) == 1
}

fn is_under_notice(tab: BrowserTab, target: Str) -> Bool {
  tab.bounding_boxes(css(".toast"))
    .any(toast => { tab.bounding_boxes(target).any(it => it.overlaps(toast)) })
}

test "Undo, Start over and the angle are clear of a notice" {
  (width, height) = each((1400, 900), (1024, 700))
  tab = open_tab("/")
  tab.resize(width, height)
  act_on(tab, "C", "Remove")
  expect tab.is_visible("Peeled off C and 1 piece on it.")
    and not is_under_notice(tab, css(".angle"))
  click_middle(tab, "Undo")
  expect piece_count(tab) == 9

  tab.click("Copy to my cards")
  click_middle(tab, "Start over")
  expect tab.is_visible("Keep mine") and tab.is_visible("You're now working on a copy.")
}

test "a refusal is clear of a notice on a phone" {
  tab = open_tab("/")
  tab.resize(390, 800)
  for (name, tool) in [("C", "Remove"), ("B", "Mirror"), ("C", "Mirror")] {
    act_on(tab, name, tool)
  }

  expect tab.texts(css(".notice")) == ["The glue tabs of C's twin and of B would overlap."]
  expect tab.count(css(".toast")) == 1 and not is_under_notice(tab, css(".notice"))
}

fn is_within(inner: BoundingBox, outer: BoundingBox) -> Bool {
  outer.x <= inner.x
    and inner.x + inner.width <= outer.x + outer.width
    and outer.y <= inner.y
    and inner.y + inner.height <= outer.y + outer.height
}

const needed =
  "button:not(.toast *), input, [role=tab], [role=treeitem], .angle, .banner, [role=alert]"

// On a narrow screen the rest of the page scrolls behind the stage, which hides it anyway.
fn covers_something(tab: BrowserTab) -> Bool {
  if tab.count(css("dialog")) > 0 {
    return tab.is_visible(css(".toast")) and is_under_notice(tab, css("dialog :is({needed})"))
  }

  stage = tab.bounding_box(css(".stage"))
  is_on_stage = tab.bounding_boxes(css(".toast")).all(toast => is_within(toast, stage))
  is_under_notice(tab, css(if is_on_stage { ".stage :is({needed})" } else { needed }))
}

test "notices are in view and cover nothing that's needed, on any screen and however it's scrolled" {
  set_time_limit(120s)
  (width, height) = each((1400, 900), (1024, 700), (768, 1024), (390, 800), (320, 760), (844, 390))
  window = BoundingBox { x: 0.0, y: 0.0, width: F64(width), height: F64(height) }
  tab = open_tab("/")
  tab.resize(width, height)
  for name in ["", "C", "B"] {
    if name == "" { tab.click("Copy to my cards") } else { act_on(tab, name, "Remove") }
    wait(300ms)
    toasts = tab.bounding_boxes(css(".toast"))
    expect not toasts.is_empty() and toasts.all(toast => is_within(toast, window))
    expect not covers_something(tab)
  }

  expect tab.is_visible("Peeled off B and 1 piece on it.")

  // The stage has the most on it after a pull, and when it's seen from the side.
  expect verdict(tab) == "It rises!"
  tab.press_in(css(".scene"), "left")
  for control in ["My cards", "Add a V-fold", "Undo", "Delete"] {
    tab.hover(control)
    expect not covers_something(tab)
  }

  for opener in ["How it works", "My cards", "Printable pattern", "Start over"] {
    tab.click(opener)
    wait(300ms)
    expect not covers_something(tab)
    tab.press("escape")
  }

  expect tab.count(css(".toast")) > 0
}
