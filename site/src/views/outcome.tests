import test_tabs { BrowserTab, css, open_tab, wait }
import ../paper/samples { box, bridge, clipped_tip, flipped, peak, rampart, wall }
import ../paper/support { Support }
import ./helpers { banner, failures, hue, open_design, verdict }

with test_tabs

test "a collision freezes the card, and colors the panels that met" {
  tab = open_tab("/")
  tab.set_frame_rate(10)
  tab.click("The snag")
  expect tab.count(css(".jammed")) == 0
  tab.click("Pull")
  wait(6s)
  expect tab.value("Opening") == "319"

  // The halves that met are the cover halves of the tree and the mountain.
  for panel in [3, 5] { expect hue(tab, panel) == "354" }
  expect tab.count(css(`.jammed:not([data-panel="3"], [data-panel="5"])`)) == 0

  tab.type("Opening", "100")
  expect tab.texts(css(".angle")) == ["25°"]
  tab.type("Opening", "700")
  expect tab.value("Opening") == "319"
  tab.type("Opening", "710")
  expect tab.value("Opening") == "319"
}

test "a collision between two steps freezes the card where it happens" {
  tab = open_design(:blank_flat, clipped_tip())
  tab.type("Opening", "566")
  expect tab.count(css(".impact")) == 0 and tab.count(css(".banner")) == 0

  tab.type("Opening", "720")
  expect tab.value("Opening") == "567" and tab.is_disabled("Printable pattern")
  expect banner(tab) == "Jammed at 142°. B hits A."
  expect tab.count(css(".impact")) == 2
  for panel in [2, 4, 5] { expect hue(tab, panel) == "354" }
  expect hue(tab, 3) != "354"

  tab.click("Lay it open")
  expect tab.count(css(".impact")) == 0 and hue(tab, 2) == "354"
}

test "a roof that comes down flat on another jams the card, with or without slack" {
  var supports = bridge()
  supports[1] = supports[1].turned(:rise, each(0, 1))
  tab = open_design(:blank_flat, supports)
  expect verdict(tab) == "Jammed at 138°. C hits B."
  expect failures(tab) == ["Opens freely C hits B at 138°"]
  expect tab.is_disabled("Printable pattern")
  for roof in [5, 7] { expect hue(tab, roof) == "354" }

  for step in ["0", "720"] { tab.type("Opening", step) }
  expect tab.texts(css(".angle")) == ["138°"]
}

test "cover-side roofs jam too, and their panels stay red once the card is laid open" {
  tab = open_design(:blank_flat, [
    wall(65, 25), box(1, :on(0, :cover_foot), 15, 15, 80), box(2, :spine, 75, 15, 70),
  ])
  expect verdict(tab) == "Jammed at 138°. C hits B." and tab.count(css(".impact")) > 0
  expect red_panels(tab) == [4, 6]

  tab.click("Lay it open")
  expect tab.texts(css(".angle")) == ["180°"] and tab.count(css(".impact")) == 0
  expect red_panels(tab) == [4, 6] and failures(tab) == ["Opens freely C hits B at 138°"]
  expect tab.is_disabled("Printable pattern")
}

// This is for a card of three pieces.
fn red_panels(tab: BrowserTab) -> List<Int> {
  List.filled_by(8, panel => panel).filter(panel => hue(tab, panel) == "354")
}

test "gables that meet face to face jam the card too" {
  houses = [box(1, :on(0, :base_foot), 40, 20, 75), box(2, :spine, 30, 70, 15, width: 20)].map(
    it => flipped(Support { ..it, cut: :house }).turned(:height, 30)
  )
  tab = open_design(:blank_upright, [wall(70, 85)] + houses)
  expect verdict(tab) == "Jammed at 46°. C hits B."
}

test "roofs that come level side by side, or stop before they meet, are no jam" {
  expect verdict(open_design(:blank_flat, bridge(at: 15))) == "It rises!"
  expect verdict(open_design(:blank_upright, bridge(at: 75))) == "It rises!"
}

test "the cover is red on the outside too, when a piece goes through it" {
  past_the_spine = peak(1, :on(0, :base_foot), 10, 40, width: 12)
  tab = open_design(:blank_flat, [peak(0, :spine, 100, 60), past_the_spine])
  tab.type("Opening", "700")
  expect banner(tab) == "Jammed at 0.25°. B hits the cover."
  expect hue(tab, 1) == "354"
}

test "an empty card opens, but is no success" {
  tab = open_tab("/")
  tab.click("Blank 90°")
  expect verdict(tab) == "It opens, but there's nothing in it yet."
}

const lies_flat = "It opens, but nothing stands up. Give a pleat some slack, or add a V-fold."

test "a pleat that lies flat is no success, and has no pattern" {
  tab = open_tab("/")
  tab.click("Blank 180°")
  tab.click("Add a Box pleat")
  tab.type("Slack", "0")
  expect verdict(tab) == lies_flat and tab.is_disabled("Printable pattern")
  tab.type("Slack", "1")
  expect verdict(tab) == "It rises!" and tab.is_enabled("Printable pattern")

  tab.type("Slack", "0")
  for side in ["Base side", "Cover side"] { tab.type(side, "60") }
  expect verdict(tab) == "It opens, but A sticks out when it's closed."
}

test "one piece that stands up is enough" {
  tab = open_design(:blank_flat, [rampart(0, 30, slack: 0), rampart(1, 100, slack: 18)])
  expect verdict(tab) == "It rises!"
  tab.click("Printable pattern")
  expect tab.texts(css(".tab text:not(.letter)")) == ["1", "2", "3", "4"]
  tab.close()

  expect verdict(open_design(:blank_upright, [rampart(0, 80, slack: 0)])) == "It rises!"
}

test "that nothing stands up is said before a missed ring" {
  expect verdict(open_design(:pine, [rampart(0, 80, slack: 0)])) == lies_flat
}

test "one card's verdict isn't carried over to the next" {
  tab = open_tab("/")
  tab.click("Doorstep")
  tab.click("Show me")
  expect verdict(tab) == "It rises!"
  tab.click("The snag")
  expect tab.count(css(".banner")) == 0 and tab.count(css(".jammed")) == 0
  expect tab.texts(css(".check small")) == ["Pull to find out"]
}
