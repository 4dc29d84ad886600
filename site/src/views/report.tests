import test_tabs { BrowserTab, css, open_tab }
import ../paper/samples { box, lined_up_pleats, peak, random_model }
import ./helpers { banner, failures, open_design, verdict }

with test_tabs

// Whether the page and every piece are inside the picture of the closed card.
fn is_all_pictured(tab: BrowserTab) -> Bool {
  frame = tab.bounding_box(css("figure svg"))
  tab.bounding_boxes(css(".folded, figure .page")).all(shape => {
    frame.x < shape.x
      and frame.y < shape.y
      and shape.x + shape.width < frame.x + frame.width
      and shape.y + shape.height < frame.y + frame.height
  })
}

test "the check says how far a piece sticks out, and the picture shows all of it" {
  tab = open_tab("/")
  tab.click("Blank 180°")
  tab.click("Add a V-fold")
  tab.type("Height", "120")
  expect failures(tab) == ["Hides when closed A sticks out by 26 mm"] and is_all_pictured(tab)
  tab.click("Flip")
  expect failures(tab) == ["Hides when closed A sticks out by 26 mm"] and is_all_pictured(tab)
}

test "when several pieces stick out, the check gives the farthest" {
  // The pleat's ridge is at 80 + 80 + 30, which is 80 past the edge. The tip is 4 past the end.
  tab = open_design(:blank_flat, [
    box(0, :spine, 140, 80, 80).turned(:rise, 30),
    peak(1, :spine, 83, 100),
  ])
  expect failures(tab).has("Hides when closed A and B stick out by up to 80 mm")
    and is_all_pictured(tab)
}

test "whether anything stands up is known before a pull" {
  tab = open_tab("/")
  tab.click("Blank 180°")
  expect failures(tab) == ["Stands up No piece yet"]
  tab.click("Add a Box pleat")
  expect tab.texts(css(".check.passed")) == ["Hides when closed", "Stands up"]
  tab.type("Slack", "0")
  expect failures(tab) == ["Stands up Everything lies flat"]
}

test "after a pull, the checks are all green just when the design rises" {
  set_time_limit(120s)
  var outcomes = Set<Bool>()
  for seed in 0..12 {
    supports = if seed % 2 == 0 {
      lined_up_pleats(u32(seed), seed % 3)
    } else {
      random_model(u32(seed), 2).pieces.map(piece => piece.support)
    }

    tab = open_design(if seed % 4 < 2 { :blank_flat } else { :blank_upright }, supports)
    rises = verdict(tab) == "It rises!"
    expect (tab.count(css(".check:not(.passed)")) == 0) == rises
    outcomes.add(rises)
    tab.close()
  }

  expect outcomes.size == 2
}

test "the report says what's wrong with the snag, once it has been pulled" {
  tab = open_tab("/")
  tab.click("The snag")
  expect tab.texts(css(".check.passed .title"))
    == ["Hides when closed", "Stands up", "Ring 1 has tip A", "Ring 2 has tip B"]
  expect tab.texts(css(".check small")) == ["Pull to find out"]

  tab.type("Opening", "700")
  expect failures(tab) == ["Opens freely B hits A at 80°"]
  expect banner(tab) == "Jammed at 80°. B hits A."
  expect tab.count(css(".target.reached")) == 0

  tab.click("Lay it open")
  expect tab.texts(css(".angle")) == ["180°"]
  expect tab.count(css(".jammed")) > 0 and tab.count(css(".target.reached")) == 2
}

test "the doorstep is solved by following the directions" {
  tab = open_tab("/")
  tab.click("Doorstep")
  expect tab.texts(css(".check small")) == ["Pull to find out", "No piece yet", "No tip yet"]
  tab.click("Add a Box pleat")

  // The new house is 24 deep and 24 high with a gable of 14, at 80. The ring is at (40, 100, 50).
  expect tab.is_visible("From tip A: 12 mm up, 20 mm right, 16 mm forward")
  tab.type("Position", "100")
  tab.type("Base side", "46")
  tab.type("Cover side", "36")
  expect tab.is_visible("From tip A: 6 mm back")
  expect verdict(tab) == "It opens, but 1 ring has no tip."

  tab.type("Base side", "45")
  expect tab.count(css(".banner")) == 0
  expect verdict(tab) == "It rises!"
}

test "directions on a flat card are as they look from its front" {
  tab = open_tab("/")
  tab.click("Gatehouse")
  tab.click("Add a V-fold")
  tab.type("Position", "70")

  // The wall's tip is at (0, 70, 50), and the rings are at (∓57, 80, 50) and (0, 80, 56).
  expect tab.texts(css(".check small"))[1..] == [
    "From tip A: 57 mm left, 10 mm back",
    "From tip A: 6 mm up, 10 mm back",
    "From tip A: 57 mm right, 10 mm back",
  ]
}

test "a piece that sticks out is colored, and fails" {
  tab = open_tab("/")
  tab.click("Blank 90°")
  tab.click("Add a Box pleat")
  tab.type("Base side", "80")
  expect tab.count(css(".folded.outside")) == 0

  // 80 + 26 + a trim of 5 is 1 mm more than the page.
  tab.type("Cover side", "26")
  expect tab.count(css(".folded.outside")) == 1
  expect failures(tab) == ["Hides when closed A sticks out by 1 mm"]
  expect verdict(tab) == "It opens, but A sticks out when it's closed."
}
