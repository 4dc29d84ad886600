import test_tabs { BrowserTab, css, open_tab, wait }
import vectors { vec2, vec3 }
import ../paper/card_size { CardSize, standard }
import ../paper/goal { Opening }
import ../paper/samples { box, clipped_tip }
import ./helpers { banner, is_refusal_in_view, new_card, open_design, pick, refusal, selected }

with test_tabs

// Where a place in space is on the stage, seen from the front.
fn seen(opening: Opening, x: F64, y: F64, z: F64) -> Point {
  Camera.facing(opening, standard).lens().project(vec3(x, y, z))
}

fn point(tab: BrowserTab, at: Point) { tab.point_at(css(".scene"), at.x, at.y) }

fn click(tab: BrowserTab, at: Point) {
  point(tab, at)
  tab.pointer_down()
  tab.pointer_up()
}

// Drags through each of these points in turn.
fn drag_through(tab: BrowserTab, points: [Point]) {
  point(tab, points[0])
  tab.pointer_down()
  for at in points[1..] { point(tab, at) }
  tab.pointer_up()
}

// The new pleat is 24 deep, 24 high and 44 wide, at 80 along the spine.
fn with_one_pleat() -> BrowserTab {
  tab = open_tab("/")
  tab.click("Blank 90°")
  tab.click("Add a Box pleat")
  tab
}

test "a panel is drawn where its sizes put it" {
  tab = with_one_pleat()
  tab.click("Block")
  tab.type("Base side", "50")
  corners = [(58.0, 0.0), (102.0, 0.0), (102.0, 24.0), (58.0, 24.0)]
    .map(((y, z)) => seen(:upright, 50.0, y, z))
    .map(at => "{at.x.to_fixed(2)} {at.y.to_fixed(2)}")
  expect tab.attribute(css(`[data-panel="2"] > path:first-of-type`), "d") == "M{corners.join("L")}Z"
}

// Expects a panel's paper and its edges to be drawn through these corners.
fn expect_drawn(tab: BrowserTab, opening: Opening, panel: Int, corners: [(F64, F64, F64)]) {
  points = corners
    .map(((x, y, z)) => seen(opening, x, y, z))
    .map(at => "{at.x.to_fixed(2)} {at.y.to_fixed(2)}")
  edges = List.filled_by(points.size, i => "M{points[i]}L{points[(i + 1) % points.size]}")
  group = `[data-panel="` + "{panel}" + `"]`
  expect tab.attribute(css("{group} > path:first-of-type"), "d") == "M{points.join("L")}Z"
  expect tab.attribute(css("{group} > .edges"), "d") == edges.join("")
}

test "two layers are drawn rigid and joined, at the very angle that the slider gives" {
  tab = open_design(:blank_upright, [
    box(0, :spine, 80, 20, 50), box(1, :on(0, :base_foot), 15, 25, 10),
  ])
  for step in [1, 141, 359] {
    tab.type("Opening", "{step}")
    angle = (F64(step) / 4.0).to_radians()

    // Each panel is parallel to a page. Its ends are so far along the base, and so far up the
    // cover.
    sections = [
      (2, (20.0, 0.0), (20.0, 50.0)), (3, (0.0, 50.0), (20.0, 50.0)),
      (4, (45.0, 0.0), (45.0, 10.0)), (5, (20.0, 10.0), (45.0, 10.0)),
    ]
    for (panel, foot, ridge) in sections {
      corners = [(foot, 65.0), (foot, 95.0), (ridge, 95.0), (ridge, 65.0)].map(
        ((end, y)) => (end.0 + end.1 * angle.cos(), y, end.1 * angle.sin())
      )
      expect_drawn(tab, :upright, panel, corners)
    }
  }
}

test "a card that jams between two steps is drawn at the angle of its jam" {
  tab = open_design(:blank_flat, clipped_tip())
  tab.type("Opening", "700")

  // The tip is clear again by halfway from 141.5° to 141.75°, so it's found a quarter of the way.
  angle = F64(141.5625).to_radians()
  (x, z) = (110.0 * angle.cos(), 110.0 * angle.sin())
  expect_drawn(tab, :flat, 1, [(0.0, 0.0, 0.0), (x, 0.0, z), (x, 160.0, z), (0.0, 160.0, 0.0)])
}

test "dragging a handle sizes the piece, as one step to undo" {
  tab = with_one_pleat()
  spots = [(24.0, 80.0), (40.0, 90.0), (55.0, 100.0)]
  drag_through(tab, spots.map(((x, y)) => seen(:upright, x, y, 0.0)))
  expect (tab.value("Base side"), tab.value("Position")) == ("55", "100")
  expect not tab.is_visible("Front view")

  point(tab, seen(:upright, 70.0, 50.0, 0.0))
  tab.click("Undo")
  expect (tab.value("Base side"), tab.value("Position")) == ("24", "80")
}

test "a V-fold's apex changes only its position, as one step to undo" {
  tab = open_tab("/")
  for button in ["Blank 180°", "Add a V-fold"] { tab.click(button) }
  drag_through(tab, [80.0, 90.0, 100.0].map(y => seen(:flat, 0.0, y, 0.0)))
  expect selected(tab) == "A · Wall spine, sand paper: 100 62 62 0 50 50"
  tab.click("Undo")
  expect selected(tab) == "A · Wall spine, sand paper: 80 62 62 0 50 50"
}

test "the end of a pleat's ridge changes only its width, as one step to undo" {
  tab = with_one_pleat()
  drag_through(tab, [102.0, 110.0, 120.0].map(y => seen(:upright, 24.0, y, 24.0)))
  expect selected(tab) == "A · Rampart spine, sand paper: 80 24 24 0 80 5"
  tab.click("Undo")
  expect selected(tab) == "A · Rampart spine, sand paper: 80 24 24 0 44 5"
}

// The end of the glue line on the base of Castle's A, if it had this angle and width.
fn foot_of_a(degrees: F64, width: F64) -> Point {
  angle = degrees.to_radians()
  seen(:flat, width * angle.sin(), 38.0 + width * angle.cos(), 0.0)
}

test "a handle that stops short stays under the finger, and then says why" {
  tab = open_tab("/")
  tab.resize(390, 800)
  pick(tab, "A")

  // The reason is then below the screen, or behind the stage.
  tab.scroll_by(css(".adders"), 0.0, each(-2000.0, 2000.0))
  stage = tab.bounding_box(css(".stage"))
  point(tab, foot_of_a(64.0, 80.0))
  tab.pointer_down()

  // One of the handle's two dials stops short, and the other goes all the way.
  point(tab, foot_of_a(50.0, 79.0))
  wait(100ms)
  expect tab.bounding_box(css(".stage")) == stage and not is_refusal_in_view(tab, 800)
  tab.pointer_up()
  expect (tab.value("Base side"), tab.value("Width")) == ("56", "79")
  expect refusal(tab) == "The glue tabs of A and G would overlap."
  expect is_refusal_in_view(tab, 800)
}

test "a drag that's interrupted lets go of its handle" {
  tab = with_one_pleat()
  (from, to) = (seen(:upright, 24.0, 80.0, 0.0), seen(:upright, 55.0, 80.0, 0.0))
  tab.finger_down(css(".scene"), from.x, from.y)
  tab.finger_move(css(".scene"), to.x, to.y)
  tab.cancel_touch()
  expect tab.value("Base side") == "55"

  tab.finger_down(css(".scene"), -300.0, 250.0)
  tab.finger_move(css(".scene"), -200.0, 250.0)
  tab.finger_up()
  expect tab.value("Base side") == "55" and tab.is_visible("Front view")
}

test "a click picks a piece, a crease or nothing" {
  tab = with_one_pleat()
  click(tab, seen(:upright, 90.0, 20.0, 0.0))
  expect tab.count(css("h3")) == 0
  click(tab, seen(:upright, 24.0, 66.0, 12.0))
  expect tab.texts(css("h3")) == ["Box pleat A"]

  tab.click("Add a Box pleat")
  click(tab, seen(:upright, 0.0, 64.0, 24.0))
  expect tab.is_visible("B · Rampart cover-side foot")
}

test "the grip opens and closes the card by hand" {
  tab = with_one_pleat()
  point(tab, seen(:upright, 0.0, 80.0, 110.0))
  tab.pointer_down()
  point(tab, seen(:upright, 95.26, 80.0, 55.0))
  expect tab.texts(css(".angle")) == ["30°"] and tab.count(css(".handle")) == 0
  point(tab, seen(:upright, -20.0, 80.0, 110.0))
  tab.pointer_up()
  expect banner(tab) == "It rises!"
}

test "the keys look around, and a button comes back" {
  tab = with_one_pleat()
  front = tab.attribute(css(".scene > .shadow"), "d")
  tab.press_in(css(".scene"), "left")
  expect tab.attribute(css(".scene > .shadow"), "d") != front
  tab.click("Front view")
  expect tab.attribute(css(".scene > .shadow"), "d") == front
}

fn center(tab: BrowserTab, target: Str) -> Point {
  [x, y] = ["cx", "cy"].map(name => tab.attribute(css(target), name)?.to_float() else 0.0) else {
    panic("a circle has two coordinates")
  }

  vec2(x, y)
}

test "a ring and a tip are drawn where they are" {
  tab = open_tab("/")
  tab.click("Doorstep")
  tab.click("Add a Box pleat")
  expect (center(tab, ".ring") - seen(:upright, 40.0, 100.0, 50.0)).length() < 0.01
  expect (center(tab, ".tip") - seen(:upright, 24.0, 80.0, 38.0)).length() < 0.01
}

test "my card is drawn at its own size, and the view goes back to the front when that changes" {
  tab = open_tab("/")
  new_card(tab)
  tab.press_in(css(".scene"), "left")
  tab.click("A5")
  tab.click("Opens to 90°")
  expect not tab.is_visible("Front view")

  lens = Camera.facing(:upright, CardSize { width: 148, length: 210 }).lens()
  corners = [(0.0, 0.0), (148.0, 0.0), (148.0, 210.0), (0.0, 210.0)]
    .map(((x, y)) => lens.project(vec3(x, y, 0.0)))
    .map(at => "{at.x.to_fixed(2)} {at.y.to_fixed(2)}")
  expect tab.attribute(css(`[data-panel="0"] > path:first-of-type`), "d") == "M{corners.join("L")}Z"
  expect ["width", "height"].map(side => tab.attribute(css("figure .page"), side) else "")
    == ["148", "210"]
}

test "a card that's a hair from open doesn't read as open" {
  tab = open_tab("/")
  tab.click("Doorstep")
  tab.type("Opening", "0")
  tab.type("Opening", "359")
  expect tab.texts(css(".angle")) == ["89°"] and tab.count(css(".banner")) == 0
  tab.type("Opening", "360")
  expect tab.texts(css(".angle")) == ["90°"] and tab.count(css(".banner")) == 1
}

test "a piece is drawn in its paper, or in orange where it sticks out of the closed card" {
  tab = open_tab("/")
  tab.click("Blank 90°")
  tab.click("Add a Box pleat")
  tab.click("Block")
  tab.click("sky paper")
  front = css(`[data-panel="2"] > :first-child`)
  expect (tab.attribute(front, "fill") else "").starts_with("hsl(200 ")

  tab.type("Base side", "80")
  tab.type("Cover side", "40")
  expect (tab.attribute(front, "fill") else "").starts_with("hsl(27 ")
  expect tab.attribute(css(".folded:nth-of-type(2)"), "d")
    == "M40.00 58.00L40.00 102.00L120.00 102.00L120.00 58.00Z"
}

test "the P key pulls the card, and so does a tap on the grip" {
  tab = open_tab("/")
  tab.set_frame_rate(10)
  for button in ["Gatehouse", "Add a V-fold"] { tab.click(button) }
  if each(true, false) { tab.press("p") } else { click(tab, seen(:flat, -110.0, 80.0, 0.0)) }
  expect banner(tab) == ""
  wait(6s)
  expect banner(tab) == "It opens, but 3 rings have no tip."
}
