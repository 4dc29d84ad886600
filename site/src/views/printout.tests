import test_tabs { BrowserTab, css, open_tab }
import vectors { vec2 }
import ../paper/goal { Goal }
import ../paper/samples { box, glued, peak }
import ../paper/support { Cut, Support }
import ./helpers { card_refusal, enter, listed, new_card, open_design, piece_count, pull, verdict }

with test_tabs

fn numbers(tab: BrowserTab, target: Str) -> List<Int> {
  tab.texts(css(target)).filter_map(text => text.to_int()).sorted()
}

test "the castle's pattern shows each of its 18 numbers on one tab and one place" {
  tab = open_tab("/")
  pull(tab)
  tab.click("Printable pattern")
  expect numbers(tab, ".sheet .tab text") == List.filled_by(18, i => i + 1)
  expect numbers(tab, ".sheet .place text") == List.filled_by(18, i => i + 1)
  expect tab.texts(css(`[aria-label="Sheet 1"] .size`)) == ["110 by 160 mm"]
}

// The path of each part's cuts and then of its folds, sheet by sheet.
fn lines(tab: BrowserTab) -> List<Text> {
  var paths = List<Text>()
  for sheet in 1..=tab.count(css(".sheet")) {
    for nth in 1..=tab.count(css(on_sheet(sheet, ":is(.cut, .fold)"))) {
      line = css(on_sheet(sheet, ":nth-child({nth} of .cut, .fold)"))
      paths.push(tab.attribute(line, "d") else panic("the path has no outline"))
    }
  }

  paths
}

test "a pattern that isn't in color has no paper drawn, and is otherwise the same" {
  tab = open_tab("/")
  pull(tab)
  tab.click("Printable pattern")
  (paper, in_color) = (css(".sheet > path[fill]"), lines(tab))

  // There are cuts and folds for each of the 20 parts, and a bar on each sheet.
  expect tab.count(paper) > 0 and in_color.size == 2 * 20 + 3

  tab.click("In color")
  expect tab.count(paper) == 0 and tab.count(css(".sheet")) == 3 and lines(tab) == in_color
  expect tab.count(css(".sheet .tab")) == 18 and tab.count(css(".sheet .place")) == 18
}

test "the instructions say where each tab goes, and the sheets print at full size" {
  tab = open_tab("/")
  tab.click("Terraces")
  tab.click("Show me")
  pull(tab)
  tab.click("Get the pattern")
  expect tab.texts(css(".instructions li")) == [
    "Rampart A: tab 1 onto the base, and tab 2 onto the cover.",
    "Rampart B: tab 3 onto the base, and tab 4 onto A.",
    "House C: tab 5 onto A, and tab 6 onto the cover.",
  ]
  expect numbers(tab, `[aria-label="Sheet 1"] .place text`) == [1, 2, 3, 6]
  expect tab.texts(css(".tab .letter")) == ["A", "A", "B", "B", "C", "C"]

  // Only the spine is dotted, as the instructions say.
  expect tab.count(css(`[aria-label="Sheet 1"] .valley`)) == 2 and tab.count(css(".valley")) == 2

  // A's first tab is 100 mm long, and CSS has 96 pixels to an inch.
  tab.set_printing(true)
  expect tab.bounding_boxes(css(".tab path"))[0].width.is_near(100.0 * 96.0 / 25.4, 0.5)
}

test "there's no pattern until a pull succeeds, or after a change" {
  tab = open_tab("/")
  tab.click("The snag")
  pull(tab)
  expect tab.is_disabled("Printable pattern")
  tab.click("Show me")
  expect tab.is_disabled("Printable pattern")
  pull(tab)
  tab.click("Printable pattern")
  expect tab.count(css(".sheet")) == 2

  open_tab("/").click("Start over")
  expect tab.count(css(".sheet")) == 0 and tab.is_disabled("Printable pattern")
  tab.click("Show me")
  pull(tab)
  expect tab.count(css(".sheet")) == 0 and not tab.is_disabled("Printable pattern")
}

test "a piece's cuts and folds are drawn where they belong" {
  tab = open_tab("/")
  tab.click("Blank 90°")
  tab.click("Add a Box pleat")
  tab.click("Block")
  pull(tab)
  tab.click("Printable pattern")

  // The piece is 44 wide. From y = 14 down it has a tab of 6, a top of 24, a front of 24 and a tab.
  folds = tab.attribute(css(`[aria-label="Sheet 2"] > :nth-child(1 of .fold)`), "d")
  expect folds == "M0.00 68.00L44.00 68.00M44.00 44.00L0.00 44.00"
  cuts = tab.attribute(css(`[aria-label="Sheet 2"] > :nth-child(2 of .cut)`), "d")
  expect cuts
    == "M44.00 68.00L44.00 44.00M0.00 44.00L0.00 68.00"
      + "M0.00 68.00L4.00 74.00M4.00 74.00L40.00 74.00M40.00 74.00L44.00 68.00"
}

// The lengths of a dash and of a gap, in the first line of folds on a sheet.
fn dashes_on(tab: BrowserTab, sheet: Int) -> List<F64> {
  folds = css(`[aria-label="Sheet ` + "{sheet}" + `"] > :nth-child(1 of .fold)`)
  lengths = tab.attribute(folds, "stroke-dasharray") else ""
  lengths.split(' ').list().filter_map(length => length.to_float())
}

test "the hinges beside a narrow house's gable are dashed, and the spine is dotted" {
  tab = open_design(:blank_upright, [
    Support { ..box(0, :spine, 80, 20, 20, width: 12), cut: :house },
  ])
  pull(tab)
  tab.click("Printable pattern")
  expect dashes_on(tab, 1) == [0.01, 1.4]

  // Each hinge is 1.68 mm long, and has to show a whole gap.
  dashes = dashes_on(tab, 2)
  expect dashes.size == 2 and dashes.all(length => length >= 0.5) and dashes.sum() < 1.68
}

test "no fold is printed solid, in any cut at any width" {
  (cut, is_flipped) = (each(Cut.all), each(false, true))
  for width in 12..=150 {
    plain = if cut.kind == :pleat { box(0, :spine, 80, 20, 20) } else { peak(0, :spine, 80, 15) }
    model = glued([Support { ..plain, cut, is_flipped }.turned(:width, width)])
    drafted = Pattern.of(Trial(model, Goal { opening: :upright })) else panic("it should rise")
    folds = drafted.parts[2].folds + drafted.parts[3].folds
    for fold in folds {
      expect (fold.to - fold.from).length() > dashed.mark + dashed.gap

      // Both halves draw the ridge. If they went opposite ways, each could fill the other's gaps.
      expect not folds.any(
        other => (other.from - fold.to).length() + (other.to - fold.from).length() < 0.01
      )
    }
  }
}

test "every sheet has a bar that prints 50 mm long" {
  tab = open_tab("/")
  tab.click("Doorstep")
  tab.click("Show me")
  pull(tab)
  tab.click("Printable pattern")
  tab.set_printing(true)
  expect tab.texts(css(".sheet .scale")) == ["50 mm", "50 mm"]

  // A sheet is less than 194 by 263 mm, which is A4's width and Letter's height inside the margins.
  for sheet in tab.bounding_boxes(css(".sheet")) {
    expect (millimeters(sheet.width), millimeters(sheet.height)) == (192.0, 252.0)
  }

  bars = tab.bounding_boxes(css(".sheet > .heading + .cut"))
  expect bars.map(bar => millimeters(bar.width)) == [50.0, 50.0]
}

// CSS has 96 pixels to an inch.
fn millimeters(pixels: F64) -> F64 { (pixels * 25.4 / 96.0).round_to(1) }

test "a place on the back of a piece is drawn as one, and the instructions say so" {
  tab = open_tab("/")
  tab.click("Blank 180°")
  tab.click("Add a V-fold")
  pull(tab)
  tab.click("Printable pattern")
  expect tab.count(css(".back")) == 0 and not tab.has_text(css(".instructions"), "on the back")

  tab.click("Close")
  tab.click("Add a V-fold")
  tab.click("A's inside fold")
  pull(tab)
  tab.click("Printable pattern")
  expect numbers(tab, ".place.back text") == [3, 4]
  expect numbers(tab, ".place:not(.back) text") == [1, 2] and tab.count(css(".tab.back")) == 0
  expect tab.has_text(css(".instructions"), "on the back")
  expect tab.texts(css(".instructions li")) == [
    "Wall A: tab 1 onto the base, and tab 2 onto the cover.",
    "Wall B: tab 3 onto the back of A, and tab 4 onto the back of A.",
  ]
}

// What's drawn along 3 mm of a path on the second sheet, at every tenth of a millimeter, with "#"
// for ink. The pointer is only over an unfilled path where it has ink, whichever styles drew it.
fn ink_along(tab: BrowserTab, edge: Str) -> Text {
  outline = tab.attribute(css(edge), "d") else panic("the path has no outline")
  corners = outline.split('L').list()[1..3].map(corner => {
    [x, y] = corner.words().list().filter_map(word => word.to_float()) else { panic("no point") }
    vec2(x, y)
  })

  way = (corners[1] - corners[0]).normalize_or_zero()
  var ink = ""
  for tenth in 20..50 {
    at = corners[0] + way * (F64(tenth) / 10.0)
    tab.point_at(css(`[aria-label="Sheet 2"]`), at.x, at.y)
    ink.add(if tab.count(css("{edge}:hover")) == 1 { "#" } else { " " })
  }

  ink
}

test "a place on the back has a dotted edge, on the screen and in print, so nobody cuts it out" {
  tab = open_tab("/")
  tab.click("Blank 180°")
  for _ in 0..2 { tab.click("Add a V-fold") }
  tab.click("A's inside fold")
  pull(tab)
  tab.click("Printable pattern")
  expect tab.texts(css(".back")) == ["3", "4"]

  tab.set_printing(each(false, true))
  for nth in [1, 2] {
    ink = ink_along(tab, ":nth-child({nth} of .back) > path")

    // There are at least three dots, none is over 0.5 mm long, and the gaps don't close up.
    dots = ink.words().list()
    expect dots.size >= 3 and dots.all(dot => dot.size <= 5) and not ink.contains("# #")
  }
}

// The number on the nth mark of a sheet, where that's written, and the mark's outline.
fn mark(tab: BrowserTab, sheet: Int, nth: Int) -> Text {
  group = `[aria-label="Sheet ` + "{sheet}" + `"] > g:nth-of-type(` + "{nth})"
  number = css("{group} > text:first-of-type")
  [x, y] = ["x", "y"].map(name => tab.attribute(number, name) else "") else { panic("no two") }
  "{tab.texts(number).join("")} at {x} {y}: {tab.attribute(css("{group} > path"), "d") else ""}"
}

test "each tab and each place is drawn where it belongs, with its own number in it" {
  tab = open_tab("/")
  tab.click("Blank 90°")
  tab.click("Add a Box pleat")
  tab.click("Block")
  tab.type("Base side", "30")
  pull(tab)
  tab.click("Printable pattern")

  // The spine is at y = 128, and the piece runs from x = 73 to 117. The base is below the spine.
  expect mark(tab, 1, 1) == "1 at 95 155: M73.00 158.00L77.00 152.00L113.00 152.00L117.00 158.00Z"
  expect mark(tab, 1, 2) == "2 at 95 107: M73.00 104.00L77.00 110.00L113.00 110.00L117.00 104.00Z"

  // From y = 14 down, the piece has a tab of 6, a top of 30, a front of 24 and a tab.
  expect mark(tab, 2, 1) == "1 at 22 77: M0.00 74.00L4.00 80.00L40.00 80.00L44.00 74.00Z"
  expect mark(tab, 2, 2) == "2 at 22 17: M0.00 20.00L4.00 14.00L40.00 14.00L44.00 20.00Z"
}

test "where two places are back to back, both numbers can be read" {
  // Tab 3 goes on the back of A's front, and tab 6 on the same spot of its printed face.
  tab = open_design(:blank_upright, [
    box(0, :spine, 80, 40, 40), box(1, :on(0, :inside), 15, 24, 22),
    box(2, :on(0, :base_foot), 15, 20, 22),
  ])
  pull(tab)
  tab.click("Printable pattern")

  // The one on the back is drawn last, or the white one would hide it.
  places = `[aria-label="Sheet 2"] .place`
  expect tab.texts(css(places)) == ["6", "3", "4"]
  outlines = tab.bounding_boxes(css("{places} path"))
  digits = tab.bounding_boxes(css("{places} text"))
  expect outlines[0].overlaps(outlines[1]) and not digits[0].overlaps(digits[1])
  for i, outline in outlines {
    (x, y) = (digits[i].x + digits[i].width / 2.0, digits[i].y + digits[i].height / 2.0)
    expect outline.x < x < outline.x + outline.width and outline.y < y < outline.y + outline.height
  }
}

test "a number on the back doesn't hide the one on the front" {
  // The place for tab 3 is 8 mm along from the one for tab 6, which is on the other face.
  tab = open_design(:blank_upright, [
    box(0, :spine, 80, 40, 40, width: 50),
    box(1, :on(0, :inside), 33, 24, 22),
    box(2, :on(0, :base_foot), 25, 20, 22),
  ])
  pull(tab)
  tab.click("Printable pattern")
  numbers_on_a = css(`[aria-label="Sheet 2"] .place text`)
  expect tab.texts(numbers_on_a) == ["6", "3", "4"]
  digits = tab.bounding_boxes(numbers_on_a)
  expect not digits[0].overlaps(digits[1])
}

test "every sheet of a long pattern is shown" {
  // With their tabs these are 122, 108, 94, 80, 66 and 52 long, so they go two to a sheet.
  tab = open_design(:blank_upright, [
    box(0, :spine, 80, 55, 55, width: 150), box(1, :spine, 80, 48, 48, width: 150),
    box(2, :spine, 80, 41, 41, width: 150), box(3, :spine, 80, 34, 34, width: 150),
    box(4, :spine, 80, 27, 27, width: 150), box(5, :spine, 80, 20, 20, width: 150),
  ])
  pull(tab)
  tab.click("Printable pattern")
  expect tab.texts(css(".heading")) == List.filled_by(4, i => "Blank 90° · sheet {i + 1} of 4")
  expect numbers(tab, ".sheet .tab text") == List.filled_by(12, i => i + 1)
  expect numbers(tab, ".sheet .place text") == List.filled_by(12, i => i + 1)
}

fn on_sheet(sheet: Int, target: Str) -> Text { `[aria-label="Sheet ` + "{sheet}" + `"] ` + target }

// The printed width and height of the box round all the paper on a sheet.
fn paper_on(tab: BrowserTab, sheet: Int) -> (F64, F64) {
  tab.set_printing(true)
  boxes = tab.bounding_boxes(css(on_sheet(sheet, "> path[fill]")))
  tab.set_printing(false)
  var low = vec2(boxes[0].x, boxes[0].y), high = low
  for it in boxes {
    (low, high) = (low.min(vec2(it.x, it.y)), high.max(vec2(it.x + it.width, it.y + it.height)))
  }

  (millimeters(high.x - low.x), millimeters(high.y - low.y))
}

test "my copy of the castle has its own name and size, and prints in one piece at A6" {
  set_time_limit(120s)
  tab = open_tab("/")
  tab.click("Copy to my cards")
  enter(tab, "Name", "  Mia's 6th  ")
  tab.click("A6")
  expect verdict(tab) == "It rises!"
  tab.click("Printable pattern")
  expect tab.texts(css(".printout h2")) == ["Pattern: Mia's 6th"]
  expect tab.texts(css(".heading")).all(heading => heading.starts_with("Mia's 6th · sheet"))
  expect tab.texts(css(".size")) == List.filled(tab.count(css(".sheet")), "105 by 148 mm")
  expect paper_on(tab, 1) == (148.0, 210.0) and tab.count(css(".spine-edge")) == 0
  expect tab.has_text(css(".instructions"), "Fold the card shut along its dotted spine. Fold each")
  expect numbers(tab, ".sheet .tab text") == List.filled_by(18, i => i + 1)

  tab.reload()
  expect tab.value("Name") == "Mia's 6th"
  expect listed(tab) == ["Mia's 6th 105 by 148 mm · 9 pieces"]
  tab.click("J · Tower spine")
  tab.click("Remove")
  tab.click("Castle")
  expect piece_count(tab) == 9 and tab.attribute(css("figure .page"), "width") == "110"
  expect tab.attribute(css("figure .page"), "height") == "160"
}

test "an A5 card has a sheet for each page, with its spine edge labeled" {
  tab = open_tab("/")
  new_card(tab)
  tab.click("A5")
  tab.click("Add a Box pleat")
  expect ["Base side", "Cover side", "Slack", "Width"].map(dial => tab.value(dial))
    == ["24", "24", "18", "44"]
  expect tab.attribute("Position", "max") == "210"
  tab.type("Position", "210")
  expect tab.value("Position") == "188" and verdict(tab) == "It rises!"

  tab.click("Printable pattern")
  for sheet in [1, 2] {
    expect paper_on(tab, sheet) == (148.0, 210.0)
    expect numbers(tab, on_sheet(sheet, ".place text")) == [sheet]

    // The place is 18 to 24 mm from the spine, and the label is 4 mm to the other side of it.
    tab.set_printing(true)
    [label, place] = [".spine-edge", ".place path"].map(part => {
      drawn = tab.bounding_box(css(on_sheet(sheet, part)))
      drawn.x + drawn.width / 2.0
    }) else {
      panic("there are two")
    }

    expect millimeters((label - place).abs()).is_near(25.0, 0.5)
    tab.set_printing(false)
  }

  expect tab.texts(css(".spine-edge")) == ["Spine edge of the base", "Spine edge of the cover"]
  expect tab.count(css(".sheet")) == 3 and tab.count(css(".tab")) == 2
  expect numbers(tab, on_sheet(3, ".tab text")) == [1, 2]
  expect tab.has_text(
    css(".instructions"),
    "Glue both pages inside a folded blank of 148 by 210 mm",
  )
  expect not tab.has_text(css(".instructions"), "dotted spine")

  tab.click("Close")
  enter(tab, "Card length", "209")
  expect card_refusal(tab)
    == "The card can't be 148 by 209 mm. A would run past the end of its crease."
}

test "the longest name stays on its sheet, and clear of the 50 mm bar" {
  tab = open_tab("/")
  new_card(tab)
  tab.click("Add a V-fold")
  pull(tab)
  for character in ["W", "@", "城", "🏰"] {
    enter(tab, "Name", character.repeat(40))
    tab.click("Printable pattern")
    tab.set_printing(true)
    heading = tab.bounding_box(css(on_sheet(1, ".heading")))
    others = tab.bounding_boxes(css([".heading + .cut", ".scale", ".size"].join(", ")))
    expect not others.any(other => other.overlaps(heading))
    expect millimeters(heading.width) <= 190.0
    tab.set_printing(false)
    tab.click("Close")
  }
}

test "a card is printed in one piece up to 116 by 190" {
  tab = open_tab("/")
  new_card(tab)
  tab.click("Add a V-fold")
  for (width, length, sheets) in [("116", "190", 2), ("117", "190", 3), ("116", "191", 3)] {
    enter(tab, "Card width", width)
    enter(tab, "Card length", length)
    pull(tab)
    tab.click("Printable pattern")
    expect tab.count(css(".sheet")) == sheets
    tab.click("Close")
  }
}
