import random
import test_tabs { BrowserTab, css, open_tab }
import ../paper/samples { box }
import ../paper/support { Support }
import ./helpers { failures, open_design, piece_count, verdict }

with test_tabs

test "the doorstep is solved by following the directions" {
  tab = open_tab("/")
  tab.click("Doorstep")
  expect tab.texts(css(".check small")) == ["Pull to find out", "No piece yet", "No tip yet"]
  tab.click("Add a Box pleat")

  // The new house is 24 deep and 24 high with a gable of 14, at 80. The ring is at (40, 100, 50).
  expect tab.is_visible("From tip A: 12 mm up, 20 mm right, 16 mm forward")
  tab.type("Position", "100")
  tab.type("Base side", "46")
  tab.type("Cover side", "36")
  expect tab.is_visible("From tip A: 6 mm back")
  expect verdict(tab) == "It opens, but 1 ring has no tip."

  tab.type("Base side", "45")
  expect tab.count(css(".banner")) == 0
  expect verdict(tab) == "It rises!"
}

test "a piece that sticks out is colored, and fails" {
  tab = open_tab("/")
  tab.click("Blank 90°")
  tab.click("Add a Box pleat")
  tab.type("Base side", "80")
  expect tab.count(css(".folded.outside")) == 0

  // 80 + 26 + a trim of 5 is 1 mm more than the page.
  tab.type("Cover side", "26")
  expect tab.count(css(".folded.outside")) == 1
  expect failures(tab) == ["Hides when closed A sticks out by 1 mm"]
  expect verdict(tab) == "It opens, but A sticks out when it's closed."
}

test "a second piece goes on the crease that's chosen, and holds the first one's size" {
  tab = open_tab("/")
  tab.click("Blank 90°")
  tab.click("Add a Box pleat")
  tab.click("Add a Box pleat")
  expect tab.texts(css(".creases button"))
    == ["The spine", "A's base-side foot", "A's cover-side foot", "A's inside fold"]
  tab.click("A's base-side foot")
  expect tab.texts(css("h3")) == ["Box pleat B"]
  tab.type("Cover side", "15")

  tab.click("A · Rampart spine")
  tab.type("Cover side", "8")
  expect tab.value("Cover side") == "15"
  expect tab.texts(css(".notice")) == ["One of B's glue tabs would hang off the paper."]
  tab.type("Cover side", "30")
  expect tab.texts(css(".notice")) == [""]

  tab.click("Remove")
  expect tab.is_visible("Peeled off A and 1 piece on it.")
  expect piece_count(tab) == 0
  tab.click("Undo")
  expect piece_count(tab) == 2
}

test "undo takes back one change at a time, and only on this card" {
  tab = open_tab("/")
  tab.click("Blank 180°")
  tab.click("Add a V-fold")
  tab.type("Height", "40")
  tab.type("Width", "30")
  tab.click("Undo")
  expect (tab.value("Height"), tab.value("Width")) == ("40", "50")
  tab.click("Undo")
  expect tab.value("Height") == "50"
  tab.click("Redo")
  expect tab.value("Height") == "40"

  tab.click("Lone pine")
  expect tab.is_disabled("Undo") and tab.is_disabled("Redo") and tab.count(css("h3")) == 0
}

test "designs outlast a reload, and another tab's change clears the undo history" {
  tab = open_tab("/")
  tab.click("Terraces")
  tab.click("Show me")
  tab.reload()
  expect tab.texts(css("h2")) == ["Terraces"] and piece_count(tab) == 3

  tab.click("Start over")
  expect not tab.is_disabled("Undo")
  open_tab("/").click("Add a V-fold")
  expect piece_count(tab) == 1 and tab.is_disabled("Undo")
}

test "a saved design that can't be glued is set aside" {
  tab = open_tab("/")
  tab.click("Doorstep")
  tab.click("Show me")
  saved = tab.stored(:local, "one-pull.designs") else panic("nothing was saved")
  tab.store(:local, "one-pull.designs", saved.replace(`"position":100`, `"position":0`))
  expect piece_count(tab) == 0
  tab.click("Add a Box pleat")
  expect piece_count(tab) == 1
}

test "work goes on when the browser's storage is full" {
  tab = open_tab("/")
  tab.click("Doorstep")
  tab.set_storage_full(true)
  tab.click("Add a Box pleat")
  tab.type("Width", "60")
  expect piece_count(tab) == 1 and tab.value("Width") == "60"
}

test "a card takes 16 pieces, and no more" {
  set_time_limit(120s)
  tab = open_tab("/")
  for crease in List.filled(6, "The spine") + ["J's base-side foot"] {
    tab.click("Add a Box pleat")
    tab.click(crease)
  }

  expect piece_count(tab) == 16 and tab.is_disabled("Add a V-fold")
  tab.press("v")
  expect tab.count(css(".crease")) == 0
}

test "a crease with no room is refused, and another can be chosen" {
  tab = open_tab("/")
  tab.click("Blank 90°")
  tab.click("Add a Box pleat")
  tab.type("Base side", "8")
  tab.click("Add a Box pleat")
  tab.click("A's cover-side foot")
  expect tab.texts(css(".notice")) == ["There's no room to glue one there. Try another crease."]
  tab.click("A's base-side foot")
  expect tab.texts(css(".notice")) == [""] and tab.texts(css("h3")) == ["Box pleat B"]
}

test "a pleat is added over a low step that runs along the whole spine" {
  step = Support { ..box(0, :spine, 80, 20, 10, width: 150), cut: :rampart }
  tab = open_design(:blank_upright, [step])
  for button in ["Add a Box pleat", "The spine"] { tab.click(button) }
  expect tab.texts(css("h3")) == ["Box pleat B"] and verdict(tab) == "It rises!"
  tab.click("A · Rampart spine")
  sizes: List<Text> = ["80 mm", "20 mm", "10 mm", "0 mm", "150 mm", "5 mm"]
  expect tab.texts(css(".amount")) == sizes
  tab.click("Undo")
  expect piece_count(tab) == 1 and tab.texts(css(".amount")) == sizes
}

test "Castle refuses a piece on just the ten creases that have no room for it" {
  set_time_limit(120s)
  tab = open_tab("/")
  var refused = List<Text>()
  for kind in ["Box pleat", "V-fold"] {
    tab.click("Add a {kind}")
    creases = tab.texts(css(".creases button"))
    expect creases.size == 28
    for crease in creases {
      if tab.count(css(".creases")) == 0 { tab.click("Add a {kind}") }
      tab.click(crease)
      if piece_count(tab) == 10 { tab.click("Undo") } else { refused.push("{kind}: {crease}") }
      expect piece_count(tab) == 9 and tab.is_disabled("Undo")
    }
  }

  expect refused == [
    "Box pleat: B's cover-side foot", "Box pleat: C's base-side foot",
    "Box pleat: D's cover-side foot", "Box pleat: E's base-side foot",
    "Box pleat: G's cover-side foot", "Box pleat: H's base-side foot",
    "V-fold: D's inside fold", "V-fold: E's inside fold",
    "V-fold: G's inside fold", "V-fold: H's inside fold",
  ]
}

test "a flip that would take a tab off the card is refused" {
  tab = open_tab("/")
  tab.click("Blank 180°")
  tab.click("Add a V-fold")
  tab.type("Position", "10")
  tab.click("Flip")
  expect tab.texts(css(".notice")) == ["One of A's glue tabs would hang off the paper."]
  tab.click("Undo")
  expect tab.value("Position") == "80"
}

test "a branch of the list can be closed" {
  tab = open_tab("/")
  tab.click("A · Wall spine")
  expect tab.count(css("[role=treeitem]")) == 9
  tab.press("left")
  expect tab.count(css("[role=treeitem]")) == 5
}

test "directions on a flat card are as they look from its front" {
  tab = open_tab("/")
  tab.click("Gatehouse")
  tab.click("Add a V-fold")
  tab.type("Position", "70")

  // The wall's tip is at (0, 70, 50), and the rings are at (∓57, 80, 50) and (0, 80, 56).
  expect tab.texts(css(".check small"))[1..] == [
    "From tip A: 57 mm left, 10 mm back",
    "From tip A: 6 mm up, 10 mm back",
    "From tip A: 57 mm right, 10 mm back",
  ]
}

test "a piece is drawn in its paper, or in orange where it sticks out of the closed card" {
  tab = open_tab("/")
  tab.click("Blank 90°")
  tab.click("Add a Box pleat")
  tab.click("Block")
  tab.click("sky paper")
  front = css(`[data-panel="2"] > :first-child`)
  expect (tab.attribute(front, "fill") else "").starts_with("hsl(200 ")

  tab.type("Base side", "80")
  tab.type("Cover side", "40")
  expect (tab.attribute(front, "fill") else "").starts_with("hsl(27 ")
  expect tab.attribute(css(".folded:nth-of-type(2)"), "d")
    == "M40.00 58.00L40.00 102.00L120.00 102.00L120.00 58.00Z"
}

test "a design that Show me replaced can be brought back after other cards are used" {
  tab = open_tab("/")
  tab.click("Doorstep")
  tab.click("Add a Box pleat")
  tab.type("Width", "61")
  tab.click("Show me")
  tab.click("Replace it")

  if each(false, true) {
    tab.click("Lone pine")
    tab.click("Doorstep")
  } else {
    other = open_tab("/")
    other.click("Lone pine")
    other.click("Add a V-fold")
  }

  expect tab.is_enabled("Undo")
  tab.click("Undo")
  tab.click("A · House spine")
  expect tab.value("Width") == "61"
}

type Move = recolor | start_over | undo | redo | switch_card

// What one browser tab can go back and forward to, on one card.
data Stacks { past: List<Text> = [], future: List<Text> = [] }

// The color of the card's only piece, or "" if it has none.
fn color_on(tab: BrowserTab) -> Text {
  if piece_count(tab) == 0 { return "" }
  tab.click(css("[role=treeitem]"))
  tab.name_of(css(`.swatch[aria-pressed="true"]`))
}

test "each tab can undo its work on a card, until the other changes that card" {
  set_time_limit(120s)
  cards = ["Blank 90°", "Blank 180°"]
  tabs = [open_tab("/"), open_tab("/")]
  for tab in tabs { tab.click(cards[0]) }
  var colors: List<Text> = ["", ""], showing = [0, 0]
  var stacks = List.filled(2, List.filled(2, Stacks {}))

  var rng = random.new(u32(each(0..3)))
  for _ in 0..40 {
    (who, move) = (rng.below(2), Move.all[rng.below(Move.all.size)])
    (tab, card) = (tabs[who], showing[who])
    was = copy colors[card]
    edit mine = stacks[who][card]
    match move {
      :recolor | :start_over => {
        colors[card] = change_color(tab, was, starts_over: move == :start_over)
        mine = Stacks { past: mine.past + [was] }
      }
      :undo => if mine.past.pop() is some(earlier) {
        tab.click("Undo")
        mine.future.push(was)
        colors[card] = earlier
      }
      :redo => if mine.future.pop() is some(later) {
        tab.click("Redo")
        mine.past.push(was)
        colors[card] = later
      }
      :switch_card => {
        showing[who] = 1 - card
        tab.click(cards[1 - card])
      }
    }

    if colors[card] != was { stacks[1 - who][card] = Stacks {} }
    for i, shown in tabs {
      expect color_on(shown) == colors[showing[i]]
      expect shown.is_disabled("Undo") == stacks[i][showing[i]].past.is_empty()
      expect shown.is_disabled("Redo") == stacks[i][showing[i]].future.is_empty()
    }
  }
}

// Makes one change to a card whose piece has this color, and returns the color after it.
fn change_color(tab: BrowserTab, color: Str, starts_over: Bool = false) -> Text {
  if color.is_empty() {
    tab.click("Add a Box pleat")
    return "sand paper"
  }

  if starts_over {
    tab.click("Start over")
    tab.click("Replace it")
    return ""
  }

  next = if color == "sky paper" { "gold paper" } else { "sky paper" }
  tab.click(next)
  next
}

// Blank 180° has a V-fold, and a crease is being chosen for another.
fn choosing_a_crease() -> BrowserTab {
  tab = open_tab("/")
  tab.click("Blank 180°")
  for _ in 0..2 { tab.click("Add a V-fold") }
  tab
}

// The crease that's picked out on the card. This fails if there are several.
fn picked_out(tab: BrowserTab) -> Text? {
  pointed = css(".crease.pointed")
  if tab.count(pointed) == 0 { none } else { tab.attribute(pointed, "data-seat") }
}

test "a crease is picked out only until the focus leaves its button" {
  tab = choosing_a_crease()
  tab.focus("A's inside fold")
  expect picked_out(tab) == "A's inside fold"
  tab.focus("Undo")
  expect picked_out(tab) is none and tab.count(css(".crease .glow")) == 4
}

test "no crease is ever picked out unless its button has the focus or the pointer" {
  set_time_limit(120s)
  tab = choosing_a_crease()
  buttons = ["The spine", "A's base-side foot", "A's inside fold", "Undo"]
  var rng = random.new(1), hovered = ""
  for _ in 0..60 {
    button = buttons[rng.below(buttons.size)]
    match rng.below(5) {
      0 | 1 => if not tab.is_focused(button) {
        tab.focus(button)
        expect button == "Undo" or picked_out(tab) == button
      }
      2 | 3 => if hovered != button {
        tab.hover(button)
        hovered = button
        expect button == "Undo" or picked_out(tab) == button
      }

      // This takes A's buttons away, and brings them back.
      else => for key in ["ctrl+z", "ctrl+shift+z"] { tab.press(key) }
    }

    if picked_out(tab) is some(crease) { expect crease == hovered or tab.is_focused(crease) }
  }
}
