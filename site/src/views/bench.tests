import random
import test_tabs { BrowserTab, css, open_tab }
import ../paper/samples { box }
import ../paper/support { Support }
import ./helpers { open_design, piece_count, refusal, saved_pieces, selected, verdict }

with test_tabs

test "a second piece goes on the crease that's chosen, and holds the first one's size" {
  tab = open_tab("/")
  tab.click("Blank 90°")
  tab.click("Add a Box pleat")
  tab.click("Add a Box pleat")
  expect tab.texts(css(".creases button"))
    == ["The spine", "A's base-side foot", "A's cover-side foot", "A's inside fold"]
  tab.click("A's base-side foot")
  expect tab.texts(css("h3")) == ["Box pleat B"]
  tab.type("Cover side", "15")

  tab.click("A · Rampart spine")
  tab.type("Cover side", "8")
  expect tab.value("Cover side") == "15"
  expect refusal(tab) == "One of B's glue tabs would hang off the paper."
  tab.type("Cover side", "30")
  expect refusal(tab) == ""

  tab.click("Remove")
  expect tab.is_visible("Peeled off A and 1 piece on it.")
  expect piece_count(tab) == 0
  tab.click("Undo")
  expect piece_count(tab) == 2
}

test "a card takes 16 pieces, and no more" {
  set_time_limit(120s)
  tab = open_tab("/")
  for crease in List.filled(6, "The spine") + ["J's base-side foot"] {
    tab.click("Add a Box pleat")
    tab.click(crease)
  }

  expect piece_count(tab) == 16 and tab.is_disabled("Add a V-fold")
  tab.press("v")
  expect tab.count(css(".crease")) == 0
}

test "a crease with no room is refused, and another can be chosen" {
  tab = open_tab("/")
  tab.click("Blank 90°")
  tab.click("Add a Box pleat")
  tab.type("Base side", "8")
  tab.click("Add a Box pleat")
  tab.click("A's cover-side foot")
  expect refusal(tab) == "There's no room to glue one there. Try another crease."
  tab.click("A's base-side foot")
  expect refusal(tab) == "" and tab.texts(css("h3")) == ["Box pleat B"]
}

test "a pleat is added over a low step that runs along the whole spine" {
  step = Support { ..box(0, :spine, 80, 20, 10, width: 150), cut: :rampart }
  tab = open_design(:blank_upright, [step])
  for button in ["Add a Box pleat", "The spine"] { tab.click(button) }
  expect tab.texts(css("h3")) == ["Box pleat B"] and verdict(tab) == "It rises!"
  tab.click("A · Rampart spine")
  sizes: List<Text> = ["80 mm", "20 mm", "10 mm", "0 mm", "150 mm", "5 mm"]
  expect tab.texts(css(".amount")) == sizes
  tab.click("Undo")
  expect piece_count(tab) == 1 and tab.texts(css(".amount")) == sizes
}

test "Castle refuses a piece on just the ten creases that have no room for it" {
  set_time_limit(120s)
  tab = open_tab("/")
  var refused = List<Text>()
  for kind in ["Box pleat", "V-fold"] {
    tab.click("Add a {kind}")
    creases = tab.texts(css(".creases button"))
    expect creases.size == 28
    for crease in creases {
      if tab.count(css(".creases")) == 0 { tab.click("Add a {kind}") }
      tab.click(crease)
      if piece_count(tab) == 10 { tab.click("Undo") } else { refused.push("{kind}: {crease}") }
      expect piece_count(tab) == 9 and tab.is_disabled("Undo")
    }
  }

  expect refused == [
    "Box pleat: B's cover-side foot", "Box pleat: C's base-side foot",
    "Box pleat: D's cover-side foot", "Box pleat: E's base-side foot",
    "Box pleat: G's cover-side foot", "Box pleat: H's base-side foot",
    "V-fold: D's inside fold", "V-fold: E's inside fold",
    "V-fold: G's inside fold", "V-fold: H's inside fold",
  ]
}

test "a branch of the list can be closed" {
  tab = open_tab("/")
  tab.click("A · Wall spine")
  expect tab.count(css("[role=treeitem]")) == 9
  tab.press("left")
  expect tab.count(css("[role=treeitem]")) == 5
}

// Blank 180° has a V-fold, and a crease is being chosen for another.
fn choosing_a_crease() -> BrowserTab {
  tab = open_tab("/")
  tab.click("Blank 180°")
  for _ in 0..2 { tab.click("Add a V-fold") }
  tab
}

// The crease that's picked out on the card. This fails if there are several.
fn picked_out(tab: BrowserTab) -> Text? {
  pointed = css(".crease.pointed")
  if tab.count(pointed) == 0 { none } else { tab.attribute(pointed, "data-seat") }
}

test "a crease is picked out only until the focus leaves its button" {
  tab = choosing_a_crease()
  tab.focus("A's inside fold")
  expect picked_out(tab) == "A's inside fold"
  tab.focus("Undo")
  expect picked_out(tab) is none and tab.count(css(".crease .glow")) == 4
}

test "no crease is ever picked out unless its button has the focus or the pointer" {
  set_time_limit(120s)
  tab = choosing_a_crease()
  buttons = ["The spine", "A's base-side foot", "A's inside fold", "Undo"]
  var rng = random.new(1), hovered = ""
  for _ in 0..60 {
    button = buttons[rng.below(buttons.size)]
    match rng.below(5) {
      0 | 1 => if not tab.is_focused(button) {
        tab.focus(button)
        expect button == "Undo" or picked_out(tab) == button
      }
      2 | 3 => if hovered != button {
        tab.hover(button)
        hovered = button
        expect button == "Undo" or picked_out(tab) == button
      }

      // This takes A's buttons away, and brings them back.
      else => for key in ["ctrl+z", "ctrl+shift+z"] { tab.press(key) }
    }

    if picked_out(tab) is some(crease) { expect crease == hovered or tab.is_focused(crease) }
  }
}

test "a piece that's added to Castle always has the same settings, even if it then jams" {
  (kind, crease, piece, is_flipped, outcome) = each(
    (
      "Box pleat",
      "B's base-side foot",
      "K · Rampart base-side foot, slate paper: 17 19 22 0 12 3",
      false,
      "It rises!",
    ),
    (
      "V-fold",
      "G's base-side foot",
      "K · Wall base-side foot, slate paper: 11 23 47 0 12 15",
      true,
      "It rises!",
    ),
    (
      "Box pleat",
      "F's inside fold",
      "K · Rampart inside fold, slate paper: 33 24 24 0 44 5",
      true,
      "Jammed at 0.25°. K hits J.",
    ),
  )
  tab = open_tab("/")
  for button in ["Add a {kind}", crease] { tab.click(button) }
  expect selected(tab) == piece and saved_pieces(tab)[9].is_flipped == is_flipped
  expect verdict(tab) == outcome
}

test "the other button changes the kind that's being placed, and the same one gives up" {
  tab = open_tab("/")
  for button in ["Add a V-fold", "Add a Box pleat"] { tab.click(button) }
  expect tab.count(css(".crease .glow")) == 28
  expect tab.texts(css(`.adder[aria-pressed="true"]`)) == ["+ Box pleat"]
  tab.click("Add a Box pleat")
  expect tab.count(css(".crease")) == 0 and piece_count(tab) == 9 and tab.is_disabled("Undo")
}
