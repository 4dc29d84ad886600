import random
import test_tabs { BrowserTab, css, open_blank_tab, open_tab }
import ../views/helpers { piece_count }

with test_tabs

const started_over = "This card's saved design couldn't be read, so it has started over."

// A new box pleat on Doorstep and a new V-fold on Blank 180°, as the first release saved them.
const pleat = `{"supports":[{"id":0,"seat":"spine","cut":"house","color":"sand","is_flipped":false,"sizes":{"position":80,"base_side":24,"cover_side":24,"rise":0,"width":44,"height":14}}]}`
const v_fold = `{"supports":[{"id":0,"seat":"spine","cut":"wall","color":"sand","is_flipped":false,"sizes":{"position":80,"base_side":62,"cover_side":62,"rise":0,"width":50,"height":50}}]}`

fn both(on_doorstep: Str, on_blank: Str) -> Text {
  `{"designs":{"doorstep":` + on_doorstep + `,"blank_flat":` + on_blank + "}}"
}

fn open_saved(text: Str) -> BrowserTab {
  tab = open_blank_tab()
  tab.store(:local, "one-pull.designs", text)
  tab.visit("/")
  tab
}

fn stored(tab: BrowserTab) -> Text { tab.stored(:local, "one-pull.designs") else "" }

// How many pieces a card has, and whether it says that it has started over.
fn look_at(tab: BrowserTab, title: Str) -> (Int, Bool) {
  tab.click(title)
  (piece_count(tab), tab.is_visible(started_over))
}

test "designs that the first release saved still open" {
  tab = open_saved(both(pleat, v_fold))
  expect look_at(tab, "Doorstep") == (1, false) and look_at(tab, "Blank 180°") == (1, false)
}

test "only the card whose design is damaged starts over, and it says so until it's changed" {
  // The first can't be read, and the second can't be glued.
  damaged = each(v_fold.replace("wall", "arch"), v_fold.replace(`"position":80`, `"position":160`))
  tab = open_saved(both(pleat, damaged))
  expect look_at(tab, "Blank 180°") == (0, true) and look_at(tab, "Castle") == (9, false)
  expect look_at(tab, "Doorstep") == (1, false)

  tab.click("A · House spine")
  tab.type("Width", "50")
  tab.reload()
  tab.click("A · House spine")
  expect tab.value("Width") == "50" and look_at(tab, "Blank 180°") == (0, true)
  expect stored(tab).contains(damaged)

  tab.click("Add a V-fold")
  expect look_at(tab, "Blank 180°") == (1, false)
  tab.reload()
  expect look_at(tab, "Blank 180°") == (1, false)
}

test "if no card can be told from another, each says that it has started over" {
  tab = open_saved(each("not a design", `{"designs":null}`, "\{}"))
  expect look_at(tab, "Castle") == (9, true) and look_at(tab, "Doorstep") == (0, true)

  tab.click("Add a Box pleat")
  tab.reload()
  expect look_at(tab, "Doorstep") == (1, false) and look_at(tab, "Blank 180°") == (0, true)
}

// Puts a scrap of JSON in place of a stretch of the text.
fn spoiled(text: Str, seed: u32) -> Text {
  scraps = ["", "x", "-1", "null", ",", ":", `"`, `\`, "\{", "}", "[", "]", "}}"]
  var rng = random.new(seed)
  from = rng.below(text.size)
  to = min(from + [0, 1, 5, text.size][rng.below(4)], text.size)
  text[..from] + scraps[rng.below(scraps.size)] + text[to..]
}

test "no damage to one card's design costs the card that's saved before it, or the one after" {
  set_time_limit(120s)
  (before, after) = (open_saved(""), open_saved(""))
  before.click("Doorstep")
  after.click("Blank 90°")
  for seed in 0..40 {
    damaged = spoiled(v_fold, u32(seed))
    before.store(:local, "one-pull.designs", both(pleat, damaged + `,"blank_upright":` + pleat))
    before.click("A · House spine")
    before.click("gold paper")
    expect piece_count(before) == 1 and piece_count(after) == 1
    expect not before.is_visible(started_over) and not after.is_visible(started_over)

    // Text that isn't JSON can only be kept inside a string.
    expect stored(before).contains(damaged) or stored(before).contains(escaped(damaged))
  }
}

fn escaped(text: Str) -> Text { text.replace(`\`, `\\`).replace(`"`, `\"`) }

test "designs outlast a reload, and another tab's change clears the undo history" {
  tab = open_tab("/")
  tab.click("Terraces")
  tab.click("Show me")
  tab.reload()
  expect tab.texts(css("h2")) == ["Terraces"] and piece_count(tab) == 3

  tab.click("Start over")
  expect not tab.is_disabled("Undo")
  open_tab("/").click("Add a V-fold")
  expect piece_count(tab) == 1 and tab.is_disabled("Undo")
}

test "a saved design that can't be glued is set aside" {
  tab = open_tab("/")
  tab.click("Doorstep")
  tab.click("Show me")
  tab.store(:local, "one-pull.designs", stored(tab).replace(`"position":100`, `"position":0`))
  expect piece_count(tab) == 0
  tab.click("Add a Box pleat")
  expect piece_count(tab) == 1
}

test "work goes on when the browser's storage is full" {
  tab = open_tab("/")
  tab.click("Doorstep")
  tab.set_storage_full(true)
  tab.click("Add a Box pleat")
  tab.type("Width", "60")
  expect piece_count(tab) == 1 and tab.value("Width") == "60"
}

test "undo takes back one change at a time, and only on this card" {
  tab = open_tab("/")
  tab.click("Blank 180°")
  tab.click("Add a V-fold")
  tab.type("Height", "40")
  tab.type("Width", "30")
  tab.click("Undo")
  expect (tab.value("Height"), tab.value("Width")) == ("40", "50")
  tab.click("Undo")
  expect tab.value("Height") == "50"
  tab.click("Redo")
  expect tab.value("Height") == "40"

  tab.click("Lone pine")
  expect tab.is_disabled("Undo") and tab.is_disabled("Redo") and tab.count(css("h3")) == 0
}

test "a design that Show me replaced can be brought back after other cards are used" {
  tab = open_tab("/")
  tab.click("Doorstep")
  tab.click("Add a Box pleat")
  tab.type("Width", "61")
  tab.click("Show me")
  tab.click("Replace it")

  if each(false, true) {
    tab.click("Lone pine")
    tab.click("Doorstep")
  } else {
    other = open_tab("/")
    other.click("Lone pine")
    other.click("Add a V-fold")
  }

  expect tab.is_enabled("Undo")
  tab.click("Undo")
  tab.click("A · House spine")
  expect tab.value("Width") == "61"
}

type Move = recolor | start_over | undo | redo | switch_card

// What one browser tab can go back and forward to, on one card.
data Stacks { past: List<Text> = [], future: List<Text> = [] }

// The color of the card's only piece, or "" if it has none.
fn color_on(tab: BrowserTab) -> Text {
  if piece_count(tab) == 0 { return "" }
  tab.click(css("[role=treeitem]"))
  tab.name_of(css(`.swatch[aria-pressed="true"]`))
}

test "each tab can undo its work on a card, until the other changes that card" {
  set_time_limit(120s)
  cards = ["Blank 90°", "Blank 180°"]
  tabs = [open_tab("/"), open_tab("/")]
  for tab in tabs { tab.click(cards[0]) }
  var colors: List<Text> = ["", ""], showing = [0, 0]
  var stacks = List.filled(2, List.filled(2, Stacks {}))

  var rng = random.new(u32(each(0..3)))
  for _ in 0..40 {
    (who, move) = (rng.below(2), Move.all[rng.below(Move.all.size)])
    (tab, which) = (tabs[who], showing[who])
    was = copy colors[which]
    edit mine = stacks[who][which]
    match move {
      :recolor | :start_over => {
        colors[which] = change_color(tab, was, starts_over: move == :start_over)
        mine = Stacks { past: mine.past + [was] }
      }
      :undo => if mine.past.pop() is some(earlier) {
        tab.click("Undo")
        mine.future.push(was)
        colors[which] = earlier
      }
      :redo => if mine.future.pop() is some(later) {
        tab.click("Redo")
        mine.past.push(was)
        colors[which] = later
      }
      :switch_card => {
        showing[who] = 1 - which
        tab.click(cards[1 - which])
      }
    }

    if colors[which] != was { stacks[1 - who][which] = Stacks {} }
    for i, shown in tabs {
      expect color_on(shown) == colors[showing[i]]
      expect shown.is_disabled("Undo") == stacks[i][showing[i]].past.is_empty()
      expect shown.is_disabled("Redo") == stacks[i][showing[i]].future.is_empty()
    }
  }
}

// Makes one change to a card whose piece has this color, and returns the color after it.
fn change_color(tab: BrowserTab, color: Str, starts_over: Bool = false) -> Text {
  if color.is_empty() {
    tab.click("Add a Box pleat")
    return "sand paper"
  }

  if starts_over {
    tab.click("Start over")
    tab.click("Replace it")
    return ""
  }

  next = if color == "sky paper" { "gold paper" } else { "sky paper" }
  tab.click(next)
  next
}
