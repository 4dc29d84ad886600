import random
import test_tabs { BrowserTab, open_blank_tab }
import ../views/helpers { piece_count }

with test_tabs

const started_over = "This card's saved design couldn't be read, so it has started over."

// A new box pleat on Doorstep and a new V-fold on Blank 180°, as the first release saved them.
const pleat = `{"supports":[{"id":0,"seat":"spine","cut":"house","color":"sand","is_flipped":false,"sizes":{"position":80,"base_side":24,"cover_side":24,"rise":0,"width":44,"height":14}}]}`
const v_fold = `{"supports":[{"id":0,"seat":"spine","cut":"wall","color":"sand","is_flipped":false,"sizes":{"position":80,"base_side":62,"cover_side":62,"rise":0,"width":50,"height":50}}]}`

fn both(on_doorstep: Str, on_blank: Str) -> Text {
  `{"designs":{"doorstep":` + on_doorstep + `,"blank_flat":` + on_blank + "}}"
}

fn open_saved(text: Str) -> BrowserTab {
  tab = open_blank_tab()
  tab.store(:local, "one-pull.designs", text)
  tab.visit("/")
  tab
}

fn stored(tab: BrowserTab) -> Text { tab.stored(:local, "one-pull.designs") else "" }

// How many pieces a card has, and whether it says that it has started over.
fn look_at(tab: BrowserTab, title: Str) -> (Int, Bool) {
  tab.click(title)
  (piece_count(tab), tab.is_visible(started_over))
}

test "designs that the first release saved still open" {
  tab = open_saved(both(pleat, v_fold))
  expect look_at(tab, "Doorstep") == (1, false) and look_at(tab, "Blank 180°") == (1, false)
}

test "only the card whose design is damaged starts over, and it says so until it's changed" {
  // The first can't be read, and the second can't be glued.
  damaged = each(v_fold.replace("wall", "arch"), v_fold.replace(`"position":80`, `"position":160`))
  tab = open_saved(both(pleat, damaged))
  expect look_at(tab, "Blank 180°") == (0, true) and look_at(tab, "Castle") == (9, false)
  expect look_at(tab, "Doorstep") == (1, false)

  tab.click("A · House spine")
  tab.type("Width", "50")
  tab.reload()
  tab.click("A · House spine")
  expect tab.value("Width") == "50" and look_at(tab, "Blank 180°") == (0, true)
  expect stored(tab).contains(damaged)

  tab.click("Add a V-fold")
  expect look_at(tab, "Blank 180°") == (1, false)
  tab.reload()
  expect look_at(tab, "Blank 180°") == (1, false)
}

test "if no card can be told from another, each says that it has started over" {
  tab = open_saved(each("not a design", `{"designs":null}`, "\{}"))
  expect look_at(tab, "Castle") == (9, true) and look_at(tab, "Doorstep") == (0, true)

  tab.click("Add a Box pleat")
  tab.reload()
  expect look_at(tab, "Doorstep") == (1, false) and look_at(tab, "Blank 180°") == (0, true)
}

// Puts a scrap of JSON in place of a stretch of the text.
fn spoiled(text: Str, seed: u32) -> Text {
  scraps = ["", "x", "-1", "null", ",", ":", `"`, `\`, "\{", "}", "[", "]", "}}"]
  var rng = random.new(seed)
  from = rng.below(text.size)
  to = min(from + [0, 1, 5, text.size][rng.below(4)], text.size)
  text[..from] + scraps[rng.below(scraps.size)] + text[to..]
}

test "no damage to one card's design costs the card that's saved before it, or the one after" {
  set_time_limit(120s)
  (before, after) = (open_saved(""), open_saved(""))
  before.click("Doorstep")
  after.click("Blank 90°")
  for seed in 0..40 {
    damaged = spoiled(v_fold, u32(seed))
    before.store(:local, "one-pull.designs", both(pleat, damaged + `,"blank_upright":` + pleat))
    before.click("A · House spine")
    before.click("gold paper")
    expect piece_count(before) == 1 and piece_count(after) == 1
    expect not before.is_visible(started_over) and not after.is_visible(started_over)

    // Text that isn't JSON can only be kept inside a string.
    expect stored(before).contains(damaged) or stored(before).contains(escaped(damaged))
  }
}

fn escaped(text: Str) -> Text { text.replace(`\`, `\\`).replace(`"`, `\"`) }
