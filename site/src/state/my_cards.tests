import random
import test_tabs { BrowserTab, css, open_tab, wait }
import ../views/helpers { enter, listed, new_card, open_mine, piece_count, pull, title }

with test_tabs

// The keys that my cards are stored under, oldest first.
fn keys(tab: BrowserTab) -> List<Text> {
  tab.stored_keys(:local).filter(key => key.starts_with(card_store.prefix))
}

test "a new card is empty and opens flat, and cards are listed oldest first" {
  tab = open_tab("/")
  expect listed(tab) == []
  new_card(tab)
  expect title(tab) == "My card" and tab.texts(css(".angle")) == ["180°"]
  tab.click("The snag")
  tab.click("Copy to my cards")
  open_mine(tab, 1)
  tab.click("Add a V-fold")

  tab.reload()
  expect title(tab) == "My card" and piece_count(tab) == 1
  expect listed(tab) == ["My card 110 by 160 mm · 1 piece", "The snag 110 by 160 mm · 2 pieces"]
}

test "a copy has the pieces and the opening but no rings, and goes its own way" {
  tab = open_tab("/")
  tab.click("Terraces")
  tab.click("Show me")
  expect tab.count(css(".target")) == 3
  tab.click("Copy to my cards")
  expect piece_count(tab) == 3 and tab.texts(css(".angle")) == ["90°"]
  expect tab.count(css(".target")) == 0 and not tab.is_visible("Show me")

  // It ticks no challenge, and leads to none.
  pull(tab)
  expect tab.texts(css(".banner")) == ["It rises! Get the pattern"]
  expect tab.count(css(".solved")) == 0 and tab.is_disabled("Undo")

  tab.click("Start over")
  tab.click("Replace it")
  expect listed(tab) == ["Terraces 110 by 160 mm · 0 pieces"]
  tab.click(css("[role=tab]", text: "Terraces"))
  expect piece_count(tab) == 3
  open_mine(tab, 1)
  tab.click("Undo")
  expect piece_count(tab) == 3
}

test "each tab comes back to its own card, and isn't disturbed by work on another" {
  tab = open_tab("/")
  tab.click("Copy to my cards")
  other = open_tab("/")
  tab.click("J · Tower spine")
  tab.click("Remove")
  pull(tab)

  if each(true, false) { new_card(other) } else { other.click("Doorstep") }
  other.click("Add a V-fold")
  expect tab.is_enabled("Printable pattern") and tab.is_enabled("Undo")
  tab.reload()
  other.reload()
  expect piece_count(tab) == 8 and piece_count(other) == 1
}

test "another tab's change to my card shows at once, and clears its undo history" {
  tab = open_tab("/")
  new_card(tab)
  tab.click("Add a V-fold")
  pull(tab)

  other = open_tab("/")
  other.click("A · Wall spine")
  other.type("Height", "40")
  expect tab.value("Height") == "40"
  expect tab.is_disabled("Undo") and tab.is_disabled("Printable pattern")
}

test "a change that this tab hasn't heard of is never overwritten" {
  tab = open_tab("/")
  new_card(tab)
  tab.click("Add a V-fold")
  key = keys(tab)[0]
  newer = (tab.stored(:local, key) else "").replace(`"height":50`, `"height":40`)
  tab.store(:local, key, newer, is_heard: false)

  tab.click(each("gold paper", "Undo"))
  expect tab.stored(:local, key) == newer and tab.value("Height") == "40"
}

test "when the browser is full, work goes on and the card says that it isn't saved" {
  warning = "This card couldn't be saved, since the browser has no room for it. Save it as a file to keep it."
  tab = open_tab("/")
  tab.set_storage_full(true)
  new_card(tab)
  tab.click("Add a V-fold")
  expect tab.is_visible(warning)
  expect listed(tab) == ["My card 110 by 160 mm · 1 piece · not saved"]

  tab.set_storage_full(false)
  wait(1s)
  new_card(open_tab("/"))
  tab.type("Height", "40")
  expect not tab.is_visible(warning)
  tab.reload()
  expect listed(tab) == ["My card 110 by 160 mm · 1 piece", "My card 110 by 160 mm · 0 pieces"]
}

fn new_named(tab: BrowserTab, name: Str) {
  new_card(tab)
  enter(tab, "Name", name)
}

test "Delete asks first, sends every tab that shows the card to Castle, and can't be undone" {
  first = open_tab("/")
  for name in ["One", "Two"] { new_named(first, name) }
  second = open_tab("/")
  open_mine(first, 1)
  first.click("Add a V-fold")
  second.click("Add a Box pleat")
  for tab in [first, second] { tab.reload() }
  expect first.is_visible("A · Wall spine") and second.is_visible("A · Rampart spine")

  open_mine(second, 1)
  second.click("A · Wall spine")
  second.click("gold paper")
  second.click("Delete")
  expect second.is_visible("“One”, with its 1 piece, will be lost. That can't be undone.")
  expect second.is_focused("Keep it")
  second.press("escape")
  expect title(second) == "One" and listed(first).size == 2

  second.click("Delete")
  second.click("Delete it")
  for tab in [first, second] {
    expect tab.texts(css("[role=tab][aria-selected=true]")) == ["Castle"]
    tab.press("ctrl+z")
    tab.reload()
    expect title(tab) == "Castle" and piece_count(tab) == 9
    expect listed(tab) == ["Two 110 by 160 mm · 1 piece"]
  }
}

test "even an empty card is asked about, and deleting one leaves the open card as it is" {
  tab = open_tab("/")
  for name in ["One", "Two"] { new_named(tab, name) }
  tab.click("Add a V-fold")
  tab.click("My cards")
  tab.click("Delete One")
  tab.press("escape")
  expect tab.count(css(".entry")) == 2

  tab.click("Delete One")
  tab.click("Delete it")
  expect tab.texts(css(".entry")) == ["Two 110 by 160 mm · 1 piece"]
  tab.click("Close")
  expect title(tab) == "Two" and tab.is_enabled("Undo")
}

test "a question about my card goes if another tab changes or deletes that, and only then" {
  tab = open_tab("/")
  tab.click("Copy to my cards")
  tab.click(each("Delete", "Start over"))
  other = open_tab("/")
  new_card(other)
  expect tab.count(css("dialog")) == 1

  open_mine(other, 1)
  if each(true, false) {
    other.click("A5")
  } else {
    // The tab then shows Castle, whose design is the very one that was asked about.
    other.click("Delete")
    other.click("Delete it")
  }

  expect tab.count(css("dialog")) == 0 and piece_count(tab) == 9
}

test "a tab that hasn't heard of a deletion neither brings the card back nor changes Castle" {
  tab = open_tab("/")
  tab.click("Copy to my cards")
  tab.click("J · Tower spine")
  tab.store(:local, keys(tab)[0], none, is_heard: false)
  match each(0..4) {
    0 => tab.type("Height", "60")
    1 => tab.click("A5")
    2 => enter(tab, "Name", "Back again")
    else => {
      tab.click("Start over")
      tab.click("Replace it")
    }
  }

  expect tab.texts(css("[role=tab][aria-selected=true]")) == ["Castle"] and keys(tab) == []
  expect tab.stored(:local, "one-pull.designs") is none
}

test "a card isn't deleted if it has a change that this tab hasn't heard of" {
  tab = open_tab("/")
  new_card(tab)
  key = keys(tab)[0]
  tab.click("Delete")
  tab.store(:local, key, (tab.stored(:local, key) else "").replace("110", "120"), is_heard: false)
  tab.click("Delete it")
  expect listed(tab) == ["My card 120 by 160 mm · 0 pieces"]
}

test "a damaged card is listed as unreadable, costs no other, and stays until it's deleted" {
  tab = open_tab("/")
  tab.click("Doorstep")
  tab.click("Add a Box pleat")
  new_named(tab, "a}b")
  tab.click("Add a Box pleat")
  new_card(tab)
  tab.click("Add a V-fold")

  key = keys(tab)[1]
  sound = tab.stored(:local, key) else ""
  damaged = each(sound.replace("wall", "arch"), sound.replace(":80,", ":160,"), sound[..40], "")
  tab.store(:local, key, damaged)
  expect title(tab) == "Castle"
  expect listed(tab) == ["a}b 110 by 160 mm · 1 piece", "Unreadable card"]
  tab.click("Doorstep")
  expect piece_count(tab) == 1

  open_mine(tab, 1)
  tab.click("A6")
  tab.reload()
  expect tab.stored(:local, key) == damaged

  tab.click("My cards")
  tab.click("Delete Unreadable card")
  tab.click("Delete it")
  expect tab.texts(css(".entry")) == ["a}b 105 by 148 mm · 1 piece"] and not keys(tab).has(key)
}

test "the page opens at Castle if the open card was damaged while it was closed" {
  tab = open_tab("/")
  new_card(tab)
  tab.store(:local, keys(tab)[0], "null", is_heard: false)
  tab.reload()
  expect title(tab) == "Castle" and listed(tab) == ["Unreadable card"]
}

// What one of my cards should be, going only by what has been done to it.
data Expected { number: Int, size: Text = "110 by 160", pieces: Int = 0, is_damaged: Bool = false }

fn Expected.row(self) -> Text {
  if @is_damaged { return "Unreadable card" }
  "Card {@number} {@size} mm · {@pieces.with_noun("piece", "pieces")}"
}

type Deed = add | open | resize | toggle_piece | delete | damage | reload

test "whatever two tabs do to one card, every other stays as it was" {
  set_time_limit(120s)
  tabs = [open_tab("/"), open_tab("/")]
  for tab in tabs { tab.click("Doorstep") }
  var rng = random.new(u32(each(0..2))), cards = List<Expected>()

  // The number of the card that each tab shows, if it's one of mine.
  var showing: List<Int?> = [none, none]
  for number in 0..30 {
    (who, row) = (rng.below(2), rng.below(max(cards.size, 1)))
    (tab, deed) = (tabs[who], if cards.size < 2 { Deed.add } else { Deed.all[rng.below(7)] })
    shown = cards.find_where(card => card.number == showing[who])
    match deed {
      :add => {
        new_named(tab, "Card {number}")
        cards.push(Expected { number })
        showing[who] = number
      }
      :open => if not cards[row].is_damaged {
        open_mine(tab, row + 1)
        showing[who] = cards[row].number
      }
      :resize => if shown is some(i) {
        enter(tab, "Card width", "{120 + number}")
        cards[i].size = "{120 + number} by 160"
      }
      :toggle_piece => if shown is some(i) {
        presses: List<Str> = if cards[i].pieces == 0 {
          ["Add a V-fold"]
        } else {
          ["Start over", "Replace it"]
        }

        for button in presses { tab.click(button) }
        cards[i].pieces = 1 - cards[i].pieces
      }
      :delete => {
        tab.click("My cards")
        tab.click(css("li:nth-child({row + 1}) > .icon"))
        for button in ["Delete it", "Close"] { tab.click(button) }
        _ = cards.remove(row)
      }
      :damage => {
        tab.store(:local, keys(tab)[row], "\{")
        cards[row].is_damaged = true
      }
      :reload => if shown is not none { tab.reload() }
    }

    for i, other in tabs {
      expect listed(other) == cards.map(card => card.row())
      wanted = copy showing[i] else continue
      is_there = cards.any(card => card.number == wanted and not card.is_damaged)
      expect title(other) == if is_there { "Card {wanted}" } else { "Castle" }
      if not is_there { showing[i] = none }
    }
  }

  expect tabs[0].stored(:local, "one-pull.designs") is none
}
