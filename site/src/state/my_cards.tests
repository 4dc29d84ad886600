import test_tabs { BrowserTab, css, open_tab, wait }
import ../views/helpers { listed, new_card, open_mine, piece_count, title }

with test_tabs

// The keys that my cards are stored under, oldest first.
fn keys(tab: BrowserTab) -> List<Text> {
  tab.stored_keys(:local).filter(key => key.starts_with(card_store.prefix))
}

test "a new card is empty and opens flat, and cards are listed oldest first" {
  tab = open_tab("/")
  expect listed(tab) == []
  new_card(tab)
  expect title(tab) == "My card" and tab.texts(css(".angle")) == ["180°"]
  tab.click("The snag")
  tab.click("Copy to my cards")
  open_mine(tab, 1)
  tab.click("Add a V-fold")

  tab.reload()
  expect title(tab) == "My card" and piece_count(tab) == 1
  expect listed(tab) == ["My card 110 by 160 mm · 1 piece", "The snag 110 by 160 mm · 2 pieces"]
}

test "a copy has the pieces and the opening but no rings, and goes its own way" {
  tab = open_tab("/")
  tab.click("Terraces")
  tab.click("Show me")
  expect tab.count(css(".target")) == 3
  tab.click("Copy to my cards")
  expect piece_count(tab) == 3 and tab.texts(css(".angle")) == ["90°"]
  expect tab.count(css(".target")) == 0 and not tab.is_visible("Show me")

  // It ticks no challenge, and leads to none.
  tab.type("Opening", "0")
  tab.type("Opening", "360")
  expect tab.texts(css(".banner")) == ["It rises! Get the pattern"]
  expect tab.count(css(".solved")) == 0 and tab.is_disabled("Undo")

  tab.click("Start over")
  tab.click("Replace it")
  expect listed(tab) == ["Terraces 110 by 160 mm · 0 pieces"]
  tab.click(css("[role=tab]", text: "Terraces"))
  expect piece_count(tab) == 3
  open_mine(tab, 1)
  tab.click("Undo")
  expect piece_count(tab) == 3
}

test "each tab comes back to its own card, and isn't disturbed by work on another" {
  tab = open_tab("/")
  tab.click("Copy to my cards")
  other = open_tab("/")
  tab.click("J · Tower spine")
  tab.click("Remove")
  tab.type("Opening", "0")
  tab.type("Opening", "720")

  if each(true, false) { new_card(other) } else { other.click("Doorstep") }
  other.click("Add a V-fold")
  expect tab.is_enabled("Printable pattern") and tab.is_enabled("Undo")
  tab.reload()
  other.reload()
  expect piece_count(tab) == 8 and piece_count(other) == 1
}

test "another tab's change to my card shows at once, and clears its undo history" {
  tab = open_tab("/")
  new_card(tab)
  tab.click("Add a V-fold")
  tab.type("Opening", "0")
  tab.type("Opening", "720")

  other = open_tab("/")
  other.click("A · Wall spine")
  other.type("Height", "40")
  expect tab.value("Height") == "40"
  expect tab.is_disabled("Undo") and tab.is_disabled("Printable pattern")
}

test "a change that this tab hasn't heard of is never overwritten" {
  tab = open_tab("/")
  new_card(tab)
  tab.click("Add a V-fold")
  key = keys(tab)[0]
  newer = (tab.stored(:local, key) else "").replace(`"height":50`, `"height":40`)
  tab.store(:local, key, newer, is_heard: false)

  tab.click(each("gold paper", "Undo"))
  expect tab.stored(:local, key) == newer and tab.value("Height") == "40"
}

test "when the browser is full, work goes on and the card says that it isn't saved" {
  warning = "This card couldn't be saved, since the browser has no room for it."
  tab = open_tab("/")
  tab.set_storage_full(true)
  new_card(tab)
  tab.click("Add a V-fold")
  expect tab.is_visible(warning)
  expect listed(tab) == ["My card 110 by 160 mm · 1 piece · not saved"]

  tab.set_storage_full(false)
  wait(1s)
  new_card(open_tab("/"))
  tab.type("Height", "40")
  expect not tab.is_visible(warning)
  tab.reload()
  expect listed(tab) == ["My card 110 by 160 mm · 1 piece", "My card 110 by 160 mm · 0 pieces"]
}
