import test_tabs { BrowserTab, css, open_tab, wait }
import ../designs { castle }
import ../paper/samples { box }
import ../state/card_store
import ./helpers {
  act_on, click_middle, is_refusal_in_view, new_card, open_design, pick, piece_count, refusal,
  saved_pieces, selected, verdict,
}

with test_tabs

const full = "A card holds 16 pieces at most."

test "Mirror finishes the gatehouse" {
  tab = open_tab("/")
  for button in ["Gatehouse", "Show me"] { tab.click(button) }
  act_on(tab, "C", "Remove")
  expect tab.is_enabled("Show me")
  act_on(tab, "B", "Mirror")
  expect selected(tab) == "C · House cover-side foot, gold paper: 52 34 24 0 30 16"
  expect tab.is_disabled("Show me")
  expect verdict(tab) == "It rises!" and tab.count(css(".target.reached")) == 3
}

test "Mirror takes along what stands on a piece, needs a new pull, and is one step to undo" {
  tab = open_tab("/")
  act_on(tab, "C", "Remove")
  pick(tab, "B")
  expect verdict(tab) == "It rises!" and tab.is_enabled("Printable pattern")
  tab.click("Mirror")
  expect tab.is_disabled("Printable pattern")
  expect selected(tab) == "C · House cover-side foot, lilac paper: 62 27 18 0 30 13"
  pick(tab, "E")
  expect selected(tab) == "E · Rampart cover-side foot, gold paper: 15 11 10 0 20 3"

  expect verdict(tab) == "It rises!"
  tab.click("Printable pattern")
  expect tab.texts(css(".instructions ol li"))[7..] == [
    "House C: tab 15 onto A, and tab 16 onto the cover.",
    "Rampart E: tab 17 onto C, and tab 18 onto the cover.",
  ]

  tab.click("Close")
  tab.click("Undo")
  expect saved_pieces(tab) == castle().without(2).supports and piece_count(tab) == 7
  tab.click("Redo")
  expect piece_count(tab) == 9
  tab.reload()
  expect piece_count(tab) == 9
}

test "a twin goes from the cover's side to the base's too, and has no link to its original" {
  tab = open_tab("/")
  act_on(tab, "G", "Remove")
  act_on(tab, "H", "Mirror")
  expect selected(tab) == "G · House base-side foot, sky paper: 45 18 56 0 20 14"
  twin = saved_pieces(tab)[8]
  expect twin.seat == :on(5, :base_foot) and not twin.is_flipped

  tab.type("Width", "16")
  pick(tab, "H")
  expect tab.value("Width") == "20"
  tab.click("Remove")
  pick(tab, "G")
  expect tab.value("Width") == "16" and piece_count(tab) == 8
}

fn set_dials(tab: BrowserTab, dials: [(Str, Str)]) {
  for (dial, value) in dials { tab.type(dial, value) }
}

test "a V-fold is mirrored with what's in its fold, and only a piece on a foot can be" {
  set_time_limit(120s)
  tab = open_tab("/")
  new_card(tab)
  for button in ["A5", "Add a V-fold"] { tab.click(button) }
  set_dials(tab, [("Position", "100"), ("Base side", "60"), ("Cover side", "60")])
  set_dials(tab, [("Width", "80"), ("Height", "70")])
  for button in ["Add a V-fold", "A's base-side foot", "Peak"] { tab.click(button) }
  set_dials(tab, [("Width", "30"), ("Height", "40"), ("Base side", "50"), ("Cover side", "45")])
  set_dials(tab, [("Lean", "-10"), ("Position", "55")])
  if saved_pieces(tab)[1].is_flipped { tab.click("Flip") }
  for button in ["Add a Box pleat", "B's inside fold", "Block"] { tab.click(button) }
  set_dials(tab, [("Width", "12"), ("Base side", "8"), ("Cover side", "10")])
  set_dials(tab, [("Slack", "0"), ("Position", "20")])
  if saved_pieces(tab)[2].is_flipped { tab.click("Flip") }

  act_on(tab, "B", "Mirror")
  expect selected(tab) == "D · Peak cover-side foot, lilac paper: 55 45 50 -10 30 40"
  pick(tab, "E")
  expect selected(tab) == "E · Block inside fold, sky paper: 20 10 8 0 12"
  expect saved_pieces(tab).map(piece => piece.is_flipped) == [false, false, false, false, true]
  expect verdict(tab) == "It rises!"

  disabled = ["A", "B", "C", "D", "E"].filter(name => {
    pick(tab, name)
    tab.is_disabled("Mirror")
  })

  expect disabled == ["A", "C", "E"]
}

test "twins may make 16 pieces, and no more" {
  set_time_limit(120s)
  tab = open_tab("/")
  for button in ["Copy to my cards", "A5"] { tab.click(button) }
  act_on(tab, "C", "Remove")
  for _ in 0..8 {
    for button in ["Add a Box pleat", "The spine"] { tab.click(button) }
    set_dials(tab, [("Width", "12"), ("Base side", "8"), ("Cover side", "8")])
  }

  before = saved_pieces(tab)
  expect before.size == 15 and not tab.is_visible(full)
  act_on(tab, "B", "Mirror")
  expect refusal(tab) == full
    and saved_pieces(tab) == before
    and tab.texts(css("h3")) == ["Box pleat B"]

  act_on(tab, "Q", "Remove")
  act_on(tab, "B", "Mirror")
  expect refusal(tab) == "" and piece_count(tab) == 16 and tab.texts(css("h3")) == ["Box pleat Q"]
  tab.click("Mirror")
  expect refusal(tab) == full and piece_count(tab) == 16
}

test "twins that can't be glued aren't added, and cost neither the pull nor a step of Undo" {
  tab = open_tab("/")
  pick(tab, "B")
  expect verdict(tab) == "It rises!"
  tab.click("Mirror")
  expect refusal(tab) == "The glue tabs of B's twin and of C would overlap."
  expect saved_pieces(tab) == castle().supports and tab.texts(css("h3")) == ["Box pleat B"]
  expect tab.is_enabled("Printable pattern") and tab.is_disabled("Undo")
  tab.close()

  other =
    open_design(:blank_flat, [box(0, :spine, 80, 20, 50), box(1, :on(0, :base_foot), 15, 20, 30)])
  act_on(other, "B", "Mirror")
  expect refusal(other) == "A glue tab of B's twin would hang off the paper."
  expect piece_count(other) == 2
}

test "another tab sees the twins at once, and can't add them again" {
  tab = open_tab("/")
  if each(false, true) { tab.click("Copy to my cards") }
  act_on(tab, "C", "Remove")
  other = open_tab("/")
  for both in [tab, other] { pick(both, "B") }
  for both in [tab, other] { both.click("Mirror") }
  expect refusal(other) == "The glue tabs of B's twin and of C would overlap."
  expect piece_count(tab) == 9 and saved_pieces(other) == saved_pieces(tab)
}

test "Mirror gives way to a change that this tab hadn't heard of" {
  tab = open_tab("/")
  tab.click("Copy to my cards")
  key = tab.stored_keys(:local).first_where(it => it.starts_with(card_store.prefix)) else ""
  whole_castle = tab.stored(:local, key)
  act_on(tab, "C", "Remove")
  pick(tab, "B")
  tab.store(:local, key, whole_castle, is_heard: false)
  tab.click("Mirror")
  expect saved_pieces(tab) == castle().supports and tab.texts(css("h3")) == ["Box pleat B"]
}

test "a piece's name and its three tools are all in view, and none covers another" {
  (width, height) = each((390, 800), (1024, 700))
  tab = open_tab("/")
  tab.resize(width, height)
  tab.click("B · House base-side foot")

  // A narrow page has to be scrolled to the piece's settings, and a wide one doesn't.
  if width == 390 { tab.hover("Position") }
  boxes = tab.bounding_boxes(css(".inspector h3, .tools button"))
  expect tab.texts(css(".tools button")) == ["Flip", "Mirror", "Remove"]
  for i, it in boxes {
    expect 0.0 <= it.x and it.x + it.width <= F64(width)
    expect 0.0 <= it.y and it.y + it.height <= F64(height)
    expect not (boxes[..i] + [tab.bounding_box(css(".stage"))]).any(other => other.overlaps(it))
  }

  // The name keeps to one line.
  expect boxes[0].height < 30.0 and not tab.overflows_horizontally(css(".bench"))
}

test "a refusal is brought into view on a small screen" {
  (width, height) = each((390, 800), (1024, 560))
  tab = open_tab("/")
  tab.resize(width, height)
  act_on(tab, "B", "Mirror")
  shown = tab.bounding_box(css(".bench .refusal"))
  expect refusal(tab) == "The glue tabs of B's twin and of C would overlap."
  expect shown.y + shown.height <= F64(height)
    and not shown.overlaps(tab.bounding_box(css(".stage")))
}

// Scrolls until a control is only just in view, at the bottom of the screen.
fn bring_to_bottom(tab: BrowserTab, control: Str, height: Int) {
  tab.hover(control)
  at = tab.bounding_box(control)
  is_narrow = tab.bounding_box(css(".stage")).x == 0.0
  tab.scroll_by(
    css(if is_narrow { "html" } else { ".bench" }),
    0.0,
    at.y + at.height - F64(height - 2),
  )
}

fn on_a_phone() -> BrowserTab {
  tab = open_tab("/")
  tab.resize(390, 800)
  tab
}

test "on a phone, the reason for a refused flip, cut or crease comes into view" {
  (control, why) = each(
    ("Flip", "One of A's glue tabs would hang off the paper."),
    ("Peak", "One of B's glue tabs would hang off the paper."),
    ("B's cover-side foot", "There's no room to glue one there. Try another crease."),
  )
  tab = on_a_phone()
  if control.ends_with("foot") { tab.click("Add a Box pleat") } else { pick(tab, "A") }

  // The second time, the reason is already there, but out of sight again.
  for _ in 0..2 {
    bring_to_bottom(tab, control, 800)
    expect not is_refusal_in_view(tab, 800)
    click_middle(tab, control)
    expect refusal(tab) == why and is_refusal_in_view(tab, 800)
  }
}

test "on a phone, a slider that stops short stays under the finger, and then says why" {
  tab = on_a_phone()
  pick(tab, "A")
  bring_to_bottom(tab, "Base side", 800)
  at = tab.bounding_box("Base side")
  tab.point_at("Base side", at.width * 0.72, at.height / 2.0)
  tab.pointer_down()
  for part in [0.65, 0.6, 0.55, 0.5] {
    tab.point_at("Base side", at.width * part, at.height / 2.0)
    wait(100ms)
    expect tab.bounding_box("Base side") == at
  }

  tab.pointer_up()
  expect tab.value("Base side") == "56"
  expect refusal(tab) == "The glue tabs of A and G would overlap." and is_refusal_in_view(tab, 800)
}

test "no slider moves while it's held, and any reason is in view once it's let go" {
  set_time_limit(120s)
  (width, height) = each((390, 800), (1024, 560), (1400, 830), (844, 390))
  tab = open_tab("/")
  tab.resize(width, height)
  pick(tab, "A")
  var reasons = 0
  for dial in ["Position", "Base side", "Cover side", "Lean", "Width", "Height"] {
    bring_to_bottom(tab, dial, height)
    at = tab.bounding_box(dial)
    tab.point_at(dial, at.width / 2.0, at.height / 2.0)
    tab.pointer_down()

    // The pointer is let go well away from the slider.
    for (x, y) in [(at.width, 0.0), (0.0, 0.0), (-20.0, -80.0)] {
      tab.point_at(dial, x, y)
      wait(100ms)
      expect tab.bounding_box(dial) == at
    }

    tab.pointer_up()
    if not refusal(tab).is_empty() { reasons += 1 }
    expect refusal(tab).is_empty() or is_refusal_in_view(tab, height)

    // A key leaves nothing to let go of.
    bring_to_bottom(tab, dial, height)
    tab.press("home")
    expect refusal(tab).is_empty() or is_refusal_in_view(tab, height)
    tab.press("ctrl+z")
  }

  expect reasons >= 4
}

test "Mirror can be reached and pressed by the keys alone" {
  tab = open_tab("/")
  act_on(tab, "C", "Remove")
  tab.focus("Add a V-fold")
  for key in ["tab", "home", "down", "enter", "tab", "tab"] { tab.press(key) }
  expect tab.is_focused("Mirror")
  tab.press(each("enter", "space"))
  expect piece_count(tab) == 9 and tab.texts(css("h3")) == ["Box pleat C"]
  tab.press("ctrl+z")
  expect piece_count(tab) == 7
}

test "a flip that would take a tab off the card is refused" {
  tab = open_tab("/")
  tab.click("Blank 180°")
  tab.click("Add a V-fold")
  tab.type("Position", "10")
  tab.click("Flip")
  expect refusal(tab) == "One of A's glue tabs would hang off the paper."
  tab.click("Undo")
  expect tab.value("Position") == "80"
}

test "a refusal goes when another piece is selected" {
  tab = open_tab("/")
  act_on(tab, "A", "Flip")
  expect refusal(tab) == "One of A's glue tabs would hang off the paper."
  tab.click("J · Tower spine")
  expect refusal(tab) == "" and tab.is_disabled("Undo")
}
