// Steps for the page tests to share.
import json
import test_tabs { BrowserTab, css, open_tab }
import ../cards { Card }
import ../named_card { NamedCard }
import ../paper/design { Design }
import ../paper/support { Support }

// Opens a card with this design on it, as if another tab had saved that.
pub fn open_design(card: Card, supports: [Support]) -> BrowserTab {
  tab = open_tab("/")
  tab.click(card.title)
  saved = json.encode(Design.of(supports))
  tab.store(:local, "one-pull.designs", `{"designs":{"` + card.name + `":` + saved + "}}")
  tab
}

pub fn new_card(tab: BrowserTab) {
  tab.click("My cards")
  tab.click("New card")
}

// Each row of My cards.
pub fn listed(tab: BrowserTab) -> List<Text> {
  tab.click("My cards")
  rows = tab.texts(css(".entry"))
  tab.click("Close")
  rows
}

// Opens one of My cards, counting from 1.
pub fn open_mine(tab: BrowserTab, row: Int) {
  tab.click("My cards")
  tab.click(css("li:nth-child({row}) > .entry"))
}

// Picks a piece from the list, which draws only the rows that are near the screen.
pub fn pick(tab: BrowserTab, name: Str) {
  tab.press_in(css("[role=tree]"), "home")
  for _ in 0..16 {
    tab.press("enter")
    if tab.name_of(css(".inspector")) == "Piece {name}" { return }
    tab.press("down")
  }

  panic("there's no piece {name}")
}

pub fn act_on(tab: BrowserTab, name: Str, tool: Str) {
  pick(tab, name)
  tab.click(tool)
}

// Presses whatever is on top at the middle of a control.
pub fn click_middle(tab: BrowserTab, control: Str) {
  at = tab.bounding_box(control)
  tab.point_at(control, at.width / 2.0, at.height / 2.0)
  tab.pointer_down()
  tab.pointer_up()
}

// Why a change to a piece was refused, and why one to my card's name or size was.
pub fn refusal(tab: BrowserTab) -> Text { tab.texts(css(".bench .refusal")).join("") }
pub fn card_refusal(tab: BrowserTab) -> Text { tab.texts(css(".settings .refusal")).join("") }

pub fn is_refusal_in_view(tab: BrowserTab, height: Int) -> Bool {
  shown = tab.bounding_box(css(".bench .refusal"))
  0.0 <= shown.y
    and shown.y + shown.height <= F64(height)
    and not shown.overlaps(tab.bounding_box(css(".stage")))
}

pub fn title(tab: BrowserTab) -> Text { tab.texts(css(".report h2")).join("") }

// The picture of the closed card has both halves of each piece.
pub fn piece_count(tab: BrowserTab) -> Int {
  halves = tab.count(css(".folded"))
  expect halves % 2 == 0
  halves / 2
}

// Each check that has failed, by its title and then its reason.
pub fn failures(tab: BrowserTab) -> List<Text> { tab.texts(css(".check.failed")) }

pub fn enter(tab: BrowserTab, field: Str, text: Str) {
  tab.type(field, text)
  tab.press("enter")
}

// Shuts the card, and pulls it as far as it goes.
pub fn pull(tab: BrowserTab) {
  tab.type("Opening", "0")
  tab.press_in("Opening", "end")
}

pub fn banner(tab: BrowserTab) -> Text { tab.texts(css(".banner p")).join("") }

// Pulls the card, and returns what the banner then says.
pub fn verdict(tab: BrowserTab) -> Text {
  pull(tab)
  banner(tab)
}

pub fn saved_file(tab: BrowserTab) -> Text {
  tab.click("Save as file")
  tab.downloads().last()?.text() else panic("nothing was downloaded")
}

// The pieces on the card, as its file has them.
pub fn saved_pieces(tab: BrowserTab) -> List<Support> {
  NamedCard.from_text(saved_file(tab))?.draft.design.supports else panic("the file can't be read")
}

// The hue of the paper in the first fragment that's drawn of a panel.
pub fn hue(tab: BrowserTab, panel: Int) -> Text {
  fill = tab.attribute(
    css(`:nth-child(1 of [data-panel="` + "{panel}" + `"]) > :first-child`),
    "fill",
  ) else ""
  fill.replace("hsl(", "").cut(' ').0
}

// The selected piece's row in the list, its paper and its sliders.
pub fn selected(tab: BrowserTab) -> Text {
  row = tab.texts(css(`[role=treeitem][aria-selected="true"]`)).join("")
  paper = tab.name_of(css(`.swatch[aria-pressed="true"]`))
  dials = tab.texts(css(".amount")).map(amount => amount.replace(" mm", "").replace("°", ""))
  "{row}, {paper}: {dials.join(" ")}"
}
