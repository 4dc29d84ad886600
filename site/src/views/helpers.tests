// Steps for the page tests to share.
import json
import test_tabs { BrowserTab, open_tab }
import ../cards { Card }
import ../paper/design { Design }
import ../paper/support { Support }

// Opens a card with this design on it, as if another tab had saved that.
pub fn open_design(card: Card, supports: [Support]) -> BrowserTab {
  tab = open_tab("/")
  tab.click(card.title)
  saved = json.encode(Design.of(supports))
  tab.store(:local, "one-pull.designs", `{"designs":{"` + card.name + `":` + saved + "}}")
  tab
}
