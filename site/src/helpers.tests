import test_tabs { BrowserTab, css, open_tab }

// The load and the limit that sets it, or else the refusal.
pub fn verdict(tab: BrowserTab) -> List<Text> { tab.texts(css(".load, .why h2, .refused .reason")) }

pub fn enter(tab: BrowserTab, field: Str, text: Str) {
  tab.type(field, text)
  tab.press("enter")
}

pub fn order(tab: BrowserTab, tons: Str, more_or_less: Str = "0") {
  tab.click("Ship & cargo")
  enter(tab, "Order", tons)
  enter(tab, "More or less", more_or_less)
}

// The cargo that the sheet has each call move.
pub fn moves(tab: BrowserTab) -> List<Text> {
  tab.texts(css("#call-table tbody tr > :nth-child(3)"))
}

// "A shallow river", divided by tons, with its route on show.
pub fn open_by_tons() -> BrowserTab {
  tab = open_tab("/")
  for button in ["A shallow river", "Route", "By tons"] { tab.click(button) }

  tab
}
