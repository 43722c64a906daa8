import test_tabs { BrowserTab, css }

// The load and the limit that sets it, or else the refusal.
pub fn verdict(tab: BrowserTab) -> List<Text> { tab.texts(css(".load, .why h2, .refused .reason")) }

pub fn enter(tab: BrowserTab, field: Str, text: Str) {
  tab.type(field, text)
  tab.press("enter")
}
