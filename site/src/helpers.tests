import test_tabs { BrowserTab, css }

// All the text of the elements that match, or "" if there are none.
pub fn text(tab: BrowserTab, selector: Str) -> Text { tab.texts(css(selector)).join(" | ") }

pub fn total(tab: BrowserTab) -> Text { text(tab, "#total") }

// Types in a field, and leaves it.
pub fn enter(tab: BrowserTab, label: Str, typed: Str) {
  tab.type(label, typed)
  tab.press("tab")
}
