// What the page tests share.
import test_tabs { BrowserTab, css, open_tab, wait }

pub fn write(tab: BrowserTab, text: Str) {
  tab.type("Narrative", text)
  wait(1s)
}

pub fn open_with(text: Str) -> BrowserTab {
  tab = open_tab("/")
  write(tab, text)
  tab
}

// Each row of the trees, as "children 230".
pub fn rows(tab: BrowserTab) -> List<Text> {
  (names, counts) = (tab.texts(css(".group-name")), tab.texts(css(".group-count")))
  List.filled_by(names.size, at => "{names[at].lower_ascii()} {counts[at]}")
}
