import test_tabs { BrowserTab, css, open_tab }

pub const field = "Edit decision list"

// Opens the page, and puts this list in it.
pub fn open_with(list: Str) -> BrowserTab {
  tab = open_tab("/")
  tab.type(field, list)
  tab
}

pub fn finding_titles(tab: BrowserTab) -> List<Text> { tab.texts(css(".finding strong")) }

pub fn figures(tab: BrowserTab) -> List<Text> { tab.texts(css(".figures dd")) }
