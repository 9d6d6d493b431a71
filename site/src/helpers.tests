import test_tabs { BrowserTab, css, open_tab }

pub const field = "Edit decision list"

// Opens the page, and pastes this list into the emptied field.
pub fn open_with(list: Str) -> BrowserTab {
  tab = open_tab("/")
  tab.type(field, "")
  tab.paste(field, list)
  tab
}

pub fn finding_titles(tab: BrowserTab) -> List<Text> { tab.texts(css(".finding strong")) }

pub fn figures(tab: BrowserTab) -> List<Text> { tab.texts(css(".figures dd")) }
