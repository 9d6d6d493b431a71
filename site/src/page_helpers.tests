// What the tests of the page share.
import test_tabs { BrowserTab, css, open_tab }

pub const field = "Edit decision list"

// Opens the page, and pastes this list into the emptied field.
pub fn open_with(list: Str) -> BrowserTab {
  tab = open_tab("/")
  tab.type(field, "")
  tab.paste(field, list)
  tab
}

pub fn finding_titles(tab: BrowserTab) -> List<Text> { tab.texts(css(".finding strong")) }

pub fn figures(tab: BrowserTab) -> List<Text> { tab.texts(css(".figures dd")) }

// The figure at the top for the frames to keep.
pub fn total(tab: BrowserTab) -> Text { figures(tab)[3] }

// Columns count from 1.
pub fn column(tab: BrowserTab, selector: Str, number: Int) -> List<Text> {
  tab.texts(css("{selector} tbody tr > :nth-child({number})"))
}

// What the open tab below the timeline shows, copies and downloads.
pub fn everywhere(tab: BrowserTab) -> List<Text> {
  tab.click("Copy")
  tab.click("Download CSV")
  download = tab.downloads().last() else panic("nothing was downloaded")
  [tab.texts(css(".details"))[0], "{tab.copied() else ""}", download.text()]
}

// How often the whole screen, the copy and the download each say something. If it's on the screen,
// it has to be in the tab.
pub fn times_said(tab: BrowserTab, words: Str) -> List<Int> {
  places = everywhere(tab)
  screen = tab.screen()
  expect places[0].contains(words) == screen.contains(words)
  ([screen] + places[1..]).map(text => text.split_text(words).list().size - 1)
}
