import test_tabs { BrowserTab, css, open_tab }

// A lot of 30 by 40 feet, whose sides are parallel to the axes.
pub const lot = "thence North 30 feet; thence East 40 feet; thence South 30 feet; thence West 40 feet to the beginning."

pub fn open_with(text: Str) -> BrowserTab {
  tab = open_tab("/")
  write(tab, text)
  tab
}

// This pastes, which is much quicker than typing a key at a time.
pub fn write(tab: BrowserTab, text: Str) {
  tab.type("Description", "")
  if not text.is_empty() { tab.paste("Description", text) }
}

pub fn gap(tab: BrowserTab) -> List<Text> { tab.texts(css("#gap dd")) }
pub fn area(tab: BrowserTab) -> List<Text> { tab.texts(css("#area dd")) }

// The phrases that the editor marks in one tone.
pub fn marked(tab: BrowserTab, tone: Str) -> List<Text> { tab.texts(css("mark[data-tone={tone}]")) }
