// Helpers that fill in a worksheet's screen, and read it back. A `word` is as in "東 east".
import test_tabs { BrowserTab, css }
import ./meetings { Meeting, pasted }

// The first scholar's.
pub fn worksheet_of(meeting: Meeting) -> BrowserTab {
  tab = meeting.scholars[0].open_tab(meeting.address())
  tab.click("Your worksheet")
  tab
}

const cell_labels: [Str] = ["Initial of", "Final of", "Tone of", "Evidence for"]

// A row's cells are written as in "t|uwŋ|平|德紅切".
pub fn shown(tab: BrowserTab, word: Str) -> Text {
  cell_labels.map(label => tab.value("{label} {word}")).join("|")
}

pub fn type_row(tab: BrowserTab, word: Str, cells: Str) {
  for i, cell in cells.split('|').list() { tab.type("{cell_labels[i]} {word}", cell) }
}

pub fn paste_lines(tab: BrowserTab, lines: [Str]) {
  tab.click("Paste readings")
  tab.paste("Your lines", pasted(lines))
  tab.click("Fill the rows")
}

// The written forms of the rows that a Save has marked.
pub fn marked(tab: BrowserTab) -> List<Text> { tab.texts(css("tr:has(.problem) .hanzi")) }
