// The latest edition of every published character, to read through, print or download.
import csv
import server/backend { User }
import ../share/changes
import ../share/changes { Change }
import ../share/count
import ../share/edition { Edition, minority_note }
import ../share/reading { Ballot, Reading }
import ../share/word { Word }
import ./access
import ./state { State }

pub data Entry { key id: Text, word: Word, edition: Edition, since: List<Change> }
pub data Leaf { entries: List<Entry>, number: Int, page_count: Int, total: Int }

const page_size = 20

// They're in the order that the group took them up.
fn entries(db: State, user: User) -> List<Entry> {
  // Each is a published character, and has its edition just as it was saved.
  claim every entry in result {
    db.editions.row((entry.id, db.editions.count_under(entry.id)))?.edition == entry.edition
  }

  access.characters(db, user).filter_map(((id, character)) => {
    edition = try access.latest_edition(db, user, id)
    since = changes.between(edition.ballots, try access.ballots(db, user, id))
    Entry { id, word: character.word, edition, since }
  })
}

// A page that doesn't exist gives the nearest one.
export query leaf(user: User, db: State, page: Int) -> Leaf {
  claim fails or every entry in result.entries { entries(db, user).has(entry) }

  all = entries(db, user)
  page_count = max(1, all.size.ceil_div(page_size))
  number = page.clamp(1, page_count)
  start = (number - 1) * page_size
  Leaf {
    entries: all[start..min(start + page_size, all.size)],
    number,
    page_count,
    total: all.size,
  }
}

const headings: List<Text> = [
  "Character", "Meaning", "Period", "Edition", "Standing", "Initial", "Final", "Tone", "Entered by",
  "Reason or evidence", "Spelling",
]

// CSV, with a row for each decision, each count that it passed over, and each scholar's reading.
export query sheet(user: User, db: State) -> Text {
  var writer = csv.Writer.for_people(',', headings.map(_ => csv.ColumnFormat.words))
  writer.write_row(headings)
  for entry in entries(db, user) {
    Word { glyph, meaning, period } = entry.word
    start: List<Text> = [glyph, meaning, period.label, "{entry.edition.number}"]
    for rest in rows(entry) { writer.write_row(copy start + rest) }
  }

  // Without the byte-order mark, Excel garbles Chinese.
  "\u{feff}{writer.take_text()}"
}

fn rows(entry: Entry) -> List<List<Text>> {
  Edition { ballots, reading, reason, .. } = entry.edition
  var all: List<List<Text>> = [
    result_row("Published: {entry.edition.basis()}", ballots, reading, reason),
  ]
  for other in entry.edition.other_counts() {
    tie = if other.found is none { ": {other.method.tie_notice(ballots)}" } else { "" }
    all.push(result_row("{other.method.title}{tie}", ballots, other.found, ""))
  }

  for ballot in ballots.filter(it => reading == it.reading) {
    all.push(ballot_row("In support", ballot))
  }

  for camp in minority_note(ballots, reading) {
    for ballot in camp.ballots { all.push(ballot_row("Minority note", ballot)) }
  }

  for change in entry.since {
    all.push(ballot_row("Since this edition: {change.kind.name}", change.ballot))
  }

  all
}

// A count's result, which always comes with its label.
fn result_row(standing: Str, ballots: [Ballot], found: Reading?, note: Str) -> List<Text> {
  label = found.map(reading => count.supported(ballots, reading).label()) else ""
  row(standing, found, label, note)
}

fn ballot_row(standing: Str, ballot: Ballot) -> List<Text> {
  row(standing, ballot.reading, ballot.scholar, ballot.evidence)
}

// A spreadsheet would run -aŋ as a formula and make 3-5 a date, so the writer puts a ' before such
// a cell. That mark can also stand for a sound, so the last cell has the reading again, in brackets
// that need no mark before them.
fn row(standing: Str, reading: Reading?, entered_by: Str, note: Str) -> List<Text> {
  parts = reading else return [standing, "", "", "", entered_by, note, ""]
  [standing, parts.initial, parts.final, parts.tone, entered_by, note, "⟨{parts.spelled()}⟩"]
}
