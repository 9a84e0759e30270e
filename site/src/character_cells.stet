// The rows and columns of the list of characters, and what each cell draws.
import fields
import extra/data_table { Column, FilterOption, column }
import ../../share/count { Verdict }
import ../../share/word { Period, Word }
import ../../src/overview { Listed, Published }
import ./character_search { SoughtForm, matching_forms }
import ./headword { Headword }
import ./syllable { Outcome }
import ./verdict_badge { VerdictBadge, verdict_label }

// A character as the table has it. The table searches these fields, and not what's drawn.
pub data Row {
  key id: Text,
  word: Word,
  matching_forms: Text,  // character_search.stet explains this.
  reading_count: Int?,
  is_sealed: Bool,
  verdict: Verdict?,  // "Counts today" is sorted by this.
  standing: Text,     // What "Counts today" says, which is searched.
  published: Published?,
}

pub Row is fields.Fields

pub fn row_of(listed: Listed, sought: [SoughtForm]) -> Row {
  Listed { id, word, reading_count, is_sealed, verdict, published, .. } = listed
  Row {
    id,
    word,
    matching_forms: matching_forms(sought, word.glyph),
    reading_count,
    is_sealed,
    verdict,
    standing: standing_of(listed),
    published,
  }
}

// A member is shown nothing for an unpublished character.
fn standing_of(listed: Listed) -> Text {
  if listed.is_sealed { return "Sealed" }
  if listed.verdict is some(verdict) { verdict_label(verdict) } else { "" }
}

pub fn columns() -> List<Column> {
  periods = Period.all.map(period => FilterOption { value: period.name, label: period.label })
  [
    column("word.meaning", "Character", cell_class: "wrap", also_shows: [
      "word.glyph", "matching_forms",
    ]),
    column("word.period", "Period", options: periods),
    column("reading_count", "Readings"),
    column("verdict", "Counts today", searchable: false, also_shows: ["standing"]),
    column("publication", "Published", cell_class: "wrap", has_data: false),
  ]
}

pub view Cell(row: Row, field: Str) {
  match field {
    "word.meaning" => <Headword id={row.id} word={row.word}/>
    "word.period" => "{row.word.period.label}"
    "reading_count" => if row.reading_count is some(count) {
      <span class="reading-count">"{count}"</span>
    }
    "verdict" => if row.is_sealed {
      <span class="verdict status">{row.standing}</span>
    } else if row.verdict is some(verdict) {
      <VerdictBadge verdict={verdict}/>
    }
    else => <span class="publication"><Publication published={row.published}/></span>
  }
}

view Publication(published: Published?) {
  if published is some(latest) {
    if latest.outcome is some(supported) {
      <Outcome supported={supported}/>
      if latest.minority_readings > 0 {
        " "
        <span class="badge">
          {latest.minority_readings.with_noun("minority reading", "minority readings")}
        </span>
      }
    } else {
      <i>"Unresolved"</i>
    }
    if latest.has_changes_since { " "<span class="badge warning">"Changed since"</span> }
  } else {
    <span class="muted">"Under study"</span>
  }
}
