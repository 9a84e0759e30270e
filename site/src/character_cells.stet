// The columns of the list of characters.
import fields
import unicode
import extra/data_table { Column, FilterOption, column }
import ../../share/count { Verdict }
import ../../share/look { look_of }
import ../../share/word { Period, Word }
import ../../src/overview { Listed, Published }
import ./glyph { Glyph }
import ./syllable { Outcome }

// A character as the table has it. The table's search only compares text, so `searched_as` has any
// words of the search that are forms of this character.
pub data Row {
  key id: Text,
  word: Word,
  searched_as: Text,
  reading_count: Int?,
  verdict: Verdict?,  // This is sorted by, and `standing` is searched.
  standing: Text,
  published: Published?,
}

pub Row is fields.Fields

// The words of a search that could be a character, each with its look.
pub fn forms_in(search: Str) -> List<(Text, Text)> {
  words = unicode.words(search).filter(word => not word.is_ascii())
  words.map(word => (Text(word), look_of(word)))
}

pub fn row_of(listed: Listed, forms: [(Text, Text)]) -> Row {
  Listed { id, word, reading_count, is_sealed, verdict, published, .. } = listed
  own_forms = forms.filter(((_, look)) => look == look_of(word.glyph))
  searched_as = own_forms.map(((form, _)) => form).join(" ")
  standing = if is_sealed { "Sealed" } else if verdict is some(it) { label(it) } else { "" }
  Row { id, word, searched_as, reading_count, verdict, standing, published }
}

table label(verdict: Verdict) -> Str {
  :no_readings => "None yet"
  :agreed      => "Agree"
  :split       => "Differ"
  :tied        => "Tied"
}

pub fn columns() -> List<Column> {
  periods = Period.all.map(period => FilterOption { value: period.name, label: period.label })
  [
    column("word.meaning", "Character", cell_class: "wrap", also_shows: [
      "word.glyph", "searched_as",
    ]),
    column("word.period", "Period", options: periods),
    column("reading_count", "Readings"),
    column("verdict", "Counts today", searchable: false, also_shows: ["standing"]),
    column("publication", "Published", cell_class: "wrap", has_data: false),
  ]
}

pub view Cell(row: Row, field: Str) {
  match field {
    "word.meaning" => <Headword id={row.id} word={row.word}/>
    "word.period" => "{row.word.period.label}"
    "reading_count" => if row.reading_count is some(count) {
      <span class="reading-count">"{count}"</span>
    }
    "verdict" => if row.verdict is some(verdict) {
      <VerdictBadge verdict={verdict}/>
    } else if row.standing != "" {
      <span class="verdict status">{row.standing}</span>
    }
    else => <span class="publication"><Publication published={row.published}/></span>
  }
}

// In a table, this makes the whole row a link to the character's screen.
pub view Headword(id: Str, word: Word) {
  <a class="row-link headword" href="/characters/{id}">
    <Glyph text={word.glyph}/>
    <span class="meaning">{word.meaning}</span>
  </a>
}

pub view VerdictBadge(verdict: Verdict) {
  match verdict {
    :no_readings => <span class="verdict muted">{label(verdict)}</span>
    :agreed => <span class="verdict status success">{label(verdict)}</span>
    :split => <span class="verdict status danger">{label(verdict)}</span>
    :tied => <span class="verdict status warning">{label(verdict)}</span>
  }
}

view Publication(published: Published?) {
  if published is some(latest) {
    if latest.outcome is some(supported) {
      <Outcome supported={supported}/>
      if latest.minority_readings > 0 {
        " "
        <span class="badge">
          {latest.minority_readings.with_noun("minority reading", "minority readings")}
        </span>
      }
    } else {
      <i>"Unresolved"</i>
    }
    if latest.has_changes_since { " "<span class="badge warning">"Changed since"</span> }
  } else {
    <span class="muted">"Under study"</span>
  }
}
