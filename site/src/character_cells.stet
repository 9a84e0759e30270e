// The columns of the list of characters.
import extra/data_table { Column, FilterOption, column }
import ../../share/count { Verdict }
import ../../share/word { Period, Word }
import ../../src/overview { Listed, Published }
import ./glyph { Glyph }
import ./syllable { Outcome }

pub fn columns() -> List<Column> {
  periods = Period.all.map(period => FilterOption { value: period.name, label: period.label })
  [
    column("word.meaning", "Character", cell_class: "wrap", also_shows: ["word.glyph"]),
    column("word.period", "Period", options: periods),
    column("reading_count", "Readings"),
    column("verdict", "Counts today"),
    column("publication", "Published", cell_class: "wrap", has_data: false),
  ]
}

pub view Cell(listed: Listed, field: Str) {
  match field {
    "word.meaning" => <Headword id={listed.id} word={listed.word}/>
    "word.period" => "{listed.word.period.label}"
    "reading_count" => if listed.reading_count is some(count) {
      <span class="reading-count">"{count}"</span>
    }
    "verdict" => if listed.is_sealed {
      <span class="verdict status">"Sealed"</span>
    } else if listed.verdict is some(verdict) {
      <VerdictBadge verdict={verdict}/>
    }
    else => <span class="publication"><Publication published={listed.published}/></span>
  }
}

// In a table, this makes the whole row a link to the character's screen.
pub view Headword(id: Str, word: Word) {
  <a class="row-link headword" href="/characters/{id}">
    <Glyph text={word.glyph}/>
    <span class="meaning">{word.meaning}</span>
  </a>
}

pub view VerdictBadge(verdict: Verdict) {
  match verdict {
    :no_readings => <span class="verdict muted">"None yet"</span>
    :agreed => <span class="verdict status success">"Agree"</span>
    :split => <span class="verdict status danger">"Differ"</span>
    :tied => <span class="verdict status warning">"Tied"</span>
  }
}

view Publication(published: Published?) {
  if published is some(latest) {
    if latest.outcome is some(supported) {
      <Outcome supported={supported}/>
      if latest.minority_readings > 0 {
        " "
        <span class="badge">
          {latest.minority_readings.with_noun("minority reading", "minority readings")}
        </span>
      }
    } else {
      <i>"Unresolved"</i>
    }
    if latest.has_changes_since { " "<span class="badge warning">"Changed since"</span> }
  } else {
    <span class="muted">"Under study"</span>
  }
}
