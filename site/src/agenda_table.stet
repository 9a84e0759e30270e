// A closed round's characters, with what each count gives today.
import extra/data_table { Query, column }
import ../../share/count
import ../../share/edition { Method }
import ../../share/reading { Ballot, Reading }
import ../../src/agenda { Item }
import ./counts_today { LookalikeWarning }
import ./headword { Headword }
import ./syllable { Outcome }
import ./take_out { Leaver, TakeOutButton, take_out_columns }
import ./verdict_badge { VerdictBadge }

pub view AgendaTable(items: List<Item>, may_take_out: Bool, on.take_out: Leaver) {
  live columns = [
    column("word.meaning", "Character", sortable: false, cell_class: "wrap"),
    column("verdict", "Counts today", width: 230, cell_class: "wrap", has_data: false),
    column("whole", Method.whole.title, cell_class: "wrap", has_data: false),
    column("in_parts", Method.in_parts.title, cell_class: "wrap", has_data: false),
    column("publication", "Standing", width: 120, has_data: false),
  ] + take_out_columns(may_take_out)
  live table = data_table.table(items, item => item.id, @columns, Query { page_size: items.size })

  <data_table.Table table={@table} label="Agenda">
    view cell(item, field) {
      match field {
        "word.meaning" => <Headword id={item.id} word={item.word}/>
        "verdict" => {
          <div>
            <VerdictBadge verdict={count.verdict(item.ballots)}/>
            for i, alike in item.lookalikes key i {
              <LookalikeWarning alike={alike} ballots={item.ballots}/>
            }
          </div>
        }
        "whole" => <Counted
          method={:whole}
          found={count.whole(item.ballots)}
          ballots={item.ballots}
        />
        "in_parts" => <Counted
          method={:in_parts}
          found={count.assembled(item.ballots)}
          ballots={item.ballots}
        />
        "actions" => <TakeOutButton id={item.id} word={item.word} on.press={on.take_out(value)}/>
        else => if item.is_published {
          <span class="publication">"Published"</span>
        } else {
          <span class="publication muted">"Under study"</span>
        }
      }
    }
  </data_table.Table>
}

view Counted(method: Method, found: Reading?, ballots: List<Ballot>) {
  <p class="counted counted-{method.name}">
    if found is some(reading) {
      <Outcome supported={count.supported(ballots, reading)}/>
    } else if ballots.is_empty() {
      <span class="muted">"No readings"</span>
    } else {
      <i>{method.tie_notice(ballots)}</i>
    }
  </p>
}
