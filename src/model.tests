// Runs generated steps on the server and on a plain model of NOTES.md, and compares what a member
// is then sent. The model has its own counting, and mustn't use any from share/.
import calls { Seen }
import csv
import server/scenarios { TestClient }
import ../share/edition { Choice }
import ./account { joined }
import ./characters
import ./handbook
import ./main { play }
import ./meetings { new_meeting, typed }
import ./publishing
import ./scenes {
  docket, enter, paradox, proposal_of, spellings, study, tied_tone, tied_wholes, withdraw,
}

const scholar_names: [Str] = ["ann", "bo", "cy", "di", "eve"]
const on_offer: [Str] = ["k ang 平", "g ang 平", "k eng 上", "g ang 上"]

type Opening = split | tone_tied | wholes_tied
type Scholar = Int where 0 <= it < 3
type Offer = Int where 0 <= it < 4

type Step =
  | enter(Scholar, Offer)
  | withdraw(Scholar)
  | publish(Choice)
  | publish_unexplained(Choice)
  | publish_without_looking(Choice)

type Steps = List<Step> where it.size <= 10

// Each scholar's reading, in the order of `scholar_names`, or "" if they have none.
type Entered = List<Text>

data PlainEdition { entered: Entered, choice: Choice, reason: Text }
data Model { entered: Entered, editions: List<PlainEdition> = [] }

fn sole_leader(votes: [Text]) -> Text? {
  for vote in votes {
    support = votes.count(it => it == vote)
    if votes.all(rival => rival == vote or votes.count(it => it == rival) < support) { return vote }
  }

  none
}

fn result_of(entered: Entered, choice: Choice) -> Text? {
  votes = entered.filter(spelled => spelled != "")
  if choice is :unresolved { return none }
  if choice is :whole { return sole_leader(votes) }
  var parts = List<Text>()
  for i in 0..3 {
    parts.push(try sole_leader(votes.map(vote => Text(vote.split(' ').list()[i]))))
  }

  parts.join(" ")
}

// Returns whether it's accepted. `seen` is how things stood when the editor last looked.
fn Model.publish(edit self, seen: Model, choice: Choice, reason: Str) -> Bool {
  (whole, assembled) = (result_of(@entered, :whole), result_of(@entered, :assembled))
  agreed = whole is not none and whole == assembled
  is_on_offer = match choice {
    :whole => whole is not none
    :assembled => assembled is not none and not agreed
    :unresolved => @entered.any(spelled => spelled != "") and (whole is none or assembled is none)
  }

  next = PlainEdition { entered: @entered, choice, reason }
  if seen != self or not is_on_offer or (reason == "" and not agreed) { return false }
  if @editions.last() == next { return false }
  @editions.push(next)
  true
}

// The latest edition's decision, and where each of its scholars stands.
fn Model.handbook_rows(self) -> List<Text> {
  latest = @editions.last() else return []
  published = result_of(latest.entered, latest.choice)
  var rows: List<Text> = ["{@editions.size} Published {published else ""}: {latest.reason}"]
  for i, spelled in latest.entered {
    if spelled == "" { continue }
    standing = if published == spelled { "In support" } else { "Minority note" }
    rows.push("{standing} {spelled}: {scholar_names[i]}")
  }

  rows.sorted()
}

fn handbook_rows(member: TestClient) -> List<Text> {
  var rows = List<Text>()
  for row in csv.rows(member.send(Server.handbook.sheet()), ',') {
    [_, _, _, number, standing, initial, final, tone, scholar, reason, _] =
      row else panic("a row has 11 cells")
    spelled = "{initial} {final} {tone}"
    if standing.starts_with("Published") {
      rows.push("{number} Published {spelled.trim()}: {reason}")
    }

    if standing is "In support" | "Minority note" { rows.push("{standing} {spelled}: {scholar}") }
  }

  rows.sorted()
}

test "the server agrees with a plain model" (opening: Opening, steps: Steps) with scenarios {
  set_time_limit(5m)
  play(() => {
    first_readings = match opening {
      :split => paradox
      :tone_tied => tied_tone
      :wholes_tied => tied_wholes
    }

    (group, mei) = (study(first_readings), joined("mei"))
    var model = Model { entered: first_readings.map(spelled => Text(spelled)) }
    var model_seen = copy model, seen = docket(group.editor, group.id)
    for step in steps {
      match step {
        :enter(who, offer) => {
          enter(group.scholars[who], group.id, on_offer[offer])
          model.entered[who] = on_offer[offer]
        }
        :withdraw(who) => if model.entered[who] != "" {
          withdraw(group.scholars[who], group.id, model.entered[who])
          model.entered[who] = ""
        }
        :publish(choice) | :publish_unexplained(choice) | :publish_without_looking(choice) => {
          if step is not :publish_without_looking(_) {
            (model_seen, seen) = (copy model, docket(group.editor, group.id))
          }

          reason = if step is :publish_unexplained(_) { "" } else { "The fanqie decides it." }
          reply = group.editor.post_call(
            Server.publishing.publish(group.id, Seen.of(seen), choice, reason)
          )
          expect reply.status() < 500
          is_accepted = model.publish(model_seen, choice, reason)
          expect (reply.status() == 200) == is_accepted
        }
      }

      expect handbook_rows(mei) == model.handbook_rows()
    }
  })
}

// The rest is a model of a round, which has a `Model` for each of these characters.
const glyphs: [Str] = ["東", "同"]

type RowEntry = empty | reading(Offer) | same_as_most | invalid | outdated

type RoundStep =
  | save_worksheet(Scholar, RowEntry, RowEntry)
  | close
  | take_out_first
  | publish_first
  | publish_together(ticks_first: Bool, looks_again: Bool)

type RoundSteps = List<RoundStep> where it.size <= 8

data RoundModel { characters: List<Model>, is_closed: Bool = false, is_first_out: Bool = false }

fn RowEntry.spelled(self) -> Text {
  match self {
    :empty => "  "
    :reading(offer) => on_offer[offer]
    :same_as_most | :outdated => on_offer[0]
    :invalid => "k  平"
  }
}

// This and the next two return whether it's accepted.
fn RoundModel.save(edit self, who: Scholar, rows: [RowEntry]) -> Bool {
  if rows.any(row => row is :invalid | :outdated) { return false }
  if @is_first_out and rows[0] is not :empty { return false }
  for i, row in rows {
    if row is not :empty { @characters[i].entered[who] = row.spelled() }
  }

  true
}

fn RoundModel.take_out_first(edit self) -> Bool {
  would_unseal = not @is_closed and @characters[0].entered.any(spelled => spelled != "")
  if @is_first_out or would_unseal { return false }
  @is_first_out = true
  true
}

fn RoundModel.publish_together(edit self, seen: RoundModel, ticks_first: Bool) -> Bool {
  from = if ticks_first and not seen.is_first_out { 0 } else { 1 }
  if from == 0 and @is_first_out { return false }
  var next = copy @characters
  for i in from..next.size {
    if not next[i].editions.is_empty() { return false }
    if not next[i].publish(seen.characters[i], :whole, "") { return false }
  }

  if @is_closed { @characters = next }
  @is_closed
}

fn listing(entered: Entered) -> List<Text> {
  List.filled_by(entered.size, i => "s{i + 1}: {entered[i]}").filter(it => not it.ends_with(": "))
}

test "a round agrees with a plain model" (early: RoundSteps, late: RoundSteps) with scenarios {
  set_time_limit(5m)
  first_row: RowEntry = each(:same_as_most, :empty)  // Only an unread character leaves early.
  play(() => {
    meeting = new_meeting(scholar_count: 3)
    (ed, ids) = (meeting.editor, glyphs.map(glyph => meeting.character(glyph)))
    var model = RoundModel { characters: glyphs.map(_ => Model { entered: ["", "", ""] }) }
    var model_seen = copy model, calls_seen = [0, 1].map(from => meeting.publishing(glyphs[from..]))
    first_steps: List<RoundStep> = [:save_worksheet(0, first_row, :same_as_most)]
    last_steps: List<RoundStep> = [:publish_together(true, false), :publish_together(false, true)]
    for step in first_steps + early + [RoundStep.close] + late + last_steps {
      if step is :close {
        meeting.close()
        model.is_closed = true
      }

      if step is :close | :publish_together(_, true) {
        (model_seen, calls_seen) =
          (copy model, [0, 1].map(from => meeting.publishing(glyphs[from..])))
      }

      refusal_status = if step is :take_out_first and model.is_first_out { 404 } else { 400 }
      (reply, is_accepted) = match step {
        :close => continue
        :save_worksheet(who, first, second) => {
          entries = [first, second]
          rows = List.filled_by(2, i => {
            was = if entries[i] is :outdated { "x x x" } else { model.characters[i].entered[who] }
            cells = "{entries[i].spelled().replace(" ", "|")}|"
            (glyphs[i], typed(cells, was: if was == "" { none } else { proposal_of(was) }))
          })

          (meeting.scholars[who].post_call(meeting.saving(rows)), model.save(who, entries))
        }
        :take_out_first => (ed.post_call(meeting.taking_out(glyphs[0])), model.take_out_first())
        :publish_first => {
          (seen, now) = (Seen.of(docket(ed, ids[0])), copy model.characters[0])
          sent = ed.post_call(Server.publishing.publish(ids[0], seen, :whole, ""))
          (sent, model.is_closed and model.characters[0].publish(now, :whole, ""))
        }
        :publish_together(ticks_first, _) => {
          from = if ticks_first { 0 } else { 1 }
          (ed.post_call(calls_seen[from]), model.publish_together(model_seen, ticks_first))
        }
      }

      expect reply.status() == if is_accepted { 200 } else { refusal_status }
      expect meeting.glyphs() == if model.is_first_out { "同弓風中空" } else { "東同弓風中空" }
      for i, character in model.characters {
        expect spellings(ed, ids[i])
          == if model.is_closed { listing(character.entered) } else { [] }
        editions = ed.send(Server.characters.one(ids[i])).editions.reversed()
        held =
          editions.map(it => it.ballots.map(b => "{b.scholar}: {b.reading.spelled()}").sorted())
        expect held == character.editions.map(it => listing(it.entered))
      }
    }
  })
}
