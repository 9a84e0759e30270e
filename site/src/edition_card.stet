// An edition as the members read it: the decision, with the minority note beside it.
import locale
import ../../share/changes { Change }
import ../../share/count
import ../../share/edition { Edition, OtherCount, minority_note }
import ../../share/reading { Ballot, Reading }
import ../../share/visible { says_something }
import ./syllable { Outcome, Syllable, Unresolved }

// `since` has what the scholars have done since this edition.
pub view EditionCard(edition: Edition, since: List<Change> = []) {
  <article class="card edition">
    <Decision edition={edition}/>
    <div class="margin">
      <MinorityNote ballots={edition.ballots} published={edition.reading}/>
      if not since.is_empty() { <Since changes={since}/> }
    </div>
  </article>
}

view Decision(edition: Edition) {
  <div class="decision">
    <h3 class="eyebrow">"Edition {edition.number} · {edition.basis()}"</h3>
    if edition.reading is some(reading) {
      <Outcome supported={count.supported(edition.ballots, reading)} is_large={true}/>
    } else {
      <Unresolved why="No reading is published"/>
    }
    <Supporters ballots={edition.ballots} published={edition.reading}/>
    if edition.has_reason() { <blockquote class="prose">{edition.reason}</blockquote> }
    <p class="muted signature">
      "Published by {edition.editor} on {locale.moment_date(edition.published_at)}"
    </p>
    for other in edition.other_counts() { <OtherResult other={other} ballots={edition.ballots}/> }
  </div>
}

pub view Supporters(ballots: List<Ballot>, published: Reading?) {
  live supporters = ballots.filter(ballot => published == ballot.reading)
  live argued = @supporters.filter(ballot => says_something(ballot.evidence))

  if not @supporters.is_empty() {
    <p class="supporters">{locale.list(@supporters.map(ballot => ballot.scholar))}</p>
  }
  if not @argued.is_empty() { <Scholars ballots={@argued}/> }
}

view OtherResult(other: OtherCount, ballots: List<Ballot>) {
  <p class="other-count">
    <span class="eyebrow">"{other.method.title}: "</span>
    if other.found is some(reading) {
      <Outcome supported={count.supported(ballots, reading)}/>
    } else {
      "{other.method.tie_notice(ballots)}"
    }
  </p>
}

pub view MinorityNote(ballots: List<Ballot>, published: Reading?) {
  live camps = minority_note(ballots, published)

  <div class="minority">
    <h3 class="eyebrow">
      if published is none { "Every reading entered" } else { "Minority note" }
    </h3>
    if @camps.is_empty() { <p class="muted">"No scholar entered any other reading."</p> }
    for i, camp in @camps key i {
      <div class="camp">
        <Syllable reading={camp.reading}/>
        <Scholars ballots={camp.ballots}/>
      </div>
    }
  </div>
}

view Scholars(ballots: List<Ballot>) {
  <ul>
    for ballot in ballots {
      <li><b>{ballot.scholar}</b><Evidence ballot={ballot}/></li>
    }
  </ul>
}

view Since(changes: List<Change>) {
  <div class="since">
    <h3 class="eyebrow">"Since this edition"</h3>
    <ul>
      for change in changes key change.ballot.scholar_id {
        <li>
          <b>{change.ballot.scholar}</b>
          " {change.kind.phrase} "
          <Syllable reading={change.ballot.reading}/>
          if change.kind is not :withdrew { <Evidence ballot={change.ballot}/> }
        </li>
      }
    </ul>
  </div>
}

view Evidence(ballot: Ballot) {
  if says_something(ballot.evidence) {
    " "<span class="evidence prose muted">{ballot.evidence}</span>
  }
}
