// A character's readings as they are now, and how they count.
import locale
import ../../share/count
import ../../share/reading { Ballot }
import ../../src/lookalikes { Lookalikes }
import ./ballot_table { BallotTable }
import ./two_counts { TwoCounts, headline }

pub view CountsToday(ballots: List<Ballot>, lookalikes: List<Lookalikes>, awaited: List<Text>) {
  if ballots.is_empty() {
    <div class="empty">
      <h2>{headline(:no_readings)}</h2>
      <p>"Both counts appear here as the scholars enter their readings."</p>
    </div>
  } else {
    <section>
      <hgroup>
        <h2>{headline(count.verdict(ballots))}</h2>
        <p>"As it stands today, with {ballots.size.with_noun("reading", "readings")}."</p>
      </hgroup>
      for i, alike in lookalikes key i { <LookalikeWarning alike={alike} ballots={ballots}/> }
      <TwoCounts ballots={ballots}/>
    </section>
    <section>
      <hgroup>
        <h2>"Each scholar's reading"</h2><p>"The colored parts have the most support."</p>
      </hgroup>
      <BallotTable ballots={ballots}/>
      if not awaited.is_empty() {
        <p class="muted">"Still to hear from {locale.list(awaited)}."</p>
      }
    </section>
  }
}

// Two spellings may be drawn just the same, so this says who wrote each.
pub view LookalikeWarning(alike: Lookalikes, ballots: List<Ballot>) {
  live credited = alike.spellings.map(spelling => {
    writers = ballots.filter(ballot => ballot.reading.part(alike.slot) == spelling)
    "“{spelling}” ({writers.map(ballot => ballot.scholar).join(", ")})"
  })

  <p class="alert warning">
    "The {alike.slot.name}s {locale.list(@credited)} look alike, but are different text, so they're counted apart."
  </p>
}
