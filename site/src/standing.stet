// A character's readings as they are now, and how they count.
import locale
import ../../share/count
import ../../share/reading { Ballot }
import ../../src/lookalikes { Lookalikes }
import ./ballot_table { BallotTable }
import ./two_counts { TwoCounts, headline }

pub view Standing(ballots: List<Ballot>, lookalikes: List<Lookalikes>, awaited: List<Text>) {
  if ballots.is_empty() {
    <div class="empty">
      <h2>{headline(:no_readings)}</h2>
      <p>"Both counts appear here as the scholars enter their readings."</p>
    </div>
  } else {
    <section>
      <hgroup>
        <h2>{headline(count.verdict(ballots))}</h2>
        <p>"As it stands today, with {ballots.size.with_noun("reading", "readings")}."</p>
      </hgroup>
      for i, alike in lookalikes key i {
        <p class="alert warning">
          "The {alike.slot.name}s {locale.list(alike.spellings.map(it => "“{it}”"))} look alike, but are different text, so they're counted apart."
        </p>
      }
      <TwoCounts ballots={ballots}/>
    </section>
    <section>
      <hgroup>
        <h2>"Each scholar's reading"</h2><p>"The colored parts have the most support."</p>
      </hgroup>
      <BallotTable ballots={ballots}/>
      if not awaited.is_empty() {
        <p class="muted">"Still to hear from {locale.list(awaited)}."</p>
      }
    </section>
  }
}
