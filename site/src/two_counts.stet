// The two counts, side by side, each with its result and the votes behind it.
import locale
import ../../share/count
import ../../share/count { Verdict }
import ../../share/edition
import ../../share/plurality { ranked, votes_for, winner }
import ../../share/reading { Ballot, Slot }
import ./syllable { Outcome, Piece, Syllable, Unresolved }

pub table headline(verdict: Verdict) -> Str {
  :no_readings => "No readings yet"
  :agreed      => "The two counts agree"
  :split       => "The two counts differ"
  :tied        => "A tie stays unresolved"
}

// There has to be at least one ballot.
pub view TwoCounts(ballots: List<Ballot>) {
  <div class="two-counts">
    <WholeCount ballots={ballots}/>
    <PartsCount ballots={ballots}/>
  </div>
}

view WholeCount(ballots: List<Ballot>) {
  live votes = count.readings(ballots)
  live best = count.whole(ballots)

  <div class="card count by-whole">
    <h3 class="eyebrow">"Counted whole"</h3>
    if @best is some(reading) {
      <Outcome supported={count.supported(ballots, reading)} is_large={true}/>
    } else {
      <Unresolved why="The leading readings are tied"/>
    }
    <ul class="votes">
      for i, reading in ranked(@votes) key i {
        <Tally votes={votes_for(@votes, reading)} voters={ballots.size} has_won={@best == reading}>
          <Syllable reading={reading}/>
        </Tally>
      }
    </ul>
  </div>
}

view PartsCount(ballots: List<Ballot>) {
  live tied = count.tied_slots(ballots)

  <div class="card count by-parts">
    <h3 class="eyebrow">"Assembled from parts"</h3>
    if count.assembled(ballots) is some(reading) {
      <Outcome supported={count.supported(ballots, reading)} is_large={true}/>
    } else if @tied.size == Slot.all.size {
      <Unresolved why="Tied on {edition.named(@tied)}"/>
    } else {
      <Unresolved why="Tied on the {locale.list(@tied.map(slot => Text(slot.name)))}"/>
    }
    <div class="votes slots">
      for slot in Slot.all key slot { <SlotCount slot={slot} ballots={ballots}/> }
    </div>
  </div>
}

view SlotCount(slot: Slot, ballots: List<Ballot>) {
  live votes = count.parts(ballots, slot)
  live best = winner(@votes)

  <div>
    <h4 class="eyebrow">"{slot.label} "<span lang="zh-Hant-TW">{slot.term}</span></h4>
    <ul aria-label="Votes on the {slot.name}">
      for part in ranked(@votes) {
        <Tally votes={votes_for(@votes, part)} voters={ballots.size} has_won={@best == part}>
          <Piece slot={slot} text={part} is_plain={@best != part}/>
        </Tally>
      }
    </ul>
  </div>
}

view Tally(votes: Int, voters: Int, has_won: Bool, children: view()) {
  <li class.won={has_won}>
    <span>children()</span>" "
    <span class="track" aria-hidden="true">
      <span class="share" style.width="{votes * 100 / max(voters, 1)}%"></span>
    </span>
    <span class="number">"{votes}"</span>
  </li>
}
