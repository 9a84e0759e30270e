// What a visitor sees: the sign-in form, and a made-up vote that shows what the app is for.
import ../../share/reading { Ballot, Part, Reading }
import ./layout { Seal }
import ./sign_in { SignInForm }
import ./two_counts { TwoCounts }

const example: List<Ballot> = [
  made_up("Lin", "k", "ɑŋ", "A"),
  made_up("Chen", "k", "ɑŋ", "A"),
  made_up("Huang", "g", "ɑŋ", "B"),
  made_up("Tsai", "g", "æŋ", "A"),
  made_up("Wu", "g", "ɔŋ", "C"),
]

fn made_up(scholar: Str, initial: Part, final: Part, tone: Part) -> Ballot {
  Ballot { scholar_id: scholar, scholar, reading: Reading { initial, final, tone }, evidence: "" }
}

pub view Welcome() {
  <div class="welcome">
    <div class="stack">
      <Seal/>
      <h1>"The Reading "<em>"Nobody"</em>" Proposed"</h1>
      <p class="lead">
        "Our scholars reconstruct how old Chinese characters sounded. We count their readings twice, once whole and once part by part, and publish every dissent beside the result."
      </p>
    </div>
    <SignInForm/>
  </div>
  <section>
    <hgroup>
      <h2>"Why count twice?"</h2>
      <p>
        "In this made-up vote, each part has a majority, and yet no scholar put those parts together."
      </p>
    </hgroup>
    <TwoCounts ballots={example}/>
  </section>
}
