// How a character's two counts compare, in a word or two.
import ../../share/count { Verdict }

pub table verdict_label(verdict: Verdict) -> Str {
  :no_readings => "None yet"
  :agreed      => "Agree"
  :split       => "Differ"
  :tied        => "Tied"
}

pub view VerdictBadge(verdict: Verdict) {
  match verdict {
    :no_readings => <span class="verdict muted">{verdict_label(verdict)}</span>
    :agreed => <span class="verdict status success">{verdict_label(verdict)}</span>
    :split => <span class="verdict status danger">{verdict_label(verdict)}</span>
    :tied => <span class="verdict status warning">{verdict_label(verdict)}</span>
  }
}
