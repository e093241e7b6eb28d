// A finished morning: which difference helped most, and every answer in one score.
import ../rules/findings { Tally }
import ../rules/lessons
import ../rules/morning { Morning }
import ../rules/voice { Trait }
import ./heading { Heading }
import ./score { Answers, Legend }
import ./wording

// The children go under the verdict.
pub view Results(played: Morning, children: view()) {
  tallies = findings.tallies(played.walked)

  <Heading title={wording.verdict(tallies)}>
    "In six of the rounds, just one thing set {played.target.label} apart. Since luck "
    "plays a part, a difference is named only if the best one got more than three quarters of its "
    "calls, and any within two calls of the best count as about equal."
  </Heading>
  children()
  <div class="panels drawing">
    <section class="panel">
      <h3>"Calls matched by one difference alone"</h3>
      for tally in tallies {
        <Finding tally={tally} is_best={findings.most_helpful(tallies).has(tally)}>
          <p>{explanation(tally.of)}</p>
        </Finding>
      }
      <small>"The notch is what guessing would get."</small>
    </section>
    <section class="panel">
      <h3>"Where your attention went"</h3>
      <WholeScore played={played}/>
    </section>
  </div>
}

pub view Finding(tally: Tally, is_best: Bool, children: view() = view() {}) {
  <div class="finding" class.best={is_best}>
    <strong>{tally.of.label}</strong>
    <div class="bar"><div style.width="{100 * tally.right / tally.total}%"></div></div>
    <span class="figure">"{tally.right} of {tally.total}"</span>
    children()
  </div>
}

table explanation(of: Trait) -> Str {
  :pitch => "The ear chains notes of a similar height into one stream. When two ranges cross, the chain can jump to the wrong singer."
  :vowel => "The shape of the mouth makes some overtones louder. That color can mark out a voice even when every note is shared."
  :pace  => "Sounds that swell and fade together are heard as one thing, and a different pulse lets you listen in the others’ gaps."
}

view WholeScore(played: Morning) {
  for at, attempt in played.walked key at {
    <div class="hour">
      <span><small>{lessons.times[at]}</small> {wording.title(played.lessons()[at])}</span>
      <Answers attempt={attempt}/>
      <span class="figure">"{attempt.right_count()}/{attempt.round.size()}"</span>
    </div>
  }
  <Legend played={played}/>
}
