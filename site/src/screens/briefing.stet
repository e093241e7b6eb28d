// What the listener is told before each round of the morning.
import icons { Icon }
import ../rules/morning { Lesson }
import ../state/visit
import ./heading { Heading }
import ./wording

pub view Briefing(lesson: Lesson) {
  <Heading title={wording.title(lesson)}>{wording.advice(lesson, visit.singer)}</Heading>
  <div class="actions">
    <button class="primary" on.click={visit.listen()}><Icon name={icons.ear}/>"Listen"</button>
  </div>
}

// The hours of the morning, with the present one marked.
pub view Hours() {
  <ol class="hours" aria-label="Round {visit.attempts.size + 1} of {morning.times.size}">
    for at, time in morning.times key at {
      <li class.past={at < visit.attempts.size} aria-current={at == visit.attempts.size}>{time}</li>
    }
  </ol>
}
