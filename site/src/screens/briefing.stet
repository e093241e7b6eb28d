// What the listener is told before each round of the morning.
import icons { Icon }
import ../rules/lessons { Lesson }
import ../state/current
import ../state/stage
import ../state/walk
import ./audition { Audition }
import ./heading { Heading }
import ./places { Places }
import ./scales { Scales }
import ./wording

pub view Briefing(lesson: Lesson) {
  <Heading title={wording.title(lesson)}>{wording.advice(lesson, stage.singer)}</Heading>
  <Scales target={stage.singer} rivals={stage.rivals}/>
  <Places/>
  <div class="actions">
    <Audition singer={stage.singer}/>
    for rival in stage.rivals key rival.vendor { <Audition singer={rival}/> }
    <button class="primary" on.click={stage.listen()}><Icon name={icons.ear}/>"Listen"</button>
  </div>
  <LeaveButton/>
}

pub view LeaveButton() {
  <p class="footnote">
    <button class="link" on.click={walk.ask_to_abandon()}>"Choose another vendor"</button>
  </p>
}

// The hours of the morning, with the present one marked.
pub view Hours() {
  <ol class="hours drawing" aria-label="Round {current.walked.size + 1} of {lessons.times.size}">
    for at, time in lessons.times key at {
      <li class.past={at < current.walked.size} aria-current={at == current.walked.size}>{time}</li>
    }
  </ol>
}
