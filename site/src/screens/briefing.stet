// What the listener is told before each round of the morning.
import icons { Icon }
import ../rules/lessons { Lesson }
import ../state/stage
import ./audition { Audition }
import ./buttons { LeaveButton }
import ./heading { Heading }
import ./places { Places }
import ./scales { Scales }
import ./wording

pub view Briefing(lesson: Lesson) {
  <Heading title={wording.title(lesson)}>{wording.advice(lesson, stage.singer)}</Heading>
  <Scales target={stage.singer} rivals={stage.rivals}/>
  <Places/>
  <div class="actions">
    <Audition singer={stage.singer}/>
    for rival in stage.rivals key rival.vendor { <Audition singer={rival}/> }
    <button class="primary" on.click={stage.listen()}><Icon name={icons.ear}/>"Listen"</button>
  </div>
  <LeaveButton/>
}
