// How a round went.
import ../rules/attempt { Attempt }
import ../state/visit
import ./heading { Heading }
import ./score { Score }
import ./wording

pub view Review(attempt: Attempt) {
  <Heading title={wording.outcome(attempt)}>{wording.slips(attempt)}</Heading>
  <Score attempt={attempt}/>
  <div class="actions">
    <button on.click={visit.listen()}>"Try again with new calls"</button>
    <button class="primary" on.click={visit.move_on()}>"Walk on"</button>
  </div>
}
