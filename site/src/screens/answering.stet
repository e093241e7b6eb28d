// The screen on which the listener enters ups and downs while the market sings.
import icons { Icon }
import widgets/shortcuts { KeyCaps }
import ../rules/attempt { Attempt }
import ../rules/calls { Call }
import ../state/listening
import ../state/player
import ../state/shield
import ./heading { Heading }
import ./notation { Arrow, arrow_icon }
import ./wording

pub view Answering(attempt: Attempt) {
  // The calls don't wait for someone with a short window to find the buttons.
  task show_choices {
    await next_draw()
    Window.scroll_into_view("choices")
  }

  target = attempt.round.target

  <Heading title="Does {target.vendor.label} go up or down?">
    <span role="status">
      if listening.open_turn is some(turn) {
        "Call {turn + 1} of {attempt.round.size()}"
      } else {
        "First, a reminder of the voice: {wording.describe(target.voice)}"
      }
    </span>
  </Heading>
  <ol class="answers drawing" aria-label="Your answers">
    for at, answer in attempt.answers key at {
      <li aria-current={listening.open_turn == at} class.answered={answer is not none}>
        if answer is some(call) { <Arrow call={call}/> } else { "{at + 1}" }
      </li>
    }
  </ol>
  <div class="choices" id="choices">
    for call in Call.all {
      <button aria-disabled={listening.open_turn is none} on.click={listening.answer(call)}>
        <Icon name={arrow_icon(call)}/>
        {wording.direction(call)}
      </button>
    }
  </div>
  <p class="footnote">
    <span class="wide-only">
      "Or press " <KeyCaps keys="up"/> " and " <KeyCaps keys="down"/> ". "
    </span>
    "You can change an answer until the next call begins."
  </p>
  <div class="actions"><button class="ghost" on.click={player.stop()}>"Stop"</button></div>
}

// Takes a click that comes too late for Up or Down, so that it can't press what's there now, or
// move the focus.
pub view Shield() {
  if shield.covered is some(box) {
    <div
      class="shield"
      style.left="{box.x}px"
      style.top="{box.y}px"
      style.width="{box.width}px"
      style.height="{box.height}px"
      on.mousedown.prevent={}
    ></div>
  }
}
