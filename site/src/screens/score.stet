// The colored score: a line of calls for each stall, and a thread that runs through the calls that
// the listener followed.
import ../rules/attempt { Attempt }
import ../rules/morning { Morning }
import ../rules/round { Part }
import ../rules/vendor { Vendor }
import ../scene/portrait { Portrait }
import ../sound/program
import ../state/player
import ./notation { Arrow, Beads }
import ./wording

pub view Score(attempt: Attempt) {
  <div class="score panel drawing" role="group" aria-label="The score">
    <div class="line you">
      <div class="who"><strong>"You"</strong></div>
      <Answers attempt={attempt}/>
    </div>
    <div class="stalls">
      <div class="overlay"><Thread attempt={attempt}/></div>
      for part in attempt.round.parts() {
        <div class="line vendor-{part.vendor.name}">
          <div class="who">
            <Portrait vendor={part.vendor}/>
            <strong>{part.vendor.label}</strong>
            <small>{wording.contrast(part.voice, attempt.round.target.voice)}</small>
          </div>
          <Calls part={part} attempt={attempt}/>
        </div>
      }
    </div>
  </div>
}

// Each answer has the color of the stall that it followed.
pub view Answers(attempt: Attempt) {
  <ol class="marks">
    for at, followed in attempt.attention() key at {
      remark = wording.mark(attempt, at, followed)
      <li>
        <span
          class="mark vendor-{followed?.name else "unknown"}"
          class.possible={attempt.is_in_doubt(at)}
          class.missed={attempt.answers[at] is none}
          class.wrong={attempt.is_wrong(at)}
          title={remark}
        >
          if attempt.answers[at] is some(call) { <Arrow call={call}/> }
          <span class="sr-only">" {remark}"</span>
        </span>
      </li>
    }
  </ol>
}

// What the marks in a whole morning's answers mean, and how often attention slipped to each stall.
pub view Legend(played: Morning) {
  <ul class="legend">
    <li class="vendor-{played.target.name}">"with {played.target.label}"</li>
    for vendor in Vendor.all {
      <SlipCount played={played} vendor={vendor} is_clear={true}/>
      <SlipCount played={played} vendor={vendor} is_clear={false}/>
    }
    <li class="vendor-unknown">"wrong"</li>
    <li class="missed">"no answer"</li>
  </ul>
}

view SlipCount(played: Morning, vendor: Vendor, is_clear: Bool) {
  kind = if is_clear { "clear" } else { "possible" }
  count = played.walked.sum(attempt => {
    attempt.slips().count(slip => slip.vendor == vendor and attempt.is_clear(slip) == is_clear)
  })

  if count > 0 {
    <li class="vendor-{vendor.name}" class.possible={not is_clear}>
      "{count.with_noun("{kind} slip", "{kind} slips")} to {vendor.label}"
    </li>
  }
}

view Calls(part: Part, attempt: Attempt) {
  attention = attempt.attention()

  <ol class="calls">
    for at, call in part.calls key at {
      is_followed = attention[at] == part.vendor
      <li>
        <span
          class="call"
          class.followed={is_followed}
          class.possible={is_followed and attempt.is_in_doubt(at)}
        >
          <span class="tune"><Beads phrase={:call(call)} pace={part.voice.pace}/></span>
          <Arrow call={call}/>
        </span>
      </li>
    }
  </ol>
}

// The picture has a unit for each call and each line. The thread is dotted where it skips calls,
// and faint into, along and out of a possible slip.
view Thread(attempt: Attempt) {
  stops = thread_stops(attempt)

  <svg
    viewBox="-0.5 -0.5 {attempt.round.size()} {attempt.round.parts().size}"
    preserveAspectRatio="none"
    aria-hidden="true"
  >
    <Playhead/>
    for at in 1..stops.size {
      (from, to) = (stops[at - 1], stops[at])
      <path
        class="thread"
        class.possible={attempt.is_in_doubt(from.call) or attempt.is_in_doubt(to.call)}
        class.lost={to.call > from.call + 1}
        d="M{from.call} {from.line}C{to.call} {from.line} {from.call} {to.line} {to.call} {to.line}"
      />
    }
  </svg>
}

// Shades the call that's being replayed.
view Playhead() {
  live call = max(player.time / program.turn_seconds, 0.0).floor()

  if player.playing is not none {
    <rect class="playhead" x={@call - 0.5} y="-0.5" width="1" height="100%"/>
  }
}

type Stop { call: Size, line: Int }

fn thread_stops(attempt: Attempt) -> List<Stop> {
  parts = attempt.round.parts()
  var stops = List<Stop>()
  for call, followed in attempt.attention() {
    if parts.find_where(it => it.vendor == followed) is some(line) {
      stops.push(Stop { call, line })
    }
  }

  stops
}
