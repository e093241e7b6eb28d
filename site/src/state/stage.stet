// Who sings on this screen, and from where.
import ../rules/lessons { Lesson }
import ../rules/placement { Placement }
import ../rules/round { Singer, compose }
import ../rules/vendor { Vendor }
import ../sound/program
import ./choice
import ./crowd
import ./current
import ./listening
import ./placing
import ./player
import ./visit

pub live target: Vendor = match current.morning {
  some(played) if visit.screen is not :aside(:workshop) => played.target
  else => listening.round_in_hand?.target.vendor else choice.vendor
}

pub live singer = Singer { vendor: @target, voice: @target.voice() }

pub live lesson: Lesson? = if visit.screen is :morning {
  current.morning?.lessons().get(current.walked.size)
} else {
  none
}

// A round in hand keeps its voices, whatever another tab does to the crowd.
pub live rivals: List<Singer> = match @lesson {
  some(lesson) => lesson.rivals(@target)
  none =>
    lessons.cast(@target, listening.round_in_hand?.rivals.map(it => it.voice) else crowd.voices)
}

// Where the next voice to sing will come from. A briefing says this, and its buttons play it.
pub live placement: Placement = @lesson?.placement(placing.chosen) else placing.chosen

pub fn meet(vendor: Vendor) {
  choice.pick(vendor)
  player.play(program.solo(@singer, :signature(vendor), @placement))
}

// The calls are new each time, so nothing can be remembered from an earlier try. This deals from
// what the screen shows, apart from `morning.deal`, against which a morning checks the round.
pub fn listen() {
  if visit.catch_up() { return }
  count = @lesson?.call_count() else lessons.full_round
  round = compose(@singer, @rivals, count, fresh_seed(), @placement)
    else panic("Listen is disabled while the target has a twin")
  if visit.screen is :morning {
    listening.try_morning_round(round)
  } else {
    listening.try_crowd_round(round)
  }
}

pub fn fresh_seed() -> Int { Random.below(1 << 30) }
