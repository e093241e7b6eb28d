// The listener's visit to the market: whom they follow, and how far through the morning they are.
import ../rules/attempt { Attempt }
import ../rules/morning { Lesson }
import ../rules/round { Singer, compose }
import ../rules/vendor { Vendor }
import ../sound/program
import ./listening
import ./player

pub type Place = meeting | morning | summary

pub var place = Place.meeting
pub var target = Vendor.mira
pub var lessons: List<Lesson> = []

// The rounds that the listener has finished and moved on from.
pub var attempts: List<Attempt> = []

pub live singer = Singer { vendor: @target, voice: @target.voice() }
pub live lesson: Lesson? = if @place is :morning { @lessons.get(@attempts.size) } else { none }
pub live rivals: List<Singer> = @lesson?.rivals(@target) else []

pub fn choose(vendor: Vendor) {
  @target = vendor
  player.play(program.solo(@singer, :signature(vendor)))
}

pub fn go_to(next: Place) {
  listening.reset()
  @place = next
}

pub fn begin_morning() {
  @lessons = morning.lessons(fresh_seed())
  @attempts = []
  go_to(:morning)
}

// The calls are new each time, so nothing can be remembered from an earlier try.
pub fn listen() {
  count = @lesson?.call_count() else return
  round = compose(@singer, @rivals, count, fresh_seed()) else return
  listening.hear(round)
}

pub fn move_on() {
  :done(attempt) = listening.phase else return
  @attempts.push(attempt)
  go_to(if @attempts.size < @lessons.size { :morning } else { :summary })
}

fn fresh_seed() -> Int { Random.below(1 << 30) }
