// One morning, as far as the listener has got with it.
import ./attempt { Attempt }
import ./morning { Lesson }
import ./round { Round, Singer, compose }
import ./vendor { Vendor }

// The seed gives the order of the rounds. `walked` has those that the listener has walked on from,
// and `score` is the last finished try at the next one.
pub type Morning {
  pub readonly id: Text,
  pub readonly target: Vendor,
  pub readonly seed: Int,
  pub readonly walked: List<Attempt>,
  pub readonly score: Attempt?,
}
  // Each round is just what the page deals for its hour.
  claim every hour, attempt in @walked { is_dealt(attempt.round, @target, @seed, hour) }
  claim if @score is some(attempt) { is_dealt(attempt.round, @target, @seed, @walked.size) }

pub fn deal(target: Vendor, lesson: Lesson, seed: Int) -> Round? {
  singer = Singer { vendor: target, voice: target.voice() }
  compose(singer, lesson.rivals(target), lesson.call_count(), seed)
}

fn is_dealt(round: Round, target: Vendor, seed: Int, hour: Size) -> Bool {
  lesson = morning.lessons(seed).get(hour) else return false
  round == deal(target, lesson, round.seed)
}

pub fn Morning.new(take id: Text, target: Vendor, seed: Int) -> Morning {
  claim result.id == id and result.target == target and not result.has_rounds()

  Morning { id, target, seed, walked: [], score: none }
}

pub fn Morning.lessons(self) -> List<Lesson> { morning.lessons(@seed) }

pub fn Morning.has_rounds(self) -> Bool { not @walked.is_empty() or @score is not none }

pub fn Morning.is_over(self) -> Bool { @walked.size == morning.times.size }

// A later try at the same round replaces the earlier one.
pub fn Morning.record(edit self, take attempt: Attempt) {
  require is_dealt(attempt.round, @target, @seed, @walked.size)
  claim self == Morning { ..old self, score: attempt }

  @score = attempt
}

pub fn Morning.walk_on(edit self) {
  require @score is not none
  claim old @score is some(attempt)
    and self == Morning { ..old self, walked: old @walked + [attempt], score: none }

  if @score.take() is some(attempt) { @walked.push(attempt) }
}
