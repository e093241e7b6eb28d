// One morning, as far as the listener has got with it, and the form in which it's saved.
import json { Json }
import ./attempt { Attempt }
import ./calls { Call }
import ./findings { turns_on }
import ./lessons { Lesson }
import ./placement { Placement }
import ./round { Part, Round, Singer, compose }
import ./vendor { Vendor }
import ./voice { Trait }

// The seed gives the order of the rounds. `walked` has those that the listener has walked on from,
// and `score` is the last finished try at the next one.
pub type Morning {
  pub readonly id: Text,
  pub readonly target: Vendor,
  pub readonly seed: Int,
  pub readonly walked: List<Attempt>,
  pub readonly score: Attempt?,
}
  // Each round is just what the page deals for its hour.
  claim every hour, attempt in @walked { is_dealt(attempt.round, @target, @seed, hour) }
  claim if @score is some(attempt) { is_dealt(attempt.round, @target, @seed, @walked.size) }

pub fn deal(target: Vendor, lesson: Lesson, seed: Int, chosen: Placement) -> Round? {
  singer = Singer { vendor: target, voice: target.voice() }
  compose(singer, lesson.rivals(target), lesson.call_count(), seed, lesson.placement(chosen))
}

// A round goes to the stalls just if they're chosen and it has no part in the verdict.
pub proof fn only_a_tallied_round_overrules_the_switch(
  target: Vendor,
  lesson: Lesson,
  seed: Int,
  chosen: Placement,
) {
  claim deal(target, lesson, seed, chosen) is some(round)
    and round.placement == if any of: Trait { turns_on(round, of) } { :middle } else { chosen }
}

// No trait is ever credited with what direction did, in a morning that's played or read back.
pub proof fn direction_never_sways_the_verdict(played: Morning, of: Trait) {
  claim every attempt in played.rounds() {
    if turns_on(attempt.round, of) { attempt.round.placement is :middle }
  }
}

fn is_dealt(round: Round, target: Vendor, seed: Int, hour: Size) -> Bool {
  lesson = lessons.in_order(seed).get(hour) else return false
  round == deal(target, lesson, round.seed, round.placement)
}

pub fn Morning.new(take id: Text, target: Vendor, seed: Int) -> Morning {
  claim result.id == id and result.target == target and not result.has_rounds()

  Morning { id, target, seed, walked: [], score: none }
}

pub fn Morning.lessons(self) -> List<Lesson> { lessons.in_order(@seed) }

pub fn Morning.has_rounds(self) -> Bool { not @walked.is_empty() or @score is not none }

// Every round that has a score.
fn Morning.rounds(self) -> List<Attempt> {
  if @score is some(attempt) { @walked + [attempt] } else { @walked }
}

// Whether this is the same morning as `other`, with all of its scores.
pub fn Morning.includes(self, other: Morning) -> Bool {
  (mine, theirs) = (@rounds(), other.rounds())
  @id == other.id and theirs.size <= mine.size and mine[..theirs.size] == theirs
}

// Whether a tab that has the only copy of this morning drops it for one that another tab has saved.
// A browser has one morning, and a saved round outranks an unsaved one. So this stays only if the
// other has no rounds, or is this very morning with fewer of them.
pub fn Morning.gives_way_to(self, saved: Morning) -> Bool {
  is_ahead = @includes(saved) and not saved.includes(self)
  saved.has_rounds() and not is_ahead
}

// Whether this can take the place of what's saved.
pub fn Morning.carries_on(self, saved: Morning?) -> Bool {
  claim result == spares(self, saved)

  kept = saved else return true
  if not kept.has_rounds() { return true }
  @id == kept.id and @walked.starts_with(kept.walked) and @rounds().size >= kept.rounds().size
}

// Every round that was saved is still there. Only the score of the hour that the morning had
// reached may be another try's.
pub spec fn spares(next: Morning, saved: Morning?) -> Bool {
  kept = saved else return true
  if kept.walked.size == 0 and kept.score is none { return true }
  next.id == kept.id
    and next.walked.size >= kept.walked.size
    and next.walked[..kept.walked.size] == kept.walked
    and (kept.score is none or next.score is not none or next.walked.size > kept.walked.size)
}

pub fn Morning.is_over(self) -> Bool { @walked.size == lessons.times.size }

// A later try at the same round replaces the earlier one.
pub fn Morning.record(edit self, take attempt: Attempt) {
  require is_dealt(attempt.round, @target, @seed, @walked.size)
  claim self == Morning { ..old self, score: attempt }

  @score = attempt
}

pub fn Morning.walk_on(edit self) {
  require @score is not none
  claim old @score is some(attempt)
    and self == Morning { ..old self, walked: old @walked + [attempt], score: none }

  if @score.take() is some(attempt) { @walked.push(attempt) }
}

// The seed would be enough to deal the round again. The parts are saved too, so that a damaged seed
// can't bring back a different round. Those from before the switch have no placement.
pub data SavedRound {
  seed: Int,
  parts: List<Part>,
  answers: List<Call?>,
  placement: Placement = :middle,
}

pub data SavedMorning {
  id: Text,
  target: Vendor,
  seed: Int,
  walked: List<SavedRound>,
  score: SavedRound?,
}

pub SavedMorning is Json { is_saved = true }

fn saved_round(attempt: Attempt) -> SavedRound {
  SavedRound {
    seed: attempt.round.seed,
    parts: attempt.round.parts(),
    answers: attempt.answers,
    placement: attempt.round.placement,
  }
}

pub fn Morning.saved(self) -> SavedMorning {
  SavedMorning {
    id: @id,
    target: @target,
    seed: @seed,
    walked: @walked.map(saved_round),
    score: @score.map(saved_round),
  }
}

fn SavedRound.restore(self, target: Vendor, seed: Int, hour: Size) -> Attempt? {
  claim if result is some(attempt) {
    is_dealt(attempt.round, target, seed, hour) and saved_round(attempt) == self
  }

  claim every attempt: Attempt {
    if is_dealt(attempt.round, target, seed, hour) and saved_round(attempt) == self {
      result == attempt
    }
  }

  round = try deal(target, try lessons.in_order(seed).get(hour), @seed, @placement)
  if round.parts() != @parts or round.placement != @placement { return none }
  Attempt.of(round, @answers)
}

// There's none if any round isn't what the page would have dealt.
pub fn SavedMorning.restore(self) -> Morning? {
  claim if result is some(restored) { restored.saved() == self }
  claim every played: Morning {
    if played.saved() == self { result == played }
  }

  var walked = List<Attempt>()
  for hour, round in @walked { walked.push(try round.restore(@target, @seed, hour)) }
  score = if @score is some(round) {
    some(try round.restore(@target, @seed, walked.size))
  } else {
    none
  }

  Morning { id: @id, target: @target, seed: @seed, walked, score }
}

pub fn Morning.encode(self) -> Text { json.encode(@saved()) }

pub fn decode_unfinished(text: Str) -> Morning? {
  restored = try json.try_decode<SavedMorning>(text)?.restore()
  if restored.is_over() { none } else { restored }
}

// A replay and a score are made from these values alone.
pub proof fn an_unfinished_morning_comes_back_as_it_was(played: Morning) {
  require played.walked.size < 9
  claim decode_unfinished(played.encode()) == played
}
