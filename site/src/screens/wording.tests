import ../rules/round { Round, compose }
import ../rules/scripts { answered }

// With seed 1 at noon, Mira sings udduuudu, Bruno uuududdu, Tomas duuududd, Odile dudduuud and
// Kofi dduuudud.
fn round_of(lesson: Lesson, seed: Int) -> Round {
  mira = Singer { vendor: :mira, voice: Vendor.mira.voice() }
  compose(mira, lesson.rivals(:mira), lesson.call_count(), seed) else panic("refused")
}

// Each number below 3 to the power of `size` gives a different script.
fn script_number(number: Int, size: Int) -> Text {
  List.filled_by(size, at => [".", "x", "-"][number / 3.pow(at) % 3]).join("")
}

fn verdict_on(scores: [Int]) -> Text {
  verdict(Trait.all.map(of => Tally { of, right: scores[Int(of)], total: 16 }))
}

test "the verdict owns up to ties and to guessing" {
  expect verdict_on([9, 15, 15]) == "Vowel and pace helped you most"
  expect verdict_on([16, 16, 16]) == "All three differences helped you equally"
  expect verdict_on([8, 8, 8]) == "No difference was enough by itself"
}

test "a rival's voice is set against the target's, in the right direction and degree" {
  mira = Vendor.mira.voice()
  expect [0, 2, 4].map(step => contrast(mira.with_step(:pitch, step), mira))
    == ["lower", "a bit lower", "a bit higher"]
  expect [0, 2, 3].map(step => contrast(mira.with_step(:pace, step), mira))
    == ["a bit slower", "a bit quicker", "quicker"]
}

test "a briefing names the traits that are shared, and gives a hint for the one that isn't" {
  kofi = Singer { vendor: :kofi, voice: Vendor.kofi.voice() }
  expect advice(:wide(:pace), kofi)
    == "Two rivals have copied Kofi’s pitch and vowel. Listen for the call that has 6 syllables."
  expect advice(:narrow(:vowel), kofi).starts_with("Three rivals share Kofi’s pitch and pace,")
  expect advice(:narrow(:vowel), kofi).contains("Shape “oh”")
}

test "mistakes that make no slip are just counted" {
  noon = round_of(:noon, 1)
  expect slips(answered(noon, "x..--...")) == "1 wrong answer, and 2 calls unanswered."
  expect slips(answered(noon, "...--...")) == "2 calls unanswered."
  expect slips(answered(noon, "xx.....-")) == "2 wrong answers, and 1 call unanswered."
  expect slips(answered(round_of(:alone, 1), "...x")) == "1 wrong answer."
}

test "any round with answers, misses and no slip gets its two counts, and no other words" {
  round = round_of(each(Lesson.alone, Lesson.stranger, Lesson.noon), 1)
  for number in 0..3.pow(round.size()) {
    script = script_number(number, round.size())
    attempt = answered(round, script)
    (wrong, silent) = (script.bytes.count(it => it == 'x'), script.bytes.count(it => it == '-'))
    if wrong + silent == 0 or silent == round.size() or not attempt.slips().is_empty() { continue }
    said = slips(attempt).replace("answers", "answer").replace("calls", "call")
    expect said == match (wrong, silent) {
      (_, 0) => "{wrong} wrong answer."
      (0, _) => "{silent} call unanswered."
      else => "{wrong} wrong answer, and {silent} call unanswered."
    }
  }
}
