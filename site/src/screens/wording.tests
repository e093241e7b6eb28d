import ../rules/round { Round, compose }
import ../rules/scripts { answered, entries_of }

// With seed 1 at noon, Mira sings udduuudu, Bruno uuududdu, Tomas duuududd, Odile dudduuud and
// Kofi dduuudud.
fn round_of(lesson: Lesson, seed: Int) -> Round {
  mira = Singer { vendor: :mira, voice: Vendor.mira.voice() }
  compose(mira, lesson.rivals(:mira), lesson.call_count(), seed, :middle) else panic("refused")
}

// Each number below 3 to the power of `size` gives a different script.
fn script_number(number: Int, size: Int) -> Text {
  List.filled_by(size, at => [".", "x", "-"][number / 3.pow(at) % 3]).join("")
}

fn verdict_on(scores: [Int], total: Int = 16) -> Text {
  verdict(Trait.all.map(of => Tally { of, right: scores[Int(of)], total }))
}

test "the verdict owns up to small leads and to guessing" {
  expect verdict_on([12, 8, 8]) == "No difference clearly helped"
  expect verdict_on([13, 10, 10]) == "Pitch helped you most"
  expect verdict_on([11, 8, 13]) == "Pitch and pace helped you about equally"
  expect verdict_on([9, 15, 15]) == "Vowel and pace helped you about equally"
  expect verdict_on([16, 14, 15]) == "All three differences helped you about equally"
  expect verdict_on([16, 16, 16]) == "All three differences helped you about equally"
  expect verdict_on([8, 8, 8]) == "No difference clearly helped"
  expect verdict_on([6, 3, 3], total: 8) == "No difference clearly helped"
  expect verdict_on([4, 7, 4], total: 8) == "Vowel helped you most"
}

test "whatever the tallies, a difference is said to help most just if it's high and three ahead" {
  total = each(8, 16)
  scores = [each(0..=total), each(0..=total), each(0..=total)]
  for at, of in Trait.all {
    is_ahead = scores.count(it => it > scores[at] - 3) == 1
    expect (verdict_on(scores, total: total) == "{of.label} helped you most")
      == (is_ahead and scores[at] > total * 3 / 4)
  }
}

fn pool_of(mornings: [[Int; 3]]) -> Pool { pool.add_up(entries_of(mornings)) else panic("too few") }

test "pooled verdicts at the edges of the table" {
  expect pooled_verdict(pool_of([[14, 12, 11], [14, 12, 12]]))
    == "Over your last 2 mornings: Pitch and vowel helped you about equally"
  expect verdict_on([12, 8, 8]) == "No difference clearly helped"
  expect verdict_on([11, 8, 9]) == "No difference clearly helped"
  expect pooled_verdict(pool_of([[12, 8, 8], [11, 8, 9]]))
    == "Over your last 2 mornings: Pitch helped you most"
  expect pooled_verdict(pool_of([[12, 8, 8], [10, 8, 9]]))
    == "Over your last 2 mornings: No difference clearly helped"
  expect pooled_verdict(pool_of(List.filled(5, [10, 10, 10])))
    == "Over your last 5 mornings: No difference clearly helped"
  expect pooled_verdict(pool_of(List.filled(4, [10, 10, 10]) + [[11, 10, 10]]))
    == "Over your last 5 mornings: All three differences helped you about equally"
}

test "each row of the table is applied to the call, and is given in a sentence" {
  (mornings, total, least, margin) =
    each((2, 32, 23, 4), (3, 48, 32, 5), (4, 64, 42, 6), (5, 80, 51, 7))
  (scores, said) = each(
    ([least - 1, 0, 0], "No difference clearly helped"),
    ([least - margin - 1, 0, least], "Pace helped you most"),
    ([0, least - margin, least], "Vowel and pace helped you about equally"),
    ([total - margin - 1, total, total - margin], "Vowel and pace helped you about equally"),
  )
  pooled = pool_of(List.filled_by(mornings, at => [
    (scores[0] + at) / mornings,
    (scores[1] + at) / mornings,
    (scores[2] + at) / mornings,
  ]))
  expect pooled_verdict(pooled) == "Over your last {mornings} mornings: {said}"
  expect pooled_standard(pooled)
    == "Over {mornings} mornings each trait has {total} calls. A difference is named only if the best one got at least {least}, and any within {margin} calls of the best count as about equal."
}

test "a rival's voice is set against the target's, in the right direction and degree" {
  mira = Vendor.mira.voice()
  expect [0, 2, 4].map(step => contrast(mira.with_step(:pitch, step), mira))
    == ["lower", "a bit lower", "a bit higher"]
  expect [0, 2, 3].map(step => contrast(mira.with_step(:pace, step), mira))
    == ["a bit slower", "a bit quicker", "quicker"]
}

test "a briefing names the traits that are shared, and gives a hint for the one that isn't" {
  kofi = Singer { vendor: :kofi, voice: Vendor.kofi.voice() }
  expect advice(:wide(:pace), kofi)
    == "Two rivals have copied Kofi’s pitch and vowel. Listen for the call that has 6 syllables."
  expect advice(:narrow(:vowel), kofi).starts_with("Three rivals share Kofi’s pitch and pace,")
  expect advice(:narrow(:vowel), kofi).contains("Shape “oh”")
}

test "mistakes that make no slip are just counted" {
  noon = round_of(:noon, 1)
  expect slips(answered(noon, "x..--...")) == "1 wrong answer, and 2 calls unanswered."
  expect slips(answered(noon, "...--...")) == "2 calls unanswered."
  expect slips(answered(noon, "xx.....-")) == "2 wrong answers, and 1 call unanswered."
  expect slips(answered(round_of(:alone, 1), "...x")) == "1 wrong answer."
}

test "any round with answers, misses and no slip gets its two counts, and no other words" {
  round = round_of(each(Lesson.alone, Lesson.stranger, Lesson.noon), 1)
  for number in 0..3.pow(round.size()) {
    script = script_number(number, round.size())
    attempt = answered(round, script)
    (wrong, silent) = (script.bytes.count(it => it == 'x'), script.bytes.count(it => it == '-'))
    if wrong + silent == 0 or silent == round.size() or not attempt.slips().is_empty() { continue }
    said = slips(attempt).replace("answers", "answer").replace("calls", "call")
    expect said == match (wrong, silent) {
      (_, 0) => "{wrong} wrong answer."
      (0, _) => "{silent} call unanswered."
      else => "{wrong} wrong answer, and {silent} call unanswered."
    }
  }
}

// Answers at noon, with "u" for up and "d" for down.
fn entered(keys: Str) -> Attempt {
  var attempt = Attempt(round_of(:noon, 1))
  for at, key in keys.bytes {
    attempt.answer(at, if key == 'u' { :rise } else { :fall })
  }

  attempt
}

test "a slip with four wrong answers is stated, and one with fewer is only possible" {
  expect outcome(entered("uuududdu")) == "You matched 4 of Mira’s 8 calls"
  expect slips(entered("uuududdu")) == "Your answers slipped to Bruno for calls 2 to 6."
  expect outcome(entered("uddududd")) == "You matched 6 of Mira’s 8 calls"
  expect slips(entered("uddududd")) == "Your answers may have slipped to Tomas for calls 5 to 8."
}

test "each kind of slip has one sentence, and the clear one comes first" {
  expect slips(entered("duuuddud"))
    == "Your answers slipped to Tomas for calls 1 to 5. Your answers may have slipped to Kofi for calls 6 to 8."
  noon = round_of(:noon, 1)
  expect slips(answered(noon, "111..333"))
    == "Your answers may have slipped to Tomas for calls 1 to 3, and to Kofi for calls 6 to 8."
}

test "whatever the answers, a slip is stated as fact just if four of its answers are wrong" {
  round = round_of(:noon, each(1, 2, 3))
  for number in 0..3.pow(8) {
    script = script_number(number, 8)
    attempt = answered(round, script)
    (stated, doubted) = slips(attempt).cut_text("Your answers may have slipped")
    for slip in attempt.slips() {
      is_clear = script.bytes[slip.from..slip.to].count(it => it == 'x') >= 4
      named = "to {slip.vendor.label} for calls {slip.from + 1} to {slip.to}"
      expect stated.contains(named) == is_clear
      expect (doubted else "").contains(named) == not is_clear
    }
  }
}

test "the closer rounds say in what the rivals come closer" {
  mira = Singer { vendor: :mira, voice: Vendor.mira.voice() }
  expect Trait.all.map(of => advice(:narrow(of), mira)) == [
    "Three rivals share Mira’s vowel and pace, and come closer in pitch. Hum the last note of the signature phrase, and stay at that height.",
    "Three rivals share Mira’s pitch and pace, and come closer in vowel. Shape “eh” with your own lips, and wait for it.",
    "Three rivals share Mira’s pitch and vowel, and come closer in pace. Listen for the call that has 3 syllables.",
  ]
}

test "no briefing's advice speaks of where voices come from, which its own line does" {
  vendor = each(Vendor.all)
  for lesson in lessons.in_order(1) {
    words = advice(lesson, Singer { vendor, voice: vendor.voice() })
    for place in ["side", "left", "right", "middle", "behind"] { expect not words.contains(place) }
  }
}
