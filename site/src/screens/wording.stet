// The sentences that the page builds from its data.
import ../rules/attempt { Attempt, Slip }
import ../rules/calls { Call }
import ../rules/findings { Tally }
import ../rules/lessons { Lesson }
import ../rules/placement { Placement }
import ../rules/pool { Pool, Standard }
import ../rules/round { Singer }
import ../rules/vendor { Vendor }
import ../rules/voice { Trait, Voice }

pub fn step_name(voice: Voice, of: Trait) -> Text {
  match of {
    :pitch => voice.pitch.name
    :vowel => "“{voice.vowel.name}”"
    :pace => voice.pace.name
  }
}

pub fn describe(voice: Voice) -> Text { Trait.all.map(of => step_name(voice, of)).join(" · ") }

pub table direction(call: Call) -> Str {
  :rise => "Up"
  :fall => "Down"
}

pub fn title(lesson: Lesson) -> Text {
  match lesson {
    :alone => "The empty square"
    :stranger => "A second stall opens"
    :wide(of) => "Only {of.name} differs"
    :narrow(of) => "Closer in {of.name}"
    :noon => "The noon chorus"
  }
}

pub fn advice(lesson: Lesson, target: Singer) -> Text {
  name = target.vendor.label
  match lesson {
    :alone => "{name} will sing four calls alone. After each one, say whether it went up or down."
    :stranger =>
      "The newcomer is nothing like {name}, and either may come in first. Answer for {name} only."
    :wide(of) => "Two rivals have copied {name}’s {other_traits(of)}. {hint(of, target.voice)}"
    :narrow(of) => "Three rivals share {name}’s {other_traits(of)}, and come closer in {of.name}. {hint(of, target.voice)}"
    :noon => "Every stall is open, and each is one small step from {name}. Use everything you know."
  }
}

pub table places(placement: Placement) -> Str {
  :stalls => "Each voice comes from its own stall."
  :middle => "All voices come from the middle."
}

fn other_traits(of: Trait) -> Text {
  Trait.all.filter(it => it != of).map(it => it.name).join(" and ")
}

fn hint(of: Trait, voice: Voice) -> Text {
  match of {
    :pitch => "Hum the last note of the signature phrase, and stay at that height."
    :vowel => "Shape “{voice.vowel.name}” with your own lips, and wait for it."
    :pace => "Listen for the call that has {voice.pace.syllables} syllables."
  }
}

pub fn outcome(attempt: Attempt) -> Text {
  (right, total) = (attempt.right_count(), attempt.round.size())
  name = attempt.round.target.vendor.label
  if right == total { return "You matched all {total} of {name}’s calls" }
  "You matched {right} of {name}’s {total} calls"
}

pub fn slips(attempt: Attempt) -> Text {
  clear = attempt.slips().filter(it => attempt.is_clear(it))
  possible = attempt.slips().filter(it => not attempt.is_clear(it))
  var sentences = List<Text>()
  if not clear.is_empty() {
    sentences.push("Your answers slipped to {stretches(clear)}.")
  }

  if not possible.is_empty() {
    sentences.push("Your answers may have slipped to {stretches(possible)}.")
  }

  if not sentences.is_empty() { return sentences.join(" ") }
  if attempt.right_count() == attempt.round.size() { return "Your ear never left the stall." }
  if attempt.answers.all(it => it is none) {
    return "No answers came in. Press Up or Down after each call, while the singing goes on."
  }

  misses(attempt)
}

fn stretches(found: [Slip]) -> Text {
  found.map(it => "{it.vendor.label} for calls {it.from + 1} to {it.to}").join(", and to ")
}

fn misses(attempt: Attempt) -> Text {
  wrong = attempt.wrong_count(0, attempt.round.size())
  unanswered = attempt.answers.count(it => it is none)
  var counts = List<Text>()
  if wrong > 0 {
    counts.push(wrong.with_noun("wrong answer", "wrong answers"))
  }

  if unanswered > 0 {
    counts.push("{unanswered.with_noun("call", "calls")} unanswered")
  }

  "{counts.join(", and ")}."
}

pub fn mark(attempt: Attempt, at: Size, followed: Vendor?) -> Text {
  if followed is some(vendor) {
    return if attempt.is_in_doubt(at) { "maybe with {vendor.label}" } else { "with {vendor.label}" }
  }

  if attempt.answers[at] is none { "no answer" } else { "wrong" }
}

// How a voice differs from the target's.
pub fn contrast(voice: Voice, target: Voice) -> Text {
  if voice == target { return "your vendor" }
  words: List<Text> = voice.differences(target).map(of => {
    is_above = voice.step(of) > target.step(of)
    degree = if (voice.step(of) - target.step(of)).abs() == 1 { "a bit " } else { "" }
    match of {
      :pitch => "{degree}{if is_above { "higher" } else { "lower" }}"
      :vowel => "on {step_name(voice, of)}"
      :pace => "{degree}{if is_above { "quicker" } else { "slower" }}"
    }
  })

  words.join(", ")
}

pub fn verdict(tallies: [Tally]) -> Text { name_leaders(findings.most_helpful(tallies)) }

pub fn pooled_verdict(pooled: Pool) -> Text {
  "Over your last {pooled.mornings} mornings: {name_leaders(pooled.most_helpful())}"
}

pub fn pooled_standard(pooled: Pool) -> Text {
  Standard { least, margin } = pool.standard(pooled.mornings)
  "Over {pooled.mornings} mornings each trait has {pooled.tallies[0].total} calls. A difference is named only if the best one got at least {least}, and any within {margin} calls of the best count as about equal."
}

pub const invitation =
  "One morning says little. Finish another, and they’ll be added up for a surer verdict."

fn name_leaders(leaders: [Tally]) -> Text {
  match leaders {
    [] => "No difference clearly helped"
    [best] => "{best.of.label} helped you most"
    [a, b] => "{a.of.label} and {b.of.name} helped you about equally"
    else => "All three differences helped you about equally"
  }
}
