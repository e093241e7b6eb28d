// The nine rounds from dawn to noon, in which rivals grow more numerous and more like the target.
import random
import ./placement { Placement }
import ./round { CallCount, Singer, compose, most_rivals }
import ./vendor { Vendor }
import ./voice { Step, Trait, Voice }

pub type Lesson =
  | alone
  | stranger       // One rival is far off in every trait.
  | wide(Trait)    // Two rivals differ in just this trait, and by a lot.
  | narrow(Trait)  // Three rivals differ in just this trait, and by little.
  | noon           // Four rivals are each one step away.

pub const full_round = 8
pub const times = ["6:00", "7:00", "8:00", "8:30", "9:00", "10:00", "10:30", "11:00", "12:00"]

// The traits come in a random order and then in its reverse, so that practice favors none of them.
pub fn in_order(seed: Int) -> List<Lesson> {
  claim result.size == times.size

  // Each trait has one wide round and one narrow one.
  claim every of: Trait {
    result.count(it => it == :wide(of)) == 1 and result.count(it => it == :narrow(of)) == 1
  }

  // Add up the rounds of practice that come before a trait's two, and it's nine for every trait.
  claim every of: Trait {
    every first, early in result {
      every second, late in result {
        if early == :wide(of) and late == :narrow(of) { first < second and first + second == 9 }
      }
    }
  }

  var rng = random.new(seed), traits = [Trait.pitch, :vowel, :pace]
  rng.shuffle(edit traits)
  [a, b, c] = traits
  [:alone, :stranger, :wide(a), :wide(b), :wide(c), :narrow(c), :narrow(b), :narrow(a), :noon]
}

pub fn Lesson.call_count(self) -> CallCount {
  if self is :alone { 4 } else { full_round }
}

// A round that tests one trait stays in the middle, since direction would be a second difference.
pub fn Lesson.placement(self, chosen: Placement) -> Placement {
  match self {
    :wide(_) | :narrow(_) => :middle
    :alone | :stranger | :noon => chosen
  }
}

pub fn Lesson.rivals(self, target: Vendor) -> List<Singer> {
  cast(target, @rival_voices(target.voice()))
}

// Gives each voice to one of the other vendors. Stalls always open in the same order.
pub fn cast(target: Vendor, voices: [Voice]) -> List<Singer> {
  require voices.size <= most_rivals
  claim result.size == voices.size
  claim every at, singer in result {
    singer.voice == voices[at]
      and singer.vendor != target
      and every other in 0..at { result[other].vendor != singer.vendor }
  }

  others = Vendor.all.filter(vendor => vendor != target)
  List.filled_by(voices.size, at => Singer { vendor: others[at], voice: voices[at] })
}

fn Lesson.rival_voices(self, target: Voice) -> List<Voice> {
  match self {
    :alone => []
    :stranger => [moved(moved(moved(target, :pitch, 3), :vowel, 3), :pace, 3)]
    :wide(of) => [2, 3].map(steps => moved(target, of, steps))
    :narrow(of) => [1, 2, -1].map(steps => moved(target, of, steps))
    :noon => Trait.all.map(of => moved(target, of, 1)) + [moved(target, :pitch, -1)]
  }
}

// Moves one trait toward the far end of its scale, or toward the near end if `steps` is negative.
fn moved(voice: Voice, of: Trait, steps: Int) -> Voice {
  from = voice.step(of)
  voice.with_step(of, Step(if from < 2 { from + steps } else { from - steps }))
}

// "Listen" would fail if its round were refused, and the morning couldn't be finished.
pub proof fn every_lesson_makes_a_round(
  lesson: Lesson,
  vendor: Vendor,
  seed: Int,
  placement: Placement,
) {
  spec target = Singer { vendor, voice: vendor.voice() }
  claim compose(target, lesson.rivals(vendor), lesson.call_count(), seed, placement) is not none
}

pub proof fn only_a_twin_stops_a_crowd(
  target: Singer,
  voices: [Voice],
  count: CallCount,
  seed: Int,
  placement: Placement,
) {
  require voices.size <= most_rivals
  claim (compose(target, cast(target.vendor, voices), count, seed, placement) is none)
    == voices.has(target.voice)
}
