import ../rules/lessons { Lesson }
import ../rules/round { compose }

fn crowd(rivals: Size, seed: Int, placement: Placement = :middle) -> Round {
  target = Singer { vendor: :mira, voice: Vendor.mira.voice() }
  compose(target, Lesson.noon.rivals(:mira)[..rivals], 8, seed, placement) else panic("refused")
}

fn noon(seed: Int) -> Round { crowd(4, seed) }

test "after the signature, everyone sings their own calls in their own voice" (seed: Int) {
  cues = performance(noon(seed)).cues
  expect cues[0].phrase == :signature(:mira)
  for part in noon(seed).parts() {
    own = cues[1..].filter(it => it.vendor == part.vendor)
    expect own.map(it => it.phrase) == part.calls.map(call => Phrase.call(call))
    expect own.all(it => it.voice == part.voice and it.gain == 1.0)
  }
}

test "the calls of a turn overlap, and leave a second in which to answer" (seed: Int) {
  rivals = each(0..5)
  round = crowd(rivals, seed)
  for turn, cues in performance(round).cues[1..].chunks(rivals + 1) {
    expect cues[rivals].start < cues[0].start + 1.2
    expect open_turn(round, cues[0].start + 0.4) == turn
    expect open_turn(round, cues[rivals].start + 1.2 + 1.0) == turn
  }
}

// Voices that began together would be heard as one.
test "no two vendors come in at once" (seed: Int) {
  cues = turns(crowd(each(1..5), seed))
  expect every at in 1..cues.size { cues[at].start - cues[at - 1].start > 0.1 }
}

test "the signature is heard alone, and a program outlasts its calls and answers" (seed: Int) {
  round = crowd(each(0..5), seed)
  Program { cues, end, .. } = performance(round)
  expect cues[0].start + cues[0].phrase.seconds() + 1.0 < cues[1].start
  expect open_turn(round, end - 0.01) == 7 and open_turn(round, end + 0.01) is none
  for whole in [performance(round), replay(round, none)] {
    expect whole.cues.all(it => whole.start <= it.start < whole.end - it.phrase.seconds())
  }
}

test "the target has no fixed place in the order of entry" {
  entries = turns(noon(1)).filter(it => it.vendor == :mira).map(it => it.start.floor_mod(3.0))
  expect Set.of(entries.map(it => it.to_fixed(2))).size >= 3
  expect turns(noon(1)).map(it => it.vendor) != turns(noon(2)).map(it => it.vendor)
}

test "no answer is taken before the first call or after the last" {
  expect [-1.0, 0.2, 0.4, 3.2, 3.4, 24.2, 24.4].map(time => open_turn(noon(1), time))
    == [none, none, 0, 0, 1, 7, none]
}

test "a replay has the same timing, and turns down all but the featured vendor" {
  expect replay(noon(1), none).cues == performance(noon(1)).cues[1..]
  expect replay(noon(1), :kofi).cues.all(it => (it.gain == 1.0) == (it.vendor == :kofi))
}

test "a vendor who's up close is louder than all the others together" (featured: Vendor) {
  cues = replay(noon(1), featured).cues
  expect cues.sum(it => if it.vendor == featured { it.gain } else { -it.gain }) > 0.0
}

test "a round at the stalls has the voices, calls and timing that it has in the middle" (
  seed: Int,
) {
  placed = crowd(4, seed, placement: :stalls)
  expect performance(placed) == Program { ..performance(noon(seed)), placement: :stalls }
  expect replay(placed, :kofi) == Program { ..replay(noon(seed), :kofi), placement: :stalls }
  expect performance(noon(seed)).placement == :middle
}
