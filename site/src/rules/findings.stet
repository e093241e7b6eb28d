// Which kind of difference helped the listener most.
import ./attempt { Attempt }
import ./round { Round }
import ./voice { Trait }

// The calls that were matched when this trait was all that set the target apart.
pub data Tally { key of: Trait, right: Int, total: Int }

// A round in which two traits differ says nothing about either, so it isn't counted.
pub fn tallies(attempts: [Attempt]) -> List<Tally> {
  claim result.map(it => it.of) == [Trait.pitch, :vowel, :pace]
  claim every tally in result {
    telling = attempts.filter(it => turns_on(it.round, tally.of))
    tally.right == telling.sum(it => it.right_count())
      and tally.total == telling.sum(it => it.round.size())
  }

  Trait.all.map(of => {
    telling = attempts.filter(it => isolates(it.round, of))
    Tally {
      of,
      right: telling.sum(it => it.right_count()),
      total: telling.sum(it => it.round.size()),
    }
  })
}

// Whether there are rivals, and each differs from the target in this trait and in no other.
pub spec fn turns_on(round: Round, of: Trait) -> Bool {
  target = round.target.voice
  round.rivals.size > 0 and every rival in round.rivals {
    (rival.voice.pitch != target.pitch) == (of is :pitch)
      and (rival.voice.vowel != target.vowel) == (of is :vowel)
      and (rival.voice.pace != target.pace) == (of is :pace)
  }
}

fn isolates(round: Round, of: Trait) -> Bool {
  claim result == turns_on(round, of)

  not round.rivals.is_empty()
    and round.rivals.all(rival => rival.voice.differences(round.target.voice) == [of])
}

// Tallies can be compared once each trait has had the same number of calls.
pub fn are_comparable(tallies: [Tally]) -> Bool {
  claim result == every a in tallies {
    every b in tallies { a.total == b.total and a.total > 0 }
  }

  tallies.all(it => it.total > 0 and it.total == tallies[0].total)
}

// The traits within two calls of the highest tally, since luck easily makes a lead that small.
// Guessing gets half of the calls, so there are none unless the highest got over three quarters.
pub fn most_helpful(tallies: [Tally]) -> List<Tally> {
  spec is_clear = any top in tallies {
    4 * top.right > 3 * top.total and every other in tallies { other.right <= top.right }
  }

  claim every tally in tallies {
    result.has(tally) == (is_clear and every other in tallies { other.right <= tally.right + 2 })
  }

  // A difference is named alone only if it leads each of the others by three calls or more.
  claim if result.size == 1 {
    every other in tallies { other == result[0] or result[0].right >= other.right + 3 }
  }

  // Nothing is named while a trait that did as well is left out.
  claim every best in result {
    every other in tallies { result.has(other) or other.right < best.right }
  }

  // No leader is made up, or named twice.
  claim every best in result {
    result.count(it => it == best) == tallies.count(it => it == best)
  }

  top = tallies.map(it => it.right).max() else return []
  if not tallies.any(it => it.right == top and 4 * it.right > 3 * it.total) { return [] }
  tallies.filter(it => it.right >= top - 2)
}
