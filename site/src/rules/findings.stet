// Which kind of difference helped the listener most.
import ./attempt { Attempt }
import ./round { Round }
import ./voice { Trait }

// The calls that were followed when this trait was all that set the target apart.
pub data Tally { key of: Trait, right: Int, total: Int }

// A round in which two traits differ says nothing about either, so it isn't counted.
pub fn tallies(attempts: [Attempt]) -> List<Tally> {
  Trait.all.map(of => {
    telling = attempts.filter(it => isolates(it.round, of))
    Tally {
      of,
      right: telling.sum(it => it.right_count()),
      total: telling.sum(it => it.round.size()),
    }
  })
}

fn isolates(round: Round, of: Trait) -> Bool {
  not round.rivals.is_empty()
    and round.rivals.all(rival => rival.voice.differences(round.target.voice) == [of])
}

// Tallies can be compared once each trait has had the same number of calls.
pub fn are_comparable(tallies: [Tally]) -> Bool {
  tallies.all(it => it.total > 0 and it.total == tallies[0].total)
}

// The traits with the most calls followed, of which there are several in a tie. Guessing gets half
// of the calls, so a trait only counts as a help if it got more than two thirds.
pub fn most_helpful(tallies: [Tally]) -> List<Tally> {
  claim every best in result {
    every other in tallies { best.right >= other.right }
  }

  claim every tally in tallies {
    result.has(tally)
      == (3 * tally.right > 2 * tally.total
        and every other in tallies { other.right <= tally.right })
  }

  top = tallies.map(it => it.right).max() else return []
  tallies.filter(it => it.right == top and 3 * it.right > 2 * it.total)
}
