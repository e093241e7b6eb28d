// The verdict over several mornings.
import ./entries { Entry }
import ./findings { Tally }
import ./voice { Trait }

const most_pooled = 5

pub type MorningCount = Int where 2 <= it <= most_pooled

pub data Pool { mornings: MorningCount, tallies: List<Tally> }

// The highest tally needs at least `least` calls, and the leaders are within `margin` of it.
pub data Standard { least: Int, margin: Int }

// Luck grows with the count.
pub table standard(mornings: MorningCount) -> Standard {
  2 => Standard { least: 23, margin: 4 }
  3 => Standard { least: 32, margin: 5 }
  4 => Standard { least: 42, margin: 6 }
  5 => Standard { least: 51, margin: 7 }
}

// The entries are listed newest first.
pub fn add_up(listed: [Entry]) -> Pool? {
  claim (result is none) == (listed.size < 2)

  // The tallies are exactly the sums of the first five listed, or of all if there are fewer.
  claim if result is some(pool) {
    pool.mornings == min(listed.size, 5)
      and pool.tallies.map(it => it.of) == [Trait.pitch, :vowel, :pace]
      and every at, tally in pool.tallies {
        tally.right == listed[..pool.mornings].sum(it => it.tallies()[at].right)
          and tally.total == listed[..pool.mornings].sum(it => it.tallies()[at].total)
      }
  }

  mornings = try MorningCount.of(min(listed.size, most_pooled))
  latest = listed[..mornings]
  tallies = Trait.all.map(of => Tally {
    of,
    right: latest.sum(it => it.tallies()[Int(of)].right),
    total: latest.sum(it => it.tallies()[Int(of)].total),
  })

  Pool { mornings, tallies }
}

pub fn Pool.most_helpful(self) -> List<Tally> {
  spec least = [23, 32, 42, 51][@mornings - 2]
  spec margin = @mornings + 2
  spec is_clear = any top in @tallies { top.right >= least }

  claim result == @tallies.filter(
    tally => is_clear and every other in @tallies { other.right <= tally.right + margin }
  )

  // Nothing is named while a trait that did as well is left out.
  claim every best in result {
    every other in @tallies { result.has(other) or other.right < best.right }
  }

  // Nothing is said to help that did no better than guessing, which gets 8 calls a morning.
  claim every best in result { best.right > 8 * @mornings }

  needed = standard(@mornings)
  top = @tallies.map(it => it.right).max() else return []
  if top < needed.least { return [] }
  @tallies.filter(it => it.right >= top - needed.margin)
}
