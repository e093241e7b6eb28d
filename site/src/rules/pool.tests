import ./scripts { entries_of }

test "the latest five mornings at most are added up, and one alone isn't" {
  count = each(0..8)
  tallies = List.filled_by(count, at => [at, 2 * at, 16 - at])
  pooled = add_up(entries.newest_first(entries_of(tallies)))
  expect pooled.map(found => found.tallies.map(it => "{it.right}/{it.total}").join(" "))
    == match count {
      2 => some("1/32 2/32 31/32")
      3 => "3/48 6/48 45/48"
      4 => "6/64 12/64 58/64"
      5 => "10/80 20/80 70/80"
      6 => "15/80 30/80 65/80"
      7 => "20/80 40/80 60/80"
      else => none
    }
}
