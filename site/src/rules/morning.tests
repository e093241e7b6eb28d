import ./scripts { answered, at_score }

fn next_try(played: Morning, seed: Int, script: Str, chosen: Placement = :middle) -> Attempt {
  round =
    deal(played.target, played.lessons()[played.walked.size], seed, chosen) else panic("refused")
  answered(round, script)
}

test "a morning keeps the last try at each round, and is over after nine" (
  target: Vendor,
  seed: Int,
) {
  var played = Morning("a", target, seed)
  for hour in 0..9 {
    expect not played.is_over() and played.has_rounds() == (hour > 0)
    played.record(next_try(played, 1, "...."))
    played.record(next_try(played, 2, ".x--"))
    expect played.has_rounds() and played.walked.size == hour
    played.walk_on()
  }

  expect played.is_over() and played.score is none
  expect played.walked.map(it => it.right_count()) == List.filled(9, 1)
}

// Three rounds that were walked on from, and the score of a fourth.
fn under_way(target: Vendor, seed: Int, chosen: Placement) -> Morning {
  var played = Morning("a", target, seed)
  for hour in 0..4 {
    if hour > 0 { played.walk_on() }
    played.record(next_try(played, 7 + hour, ".x-.", chosen: chosen))
  }

  played
}

test "an unfinished morning comes back as it was" (target: Vendor, seed: Int, chosen: Placement) {
  played = under_way(target, seed, chosen)
  expect decode_unfinished(played.encode()) == played
}

test "a morning carries on from itself at any earlier moment, and from no other that has rounds" {
  (early, late) = (at_score(2, "a", :mira, [8, 8, 8]), at_score(4, "a", :mira, [8, 8, 8]))
  var retried = copy late, walked_on = copy late
  retried.record(next_try(retried, 99, "xxxx"))
  walked_on.walk_on()
  expect late.carries_on(early) and late.carries_on(Morning("b", :kofi, 2))
  expect retried.carries_on(late) and walked_on.carries_on(late)
  expect not early.carries_on(late) and not late.carries_on(walked_on)
  expect not at_score(9, "b", :mira, [8, 8, 8]).carries_on(early)
  expect not at_score(9, "a", :mira, [0, 0, 0]).carries_on(late)
}

test "an unsaved morning gives way to any saved round, unless it has that round and more" {
  mine = at_score(4, "a", :mira, [8, 8, 8])
  var earlier = at_score(3, "a", :mira, [8, 8, 8]), retried = copy earlier
  retried.record(next_try(retried, 99, "xxxx"))
  earlier.walk_on()
  expect not mine.gives_way_to(earlier) and not mine.gives_way_to(Morning("b", :kofi, 2))
  expect mine.gives_way_to(mine) and mine.gives_way_to(retried)
  expect mine.gives_way_to(at_score(5, "a", :mira, [8, 8, 8]))
  expect mine.gives_way_to(at_score(1, "b", :mira, [8, 8, 8]))
}

type Damage =
  | twin
  | echo
  | crowded
  | short
  | unanswerable
  | reseeded
  | reordered
  | other_vendor
  | placed

test "a saved morning is refused if any round breaks the page's rules" {
  var saved = under_way(:kofi, 1, each(Placement.all)).saved()
  (first, second) = (copy saved.walked[1], copy saved.walked[2])
  edit round = if each(true, false) { saved.walked[2] } else { saved.score else panic("no score") }
  match each(Damage.all) {
    :twin => round.parts[1].voice = round.parts[0].voice
    :echo => round.parts[1].calls = copy round.parts[0].calls
    :crowded => for _ in 0..4 { round.parts.push(second.parts[1]) }
    :short => round.parts[1].calls.truncate(7)
    :unanswerable => round.answers.push(none)
    :reseeded => round.seed += 1
    :reordered => round = first
    :other_vendor => round.parts[0].vendor = :odile
    :placed => round.placement = :stalls
  }

  expect decode_unfinished(json.encode(saved)) is none
}

test "the stalls are allowed at 6:00, 7:00 and noon, and not where one trait is tested" (
  target: Vendor,
  seed: Int,
) {
  chosen = each(Placement.all)
  rounds = lessons.in_order(seed).map(it => deal(target, it, seed, chosen) else panic("refused"))
  expect rounds.map(it => it.placement)
    == [chosen, chosen, :middle, :middle, :middle, :middle, :middle, :middle, chosen]
}
