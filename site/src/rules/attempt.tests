import ./round { Singer, compose }
import ./scripts { answered }

// Mira is the target, and her rivals are Bruno, Tomas, Odile and Kofi.
fn full_market(seed: Int) -> Round {
  singers = Vendor.all.map(vendor => Singer { vendor, voice: vendor.voice() })
  rivals = singers.filter(it => it.vendor != :mira)
  compose(singers[1], rivals, 8, seed, :middle) else panic("the vendors' own voices all differ")
}

test "right answers are counted, and stay with the target" (seed: Int) {
  attempt = answered(full_market(seed), "..x..-..")
  expect attempt.right_count() == 6
  expect attempt.attention() == [:mira, :mira, none, :mira, :mira, none, :mira, :mira]
}

test "two wrong answers in a row aren't a slip, and a silence breaks a run" (seed: Int) {
  script = each("...xx...", "00-00-00", "--------", "........")
  expect answered(full_market(seed), script).slips().is_empty()
}

test "following any rival for five calls is put down to that rival" (seed: Int) {
  round = full_market(seed)
  rival = each(0..4)
  script = each("?????---", "--?????-", "---?????").replace("?", "{rival}")
  expect answered(round, script).slips().map(it => it.vendor) == [round.rivals[rival].vendor]
}

// With this seed Mira sings udduuudu, Bruno uuududdu, Tomas duuududd and Kofi dduuudud.
test "a slip runs from its first wrong answer to its last" {
  attempt = answered(full_market(1), "00000000")
  expect attempt.slips() == [Slip { vendor: :bruno, from: 1, to: 6 }]
  expect attempt.attention() == [:mira, :bruno, :bruno, :bruno, :bruno, :bruno, :mira, :mira]
}

test "attention can slip to two stalls in one round" {
  expect answered(full_market(1), "111..333").slips()
    == [Slip { vendor: :tomas, from: 0, to: 3 }, Slip { vendor: :kofi, from: 5, to: 8 }]
}

// Odile sings dudduuud, so calls 4 to 8 match her, and begin and end wrong.
test "where two stretches share an answer, the earlier one keeps it" {
  expect answered(full_market(1), "---22222").slips() == [Slip { vendor: :odile, from: 3, to: 8 }]
  attempt = answered(full_market(1), ".xx22222")
  expect attempt.slips() == [Slip { vendor: :bruno, from: 1, to: 4 }]
  expect attempt.attention() == [:mira, :bruno, :bruno, :bruno, :mira, :mira, none, none]
}

// Calls 3 to 8 match Tomas, but Kofi has the first of those.
test "what's left of the later stretch counts if it's a slip by itself" {
  expect answered(full_market(1), "33111111").slips()
    == [Slip { vendor: :kofi, from: 0, to: 3 }, Slip { vendor: :tomas, from: 4, to: 8 }]
}

test "two separate mistakes can make a slip, and the right answers between them still count" {
  attempt = answered(full_market(1), "....x..x")
  expect attempt.slips() == [Slip { vendor: :tomas, from: 4, to: 8 }]
  expect attempt.right_count() == 6
}

test "four answers that match a rival aren't a slip, if just one of them is wrong" {
  attempt = answered(full_market(1), "----0000")
  expect attempt.slips().is_empty() and attempt.right_count() == 3
}

test "a later answer replaces an earlier one" {
  var attempt = answered(full_market(1), "x.......")
  attempt.answer(0, full_market(1).target.calls[0])
  expect attempt.right_count() == 8
}

// README.md gives this figure. Only where the rivals go against the target matters, and there are
// seven ways to deal that.
test "a guesser in a full market gets a clear slip in about 8% of rounds" {
  deals = Map.of(List.filled_by(60, full_market), round => {
    (List.filled_by(3, at => round.rivals[0].calls[at] == round.target.calls[at]), round)
  })

  expect deals.size == 7
  var clear = 0
  for _, round in deals {
    for guesses in 0..256 {
      script = List.filled_by(8, at => if (guesses >> at) % 2 == 0 { "." } else { "x" }).join("")
      attempt = answered(round, script)
      if attempt.slips().any(it => attempt.is_clear(it)) { clear += 1 }
    }
  }

  expect (100.0 * F64(clear) / (7.0 * 256.0)).round() == 8.0
}
