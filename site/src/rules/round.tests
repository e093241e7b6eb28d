const mira = Singer { vendor: :mira, voice: Vendor.mira.voice() }
const kofi = Singer { vendor: :kofi, voice: Vendor.kofi.voice() }

test "everyone sings in the voice that they were given" {
  round = compose(mira, [kofi], 8, 1, :middle) else panic("Kofi doesn't sound like Mira")
  expect round.parts().map(it => Singer { vendor: it.vendor, voice: it.voice }) == [mira, kofi]
}

test "a rival with the target's very voice is refused" {
  expect compose(mira, [kofi, Singer { vendor: :odile, voice: mira.voice }], 8, 1, :middle) is none
}

test "a vendor who's given two parts is refused, even in two voices" {
  vendor = each(Vendor.mira, Vendor.kofi)
  expect compose(mira, [kofi, Singer { vendor, voice: Vendor.odile.voice() }], 8, 1, :middle)
    is none
}

test "the calls follow the seed" {
  expect compose(mira, [kofi], 8, 1, :middle) == compose(mira, [kofi], 8, 1, :middle)
  expect compose(mira, [kofi], 8, 1, :middle) != compose(mira, [kofi], 8, 2, :middle)
}

test "nothing about a turn can be learned from earlier rounds" {
  at = each(0..8)
  rounds = List.filled_by(60, seed => compose(mira, [kofi], 8, seed, :middle) else panic("refused"))
  expect Set.of(rounds.map(it => (it.target.calls[at], it.rivals[0].calls[at]))).size == 4
}
