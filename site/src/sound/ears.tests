fn decibels(power: F64) -> Int {
  (10.0 * power.log10()).round().to_int() else panic("silence")
}

fn left_less_right(ears: Ears) -> Int { decibels((ears.left / ears.right).powi(2)) }

test "the stalls stand 6 dB apart, from Bruno on the left to Kofi on the right" {
  expect Vendor.all.map(it => left_less_right(gains(:stalls, it))) == [12, 6, 0, -6, -12]
  expect Vendor.all.map(it => left_less_right(gains(:middle, it))) == [0, 0, 0, 0, 0]
}

test "a voice has the same power over both ears wherever it stands" {
  Ears { left, right } = gains(each(Placement.all), each(Vendor.all))
  expect decibels((left * left + right * right) / 2.0) == 0
}
