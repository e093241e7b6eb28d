const plain = Voice { pitch: :low, vowel: :oh, pace: :quick }

test "moving one trait leaves the others alone" {
  expect plain.with_step(:vowel, 4) == Voice { pitch: :low, vowel: :ee, pace: :quick }
}

test "the differences are the traits that aren't shared" {
  expect plain.differences(plain).is_empty()
  expect plain.differences(Voice { pitch: :deep, vowel: :oh, pace: :slow }) == [:pitch, :pace]
}
