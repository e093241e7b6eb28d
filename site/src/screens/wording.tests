fn verdict_on(scores: [Int]) -> Text {
  verdict(Trait.all.map(of => Tally { of, right: scores[Int(of)], total: 16 }))
}

test "the verdict owns up to ties and to guessing" {
  expect verdict_on([9, 15, 15]) == "Vowel and pace helped you most"
  expect verdict_on([16, 16, 16]) == "All three differences helped you equally"
  expect verdict_on([8, 8, 8]) == "No difference was enough by itself"
}

test "a rival's voice is set against the target's, in the right direction and degree" {
  mira = Vendor.mira.voice()
  expect [0, 2, 4].map(step => contrast(mira.with_step(:pitch, step), mira))
    == ["lower", "a bit lower", "a bit higher"]
  expect [0, 2, 3].map(step => contrast(mira.with_step(:pace, step), mira))
    == ["a bit slower", "a bit quicker", "quicker"]
}

test "a briefing names the traits that are shared, and gives a hint for the one that isn't" {
  kofi = Singer { vendor: :kofi, voice: Vendor.kofi.voice() }
  expect advice(:wide(:pace), kofi)
    == "Two rivals have copied Kofi’s pitch and vowel. Listen for the call that has 6 syllables."
  expect advice(:narrow(:vowel), kofi).starts_with("Three rivals share Kofi’s pitch and pace,")
  expect advice(:narrow(:vowel), kofi).contains("Shape “oh”")
}
