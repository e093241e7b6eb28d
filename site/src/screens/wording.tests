fn verdict_on(scores: [Int]) -> Text {
  verdict(Trait.all.map(of => Tally { of, right: scores[Int(of)], total: 16 }))
}

test "the verdict owns up to ties and to guessing" {
  expect verdict_on([9, 15, 15]) == "Vowel and pace helped you most"
  expect verdict_on([16, 16, 16]) == "All three differences helped you equally"
  expect verdict_on([8, 8, 8]) == "No difference was enough by itself"
}
