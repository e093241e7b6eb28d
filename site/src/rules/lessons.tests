fn steps_between(a: Voice, b: Voice) -> Int { Trait.all.sum(of => (a.step(of) - b.step(of)).abs()) }

test "whoever is followed, rivals grow more numerous and draw closer" (target: Vendor, seed: Int) {
  distances = in_order(seed).map(lesson => {
    lesson.rivals(target).map(rival => "{steps_between(rival.voice, target.voice())}").join(" ")
  })

  expect distances == ["", "9", "2 3", "2 3", "2 3", "1 2 1", "1 2 1", "1 2 1", "1 1 1 1"]
}

test "a lesson in one trait leaves the other two the same" (target: Vendor, of: Trait) {
  lesson = each(Lesson.wide(of), Lesson.narrow(of))
  expect lesson.rivals(target).all(rival => rival.voice.differences(target.voice()) == [of])
}

test "each trait comes once wide and once narrow" (seed: Int, of: Trait) {
  expect in_order(seed).has(:wide(of)) and in_order(seed).has(:narrow(of))
  expect in_order(seed).size == times.size
}

test "the traits come in each of their six orders, and then in its reverse" {
  orders = List.filled_by(60, seed => {
    traits = in_order(seed)
      .filter_map(it => if it is :wide(of) | :narrow(of) { some(of.name) } else { none })
    traits.join(" ")
  })

  expect Set.of(orders) == Set<Text>.of([
    "pitch vowel pace pace vowel pitch",
    "pitch pace vowel vowel pace pitch",
    "vowel pitch pace pace pitch vowel",
    "vowel pace pitch pitch pace vowel",
    "pace pitch vowel vowel pitch pace",
    "pace vowel pitch pitch vowel pace",
  ])
}

test "every lesson makes a round, with no vendor or voice twice" (vendor: Vendor, seed: Int) {
  for lesson in in_order(seed) {
    target = Singer { vendor, voice: vendor.voice() }
    made = compose(target, lesson.rivals(vendor), lesson.call_count(), seed, :middle)
    parts = made?.parts() else panic("the round was refused")
    expect Set.of(parts.map(it => it.vendor)).size == parts.size
    expect Set.of(parts.map(it => it.voice)).size == parts.size
  }
}
