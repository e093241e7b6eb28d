import ./lessons { Lesson }
import ./round { Singer, compose }
import ./scripts { answered }
import ./vendor { Vendor }

fn played(lesson: Lesson, script: Str) -> Attempt {
  target = Singer { vendor: :odile, voice: Vendor.odile.voice() }
  answered(compose(target, lesson.rivals(:odile), 8, 1, :middle) else panic("refused"), script)
}

fn leaders(pitch: Int, vowel: Int, pace: Int) -> List<Trait> {
  scores = [pitch, vowel, pace]
  most_helpful(Trait.all.map(of => Tally { of, right: scores[Int(of)], total: 16 }))
    .map(it => it.of)
}

test "only the rounds that isolate a trait count toward it" {
  attempts = [
    played(:alone, "........"),
    played(:stranger, "........"),
    played(:wide(:pitch), ".......x"),
    played(:narrow(:pitch), "....--xx"),
    played(:wide(:pace), "...xxxxx"),
    played(:noon, "........"),
  ]
  expect tallies(attempts).map(it => "{it.of.name} {it.right}/{it.total}")
    == ["pitch 11/16", "vowel 0/0", "pace 3/8"]
  expect not are_comparable(tallies(attempts))
}

test "tallies are comparable after a round of each trait, and not before any" {
  expect are_comparable(tallies(Trait.all.map(of => played(:wide(of), "........"))))
  expect not are_comparable(tallies([]))
}

test "a whole morning gives each trait sixteen calls, whoever is followed" (
  vendor: Vendor,
  seed: Int,
) {
  target = Singer { vendor, voice: vendor.voice() }
  attempts = lessons.in_order(seed).map(lesson => {
    Attempt(
      compose(target, lesson.rivals(vendor), lesson.call_count(), seed, :middle)
        else panic("refused")
    )
  })

  expect tallies(attempts).map(it => it.total) == [16, 16, 16]
}

test "traits within two calls of the highest lead with it, if that has over three quarters" {
  expect leaders(12, 15, 9) == [:vowel]
  expect leaders(14, 9, 14) == [:pitch, :pace]
  expect leaders(13, 11, 10) == [:pitch, :vowel]
  expect leaders(13, 8, 0) == [:pitch]
  expect leaders(12, 8, 0).is_empty() and leaders(12, 12, 12).is_empty()
}
