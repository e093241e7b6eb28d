// Whether each note is above, level with or below the one before. A listener remembers that shape,
// whatever the key or the pace.
fn contour(vendor: Vendor) -> Text {
  notes = Phrase.signature(vendor).notes(vendor.voice().pace)
  steps = List.filled_by(notes.size - 1, at => notes[at + 1].semitones - notes[at].semitones)
  steps.map(step => if step > 0.0 { "u" } else if step < 0.0 { "d" } else { "-" }).join("")
}

test "no two vendors share a voice, or the shape of a signature phrase" {
  expect Set.of(Vendor.all.map(it => it.voice())).size == Vendor.all.size
  expect Set.of(Vendor.all.map(contour)).size == Vendor.all.size
}

// The briefing says to hum that note.
test "a signature phrase ends at the middle of its vendor's range" (vendor: Vendor) {
  expect Phrase.signature(vendor).notes(vendor.voice().pace).last()?.semitones == 0.0
}

test "a rise climbs at every syllable, and a fall has the same notes backward" (pace: Pace) {
  (rise, fall) = (Phrase.call(:rise).notes(pace), Phrase.call(:fall).notes(pace))
  expect every at in 1..rise.size { rise[at].semitones > rise[at - 1].semitones + 0.5 }
  expect every at, note in fall.reversed() { note.semitones.is_near(rise[at].semitones, 0.001) }
}
