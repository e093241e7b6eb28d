import time
import ./attempt { Attempt }
import ./entries { Entry }
import ./lessons { Lesson }
import ./morning { Morning }
import ./round { Round }
import ./vendor { Vendor }

// Answers by a script with a letter for each call: "." is right, "x" is wrong, "-" is no answer,
// and a digit copies that rival.
pub fn answered(round: Round, script: Str) -> Attempt {
  var attempt = Attempt(round)
  for at, letter in script.bytes {
    match letter {
      '.' => attempt.answer(at, round.target.calls[at])
      'x' => attempt.answer(at, round.target.calls[at].opposite())
      '-' => {}
      else => attempt.answer(at, round.rivals[letter - '0'].calls[at])
    }
  }

  attempt
}

// How many calls to match in a round, for these tallies of pitch, vowel and pace.
pub fn share_of(tallies: [Int], lesson: Lesson) -> Int {
  match lesson {
    :wide(of) => min(tallies[Int(of)], 8)
    :narrow(of) => max(tallies[Int(of)] - 8, 0)
    else => lesson.call_count()
  }
}

// A morning that's at noon's score, and has these tallies.
pub fn at_noon(id: Str, target: Vendor, tallies: [Int]) -> Morning {
  at_score(9, id, target, tallies)
}

// The same morning at the score of an earlier round, of which the first is 1.
pub fn at_score(number: Int, id: Str, target: Vendor, tallies: [Int]) -> Morning {
  var played = Morning(id, target, 1)
  for hour, lesson in played.lessons()[..number] {
    if hour > 0 { played.walk_on() }
    round = morning.deal(target, lesson, hour, :middle) else panic("refused")
    played.record(answered(round, ".".repeat(share_of(tallies, lesson)).pad_end(round.size(), 'x')))
  }

  played
}

// The entries for mornings with these tallies, oldest first. They end an hour apart, from 00:00 UTC
// on 1 January 2027, and their ids count from "0".
pub fn entries_of(mornings: [[Int; 3]], target: Vendor = :mira) -> List<Entry> {
  var made = List<Entry>()
  for at, tallies in mornings {
    var played = at_noon("{at}", target, tallies)
    played.walk_on()
    made.push(
      Entry(played, (time.parse("2027-01-01T00:00:00Z") else panic("no such time")) + 1h * at, made)
    )
  }

  made
}
