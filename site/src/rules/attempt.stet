// A listener's answers to one round, and what they show about where attention went.
import ./calls { Call }
import ./round { Part, Round }
import ./vendor { Vendor }

pub const shortest_slip = 3
const fewest_wrong_in_clear_slip = 4

// An answer is none if the call went by without one.
pub type Attempt { pub readonly round: Round, pub readonly answers: List<Call?> }
  claim @answers.size == @round.size()

// The answers in from..to followed this vendor.
pub data Slip { vendor: Vendor, key from: Size, to: Size }

pub fn Attempt.new(take round: Round) -> Attempt {
  claim result.round == round and every answer in result.answers { answer is none }

  Attempt { answers: List<Call?>.filled(round.size(), none), round }
}

// There's none unless there are as many answers as calls.
pub fn Attempt.of(take round: Round, take answers: List<Call?>) -> Attempt? {
  if answers.size == round.size() { Attempt { round, answers } } else { none }
}

// A later answer to the same call replaces the earlier one.
pub fn Attempt.answer(edit self, at: Size, call: Call) {
  require at < @round.size()
  claim @round == old @round
  claim every other, before in old @answers {
    @answers[other] == if other == at { some(call) } else { before }
  }

  @answers[at] = call
}

pub fn Attempt.is_right(self, at: Int) -> Bool { @answers[at] == @round.target.calls[at] }

// A call that went unanswered is neither right nor wrong.
pub fn Attempt.is_wrong(self, at: Int) -> Bool {
  claim result == (@answers[at] == @round.target.calls[at].opposite())

  @answers[at] is not none and not @is_right(at)
}

pub fn Attempt.right_count(self) -> Int {
  claim result == range_list(0, @answers.size).count(at => @answers[at] == @round.target.calls[at])

  var count = 0
  for at in 0..@answers.size {
    if @is_right(at) { count += 1 }
  }

  count
}

// The wrong answers to the calls in from..to.
pub fn Attempt.wrong_count(self, from: Size, to: Size) -> Int {
  require from <= to <= @answers.size
  claim result == @contrary_count(from, to)

  var count = 0
  for at in from..to {
    if @is_wrong(at) { count += 1 }
  }

  count
}

spec fn Attempt.contrary_count(self, from: Int, to: Int) -> Int {
  range_list(from, to).count(at => @answers[at] == @round.target.calls[at].opposite())
}

// Whether the answers in from..to are evidence of following this rival. They have to begin and end
// with a wrong answer, since a right one at either end is better explained by the target.
fn Attempt.follows(self, rival: Part, from: Size, to: Size) -> Bool {
  from + shortest_slip <= to <= @answers.size
    and @is_wrong(from)
    and @is_wrong(to - 1)
    and every at in from..to { @answers[at] == rival.calls[at] }
}

spec fn Attempt.supports(self, slip: Slip) -> Bool {
  any rival in @round.rivals {
    rival.vendor == slip.vendor and @follows(rival, slip.from, slip.to)
  }
}

// This is spelled out apart from `follows`, so that a `follows` that was too strict wouldn't prove.
spec fn Attempt.strays(self, rival: Part, from: Int, to: Int) -> Bool {
  0 <= from
    and from + 3 <= to <= @answers.size
    and @answers[from] == @round.target.calls[from].opposite()
    and @answers[to - 1] == @round.target.calls[to - 1].opposite()
    and every at in from..to { @answers[at] == rival.calls.get(at) }
}

// Whether this slip takes in all of a stretch with this vendor, or else is a slip to someone else
// that began earlier and has the stretch's first answer or two.
spec fn Slip.accounts_for(self, vendor: Vendor, from: Int, to: Int) -> Bool {
  if @vendor == vendor { @from <= from and to <= @to } else { @from < from < @to <= from + 2 }
}

// Whether some slip accounts for each stretch that begins at this answer.
spec fn Attempt.is_accounted_for(self, from: Int, slips: [Slip]) -> Bool {
  every rival in @round.rivals {
    every to in 0..=@answers.size {
      if @strays(rival, from, to) {
        any slip in slips { slip.accounts_for(rival.vendor, from, to) }
      }
    }
  }
}

fn Attempt.longest_slip_from(self, from: Size) -> Slip? {
  claim if result is some(slip) { slip.from == from and @supports(slip) }
  claim every rival in @round.rivals {
    every to in 0..=@answers.size {
      if @strays(rival, from, to) { result is some(slip) and to <= slip.to }
    }
  }

  for to in reverse 0..=@answers.size {
    if @round.rivals.first_where(rival => @follows(rival, from, to)) is some(rival) {
      return Slip { vendor: rival.vendor, from, to }
    }
  }

  none
}

// A stretch that begins inside a slip to its own vendor would only lengthen that slip, and one with
// another vendor can't share three calls with it.
proof fn Attempt.a_longest_slip_accounts_for(self, slip: Slip, rival: Part, from: Int, to: Int) {
  require @longest_slip_from(slip.from) == slip
  require @round.rivals.has(rival) and @strays(rival, from, to) and slip.from <= from < slip.to
  claim slip.accounts_for(rival.vendor, from, to)
}

// Stretches with two rivals can share an answer or two. The earlier one keeps those, and what's
// left of the later one counts only if it's a slip by itself.
pub fn Attempt.slips(self) -> List<Slip> {
  // A slip is put down to a vendor only when at least three answers in a row match their calls.
  claim every slip in result {
    slip.to - slip.from >= 3 and any rival in @round.rivals {
      rival.vendor == slip.vendor
        and every at in slip.from..slip.to { @answers[at] == rival.calls[at] }
    }
  }

  // A slip always goes to another stall.
  claim every slip in result { slip.vendor != @round.target.vendor }

  // It takes two wrong answers to make a slip, though there may be right ones between them.
  claim every slip in result {
    @answers[slip.from] == @round.target.calls[slip.from].opposite()
      and @answers[slip.to - 1] == @round.target.calls[slip.to - 1].opposite()
  }

  // No answer is put down to two vendors.
  claim every at, slip in result {
    every earlier in 0..at { result[earlier].to <= slip.from }
  }

  // Every stretch with a rival is reported at its full length, unless it begins in an earlier slip.
  claim every from in 0..@answers.size { @is_accounted_for(from, result) }

  var found = List<Slip>(), next: Size = 0
  while next < @answers.size {
    invariant every slip in found { @supports(slip) and slip.to <= next }
    invariant every from in 0..next { @is_accounted_for(from, found) }

    if @longest_slip_from(next) is some(slip) {
      prove every from in next..slip.to {
        every rival in @round.rivals {
          every to in 0..=@answers.size {
            if @strays(rival, from, to) { slip.accounts_for(rival.vendor, from, to) }
          }
        }
      } by {
        @a_longest_slip_accounts_for(slip, rival, from, to)
      }

      found.push(slip)
      next = slip.to
    } else {
      next += 1
    }
  }

  found
}

// Luck often makes a slip out of two or three wrong answers, so such a slip is only possible.
pub fn Attempt.is_clear(self, slip: Slip) -> Bool {
  claim result == (@contrary_count(slip.from, slip.to) >= 4)

  @wrong_count(slip.from, slip.to) >= fewest_wrong_in_clear_slip
}

// Whom the listener was following at each call, where the answers show that.
pub fn Attempt.attention(self) -> List<Vendor?> {
  claim result.size == @answers.size

  // The score shows each slip, and elsewhere it shows the target for just the right answers.
  claim every slip in @slips() {
    every at in slip.from..slip.to { result[at] == slip.vendor }
  }

  claim every at, followed in result {
    (any slip in @slips() { slip.from <= at < slip.to })
      or followed
        == if @answers[at] == @round.target.calls[at] { some(@round.target.vendor) } else { none }
  }

  // The thread never runs through a call that the listener didn't enter.
  claim every part in @round.parts() {
    every at, followed in result {
      if followed == part.vendor { @answers[at] == part.calls[at] }
    }
  }

  slips = @slips()
  List<Vendor?>.filled_by(@answers.size, at => {
    if slips.first_where(slip => slip.from <= at < slip.to) is some(slip) { return slip.vendor }
    if @is_right(at) { @round.target.vendor } else { none }
  })
}

// Whether this answer is put down to a rival by a slip that's only possible.
pub fn Attempt.is_in_doubt(self, at: Size) -> Bool {
  require at < @answers.size
  claim result == any slip in @slips() {
    slip.from <= at < slip.to and @contrary_count(slip.from, slip.to) < 4
  }

  // An answer is never given to a rival for sure on fewer than four wrong answers.
  claim if not result and @attention()[at] is some(vendor) and vendor != @round.target.vendor {
    any slip in @slips() {
      slip.vendor == vendor
        and slip.from <= at < slip.to
        and @contrary_count(slip.from, slip.to) >= 4
    }
  }

  @slips().any(slip => slip.from <= at < slip.to and not @is_clear(slip))
}
