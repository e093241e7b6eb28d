// A listener's answers to one round, and what they show about where attention went.
import ./calls { Call }
import ./round { Part, Round }
import ./vendor { Vendor }

pub const shortest_slip = 3

// An answer is none if the call went by without one.
pub type Attempt { pub readonly round: Round, pub readonly answers: List<Call?> }
  claim @answers.size == @round.size()

// The answers in from..to followed this vendor.
pub data Slip { vendor: Vendor, key from: Size, to: Size }

pub fn Attempt.new(take round: Round) -> Attempt {
  Attempt { answers: List<Call?>.filled(round.size(), none), round }
}

// A later answer to the same call replaces the earlier one.
pub fn Attempt.answer(edit self, at: Size, call: Call) {
  require at < @round.size()

  @answers[at] = call
}

pub fn Attempt.is_right(self, at: Int) -> Bool { @answers[at] == @round.target.calls[at] }

// A call that went unanswered is neither right nor wrong.
pub fn Attempt.is_wrong(self, at: Int) -> Bool { @answers[at] is not none and not @is_right(at) }

pub fn Attempt.right_count(self) -> Int {
  var count = 0
  for at in 0..@answers.size {
    if @is_right(at) { count += 1 }
  }

  count
}

// Whether the answers in from..to are evidence of following this rival. They have to begin and end
// with a wrong answer, since a right one at either end is better explained by the target.
fn Attempt.follows(self, rival: Part, from: Size, to: Size) -> Bool {
  from + shortest_slip <= to <= @answers.size
    and @is_wrong(from)
    and @is_wrong(to - 1)
    and every at in from..to { @answers[at] == rival.calls[at] }
}

spec fn Attempt.supports(self, slip: Slip) -> Bool {
  any rival in @round.rivals {
    rival.vendor == slip.vendor and @follows(rival, slip.from, slip.to)
  }
}

// This is spelled out apart from `follows`, so that a `follows` that was too strict wouldn't prove.
spec fn Attempt.strays_from(self, from: Size) -> Bool {
  any to in from + 3..=@answers.size {
    @answers[from] == @round.target.calls[from].opposite()
      and @answers[to - 1] == @round.target.calls[to - 1].opposite()
      and any rival in @round.rivals {
        every at in from..to { @answers[at] == rival.calls[at] }
      }
  }
}

fn Attempt.longest_slip_from(self, from: Size) -> Slip? {
  claim if result is some(slip) { slip.from == from and @supports(slip) }
  claim if result is none { not @strays_from(from) }

  for to in reverse 0..=@answers.size {
    if @round.rivals.first_where(rival => @follows(rival, from, to)) is some(rival) {
      return Slip { vendor: rival.vendor, from, to }
    }
  }

  none
}

pub fn Attempt.slips(self) -> List<Slip> {
  // A slip is put down to a vendor only when at least three answers in a row match their calls.
  claim every slip in result {
    slip.to - slip.from >= 3 and any rival in @round.rivals {
      rival.vendor == slip.vendor
        and every at in slip.from..slip.to { @answers[at] == rival.calls[at] }
    }
  }

  // A slip always goes to another stall.
  claim every slip in result { slip.vendor != @round.target.vendor }

  // Nobody is told that they strayed for answers that were right, or for one stray finger.
  claim every slip in result {
    @answers[slip.from] == @round.target.calls[slip.from].opposite()
      and @answers[slip.to - 1] == @round.target.calls[slip.to - 1].opposite()
  }

  // No answer is put down to two vendors.
  claim every at in 1..result.size { result[at - 1].to <= result[at].from }

  // If the answers hold evidence of a slip, then one is reported.
  claim if result.is_empty() {
    every from in 0..@answers.size { not @strays_from(from) }
  }

  var found = List<Slip>(), next: Size = 0
  while next < @answers.size {
    invariant every slip in found { @supports(slip) and slip.to <= next }

    if @longest_slip_from(next) is some(slip) {
      found.push(slip)
      next = slip.to
    } else {
      next += 1
    }
  }

  found
}

// Whom the listener was following at each call, where the answers show that.
pub fn Attempt.attention(self) -> List<Vendor?> {
  slips = @slips()
  List<Vendor?>.filled_by(@answers.size, at => {
    if slips.first_where(slip => slip.from <= at < slip.to) is some(slip) { return slip.vendor }
    if @is_right(at) { @round.target.vendor } else { none }
  })
}
