// Weighs the calls on one boundary against each other.

part of platdeed

// Returns the call that controls the others. It's none if there are no calls, or if the strongest
// ones differ and neither is senior, since picking one would be a guess.
pub fn controlling_call(calls: [CitedCall]) -> CitedCall? uses nothing {
  claim if result is some(winner) { controls(winner, calls) }
  claim if result is none { calls.is_empty() or is_dead_heat(calls) }

  best = try calls.min_by(cited => cited.priority())
  earliest = calls.filter(rival => rival.priority() == best.priority())
  if has_contradiction(earliest) { return none }
  earliest.min_by(cited => not cited.call.names_a_corner())
}

// Says whether any two of the calls differ, without trying every pair.
fn has_contradiction(calls: [CitedCall]) -> Bool {
  claim result == any a in calls {
    any b in calls { not a.call.agrees_with(b.call) }
  }

  // A course with no corners can agree with two that differ, so it's the last choice.
  yardstick = calls.min_by(cited => not cited.call.names_a_corner()) else return false
  calls.any(cited => not cited.call.agrees_with(yardstick.call))
}

// The lower this is, the stronger the call.
fn CitedCall.priority(self) -> (Int, Int, Int) {
  (Int(@call.rank()), @document.recorded.day_number(), @document.order_in_day)
}

// The rest of this file states the priorities in the specification's words, for the claims. It
// shares nothing with `priority` or `Rank`, so that a slip in those can't change both.

spec fn outranks(a: Call, b: Call) -> Bool {
  match a {
    :monument(_) => b is not :monument(_)
    :course(_) => b is :distance(_) | :area(_)
    :distance(_) => b is :area(_)
    :area(_) => false
  }
}

spec fn is_senior(a: Document, b: Document) -> Bool {
  a.recorded.day_number() < b.recorded.day_number()
    or (a.recorded.day_number() == b.recorded.day_number() and a.order_in_day < b.order_in_day)
}

spec fn beats(a: CitedCall, b: CitedCall) -> Bool {
  outranks(a.call, b.call) or (not outranks(b.call, a.call) and is_senior(a.document, b.document))
}

// The winner is one of the calls, none beats it, and it beats one of any two that differ.
spec fn controls(winner: CitedCall, calls: [CitedCall]) -> Bool {
  calls.has(winner) and every a in calls {
    not beats(a, winner) and every b in calls {
      beats(winner, a) or beats(winner, b) or a.call.agrees_with(b.call)
    }
  }
}

// Two calls differ, and nothing beats either of them.
spec fn is_dead_heat(calls: [CitedCall]) -> Bool {
  opaque
  any a in calls {
    any b in calls {
      not b.call.agrees_with(a.call)
        and every other in calls { not beats(other, a) and not beats(other, b) }
    }
  }
}
