// Weighs the calls on one boundary against each other.

part of platdeed

// Returns the call that controls the others. It's none if there are no calls, or if two of the
// strongest conflict and neither is senior, since picking one would be a guess.
pub fn controlling_call(calls: [CitedCall]) -> CitedCall? uses nothing {
  claim if result is some(winner) { controls(winner, calls) }
  claim if result is some(winner) { is_first_of_its_peers(winner, calls) }
  claim if result is none { calls.is_empty() or is_dead_heat(calls) }

  best = try calls.min_by(cited => cited.priority())
  earliest = calls.filter(rival => rival.priority() == best.priority())
  prove every a in earliest {
    calls.has(a) and every other in calls { not beats(other, a) }
  }

  if has_contradiction(earliest) { return none }

  earliest.min_by(cited => (not cited.call.names_a_corner(), cited.call.marked_corner() else ""))
}

// Returns the senior call of one rank, whatever controls the line.
fn senior_call(calls: [CitedCall], rank: Rank) -> CitedCall? {
  spec rivals = of_rank(calls, rank)

  claim if result is some(senior) {
    is_senior_among(senior, rivals) and senior.call.rank() == rank
  }

  claim if result is some(senior) {
    every other in rivals {
      if is_senior_among(other, rivals) {
        other.call.names_a_corner() == senior.call.names_a_corner()
      }
    }
  }

  claim if result is none {
    every other in rivals { not is_senior_among(other, rivals) }
  }

  claim (result is none) == (rivals.is_empty() or is_dead_heat(rivals))

  controlling_call(calls.filter(cited => cited.call.rank() == rank))
}

// Says whether any two of the calls contradict each other, without trying every pair.
fn has_contradiction(calls: [CitedCall]) -> Bool {
  claim result == any a in calls {
    any b in calls { are_at_odds(a.call, b.call) }
  }

  // A course with no corners can agree with two that differ, so it's the last choice. A monument at
  // a corner says nothing of the other corners, so it can only stand for its own.
  yardstick = calls.first_where(cited => cited.call is :course(course) and course.start is not none)
    else calls.first_where(cited => cited.call.marked_corner() is none)
  if yardstick is some(known) {
    return calls.any(cited => cited.call.contradicts(known.call))
  }

  calls.group_by(cited => cited.call.marked_corner()).any((_, together) => {
    together.any(cited => cited.call.contradicts(together[0].call))
  })
}

fn strongest_first(calls: [CitedCall]) -> List<CitedCall> {
  calls.sorted_by(cited => cited.priority())
}

// The lower this is, the stronger the call.
fn CitedCall.priority(self) -> (Int, Int, Int) {
  (Int(@call.rank()), @document.recorded.day_number(), @document.order_in_day)
}

// The rest of this file states the priorities in the specification's words, for the claims. It
// shares nothing with `priority` or `Rank`, so that a slip in those can't change both.

spec fn outranks(a: Call, b: Call) -> Bool {
  match a {
    :monument(_) => b is not :monument(_)
    :course(_) => b is :distance(_) | :area(_)
    :distance(_) => b is :area(_)
    :area(_) => false
  }
}

spec fn is_senior(a: Document, b: Document) -> Bool {
  a.recorded.day_number() < b.recorded.day_number()
    or (a.recorded.day_number() == b.recorded.day_number() and a.order_in_day < b.order_in_day)
}

spec fn beats(a: CitedCall, b: CitedCall) -> Bool {
  outranks(a.call, b.call) or (not outranks(b.call, a.call) and is_senior(a.document, b.document))
}

// The winner is one of the calls, none beats it, and it beats one of any two that differ.
spec fn controls(winner: CitedCall, calls: [CitedCall]) -> Bool {
  opaque
  calls.has(winner) and every a in calls {
    not beats(a, winner) and every b in calls {
      beats(winner, a) or beats(winner, b) or not are_at_odds(a.call, b.call)
    }
  }
}

// Among the calls that it doesn't beat, the winner gives corners if any does, and its corner sorts
// first.
spec fn is_first_of_its_peers(winner: CitedCall, calls: [CitedCall]) -> Bool {
  opaque
  every peer in calls {
    if not beats(winner, peer) and peer.call.names_a_corner() {
      winner.call.names_a_corner()
        and if peer.call.marked_corner() is some(later) {
          winner.call.marked_corner() is some(first) and first <= later
        }
    }
  }
}

// Two calls differ, and nothing beats either of them.
spec fn is_dead_heat(calls: [CitedCall]) -> Bool {
  opaque
  any a in calls {
    any b in calls {
      are_at_odds(b.call, a.call)
        and every other in calls { not beats(other, a) and not beats(other, b) }
    }
  }
}

spec fn of_rank(calls: [CitedCall], rank: Rank) -> [CitedCall] {
  calls.filter(cited => cited.call.rank() == rank)
}

spec fn is_senior_among(senior: CitedCall, rivals: [CitedCall]) -> Bool {
  controls(senior, rivals) and is_first_of_its_peers(senior, rivals)
}

spec fn is_strongest_first(calls: [CitedCall]) -> Bool {
  every later in 0..calls.size {
    every earlier in 0..later { not beats(calls[later], calls[earlier]) }
  }
}

// The rivals are all of the calls of one rank.
spec fn is_whole_rank(rivals: [CitedCall], calls: [CitedCall]) -> Bool {
  every a in rivals {
    calls.has(a) and every b in calls { rivals.has(b) == (b.call.rank() == a.call.rank()) }
  }
}

// They're in the line's order too, so their senior is the line's.
spec fn is_rank_in_order(rivals: [CitedCall], calls: [CitedCall]) -> Bool {
  every a in rivals { rivals == of_rank(calls, a.call.rank()) }
}
