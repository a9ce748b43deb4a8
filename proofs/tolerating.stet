// What a tolerance can and can't change, and lemmas about calls that are within one.

part of platdeed

// With both tolerances at zero, the claims on a boundary make no exception for any two calls.
pub proof fn zero_tolerance_is_exact(a: Call, b: Call, calls: [CitedCall]) {
  claim are_close(a, b, Tolerance { seconds: 0, feet: 0 }) == says_the_same(a, b)
  claim if are_tolerated(a, b, calls, Tolerance { seconds: 0, feet: 0 }) { says_the_same(a, b) }
}

// A line has the same calls and the same controlling one, or the same tie, at any two tolerances.
pub proof fn tolerance_changes_no_control(
  line: Line,
  found: [CitedCall],
  one: Tolerance,
  other: Tolerance,
) {
  claim every at_corners: ByCorner {
    if has_its_monuments(found, at_corners) {
      weigh(line, found, at_corners, one).calls == weigh(line, found, at_corners, other).calls
    }
  }

  claim every at_corners: ByCorner {
    if has_its_monuments(found, at_corners) {
      weigh(line, found, at_corners, one).controlling
        == weigh(line, found, at_corners, other).controlling
    }
  }
}

// Equally senior calls that aren't tied mean the same, so it doesn't matter which is measured from.
proof fn any_senior_will_do(
  call: Call,
  one: CitedCall,
  other: CitedCall,
  rivals: [CitedCall],
  tolerance: Tolerance,
) {
  require is_senior_among(one, rivals), is_senior_among(other, rivals)
  claim are_close(call, one.call, tolerance) == are_close(call, other.call, tolerance)

  prove not beats(one, other) and not beats(other, one) and not are_at_odds(one.call, other.call)
}

// This holds because a tolerance is far less than a right angle.
proof fn near_courses_run_together(
  a: Call,
  b: Call,
  placed: Call,
  senior: Call,
  tolerance: Tolerance,
) {
  require are_close(a, senior, tolerance), are_close(b, senior, tolerance)
  require are_close(placed, senior, tolerance), placed.names_a_corner()
  claim run_apart(a, placed) or run_apart(b, placed) or not run_apart(a, b)
}

// Near the senior call, how far apart two calls are is the difference of their offsets from it.
proof fn offsets_tell_how_close(a: Call, b: Call, senior: Call, tolerance: Tolerance) {
  require are_close(a, senior, tolerance), are_close(b, senior, tolerance), a is not :monument(_)

  spec limit = if a is :course(_) { tolerance.seconds } else { tolerance.exact_length() }
  claim are_close(a, b, tolerance)
    == (not run_apart(a, b) and (a.offset_from(senior) - b.offset_from(senior)).abs() <= limit)
  claim a.rank() == b.rank()
}

proof fn close_to_the_least(a: Call, b: Call, least: Call, senior: Call, tolerance: Tolerance) {
  require are_close(a, senior, tolerance), are_close(b, senior, tolerance), a is not :monument(_)
  require are_close(least, senior, tolerance)
  require are_close(a, least, tolerance), are_close(b, least, tolerance)
  require least.offset_from(senior) <= a.offset_from(senior)
  require least.offset_from(senior) <= b.offset_from(senior)
  claim run_apart(a, b) or are_close(a, b, tolerance)

  offsets_tell_how_close(a, b, senior, tolerance)
  offsets_tell_how_close(a, least, senior, tolerance)
  offsets_tell_how_close(b, least, senior, tolerance)
}

proof fn far_calls_disagree(
  a: Call,
  b: Call,
  controlling: CitedCall?,
  calls: [CitedCall],
  tolerance: Tolerance,
) {
  require a is :course(_) | :distance(_), not are_close(a, b, tolerance)
  claim disagree_beyond(a, b, controlling, calls, tolerance)
}

proof fn disagreement_is_mutual(
  a: Call,
  b: Call,
  controlling: CitedCall?,
  calls: [CitedCall],
  tolerance: Tolerance,
) {
  require a.rank() == b.rank()
  claim disagree_beyond(a, b, controlling, calls, tolerance)
    == disagree_beyond(b, a, controlling, calls, tolerance)
}

proof fn tolerance_excuses_just_these(
  rivals: [CitedCall],
  controlling: CitedCall?,
  calls: [CitedCall],
  tolerance: Tolerance,
) {
  require is_rank_in_order(rivals, calls)
  require every a in rivals {
    a.call is not :monument(_) and every b in rivals { a.call.rank() == b.call.rank() }
  }

  claim (any a in rivals {
    any b in rivals {
      disagree_beyond(b.call, a.call, controlling, calls, tolerance)
    }
  })
    == (not are_all_near(rivals, tolerance) and any a in rivals {
      any b in rivals { disagree(b.call, a.call, controlling) }
    })

  prove if senior_of(rivals) is some(senior) { rivals.has(senior) }
  prove every a in rivals {
    every b in rivals {
      if says_the_same(a.call, b.call) {
        are_close(a.call, b.call, tolerance) and not run_apart(a.call, b.call)
      }
    }
  }

  prove every a in rivals {
    every b in rivals {
      if a.call is :area(_) {
        disagree_beyond(b.call, a.call, controlling, calls, tolerance)
            == disagree(b.call, a.call, controlling)
          and not (are_near(b.call, a.call, senior_of(rivals), tolerance)
            and disagree(b.call, a.call, controlling))
      } else {
        disagree(b.call, a.call, controlling) == not says_the_same(b.call, a.call)
          and are_tolerated(b.call, a.call, calls, tolerance)
            == are_near(b.call, a.call, senior_of(rivals), tolerance)
      }
    }
  }
}
