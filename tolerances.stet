// How far a junior course or distance may be from the senior one, and still count as agreeing.

part of platdeed

pub type ToleranceSeconds = Int where 0 <= it <= 3600
pub type ToleranceFeet = Feet where it >= 0

// This has a name so that a caller can read one from text.
pub type Feet = Decimal(6)

// `seconds` of arc are for courses, and `feet` are for distances in any unit.
pub data Tolerance { seconds: ToleranceSeconds = 0, feet: ToleranceFeet = 0 }

// A difference of exactly the tolerance is within it. Monuments and areas get none.
fn Call.is_within(self, tolerance: Tolerance, other: Call) -> Bool {
  claim result == are_close(self, other, tolerance)

  match (self, other) {
    (:course(a), :course(b)) => a.is_within(tolerance.seconds, b)
    (:distance(a), :distance(b)) =>
      (a.exact_length() - b.exact_length()).abs() <= tolerance.exact_length()
    else => @agrees_with(other)
  }
}

// Says whether two courses or distances count as agreeing, on a line with this senior one.
fn Call.counts_as(self, other: Call, senior: CitedCall?, tolerance: Tolerance) -> Bool {
  claim result == (says_the_same(self, other) or are_near(self, other, senior, tolerance))

  @agrees_with(other)
    or (senior is some(cited)
      and @is_within(tolerance, other)
      and @is_within(tolerance, cited.call)
      and other.is_within(tolerance, cited.call))
}

fn Tolerance.is_zero(self) -> Bool { @seconds == 0 and @feet == 0 }
fn Tolerance.exact_length(self) -> i128 { i128(@feet.units) * i128(LengthUnit.feet.micrometers) }

// Says whether all of a line's calls of one rank are within tolerance of the senior one, and of
// each other. If they're tied, none is senior, so a tolerance never breaks a tie.
fn are_all_tolerated(rivals: [CitedCall], tolerance: Tolerance) -> Bool {
  proved require every rival in rivals { rival.call is not :monument(_) }
  claim result == are_all_near(rivals, tolerance)

  senior = controlling_call(rivals) else return false
  prove senior_of(rivals) is some(found) and is_senior_among(found, rivals)
  prove every a in rivals {
    senior_of(rivals) is some(found)
      and are_close(a.call, found.call, tolerance) == are_close(a.call, senior.call, tolerance)
  } by {
    if senior_of(rivals) is some(found) {
      any_senior_will_do(a.call, found, senior, rivals, tolerance)
    }
  }

  if not rivals.all(rival => rival.call.is_within(tolerance, senior.call)) { return false }

  // No two are further apart than the least is from some other.
  least = rivals.min_by(rival => rival.call.offset_from(senior.call)) else panic("one is senior")
  if not rivals.all(rival => rival.call.is_within(tolerance, least.call)) { return false }

  prove every a in rivals {
    every b in rivals {
      run_apart(a.call, b.call) or are_close(a.call, b.call, tolerance)
    }
  } by {
    close_to_the_least(a.call, b.call, least.call, senior.call, tolerance)
  }

  prove every a in rivals {
    every b in rivals {
      not (are_close(a.call, b.call, tolerance) and run_apart(a.call, b.call))
    }
  }

  prove every a in rivals {
    every b in rivals { a.call.names_a_corner() or not run_apart(a.call, b.call) }
  }

  // A senior course with no corners can be near two that join different ones, or run opposite ways.
  placed = rivals.first_where(rival => rival.call.names_a_corner()) else return true
  prove every a in rivals {
    every b in rivals {
      if not run_apart(a.call, placed.call) and not run_apart(b.call, placed.call) {
        not run_apart(a.call, b.call)
      }
    }
  } by {
    near_courses_run_together(a.call, b.call, placed.call, senior.call, tolerance)
  }

  rivals.all(rival => rival.call.runs_with(placed.call))
}

// Returns how much longer a distance is than the senior one, or how far clockwise a course is
// turned, whichever way it's run.
fn Call.offset_from(self, senior: Call) -> i128 {
  match (self, senior) {
    (:course(a), :course(b)) => {
      right_angle = half_turn / 2
      (a.azimuth() - b.azimuth() + right_angle).floor_mod(half_turn) - right_angle
    }
    (:distance(a), :distance(b)) => a.exact_length() - b.exact_length()
    else => 0
  }
}

// This is false only of two courses that join different corners, or run opposite ways.
fn Call.runs_with(self, other: Call) -> Bool {
  claim result == not run_apart(self, other)

  (:course(a), :course(b)) = (self, other) else return true
  a.is_within(half_turn / 2, b)
}

// The rest of this file says what's within tolerance in a surveyor's terms, for the claims. It uses
// neither `azimuth` nor the units' tables, so that a slip in those can't change both.

// Two courses or distances stand together if they're close to each other, and to the senior one of
// their line.
spec fn are_tolerated(a: Call, b: Call, calls: [CitedCall], tolerance: Tolerance) -> Bool {
  opaque
  a is :course(_) | :distance(_) and are_near(a, b, senior_of(of_rank(calls, a.rank())), tolerance)
}

spec fn senior_of(rivals: [CitedCall]) -> CitedCall? {
  opaque
  rivals.first_where(rival => is_senior_among(rival, rivals))
}

spec fn are_all_near(rivals: [CitedCall], tolerance: Tolerance) -> Bool {
  senior_of(rivals) is not none and every a in rivals {
    every b in rivals { are_near(a.call, b.call, senior_of(rivals), tolerance) }
  }
}

spec fn are_near(a: Call, b: Call, senior: CitedCall?, tolerance: Tolerance) -> Bool {
  senior is some(cited)
    and are_close(a, cited.call, tolerance)
    and are_close(b, cited.call, tolerance)
    and are_close(a, b, tolerance)
}

spec fn run_apart(one: Call, other: Call) -> Bool {
  opaque
  one is :course(a) and other is :course(b) and not are_close_courses(a, b, 90 * 3600)
}

spec fn are_close(one: Call, other: Call, tolerance: Tolerance) -> Bool {
  opaque
  foot = length_of(Distance { amount: 0.000001, unit: :feet })
  match one {
    :course(a) => other is :course(b) and are_close_courses(a, b, tolerance.seconds)
    :distance(a) =>
      other is :distance(b) and (length_of(a) - length_of(b)).abs() <= tolerance.feet.units * foot
    :monument(_) | :area(_) => says_the_same(one, other)
  }
}

spec fn are_close_courses(a: Course, b: Course, seconds: Int) -> Bool {
  is_close_ahead = angle_between(a, b) <= seconds
  is_close_back = 180 * 3600 - angle_between(a, b) <= seconds
  if a.start is none or b.start is none { return is_close_ahead or is_close_back }
  (a.start == b.start and a.end == b.end and is_close_ahead)
    or (a.start == b.end and a.end == b.start and is_close_back)
}

// In seconds, by the rule for two bearings in the same, neighboring or opposite quadrants.
spec fn angle_between(a: Course, b: Course) -> Int {
  one = (a.degrees * 60 + a.minutes) * 60 + a.seconds
  other = (b.degrees * 60 + b.minutes) * 60 + b.seconds
  match (a.from == b.from, a.toward == b.toward) {
    (true, true) => (one - other).abs()
    (true, false) => one + other
    (false, true) => 180 * 3600 - (one + other)
    (false, false) => 180 * 3600 - (one - other).abs()
  }
}
