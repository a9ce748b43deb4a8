// How far a junior course or distance may be from the senior one, and still count as agreeing.

part of platdeed

pub type ToleranceSeconds = Int where 0 <= it <= 3600
pub type ToleranceFeet = Decimal(6) where it >= 0

// `seconds` of arc are for courses, and `feet` are for distances in any unit.
pub data Tolerance { seconds: ToleranceSeconds = 0, feet: ToleranceFeet = 0 }

// A difference of exactly the tolerance is within it. Monuments and areas get none.
fn Call.is_within(self, tolerance: Tolerance, other: Call) -> Bool {
  claim result == are_close(self, other, tolerance)

  match (self, other) {
    (:course(a), :course(b)) => a.is_within(tolerance.seconds, b)
    (:distance(a), :distance(b)) =>
      (a.exact_length() - b.exact_length()).abs() <= tolerance.exact_length()
    else => @agrees_with(other)
  }
}

fn Tolerance.is_zero(self) -> Bool { @seconds == 0 and @feet == 0 }
fn Tolerance.exact_length(self) -> i128 { i128(@feet.units) * i128(LengthUnit.feet.micrometers) }

// Says whether all of a line's calls of one rank count as agreeing with the senior one. If they're
// tied, none is senior, so a tolerance never breaks a tie.
fn are_all_tolerated(rivals: [CitedCall], tolerance: Tolerance) -> Bool {
  senior = controlling_call(rivals) else return false
  if not rivals.all(rival => rival.call.is_within(tolerance, senior.call)) { return false }

  // A senior course with no corners can be near two that join different ones, or run opposite ways.
  placed = rivals.first_where(rival => rival.call.names_a_corner()) else return true
  rivals.all(rival => rival.call.runs_with(placed.call))
}

// This is false only of two courses that join different corners, or run opposite ways.
fn Call.runs_with(self, other: Call) -> Bool {
  claim result == not run_apart(self, other)

  (:course(a), :course(b)) = (self, other) else return true
  a.is_within(half_turn / 2, b)
}

// The rest of this file says what's within tolerance in a surveyor's terms, for the claims. It uses
// neither `azimuth` nor the units' tables, so that a slip in those can't change both.

// Two courses or distances stand together if both are close to the senior one of their line.
spec fn are_tolerated(a: Call, b: Call, calls: [CitedCall], tolerance: Tolerance) -> Bool {
  opaque
  a is :course(_) | :distance(_)
    and controlling_call(of_rank(calls, a.rank())) is some(senior)
    and are_close(a, senior.call, tolerance)
    and are_close(b, senior.call, tolerance)
    and not run_apart(a, b)
}

spec fn run_apart(one: Call, other: Call) -> Bool {
  one is :course(a) and other is :course(b) and not are_close_courses(a, b, 90 * 3600)
}

spec fn are_close(one: Call, other: Call, tolerance: Tolerance) -> Bool {
  opaque
  foot = length_of(Distance { amount: 0.000001, unit: :feet })
  match one {
    :course(a) => other is :course(b) and are_close_courses(a, b, tolerance.seconds)
    :distance(a) =>
      other is :distance(b) and (length_of(a) - length_of(b)).abs() <= tolerance.feet.units * foot
    :monument(_) | :area(_) => says_the_same(one, other)
  }
}

spec fn are_close_courses(a: Course, b: Course, seconds: Int) -> Bool {
  is_close_ahead = angle_between(a, b) <= seconds
  is_close_back = 180 * 3600 - angle_between(a, b) <= seconds
  if a.start is none or b.start is none { return is_close_ahead or is_close_back }
  (a.start == b.start and a.end == b.end and is_close_ahead)
    or (a.start == b.end and a.end == b.start and is_close_back)
}

// In seconds, by the rule for two bearings in the same, neighboring or opposite quadrants.
spec fn angle_between(a: Course, b: Course) -> Int {
  one = (a.degrees * 60 + a.minutes) * 60 + a.seconds
  other = (b.degrees * 60 + b.minutes) * 60 + b.seconds
  match (a.from == b.from, a.toward == b.toward) {
    (true, true) => (one - other).abs()
    (true, false) => one + other
    (false, true) => 180 * 3600 - (one + other)
    (false, false) => 180 * 3600 - (one - other).abs()
  }
}
