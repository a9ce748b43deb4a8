// Lemmas about the senior course and the senior monuments, which fix a line's corners.

part of platdeed

spec fn have_the_same_calls(one: [CitedCall], other: [CitedCall]) -> Bool {
  (every cited in one { other.has(cited) }) and every cited in other { one.has(cited) }
}

// Which call is senior doesn't depend on the calls' order, or on how often each is listed.
proof fn order_changes_no_senior(senior: CitedCall, one: [CitedCall], other: [CitedCall]) {
  require have_the_same_calls(one, other)
  claim controls(senior, one) == controls(senior, other)
  claim is_first_of_its_peers(senior, one) == is_first_of_its_peers(senior, other)
}

proof fn order_changes_no_ruling(ruling: Ruling, one: [CitedCall], other: [CitedCall]) {
  require have_the_same_calls(one, other), is_ruled_by_seniority(ruling, one)
  claim is_ruled_by_seniority(ruling, other)
}

proof fn seniors_agree(one: CitedCall, other: CitedCall, rivals: [CitedCall]) {
  require controls(one, rivals), controls(other, rivals)
  claim rivals.has(one) and rivals.has(other) and not are_at_odds(one.call, other.call)
}

proof fn ruling_follows_the_line(conflict: Conflict, controlling: CitedCall?, calls: [CitedCall]) {
  require if controlling is some(winner) { controls(winner, calls) }
  require conflict.ruling == ruling_on(conflict.rank, controlling)
  require every cited in conflict.calls { calls.has(cited) and cited.call.rank() == conflict.rank }
  claim follows_the_line(conflict, controlling)
}

proof fn senior_courses_join_alike(one: CitedCall, other: CitedCall, calls: [CitedCall]) {
  require is_senior_course(one, calls), is_senior_course(other, calls)
  claim calls.has(one)
  claim one.call is :course(a)
    and other.call is :course(b)
    and a.start is not none
    and ((a.start == b.start and a.end == b.end) or (a.start == b.end and a.end == b.start))

  seniors_agree(one, other, of_rank(calls, :course))
}

// No other call on the line, however it's dated, adds a corner or takes one away.
pub proof fn senior_course_fixes_the_corners(course: CitedCall, calls: [CitedCall]) {
  require is_senior_course(course, calls)
  claim every corner: Corner {
    is_corner_of(corner, calls) == names_corner(course.call, corner)
  }

  senior_courses_join_alike(course, course, calls)
  prove every other in calls {
    if is_senior_course(other, calls) {
      every corner: Corner {
        names_corner(other.call, corner) == names_corner(course.call, corner)
      }
    }
  } by {
    senior_courses_join_alike(course, other, calls)
  }
}

proof fn joined_corners_are_the_lines(one: Corner, other: Corner, calls: [CitedCall]) {
  require joins(calls, one, other)
  claim every corner: Corner {
    is_corner_of(corner, calls) == (corner == one or corner == other)
  }

  prove every course in calls {
    if is_senior_course(course, calls) {
      every corner: Corner {
        is_corner_of(corner, calls) == names_corner(course.call, corner)
      }
    }
  } by {
    senior_course_fixes_the_corners(course, calls)
  }
}

// Bringing in the monuments at a line's corners leaves those corners as they were.
proof fn monuments_add_no_corner(calls: [CitedCall], own: [CitedCall]) {
  require every cited in own { calls.has(cited) }
  require every cited in calls {
    own.has(cited) or (cited.call.marked_corner() is some(corner) and is_corner_of(corner, own))
  }

  claim every corner: Corner {
    is_off_the_line(corner, calls) == is_off_the_line(corner, own)
  }

  claim every corner: Corner { is_corner_of(corner, calls) == is_corner_of(corner, own) }

  prove every course in calls {
    is_senior_course(course, calls) == is_senior_course(course, own)
  } by {
    order_changes_no_senior(course, of_rank(calls, :course), of_rank(own, :course))
  }
}

// What holds a corner among the parcel's monuments holds it on each of its lines.
proof fn marker_is_the_lines(
  marker: Marker,
  corner: Corner,
  calls: [CitedCall],
  at_corners: ByCorner,
) {
  require has_its_monuments(calls, at_corners), is_corner_of(corner, calls)
  require is_marker_among(marker, at_corners.get(corner) else [])
  claim is_marker_at(marker, corner, calls)

  prove have_the_same_calls(at_corners.get(corner) else [], marking(corner, calls))
}

proof fn corner_has_one_holder(
  marker: Marker,
  corner: Corner,
  calls: [CitedCall],
  at_corners: ByCorner,
) {
  require has_its_monuments(calls, at_corners), is_corner_of(corner, calls)
  require is_marker_among(marker, at_corners.get(corner) else [])
  claim if marker is :marked(senior) { calls.has(senior) and holds_a_corner(senior, calls) }
  claim every monument in calls {
    if holds_a_corner(monument, calls) and marks(monument.call, corner) {
      marker is :marked(senior) and is_same_monument(senior, monument)
    }
  }

  marker_is_the_lines(marker, corner, calls, at_corners)
  there = marking(corner, calls)
  prove is_marker_among(marker, there)
  prove every monument in calls {
    if controls(monument, there) {
      marker is :marked(senior) and is_same_monument(senior, monument)
    }
  } by {
    if marker is :marked(senior) { seniors_agree(senior, monument, there) }
  }
}

proof fn line_has_its_monuments(calls: [CitedCall], own: [CitedCall], at_corners: ByCorner) {
  require is_by_corner(at_corners), are_weighed_with(calls, own, at_corners)
  claim has_its_monuments(calls, at_corners)

  prove have_the_same_calls(of_rank(calls, :course), of_rank(own, :course))
  prove every course in calls {
    is_senior_course(course, calls) == is_senior_course(course, own)
  } by {
    order_changes_no_senior(course, of_rank(calls, :course), of_rank(own, :course))
  }

  prove every corner: Corner {
    is_off_the_line(corner, calls) == is_off_the_line(corner, own)
  }
}

proof fn order_changes_no_monuments(calls: [CitedCall], found: [CitedCall], at_corners: ByCorner) {
  require have_the_same_calls(calls, found), has_its_monuments(found, at_corners)
  claim has_its_monuments(calls, at_corners)

  monuments_add_no_corner(calls, found)
}

proof fn same_monument_has_same_givers(
  call: Call,
  one: CitedCall,
  other: CitedCall,
  calls: [CitedCall],
  tolerance: Tolerance,
) {
  require is_same_monument(one, other), other.call is :monument(_)
  claim is_given_with(call, one.call, calls, tolerance)
    == is_given_with(call, other.call, calls, tolerance)
}
