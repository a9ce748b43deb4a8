// Brings each corner's monuments together, whatever lines they're filed under, and rules on them.

part of platdeed

// The monuments that give each corner. A lookup makes one for all of the parcel's corners, which is
// called `at_corners` wherever it's passed. The rulings and the description share it.
type ByCorner = Map<Corner, List<CitedCall>>

// A corner's controlling monument. It's `:tied` if the earliest there differ and neither is senior.
pub type Marker = marked(CitedCall) | tied | unmarked

fn by_corner(calls: [CitedCall]) -> ByCorner {
  claim is_by_corner(result)
  claim every corner, together in result { together == marking(corner, calls) }
  claim every cited in calls {
    if cited.call.marked_corner() is some(corner) { result.has(corner) }
  }

  var monuments = ByCorner()
  for at, cited in calls {
    invariant every corner: Corner {
      (monuments.get(corner) else []) == marking(corner, calls[..at])
    }

    invariant every _, together in monuments { not together.is_empty() }

    corner = cited.call.marked_corner() else continue
    monuments.get_or_insert(corner, []).push(cited)
  }

  monuments
}

// Decides which monument holds a corner, for its conflicts, its lines and the description alike.
fn marker_at(corner: Corner, monuments: ByCorner) -> Marker {
  proved require is_by_corner(monuments)
  claim is_marker_among(result, monuments.get(corner) else [])

  together = monuments.get(corner) else return :unmarked
  :marked(controlling_call(together) else return :tied)
}

// Returns the monuments at the parcel's corners, even one that's filed under a line between two
// other parcels.
fn parcel_monuments(filed: Filed, pages: [FetchedPage]) -> ByCorner {
  claim is_by_corner(result) and are_the_monuments(result, filed, pages)

  corners = parcel_corners(filed)
  marked = pages.flat_map(fetched => fetched.page.calls.filter_map(call => {
    if call.says.marks_any(corners) { citation(call, fetched) } else { none }
  }))

  prove every cited in marked {
    is_on_cited_page(cited, pages) and cited.call.marks_any(corners)
  }

  prove every fetched in pages {
    every call in fetched.page.calls {
      not call.says.marks_any(corners) or marked.has(citation(call, fetched))
    }
  }

  by_corner(marked)
}

fn Call.marks_any(self, corners: Set<Corner>) -> Bool {
  @marked_corner() is some(corner) and corners.has(corner)
}

// Returns a line's own calls, and the other monuments at its corners. A corner's monuments are in
// the same order for each of its lines, so that all of them cite the same one.
fn with_corner_monuments(own: [CitedCall], at_corners: ByCorner) -> List<CitedCall> {
  proved require is_by_corner(at_corners)
  claim are_weighed_with(result, own, at_corners)

  corners = corners_of(own)
  placed = corners.keys().flat_map(corner => at_corners.get(corner) else [])
  prove every cited in placed {
    cited.call.marked_corner() is some(corner)
      and corners.has(corner)
      and at_corners.get(corner) is some(together)
      and together.has(cited)
  }

  prove every corner, together in at_corners {
    if corners.has(corner) {
      every cited in together { placed.has(cited) }
    }
  }

  calls = own.filter(cited => not cited.call.marks_any(corners)) + placed
  prove are_weighed_with(calls, own, at_corners)

  // `weigh` keeps this order among equally senior monuments, so they're listed by corner, whichever
  // way the line's course is run.
  calls.sorted_by(cited => cited.call.marked_corner() else "")
}

// A line's corners are the two that its senior course gives, or else all that its calls name.
fn corners_of(calls: [CitedCall]) -> Set<Corner> {
  claim every corner: Corner { result.has(corner) == is_corner_of(corner, calls) }

  (first, second) =
    senior_ends(calls) else return Set.of(calls.flat_map(cited => cited.call.corners()))
  proof joined_corners_are_the_lines(first, second, calls)
  Set.of([first, second])
}

// Returns the corners that a line's senior course joins, in the order of their names.
fn senior_ends(calls: [CitedCall]) -> (Corner, Corner)? {
  claim every one: Corner {
    every other: Corner {
      joins(calls, one, other) == (result == (one, other) or result == (other, one))
    }
  }

  claim if result is some((first, second)) { first < second }
  claim (result is none) == every course in calls { not is_senior_course(course, calls) }

  senior = senior_call(calls, :course)
  prove every other in calls {
    if is_senior_course(other, calls) {
      senior is some(cited)
        and is_senior_course(cited, calls)
        and cited.call is :course(a)
        and other.call is :course(b)
        and ((a.start == b.start and a.end == b.end) or (a.start == b.end and a.end == b.start))
    }
  } by {
    prove of_rank(calls, :course).has(other)
    if senior is some(cited) { senior_courses_join_alike(cited, other, calls) }
  }

  prove if senior is some(cited) and cited.call.names_a_corner() {
    calls.has(cited) and is_senior_course(cited, calls)
  }

  :course(course) = (try senior).call else return none
  (start, end) = (try course.start, try course.end)
  if start < end { (start, end) } else { (end, start) }
}

fn parcel_corners(filed: Filed) -> Set<Corner> {
  claim every corner: Corner { result.has(corner) == is_parcel_corner(corner, filed) }

  var corners = Set<Corner>()
  for _, own in filed { corners.add_all(corners_of(own)) }
  corners
}

// Returns the senior monument at each of a line's corners, but none for a corner that's tied.
fn senior_monuments(calls: [CitedCall], at_corners: ByCorner) -> List<CitedCall> {
  proved require has_its_monuments(calls, at_corners)
  claim every monument in result { calls.has(monument) and holds_a_corner(monument, calls) }
  claim every monument in calls {
    not holds_a_corner(monument, calls) or result.any(found => is_same_monument(found, monument))
  }

  if calls.all(cited => cited.call.marked_corner() is none) { return [] }
  corners = corners_of(calls).keys()
  seniors = corners.filter_map(corner => {
    marker = marker_at(corner, at_corners)
    proof corner_has_one_holder(marker, corner, calls, at_corners)
    if marker is :marked(senior) { senior } else { none }
  })

  prove every corner in corners {
    every monument in calls {
      if holds_a_corner(monument, calls) and marks(monument.call, corner) {
        any found in seniors { is_same_monument(found, monument) }
      }
    }
  } by {
    corner_has_one_holder(marker_at(corner, at_corners), corner, calls, at_corners)
  }

  seniors
}

// Returns a conflict for each corner whose monuments differ, in the order of their names.
fn conflicts_at_corners(calls: [CitedCall], at_corners: ByCorner) -> List<Conflict> {
  proved require is_by_corner(at_corners)
  claim every conflict in result { is_right_at_corner(conflict, calls) }
  claim are_ruled_by_corner(result, at_corners)
  claim reports_every_corner(result, calls)
  claim if is_strongest_first(calls) {
    every conflict in result { is_strongest_first(conflict.calls) }
  }

  on_line = by_corner(calls)
  prove every corner, monuments in on_line { are_all_at(corner, monuments, calls) }
  prove if is_strongest_first(calls) {
    every _, monuments in on_line { is_strongest_first(monuments) }
  }

  conflicts =
    on_line.filter_map((corner, monuments) => conflict_at(corner, monuments, on_line, at_corners))
  prove every corner, monuments in on_line {
    if monuments.any(a => monuments.any(b => are_at_odds(a.call, b.call))) {
      any conflict in conflicts { conflict.corner == corner and conflict.calls == monuments }
    }
  }

  prove every a in calls {
    if a.call.marked_corner() is some(corner) {
      on_line.get(corner) is some(monuments) and monuments.has(a)
    }
  }

  prove reports_every_corner(conflicts, calls)
  conflicts.sorted_by(conflict => conflict.corner else "")
}

// A monument may be filed under a line and mark neither of its corners. The conflict lists only the
// line's own monuments there. But if it's another line's corner, the ruling is among all that are
// there, or a junior one could be said to control one of the parcel's corners.
fn conflict_at(
  corner: Corner,
  monuments: [CitedCall],
  on_line: ByCorner,
  at_corners: ByCorner,
) -> Conflict? {
  proved require is_by_corner(on_line) and is_by_corner(at_corners)
  proved require on_line.get(corner) is some(together) and together == monuments
  claim (result is not none) == monuments.any(a => monuments.any(b => are_at_odds(a.call, b.call)))
  claim if result is some(conflict) {
    conflict.rank is :monument
      and conflict.corner == corner
      and conflict.calls == monuments
      and conflict.unreached.is_empty()
  }

  claim if result is some(conflict) { is_ruled_by_corner(conflict, at_corners) }

  if not has_contradiction(monuments) { return none }
  marker = if at_corners.has(corner) {
    marker_at(corner, at_corners)
  } else {
    marker_at(corner, on_line)
  }

  ruling: Ruling = if marker is :marked(senior) { :by_seniority(senior) } else { :tied }
  Conflict { rank: :monument, corner, calls: monuments, ruling }
}

spec fn is_parcel_corner(corner: Str, filed: Filed) -> Bool {
  opaque
  any _, own in filed { is_corner_of(corner, own) }
}

spec fn are_the_monuments(at_corners: ByCorner, filed: Filed, pages: [FetchedPage]) -> Bool {
  (every corner, together in at_corners {
    is_parcel_corner(corner, filed) and every cited in together { is_on_cited_page(cited, pages) }
  })
    and every fetched in pages {
      every call in fetched.page.calls {
        if call.says.marked_corner() is some(corner) and is_parcel_corner(corner, filed) {
          at_corners.get(corner) is some(together)
            and any cited in together { is_citation(cited, call, fetched) }
        }
      }
    }
}

spec fn are_weighed_with(calls: [CitedCall], own: [CitedCall], at_corners: ByCorner) -> Bool {
  (every cited in calls {
    if cited.call.marked_corner() is some(corner) and is_corner_of(corner, own) {
      at_corners.get(corner) is some(together) and together.has(cited)
    } else {
      own.has(cited)
    }
  })
    and (every cited in own {
      (cited.call.marked_corner() is some(corner) and is_corner_of(corner, own)) or calls.has(cited)
    })
    and every corner, together in at_corners {
      if is_corner_of(corner, own) {
        every cited in together { calls.has(cited) }
      }
    }
}

spec fn is_corner_of(corner: Str, calls: [CitedCall]) -> Bool {
  opaque
  some_call_names_corner(corner, calls) and not is_off_the_line(corner, calls)
}

spec fn some_call_names_corner(corner: Str, calls: [CitedCall]) -> Bool {
  any cited in calls { names_corner(cited.call, corner) }
}

// The line's senior course gives corners, and this is neither of them.
spec fn is_off_the_line(corner: Str, calls: [CitedCall]) -> Bool {
  opaque
  any course in calls {
    is_senior_course(course, calls) and not names_corner(course.call, corner)
  }
}

// It's the line's senior course, and it gives corners.
spec fn is_senior_course(course: CitedCall, calls: [CitedCall]) -> Bool {
  opaque
  is_senior_among(course, of_rank(calls, :course)) and course.call.names_a_corner()
}

// The line's senior course runs between these corners, one way or the other.
spec fn joins(calls: [CitedCall], one: Corner, other: Corner) -> Bool {
  opaque
  any cited in calls {
    is_senior_course(cited, calls)
      and cited.call is :course(course)
      and ((course.start == one and course.end == other)
        or (course.start == other and course.end == one))
  }
}

spec fn is_by_corner(monuments: ByCorner) -> Bool {
  every corner, together in monuments {
    not together.is_empty() and every cited in together { cited.call.marked_corner() == corner }
  }
}

// At each of the line's corners, it has just the monuments that the parcel has there.
spec fn has_its_monuments(calls: [CitedCall], at_corners: ByCorner) -> Bool {
  opaque
  is_by_corner(at_corners) and every corner: Corner {
    if is_corner_of(corner, calls) {
      have_the_same_calls(at_corners.get(corner) else [], marking(corner, calls))
    }
  }
}

spec fn marking(corner: Str, calls: [CitedCall]) -> [CitedCall] {
  calls.filter(cited => marks(cited.call, corner))
}

spec fn is_marker_at(marker: Marker, corner: Str, calls: [CitedCall]) -> Bool {
  opaque
  is_marker_among(marker, marking(corner, calls))
}

spec fn is_marker_among(marker: Marker, monuments: [CitedCall]) -> Bool {
  match marker {
    :marked(senior) => controls(senior, monuments)
    :tied => is_dead_heat(monuments)
    :unmarked => monuments.is_empty()
  }
}

// It's the senior monument at one of the line's corners.
spec fn holds_a_corner(monument: CitedCall, calls: [CitedCall]) -> Bool {
  opaque
  monument.call.marked_corner() is some(corner)
    and is_corner_of(corner, calls)
    and is_marker_at(:marked(monument), corner, calls)
}

spec fn is_same_monument(a: CitedCall, b: CitedCall) -> Bool {
  says_the_same(a.call, b.call) and a.call.marked_corner() == b.call.marked_corner()
}

// It has all of the line's monuments at its corner, and some of them differ.
spec fn is_right_at_corner(conflict: Conflict, calls: [CitedCall]) -> Bool {
  opaque
  conflict.rank is :monument
    and conflict.unreached.is_empty()
    and are_all_at(conflict.corner, conflict.calls, calls)
    and conflict.calls.any(a => conflict.calls.any(b => are_at_odds(a.call, b.call)))
}

spec fn are_all_at(place: Corner?, monuments: [CitedCall], calls: [CitedCall]) -> Bool {
  place is some(corner)
    and (every cited in monuments { calls.has(cited) and marks(cited.call, corner) })
    and every cited in calls { not marks(cited.call, corner) or monuments.has(cited) }
}

spec fn are_ruled_by_corner(conflicts: [Conflict], at_corners: ByCorner) -> Bool {
  every conflict in conflicts {
    conflict.corner is none or is_ruled_by_corner(conflict, at_corners)
  }
}

spec fn is_ruled_by_corner(conflict: Conflict, at_corners: ByCorner) -> Bool {
  opaque
  corner = conflict.corner else return false
  match at_corners.get(corner) {
    some(together) => is_ruled_by_seniority(conflict.ruling, together)
    none => is_ruled_by_seniority(conflict.ruling, conflict.calls)
  }
}

spec fn is_ruled_by_seniority(ruling: Ruling, monuments: [CitedCall]) -> Bool {
  match ruling {
    :by_seniority(senior) => controls(senior, monuments)
    :tied => is_dead_heat(monuments)
    :by_rank(_) => false
  }
}

// Any two monuments that differ at one corner are together in a conflict that names it.
spec fn reports_every_corner(conflicts: [Conflict], calls: [CitedCall]) -> Bool {
  every a in calls {
    every b in calls {
      if a.call is :monument(monument)
          and monument.corner is some(corner)
          and marks(b.call, corner)
          and are_at_odds(a.call, b.call) {
        any conflict in conflicts {
          conflict.corner == corner and conflict.calls.has(a) and conflict.calls.has(b)
        }
      }
    }
  }
}

spec fn marks(call: Call, corner: Str) -> Bool {
  call is :monument(monument) and monument.corner == corner
}

spec fn names_corner(call: Call, corner: Str) -> Bool {
  marks(call, corner)
    or (call is :course(course) and (course.start == corner or course.end == corner))
}

// Each monument at one of a line's corners is weighed on that line, wherever it's filed.
spec fn weighs_every_corner(boundaries: [Boundary], parcel: Str, pages: [FetchedPage]) -> Bool {
  every boundary in boundaries {
    every fetched in pages {
      every call in fetched.page.calls {
        if is_at_corner_of(call.says, boundary, parcel, pages) {
          any cited in boundary.calls { is_citation(cited, call, fetched) }
        }
      }
    }
  }
}

// It's a monument at a corner that one of the line's own calls names, and that the line's senior
// course doesn't rule out.
spec fn is_at_corner_of(says: Call, boundary: Boundary, parcel: Str, pages: [FetchedPage]) -> Bool {
  opaque
  says is :monument(monument)
    and monument.corner is some(corner)
    and not is_off_the_line(corner, boundary.calls)
    and any fetched in pages {
      any call in fetched.page.calls {
        call.line_of(parcel) == boundary.line and names_corner(call.says, corner)
      }
    }
}

// A conflict at one of the parcel's corners is ruled among all of the fetched monuments there,
// whatever line it's on. One at any other corner is ruled among those that it lists.
spec fn rules_every_corner(boundaries: [Boundary], pages: [FetchedPage]) -> Bool {
  opaque
  every boundary in boundaries {
    every conflict in boundary.conflicts {
      if conflict.corner is some(corner) {
        if any other in boundaries { is_corner_of(corner, other.calls) } {
          is_ruled_by_seniority(conflict.ruling, fetched_at(corner, pages))
        } else {
          is_ruled_by_seniority(conflict.ruling, conflict.calls)
        }
      }
    }
  }
}

spec fn fetched_at(corner: Str, pages: [FetchedPage]) -> [CitedCall] {
  opaque

  claim every cited in result { marks(cited.call, corner) and is_on_cited_page(cited, pages) }
  claim every fetched in pages {
    every call in fetched.page.calls {
      not marks(call.says, corner) or result.has(citation(call, fetched))
    }
  }

  pages.flat_map(fetched => fetched.page.calls.filter_map(call => {
    if marks(call.says, corner) { citation(call, fetched) } else { none }
  }))
}

// Two monuments that differ at one of the parcel's corners are never passed over, and what controls
// that corner was recorded no later than either.
spec fn settles_every_corner(boundaries: [Boundary], parcel: Str, pages: [FetchedPage]) -> Bool {
  opaque
  every boundary in boundaries {
    every one in pages {
      every a in one.page.calls {
        every other in pages {
          every b in other.page.calls {
            if is_at_corner_of(a.says, boundary, parcel, pages)
                and a.says.marked_corner() == b.says.marked_corner()
                and not says_the_same(a.says, b.says) {
              settles(boundary, citation(a, one), citation(b, other))
            }
          }
        }
      }
    }
  }
}

spec fn settles(boundary: Boundary, a: CitedCall, b: CitedCall) -> Bool {
  opaque
  any conflict in boundary.conflicts {
    conflict.corner == a.call.marked_corner()
      and conflict.calls.has(a)
      and conflict.calls.has(b)
      and if conflict.ruling.controlling() is some(winner) {
        not is_senior(a.document, winner.document)
      }
  }
}
