// Lines up one boundary's calls, and rules on each conflict among them.

part of platdeed

// Which call controls a conflict, and why. It's `:tied` if the strongest calls on the line, or
// at the conflict's corner, differ and neither is senior. That leaves the matter to the surveyor.
pub type Ruling = by_rank(CitedCall) | by_seniority(CitedCall) | tied

// The calls of one rank that are in doubt, senior first. They differ beyond tolerance, or no
// document gives one of them with the line's controlling call, or with a monument at its corners.
// `unreached` has each such monument other than the controlling call. A conflict with a `corner`
// has just the line's monuments at that corner, and is ruled among the corner's.
pub data Conflict {
  rank: Rank,
  corner: Corner? = none,
  calls: List<CitedCall>,
  ruling: Ruling,
  unreached: List<CitedCall> = [],
}

// `calls` has the line's own and every other monument at its corners, strongest first.
// `controlling` is none only in a tie.
pub data Boundary {
  line: Line,
  calls: List<CitedCall>,
  controlling: CitedCall?,
  conflicts: List<Conflict>,
}

pub fn Ruling.controlling(self) -> CitedCall? uses nothing {
  match self {
    :by_rank(cited) | :by_seniority(cited) => cited
    :tied => none
  }
}

// Weighs each of the parcel's lines.
fn line_up(
  parcel: Str,
  filed: Filed,
  at_corners: ByCorner,
  pages: [FetchedPage],
  tolerance: Tolerance,
) -> List<Boundary> {
  proved require is_as_filed(filed, parcel, pages)
  proved require is_by_corner(at_corners) and are_the_monuments(at_corners, filed, pages)
  claim every boundary in result { has_its_monuments(boundary.calls, at_corners) }
  claim every boundary in result { is_rightly_weighed(boundary, tolerance) }
  claim every boundary in result {
    filed.get(boundary.line) is some(own) and every cited in own { boundary.calls.has(cited) }
  }

  claim cites_only(result, parcel, pages)
  claim leaves_nothing_out(result, parcel, pages)
  claim weighs_every_corner(result, parcel, pages)
  claim rules_every_corner(result, pages)

  boundaries = filed.map((line, own) => weigh_line(line, own, at_corners, tolerance))

  prove every boundary in boundaries {
    filed.get(boundary.line) is some(own)
      and has_its_calls(boundary, own, parcel, pages)
      and has_its_corners(boundary, own)
  } by {
    if filed.get(boundary.line) is some(own) {
      line_has_its_calls(boundary, own, filed, at_corners, parcel, pages)
    }
  }

  proof corners_are_ruled(boundaries, filed, at_corners, pages, tolerance)
  boundaries
}

// Weighs a line's own calls together with the monuments at its corners.
fn weigh_line(
  line: Line,
  own: [CitedCall],
  at_corners: ByCorner,
  tolerance: Tolerance,
) -> Boundary {
  proved require is_by_corner(at_corners)
  claim result.line == line
  claim is_rightly_weighed(result, tolerance)
  claim are_weighed_with(result.calls, own, at_corners)
  claim has_its_monuments(result.calls, at_corners)
  claim are_ruled_by_corner(result.conflicts, at_corners)

  found = with_corner_monuments(own, at_corners)
  proof line_has_its_monuments(found, own, at_corners)
  weigh(line, found, at_corners, tolerance)
}

// Weighs all the calls that were found for a line. `at_corners` has the monuments at each of the
// parcel's corners.
fn weigh(line: Line, found: [CitedCall], at_corners: ByCorner, tolerance: Tolerance) -> Boundary {
  proved require has_its_monuments(found, at_corners)
  claim has_its_monuments(result.calls, at_corners)
  claim result.line == line and is_permutation(result.calls, found)
  claim every conflict in result.conflicts { conflict.calls.all(cited => result.calls.has(cited)) }
  claim is_rightly_ruled(result)
  claim are_ruled_by_corner(result.conflicts, at_corners)
  claim reports_every_disagreement(result, tolerance)
  claim reports_all_beyond_tolerance(result, tolerance)
  claim reports_every_corner(result.conflicts, result.calls)
  claim reports_all_not_given_with_winner(result, tolerance)
  claim reports_all_not_given_with_corners(result, tolerance)
  claim reports_only_real_conflicts(result, tolerance)
  claim is_in_order(result)
  claim result.calls == strongest_first(found)
  claim result.controlling == controlling_call(result.calls)

  calls = strongest_first(found)
  proof order_changes_no_monuments(calls, found, at_corners)
  controlling = controlling_call(calls)
  conflicts = conflicts_at_corners(calls, at_corners)
    + conflicts_by_rank(calls, controlling, at_corners, tolerance)
  prove every a in calls {
    every b in calls {
      if a.call.rank() == b.call.rank()
          and disagree_beyond(a.call, b.call, controlling, calls, tolerance) {
        any conflict in conflicts { conflict.calls.has(a) and conflict.calls.has(b) }
      }
    }
  } by {
    prove disagree(b.call, a.call, controlling)
    prove are_at_odds(a.call, b.call) and not mark_two_corners(a.call, b.call)
  }

  prove every cited in calls {
    every monument in calls {
      if cited.call is :course(_) | :distance(_)
          and holds_a_corner(monument, calls)
          and controlling is some(winner)
          and is_same_monument(winner, monument) {
        outranks(winner.call, cited.call)
          and is_given_with(cited.call, winner.call, calls, tolerance)
            == is_given_with(cited.call, monument.call, calls, tolerance)
      }
    }
  } by {
    if controlling is some(winner) {
      same_monument_has_same_givers(cited.call, winner, monument, calls, tolerance)
    }
  }

  prove every a in calls {
    every b in calls {
      if (a.call, b.call) is (:course(_), :course(_)) | (:distance(_), :distance(_))
          and not are_close(a.call, b.call, tolerance) {
        a.call.rank() == b.call.rank()
          and disagree_beyond(a.call, b.call, controlling, calls, tolerance)
      }
    }
  } by {
    far_calls_disagree(a.call, b.call, controlling, calls, tolerance)
  }

  Boundary { line, calls, controlling, conflicts }
}

// Returns the conflicts that name no corner, which the line's controlling call rules.
fn conflicts_by_rank(
  calls: [CitedCall],
  controlling: CitedCall?,
  at_corners: ByCorner,
  tolerance: Tolerance,
) -> List<Conflict> {
  proved require has_its_monuments(calls, at_corners)
  spec is_right_winner = if controlling is some(winner) { controls(winner, calls) }

  claim every conflict in result {
    conflict.corner is none and if is_right_winner { follows_the_line(conflict, controlling) }
  }

  claim every conflict in result {
    is_real(conflict, controlling, calls, tolerance)
      and conflict.calls.all(cited => calls.has(cited))
  }

  claim if is_strongest_first(calls) {
    every conflict in result { is_strongest_first(conflict.calls) }
  }

  claim every a in calls {
    every b in calls {
      if a.call.rank() == b.call.rank()
          and a.call.marked_corner() is none
          and disagree_beyond(a.call, b.call, controlling, calls, tolerance) {
        any conflict in result { conflict.calls.has(a) and conflict.calls.has(b) }
      }
    }
  }

  claim every cited in calls {
    if controlling is some(winner) and outranks(winner.call, cited.call) {
      is_given_with(cited.call, winner.call, calls, tolerance)
        or any conflict in result { conflict.calls.has(cited) }
    }
  }

  claim every cited in calls {
    if is_not_given_with_a_corner(cited, controlling, calls, tolerance) {
      any conflict in result { conflict.calls.has(cited) }
    }
  }

  conflicts =
    Rank.all.filter_map(rank => conflict_of_rank(rank, calls, controlling, at_corners, tolerance))
  prove every conflict in conflicts {
    if is_right_winner { follows_the_line(conflict, controlling) }
  } by {
    ruling_follows_the_line(conflict, controlling, calls)
  }

  // Every call's rank was tried, so what's claimed of one rank holds for all of the calls.
  prove every cited in calls {
    if conflict_of_rank(cited.call.rank(), calls, controlling, at_corners, tolerance)
        is some(conflict) {
      conflicts.has(conflict)
    }
  }

  conflicts
}

fn conflict_of_rank(
  rank: Rank,
  calls: [CitedCall],
  controlling: CitedCall?,
  at_corners: ByCorner,
  tolerance: Tolerance,
) -> Conflict? {
  proved require has_its_monuments(calls, at_corners)
  claim if result is some(conflict) {
    conflict.rank == rank
      and conflict.corner is none
      and conflict.ruling == ruling_on(rank, controlling)
      and every cited in conflict.calls { calls.has(cited) and cited.call.rank() == rank }
  }

  claim every a in calls {
    every b in calls {
      if a.call.rank() == rank
          and b.call.rank() == rank
          and a.call.marked_corner() is none
          and disagree_beyond(a.call, b.call, controlling, calls, tolerance) {
        result is some(conflict) and conflict.calls.has(a) and conflict.calls.has(b)
      }
    }
  }

  claim if result is some(conflict) { is_real(conflict, controlling, calls, tolerance) }
  claim if result is some(conflict) and is_strongest_first(calls) {
    is_strongest_first(conflict.calls)
  }

  claim every cited in calls {
    if cited.call.rank() == rank
        and controlling is some(winner)
        and outranks(winner.call, cited.call) {
      is_given_with(cited.call, winner.call, calls, tolerance)
        or (result is some(conflict) and conflict.calls.has(cited))
    }
  }

  claim every cited in calls {
    if cited.call.rank() == rank
        and is_not_given_with_a_corner(cited, controlling, calls, tolerance) {
      result is some(conflict) and conflict.calls.has(cited)
    }
  }

  rivals = calls.filter(cited => cited.call.rank() == rank)
  prove every a in rivals {
    every b in rivals {
      disagree_beyond(a.call, b.call, controlling, calls, tolerance)
        == disagree_beyond(b.call, a.call, controlling, calls, tolerance)
    }
  } by {
    disagreement_is_mutual(a.call, b.call, controlling, calls, tolerance)
  }

  differ = rivals_differ(rivals, controlling, calls, tolerance)
  unreached = unreached_by(rivals, differ, controlling, calls, at_corners, tolerance)
  if unreached.is_empty() and not is_in_doubt(rivals, differ, controlling, calls, tolerance) {
    return none
  }

  Conflict { rank, calls: rivals, ruling: ruling_on(rank, controlling), unreached }
}

// Returns the senior monuments at the line's corners that some rival isn't given with, in the
// line's order. The controlling call is left out, since `is_in_doubt` asks about that.
fn unreached_by(
  rivals: [CitedCall],
  differ: Bool,
  controlling: CitedCall?,
  calls: [CitedCall],
  at_corners: ByCorner,
  tolerance: Tolerance,
) -> List<CitedCall> {
  proved require is_whole_rank(rivals, calls) and is_rank_in_order(rivals, calls)
  proved require has_its_monuments(calls, at_corners)
  proved require differ == some_differ(rivals, controlling, calls, tolerance)
  claim are_the_unreached(result, rivals, controlling, calls, tolerance)

  winner = controlling else return []
  if not rivals.any(rival => rival.call is :course(_) | :distance(_)) { return [] }
  others = senior_monuments(calls, at_corners).filter(monument => monument != winner)
  if others.is_empty() { return [] }
  unreached = not_given_with(rivals, differ, others, controlling, calls, tolerance)
  prove every monument in others {
    unreached.has(monument) == is_unreached(monument, rivals, calls, tolerance)
  }

  prove every monument in calls {
    every found in others {
      if is_unreached(monument, rivals, calls, tolerance) and is_same_monument(found, monument) {
        is_unreached(found, rivals, calls, tolerance)
      }
    }
  } by {
    prove every rival in rivals {
      is_given_with(rival.call, found.call, calls, tolerance)
        == is_given_with(rival.call, monument.call, calls, tolerance)
    } by {
      same_monument_has_same_givers(rival.call, found, monument, calls, tolerance)
    }
  }

  prove are_the_unreached(unreached, rivals, controlling, calls, tolerance)
  unreached.sorted_by(monument => (monument.priority(), monument.call.marked_corner() else ""))
}

// Says whether the rivals differ, or some rival isn't given with the controlling call.
fn is_in_doubt(
  rivals: [CitedCall],
  differ: Bool,
  controlling: CitedCall?,
  calls: [CitedCall],
  tolerance: Tolerance,
) -> Bool {
  proved require is_whole_rank(rivals, calls) and is_rank_in_order(rivals, calls)
  proved require differ == some_differ(rivals, controlling, calls, tolerance)
  claim result == has_doubtful_call(rivals, controlling, calls, tolerance)

  if differ { return true }
  winner = controlling else return false
  if rivals.all(rival => rival.call is :monument(_)) { return false }
  proof rivals_agree_or_differ(rivals, controlling, calls, tolerance)
  missed = not_given_with(rivals, differ, [winner], controlling, calls, tolerance)
  prove missed.is_empty() == not missed.has(winner)
  not missed.is_empty()
}

// Says whether two rivals on one subject differ beyond tolerance. Monuments that all give corners
// are left to the conflicts at those corners.
fn rivals_differ(
  rivals: [CitedCall],
  controlling: CitedCall?,
  calls: [CitedCall],
  tolerance: Tolerance,
) -> Bool {
  proved require is_whole_rank(rivals, calls) and is_rank_in_order(rivals, calls)
  claim result == some_differ(rivals, controlling, calls, tolerance)

  prove every a in rivals {
    every b in rivals {
      a.call is not :monument(_)
        or disagree_beyond(b.call, a.call, controlling, calls, tolerance)
          == are_at_odds(b.call, a.call)
    }
  }

  if rivals.all(rival => rival.call is :monument(_)) { return has_unplaced_contradiction(rivals) }
  proof tolerance_excuses_just_these(rivals, controlling, calls, tolerance)
  has_disagreement(rivals, controlling) and not are_all_tolerated(rivals, tolerance)
}

// Says whether a monument with no corner differs from any other.
fn has_unplaced_contradiction(monuments: [CitedCall]) -> Bool {
  proved require every cited in monuments { cited.call is :monument(_) }
  claim result == any a in monuments {
    a.call.marked_corner() is none and any b in monuments { are_at_odds(b.call, a.call) }
  }

  unplaced = monuments.first_where(cited => cited.call.marked_corner() is none) else return false
  monuments.any(cited => cited.call.contradicts(unplaced.call))
}

fn has_disagreement(rivals: [CitedCall], controlling: CitedCall?) -> Bool {
  proved require every a in rivals {
    every b in rivals { a.call.rank() == b.call.rank() }
  }

  claim result == any a in rivals {
    any b in rivals { disagree(b.call, a.call, controlling) }
  }

  prove every a in rivals {
    every b in rivals {
      disagree(b.call, a.call, controlling)
        == (are_at_odds(b.call, a.call)
          and subject_of(a.call, controlling) == subject_of(b.call, controlling))
    }
  }

  rivals
    .group_by(rival => subject_of(rival.call, controlling))
    .any((_, group) => has_contradiction(group))
}

// Returns the parcel that a call is about, or none if it's about the line. An area is about the
// line unless a stronger call controls that.
fn subject_of(call: Call, controlling: CitedCall?) -> ParcelId? {
  :area(area) = call else return none
  winner = try controlling
  if winner.call is :area(_) { none } else { area.parcel }
}

fn ruling_on(rank: Rank, controlling: CitedCall?) -> Ruling {
  winner = controlling else return :tied
  if winner.call.rank() == rank { :by_seniority(winner) } else { :by_rank(winner) }
}

// All that's claimed of a boundary's rulings, under one name for the callers of `weigh`.
spec fn is_rightly_weighed(boundary: Boundary, tolerance: Tolerance) -> Bool {
  opaque
  is_rightly_ruled(boundary)
    and reports_every_disagreement(boundary, tolerance)
    and reports_all_beyond_tolerance(boundary, tolerance)
    and reports_every_corner(boundary.conflicts, boundary.calls)
    and reports_all_not_given_with_winner(boundary, tolerance)
    and reports_all_not_given_with_corners(boundary, tolerance)
    and reports_only_real_conflicts(boundary, tolerance)
    and is_in_order(boundary)
}

// The right call controls the line and each conflict that names no corner, and the reason that's
// given is true. `rules_every_corner` has the rulings at corners, which other lines can bear on.
spec fn is_rightly_ruled(boundary: Boundary) -> Bool {
  is_line_right = match boundary.controlling {
    some(winner) =>
      controls(winner, boundary.calls) and is_first_of_its_peers(winner, boundary.calls)
    none => boundary.calls.is_empty() or is_dead_heat(boundary.calls)
  }

  is_line_right and every conflict in boundary.conflicts {
    if conflict.corner is none {
      follows_the_line(conflict, boundary.controlling)
    } else {
      is_right_at_corner(conflict, boundary.calls)
    }
  }
}

spec fn follows_the_line(conflict: Conflict, controlling: CitedCall?) -> Bool {
  match conflict.ruling {
    :by_rank(winner) => controlling == winner
      and every other in conflict.calls { outranks(winner.call, other.call) }
    :by_seniority(winner) => controlling == winner and every other in conflict.calls {
      not outranks(winner.call, other.call)
        and (not are_at_odds(other.call, winner.call) or is_senior(winner.document, other.document))
    }
    :tied => controlling is none
  }
}

spec fn reports_every_disagreement(boundary: Boundary, tolerance: Tolerance) -> Bool {
  every a in boundary.calls {
    every b in boundary.calls {
      outranks(a.call, b.call)
        or outranks(b.call, a.call)
        or not disagree_beyond(a.call, b.call, boundary.controlling, boundary.calls, tolerance)
        or any conflict in boundary.conflicts { conflict.calls.has(a) and conflict.calls.has(b) }
    }
  }
}

// Whatever else is on the line, two courses or distances that are too far apart are in conflict.
spec fn reports_all_beyond_tolerance(boundary: Boundary, tolerance: Tolerance) -> Bool {
  every a in boundary.calls {
    every b in boundary.calls {
      if (a.call, b.call) is (:course(_), :course(_)) | (:distance(_), :distance(_))
          and not are_close(a.call, b.call, tolerance) {
        any conflict in boundary.conflicts { conflict.calls.has(a) and conflict.calls.has(b) }
      }
    }
  }
}

spec fn disagree_beyond(
  a: Call,
  b: Call,
  controlling: CitedCall?,
  calls: [CitedCall],
  tolerance: Tolerance,
) -> Bool {
  disagree(a, b, controlling) and not are_tolerated(a, b, calls, tolerance)
}

// Two neighbors' own areas can both be right, once some stronger call has fixed their line.
spec fn disagree(a: Call, b: Call, controlling: CitedCall?) -> Bool {
  are_of_two_parcels = a is :area(one) and b is :area(other) and one.parcel != other.parcel
  is_line_fixed = controlling is some(winner) and outranks(winner.call, a)
  are_at_odds(a, b) and not (are_of_two_parcels and is_line_fixed)
}

// A call that's outranked is in a conflict, unless it's given with the winner.
spec fn reports_all_not_given_with_winner(boundary: Boundary, tolerance: Tolerance) -> Bool {
  every cited in boundary.calls {
    if boundary.controlling is some(winner) and outranks(winner.call, cited.call) {
      is_given_with(cited.call, winner.call, boundary.calls, tolerance)
        or any conflict in boundary.conflicts { conflict.calls.has(cited) }
    }
  }
}

// On a line that isn't tied, a course or a distance is in a conflict unless it's given with the
// senior monument at each of the line's corners.
spec fn reports_all_not_given_with_corners(boundary: Boundary, tolerance: Tolerance) -> Bool {
  boundary.controlling is none or every cited in boundary.calls {
    every monument in boundary.calls {
      if cited.call is :course(_) | :distance(_) and holds_a_corner(monument, boundary.calls) {
        is_given_with(cited.call, monument.call, boundary.calls, tolerance)
          or any conflict in boundary.conflicts { conflict.calls.has(cited) }
      }
    }
  }
}

// That a conflict at a corner is real is part of `is_right_at_corner`.
spec fn reports_only_real_conflicts(boundary: Boundary, tolerance: Tolerance) -> Bool {
  every conflict in boundary.conflicts {
    conflict.corner is not none
      or is_real(conflict, boundary.controlling, boundary.calls, tolerance)
  }
}

// Its calls are the line's own, of the rank that it names, and one of them is in doubt. It cites
// the right monuments for that.
spec fn is_real(
  conflict: Conflict,
  controlling: CitedCall?,
  calls: [CitedCall],
  tolerance: Tolerance,
) -> Bool {
  opaque
  (every cited in conflict.calls { calls.has(cited) and cited.call.rank() == conflict.rank })
    and are_the_unreached(conflict.unreached, conflict.calls, controlling, calls, tolerance)
    and (not conflict.unreached.is_empty()
      or has_doubtful_call(conflict.calls, controlling, calls, tolerance))
}

// They're the monuments that some rival isn't given with, apart from the controlling one.
spec fn are_the_unreached(
  unreached: [CitedCall],
  rivals: [CitedCall],
  controlling: CitedCall?,
  calls: [CitedCall],
  tolerance: Tolerance,
) -> Bool {
  opaque
  winner = controlling else return unreached.is_empty()
  (every monument in unreached {
    calls.has(monument) and monument != winner and is_unreached(monument, rivals, calls, tolerance)
  })
    and every monument in calls {
      if is_unreached(monument, rivals, calls, tolerance) {
        is_same_monument(winner, monument)
          or any found in unreached { is_same_monument(found, monument) }
      }
    }
}

spec fn is_not_given_with_a_corner(
  cited: CitedCall,
  controlling: CitedCall?,
  calls: [CitedCall],
  tolerance: Tolerance,
) -> Bool {
  opaque
  controlling is some(winner)
    and cited.call is :course(_) | :distance(_)
    and any monument in calls {
      holds_a_corner(monument, calls)
        and not is_same_monument(winner, monument)
        and not is_given_with(cited.call, monument.call, calls, tolerance)
    }
}

spec fn is_unreached(
  monument: CitedCall,
  rivals: [CitedCall],
  calls: [CitedCall],
  tolerance: Tolerance,
) -> Bool {
  holds_a_corner(monument, calls) and any rival in rivals {
    rival.call is :course(_) | :distance(_)
      and not is_given_with(rival.call, monument.call, calls, tolerance)
  }
}

spec fn some_differ(
  rivals: [CitedCall],
  controlling: CitedCall?,
  calls: [CitedCall],
  tolerance: Tolerance,
) -> Bool {
  opaque
  any cited in rivals {
    cited.call.marked_corner() is none and any other in rivals {
      disagree_beyond(other.call, cited.call, controlling, calls, tolerance)
    }
  }
}

spec fn has_doubtful_call(
  rivals: [CitedCall],
  controlling: CitedCall?,
  calls: [CitedCall],
  tolerance: Tolerance,
) -> Bool {
  opaque
  any cited in rivals {
    (cited.call.marked_corner() is none and any other in rivals {
      disagree_beyond(other.call, cited.call, controlling, calls, tolerance)
    })
      or (controlling is some(winner)
        and cited.call is not :monument(_)
        and not is_given_with(cited.call, winner.call, calls, tolerance))
  }
}

spec fn is_in_order(boundary: Boundary) -> Bool {
  is_strongest_first(boundary.calls)
    and every conflict in boundary.conflicts { is_strongest_first(conflict.calls) }
}
