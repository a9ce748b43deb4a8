// Rules on the monuments at each corner, apart from the line that they're weighed on.

part of platdeed

// Returns a conflict for each corner whose monuments differ, in the order of their names.
fn conflicts_at_corners(calls: [CitedCall]) -> List<Conflict> {
  claim every conflict in result { is_right_at_corner(conflict, calls) }
  claim reports_every_corner(result, calls)
  claim if is_strongest_first(calls) {
    every conflict in result { is_strongest_first(conflict.calls) }
  }

  marked = calls.filter(cited => cited.call.marked_corner() is not none)
  by_corner = marked.group_by(cited => cited.call.marked_corner())
  conflicts = by_corner.filter_map((corner, monuments) => {
    if not has_contradiction(monuments) { return none }
    ruling = ruling_on(:monument, controlling_call(monuments))
    Conflict { rank: :monument, corner, calls: monuments, ruling }
  })

  conflicts.sorted_by(conflict => conflict.corner else "")
}

// It has all of the monuments at its corner, some of which differ, and the senior one controls it.
spec fn is_right_at_corner(conflict: Conflict, calls: [CitedCall]) -> Bool {
  opaque
  conflict.rank is :monument
    and conflict.corner is some(corner)
    and (every cited in conflict.calls { calls.has(cited) and marks(cited.call, corner) })
    and (every cited in calls { not marks(cited.call, corner) or conflict.calls.has(cited) })
    and conflict.calls.any(a => conflict.calls.any(b => not a.call.agrees_with(b.call)))
    and match conflict.ruling {
      :by_seniority(senior) => controls(senior, conflict.calls)
      :tied => is_dead_heat(conflict.calls)
      :by_rank(_) => false
    }
}

// Any two monuments that differ at one corner are together in a conflict that names it.
spec fn reports_every_corner(conflicts: [Conflict], calls: [CitedCall]) -> Bool {
  every a in calls {
    every b in calls {
      if a.call is :monument(monument)
          and monument.corner is some(corner)
          and marks(b.call, corner)
          and not a.call.agrees_with(b.call) {
        any conflict in conflicts {
          conflict.corner == corner and conflict.calls.has(a) and conflict.calls.has(b)
        }
      }
    }
  }
}

spec fn marks(call: Call, corner: Str) -> Bool {
  call is :monument(monument) and monument.corner == corner
}
