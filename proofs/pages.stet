// Lemmas that carry what's known of one line's calls back to the fetched pages.

part of platdeed

spec fn has_its_calls(
  boundary: Boundary,
  own: [CitedCall],
  parcel: Str,
  pages: [FetchedPage],
) -> Bool {
  (every cited in own { boundary.calls.has(cited) })
    and (every cited in boundary.calls {
      own.has(cited)
        or (is_on_cited_page(cited, pages) and is_at_corner_of(cited.call, boundary, parcel, pages))
    })
    and every fetched in pages {
      every call in fetched.page.calls {
        if is_at_corner_of(call.says, boundary, parcel, pages) {
          any cited in boundary.calls { is_citation(cited, call, fetched) }
        }
      }
    }
}

spec fn has_its_corners(boundary: Boundary, own: [CitedCall]) -> Bool {
  opaque
  every corner: Corner {
    is_corner_of(corner, boundary.calls) == is_corner_of(corner, own)
  }
}

proof fn line_has_its_calls(
  boundary: Boundary,
  own: [CitedCall],
  filed: Filed,
  at_corners: ByCorner,
  parcel: Str,
  pages: [FetchedPage],
) {
  require is_as_filed(filed, parcel, pages),
    filed.get(boundary.line) is some(found) and found == own
  require is_by_corner(at_corners), are_the_monuments(at_corners, filed, pages)
  require are_weighed_with(boundary.calls, own, at_corners)
  claim has_its_calls(boundary, own, parcel, pages)
  claim has_its_corners(boundary, own)

  prove every corner: Corner {
    not is_corner_of(corner, own) or is_parcel_corner(corner, filed)
  }

  prove every cited in own { is_filed_under(cited, boundary.line, parcel, pages) }
  prove every cited in own {
    if cited.call.marked_corner() is some(corner) and is_corner_of(corner, own) {
      at_corners.get(corner) is some(together) and together.has(cited)
    }
  }

  prove every cited in own { boundary.calls.has(cited) }

  monuments_add_no_corner(boundary.calls, own)
  prove every corner: Corner {
    some_call_names_corner(corner, own) == any fetched in pages {
      any call in fetched.page.calls {
        call.line_of(parcel) == boundary.line and names_corner(call.says, corner)
      }
    }
  }

  prove every says: Call {
    is_at_corner_of(says, boundary, parcel, pages)
      == (says.marked_corner() is some(corner) and is_corner_of(corner, own))
  }

  prove every fetched in pages {
    every call in fetched.page.calls {
      if call.says.marked_corner() is some(corner) and is_corner_of(corner, own) {
        boundary.calls.has(citation(call, fetched))
      }
    }
  } by {
    if call.says.marked_corner() is some(corner) {
      prove is_parcel_corner(corner, filed)
      prove at_corners.get(corner) is some(together) and together.has(citation(call, fetched))
    }
  }
}

proof fn corners_are_ruled(
  boundaries: [Boundary],
  filed: Filed,
  at_corners: ByCorner,
  pages: [FetchedPage],
  tolerance: Tolerance,
) {
  require is_by_corner(at_corners), are_the_monuments(at_corners, filed, pages)
  require every line, _ in filed { boundaries.any(boundary => boundary.line == line) }
  require every boundary in boundaries {
    filed.get(boundary.line) is some(own) and has_its_corners(boundary, own)
  }

  require every boundary in boundaries { are_ruled_by_corner(boundary.conflicts, at_corners) }
  require every boundary in boundaries { is_rightly_weighed(boundary, tolerance) }
  require every boundary in boundaries {
    every cited in boundary.calls { is_on_cited_page(cited, pages) }
  }

  claim rules_every_corner(boundaries, pages)

  prove every boundary in boundaries {
    every conflict in boundary.conflicts {
      if conflict.corner is some(corner) {
        if is_parcel_corner(corner, filed) {
          is_ruled_by_seniority(conflict.ruling, fetched_at(corner, pages))
        } else {
          is_ruled_by_seniority(conflict.ruling, conflict.calls)
        }
      }
    }
  } by {
    prove is_right_at_corner(conflict, boundary.calls)
    corner_is_ruled(conflict, filed, at_corners, pages)
  }
}

proof fn corner_is_ruled(
  conflict: Conflict,
  filed: Filed,
  at_corners: ByCorner,
  pages: [FetchedPage],
) {
  require is_by_corner(at_corners), are_the_monuments(at_corners, filed, pages)
  require is_ruled_by_corner(conflict, at_corners)
  require conflict.corner is some(corner)
    and any cited in conflict.calls { marks(cited.call, corner) and is_on_cited_page(cited, pages) }
  claim if conflict.corner is some(corner) {
    if is_parcel_corner(corner, filed) {
      is_ruled_by_seniority(conflict.ruling, fetched_at(corner, pages))
    } else {
      is_ruled_by_seniority(conflict.ruling, conflict.calls)
    }
  }

  corner = conflict.corner else return
  together = at_corners.get(corner) else return
  prove every cited in together { marks(cited.call, corner) and is_on_cited_page(cited, pages) }
  order_changes_no_ruling(conflict.ruling, together, fetched_at(corner, pages))
}

proof fn corners_are_settled(
  boundaries: [Boundary],
  parcel: Str,
  pages: [FetchedPage],
  tolerance: Tolerance,
) {
  require every boundary in boundaries { is_rightly_weighed(boundary, tolerance) }
  require weighs_every_corner(boundaries, parcel, pages), rules_every_corner(boundaries, pages)
  claim settles_every_corner(boundaries, parcel, pages)

  prove every boundary in boundaries {
    every one in pages {
      every a in one.page.calls {
        every other in pages {
          every b in other.page.calls {
            if is_at_corner_of(a.says, boundary, parcel, pages)
                and a.says.marked_corner() == b.says.marked_corner()
                and not says_the_same(a.says, b.says) {
              settles(boundary, citation(a, one), citation(b, other))
            }
          }
        }
      }
    }
  } by {
    corner_is_settled(citation(a, one), citation(b, other), boundary, boundaries, parcel, pages)
  }
}

proof fn corner_is_settled(
  a: CitedCall,
  b: CitedCall,
  boundary: Boundary,
  boundaries: [Boundary],
  parcel: Str,
  pages: [FetchedPage],
) {
  require boundaries.has(boundary), rules_every_corner(boundaries, pages)
  require reports_every_corner(boundary.conflicts, boundary.calls)
  require boundary.calls.has(a), boundary.calls.has(b), is_on_cited_page(a, pages)
  require is_at_corner_of(a.call, boundary, parcel, pages)
  require a.call.marked_corner() == b.call.marked_corner(), not says_the_same(a.call, b.call)
  claim settles(boundary, a, b)

  corner = a.call.marked_corner() else return

  prove every conflict in boundary.conflicts {
    if conflict.corner == corner and conflict.ruling.controlling() is some(winner) {
      fetched_at(corner, pages).has(winner) and winner.call is :monument(_) and not beats(a, winner)
    }
  }
}

proof fn walk_cites_the_pages(
  walk: Walk,
  boundaries: [Boundary],
  parcel: Str,
  pages: [FetchedPage],
) {
  require is_rightly_walked(walk, boundaries), cites_only(boundaries, parcel, pages)
  require leaves_nothing_out(boundaries, parcel, pages),
    weighs_every_corner(boundaries, parcel, pages)
  claim is_walked_on_the_pages(walk, parcel, pages)

  if walk is :described(description) {
    prove every step in description.steps {
      every boundary in boundaries {
        if walks(step, boundary) { is_step_on_the_pages(step, parcel, pages) }
      }
    } by {
      step_cites_the_pages(step, boundary, boundaries, parcel, pages)
    }
  }
}

proof fn step_cites_the_pages(
  step: Step,
  boundary: Boundary,
  boundaries: [Boundary],
  parcel: Str,
  pages: [FetchedPage],
) {
  require boundaries.has(boundary), walks(step, boundary), cites_only(boundaries, parcel, pages)
  require leaves_nothing_out(boundaries, parcel, pages),
    weighs_every_corner(boundaries, parcel, pages)
  claim is_step_on_the_pages(step, parcel, pages)

  prove boundary.calls.has(step.course) and boundary.calls.has(step.distance)
  prove is_filed_under(step.course, step.line, parcel, pages)
  prove is_filed_under(step.distance, step.line, parcel, pages)
  prove is_marker_at(step.marker, step.end, boundary.calls)
  prove if step.marker is :marked(winner) {
    boundary.calls.has(winner) and marks(winner.call, step.end)
  }

  senior_course_fixes_the_corners(step.course, boundary.calls)
  prove every says: Call {
    if marks(says, step.end) { is_at_corner_of(says, boundary, parcel, pages) }
  }

  prove every cited in boundary.calls {
    cited.call is not :course(_) or not is_senior(cited.document, step.course.document)
  }

  prove every cited in boundary.calls {
    cited.call is not :distance(_) or not is_senior(cited.document, step.distance.document)
  }

  prove if step.marker is :marked(winner) {
    boundary.calls.has(winner) and is_on_cited_page(winner, pages)
  }

  prove every cited in boundary.calls {
    if marks(cited.call, step.end) {
      step.marker is :tied
        or (step.marker is :marked(winner) and not is_senior(cited.document, winner.document))
    }
  }
}
