// Lemmas that carry what's known of one line's calls back to the fetched pages.

part of platdeed

spec fn has_its_calls(
  boundary: Boundary,
  own: [CitedCall],
  parcel: Str,
  pages: [FetchedPage],
) -> Bool {
  (every cited in own { boundary.calls.has(cited) })
    and (every cited in boundary.calls {
      own.has(cited)
        or (is_on_any_page(cited, pages) and is_at_corner_of(cited.call, boundary, parcel, pages))
    })
    and every fetched in pages {
      every call in fetched.page.calls {
        if is_at_corner_of(call.says, boundary, parcel, pages) {
          any cited in boundary.calls { is_citation(cited, call, fetched) }
        }
      }
    }
}

proof fn line_has_its_calls(
  boundary: Boundary,
  own: [CitedCall],
  filed: Filed,
  corners: Set<Corner>,
  monuments: ByCorner,
  parcel: Str,
  pages: [FetchedPage],
) {
  require is_as_filed(filed, parcel, pages),
    filed.get(boundary.line) is some(found) and found == own
  require is_by_corner(monuments), are_the_monuments(monuments, corners, pages)
  require every corner: Corner { not is_corner_of(corner, own) or corners.has(corner) }
  require are_weighed_with(boundary.calls, own, monuments)
  claim has_its_calls(boundary, own, parcel, pages)

  prove every cited in own { is_on_some_page(cited, boundary.line, parcel, pages) }
  prove every says: Call {
    is_at_corner_of(says, boundary, parcel, pages)
      == (says.marked_corner() is some(corner) and is_named(corner, own))
  }

  prove every cited in own {
    if cited.call.marked_corner() is some(corner) {
      is_named(corner, own) and monuments.get(corner) is some(together) and together.has(cited)
    }
  }
}

proof fn corners_are_settled(
  boundaries: [Boundary],
  parcel: Str,
  pages: [FetchedPage],
  tolerance: Tolerance,
) {
  require every boundary in boundaries { is_rightly_weighed(boundary, tolerance) }
  require weighs_every_corner(boundaries, parcel, pages), rules_every_corner(boundaries, pages)
  claim settles_every_corner(boundaries, parcel, pages)

  prove every boundary in boundaries {
    reports_every_corner(boundary.conflicts, boundary.calls)
      and every conflict in boundary.conflicts {
        conflict.corner is none or is_right_at_corner(conflict, boundary.calls)
      }
  }

  prove every boundary in boundaries {
    every conflict in boundary.conflicts {
      if conflict.corner is not none and conflict.ruling.controlling() is some(winner) {
        every cited in conflict.calls { not is_senior(cited.document, winner.document) }
      }
    }
  }

  prove every boundary in boundaries {
    every a in boundary.calls {
      every b in boundary.calls {
        if a.call.marked_corner() is not none
            and a.call.marked_corner() == b.call.marked_corner()
            and not says_the_same(a.call, b.call) {
          are_at_odds(a.call, b.call) and settles(boundary, a, b)
        }
      }
    }
  }
}

proof fn walk_cites_the_pages(
  walk: Walk,
  boundaries: [Boundary],
  parcel: Str,
  pages: [FetchedPage],
) {
  require is_rightly_walked(walk, boundaries), cites_only(boundaries, parcel, pages)
  require leaves_nothing_out(boundaries, parcel, pages),
    weighs_every_corner(boundaries, parcel, pages)
  claim is_walked_on_the_pages(walk, parcel, pages)

  if walk is :described(description) {
    prove every step in description.steps {
      every boundary in boundaries {
        if walks(step, boundary) { is_step_on_the_pages(step, parcel, pages) }
      }
    } by {
      step_cites_the_pages(step, boundary, boundaries, parcel, pages)
    }
  }
}

proof fn step_cites_the_pages(
  step: Step,
  boundary: Boundary,
  boundaries: [Boundary],
  parcel: Str,
  pages: [FetchedPage],
) {
  require boundaries.has(boundary), walks(step, boundary), cites_only(boundaries, parcel, pages)
  require leaves_nothing_out(boundaries, parcel, pages),
    weighs_every_corner(boundaries, parcel, pages)
  claim is_step_on_the_pages(step, parcel, pages)

  prove boundary.calls.has(step.course) and boundary.calls.has(step.distance)
  prove is_on_some_page(step.course, step.line, parcel, pages)
  prove is_on_some_page(step.distance, step.line, parcel, pages)
  prove names(step.course.call, step.end)
  prove every says: Call {
    if marks(says, step.end) { is_at_corner_of(says, boundary, parcel, pages) }
  }

  prove every cited in boundary.calls {
    cited.call is not :course(_) or not is_senior(cited.document, step.course.document)
  }

  prove every cited in boundary.calls {
    cited.call is not :distance(_) or not is_senior(cited.document, step.distance.document)
  }

  prove if step.marker is :marked(winner) {
    boundary.calls.has(winner) and is_on_any_page(winner, pages)
  }

  prove every cited in boundary.calls {
    if marks(cited.call, step.end) {
      step.marker is :tied
        or (step.marker is :marked(winner) and not is_senior(cited.document, winner.document))
    }
  }
}
