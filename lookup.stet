// Puts the gathering and the ranking together.

part of platdeed

// `tolerance` is the lookup's. `documents` has each one that a page was fetched of, senior first.
pub data Report {
  parcel: ParcelId,
  tolerance: Tolerance = Tolerance {},
  boundaries: List<Boundary>,
  area_conflict: AreaConflict? = none,
  walk: Walk = :no_corners,
  documents: List<Document>,
  gaps: List<Gap>,
}

// A provisional report has gaps. Its rulings are right for the calls that were compared, but a
// stronger one may be on a missing page, or may spell its line another way.
pub type Lookup = complete(Report) | provisional(Report)

pub fn Lookup.report(self) -> read Report uses nothing {
  match self {
    :complete(report) | :provisional(report) => report
  }
}

// Fetches the deeds and plats of a parcel and its adjoiners, rules on each of its lines, and walks
// them.
pub fn look_up(parcel: ParcelId, options: Options = Options {}) -> Lookup fails LookupError
    uses Recorder, tasks {
  claim if succeeds { (result is :complete(_)) == result.report().gaps.is_empty() }
  claim if succeeds {
    every boundary in result.report().boundaries { is_rightly_weighed(boundary, options.tolerance) }
  }

  claim if succeeds {
    is_rightly_walked(result.report().walk, result.report().boundaries)
  }

  claim if succeeds and result.report().walk is :described(description) {
    description.is_provisional == (result is :provisional(_))
  }

  claim if succeeds and result is :complete(report) { are_all_distinct(report.boundaries) }
  claim if succeeds { result.report().parcel == parcel }
  claim if succeeds { result.report().tolerance == options.tolerance }
  claim if succeeds {
    any gather returned dossier {
      cites_only(result.report().boundaries, parcel, dossier.pages)
        and leaves_nothing_out(result.report().boundaries, parcel, dossier.pages)
        and weighs_every_corner(result.report().boundaries, parcel, dossier.pages)
        and rules_every_corner(result.report().boundaries, dossier.pages)
        and settles_every_corner(result.report().boundaries, parcel, dossier.pages)
        and is_walked_on_the_pages(result.report().walk, parcel, dossier.pages)
        and compares_every_area(result.report().area_conflict, parcel, dossier.pages)
        and is_as_indexed(dossier.pages, dossier.searches)
        and lists_documents(result.report().documents, dossier.pages)
        and dossier.gaps.is_prefix_of(result.report().gaps)
        and (result is :provisional(_) or (dossier.gaps.is_empty() and is_whole(dossier, parcel)))
        and (result is :provisional(_) or is_consistent(dossier.searches))
        and (result is :provisional(_)
          or hears_both_sides(result.report().boundaries, parcel, dossier))
        and (result is :provisional(_) or all_name_their_parcels(dossier.pages, dossier.searches))
    }
  }

  gathered = gather(parcel, options)
  filed = file_by_line(parcel, gathered.pages)
  boundaries = line_up(parcel, filed, gathered.pages, options.tolerance)
  unheard = unheard_sides(parcel, filed, gathered)
  prove if gathered.gaps.is_empty() and unheard.is_empty() {
    hears_both_sides(boundaries, parcel, gathered)
  }

  var report = Report {
    parcel,
    tolerance: options.tolerance,
    boundaries,
    area_conflict: compare_areas(parcel, gathered.pages),
    documents: documents_of(gathered.pages),
    gaps: gathered.gaps + unheard + stray_documents(gathered) + lines_with_same_corners(boundaries),
  }

  // The index may have matched another spelling of the parcel than the one that the calls use.
  if report.boundaries.is_empty() { report.gaps.push(:no_calls) }
  report.walk =
    walk(parcel, report.boundaries, gathered.pages, is_provisional: not report.gaps.is_empty())
  proof corners_are_settled(report.boundaries, parcel, gathered.pages, options.tolerance)
  proof walk_cites_the_pages(report.walk, report.boundaries, parcel, gathered.pages)
  if report.gaps.is_empty() { :complete(report) } else { :provisional(report) }
}

// The calls that are filed under each of the parcel's lines.
type Filed = Map<Line, List<CitedCall>>

fn line_up(
  parcel: Str,
  filed: Filed,
  pages: [FetchedPage],
  tolerance: Tolerance,
) -> List<Boundary> {
  proved require is_as_filed(filed, parcel, pages)
  claim every boundary in result { is_rightly_weighed(boundary, tolerance) }
  claim every boundary in result {
    filed.get(boundary.line) is some(own) and every cited in own { boundary.calls.has(cited) }
  }

  claim cites_only(result, parcel, pages)
  claim leaves_nothing_out(result, parcel, pages)
  claim weighs_every_corner(result, parcel, pages)
  claim rules_every_corner(result, pages)

  corners = parcel_corners(filed)
  monuments = monuments_at(corners, pages)
  boundaries = filed.map((line, own) => weigh_line(line, own, monuments, tolerance))

  prove every boundary in boundaries {
    filed.get(boundary.line) is some(own)
      and has_its_calls(boundary, own, parcel, pages)
      and has_its_corners(boundary, own)
  } by {
    if filed.get(boundary.line) is some(own) {
      line_has_its_calls(boundary, own, filed, corners, monuments, parcel, pages)
    }
  }

  proof corners_are_ruled(boundaries, filed, corners, monuments, pages, tolerance)
  boundaries
}

fn parcel_corners(filed: Filed) -> Set<Corner> {
  claim are_the_corners(result, filed)

  var corners = Set<Corner>()
  for _, own in filed { corners.add_all(corners_of(own)) }
  corners
}

spec fn are_the_corners(corners: Set<Corner>, filed: Filed) -> Bool {
  every corner: Corner {
    corners.has(corner) == any _, own in filed { is_corner_of(corner, own) }
  }
}

fn weigh_line(line: Line, own: [CitedCall], monuments: ByCorner, tolerance: Tolerance) -> Boundary {
  proved require is_by_corner(monuments)
  claim result.line == line
  claim is_rightly_weighed(result, tolerance)
  claim are_weighed_with(result.calls, own, monuments)
  claim are_ruled_by_corner(result.conflicts, monuments)

  weigh(line, with_corner_monuments(own, monuments), tolerance, monuments)
}

fn file_by_line(parcel: Str, pages: [FetchedPage]) -> Filed {
  claim is_as_filed(result, parcel, pages)

  var filed = Filed()
  for fetched in pages {
    for call in fetched.page.calls {
      line = call.line_of(parcel) else continue
      filed.get_or_insert(line, []).push(citation(call, fetched))
    }
  }

  filed
}

spec fn is_as_filed(filed: Filed, parcel: Str, pages: [FetchedPage]) -> Bool {
  (every line, own in filed {
    every cited in own { is_on_some_page(cited, line, parcel, pages) }
  })
    and every fetched in pages {
      every call in fetched.page.calls {
        if call.line_of(parcel) is some(line) {
          filed.get(line) is some(own) and any cited in own { is_citation(cited, call, fetched) }
        }
      }
    }
}

fn citation(call: LineCall, fetched: FetchedPage) -> CitedCall {
  CitedCall { call: call.says, document: fetched.document, page: fetched.page.number }
}

fn documents_of(pages: [FetchedPage]) -> List<Document> {
  claim lists_documents(result, pages)

  by_id = Map.of(pages, fetched => (fetched.document.id, fetched.document))
  by_id.values().sorted_by(document => (document.recorded, document.order_in_day))
}

// Each document that a page was fetched of is there, and no other, with the senior ones first.
spec fn lists_documents(documents: [Document], pages: [FetchedPage]) -> Bool {
  (every fetched in pages {
    documents.any(document => document.id == fetched.document.id)
  })
    and (every document in documents { pages.any(fetched => fetched.document == document) })
    and every later in 0..documents.size {
      every earlier in 0..later { not is_senior(documents[later], documents[earlier]) }
    }
}

spec fn is_citation(cited: CitedCall, call: LineCall, fetched: FetchedPage) -> Bool {
  cited.call == call.says
    and cited.document == fetched.document
    and cited.page == fetched.page.number
}

spec fn is_on_some_page(cited: CitedCall, line: Line, parcel: Str, pages: [FetchedPage]) -> Bool {
  any fetched in pages {
    any call in fetched.page.calls {
      is_citation(cited, call, fetched) and call.line_of(parcel) == line
    }
  }
}

spec fn is_on_any_page(cited: CitedCall, pages: [FetchedPage]) -> Bool {
  any fetched in pages {
    any call in fetched.page.calls { is_citation(cited, call, fetched) }
  }
}

// Each call is on the page that it cites. It's filed under the line that it's listed under, or is a
// monument at one of that line's corners.
spec fn cites_only(boundaries: [Boundary], parcel: Str, pages: [FetchedPage]) -> Bool {
  every boundary in boundaries {
    every cited in boundary.calls {
      is_on_some_page(cited, boundary.line, parcel, pages)
        or (is_on_any_page(cited, pages) and is_at_corner_of(cited.call, boundary, parcel, pages))
    }
  }
}

// Each line that a page mentions is reported, with all of its calls weighed together.
spec fn leaves_nothing_out(boundaries: [Boundary], parcel: Str, pages: [FetchedPage]) -> Bool {
  every fetched in pages {
    every call in fetched.page.calls {
      if call.line_of(parcel) is some(line) {
        boundaries.any(boundary => boundary.line == line) and every boundary in boundaries {
          boundary.line != line or any cited in boundary.calls { is_citation(cited, call, fetched) }
        }
      }
    }
  }
}

// Each monument at one of a line's corners is weighed on that line, wherever it's filed.
spec fn weighs_every_corner(boundaries: [Boundary], parcel: Str, pages: [FetchedPage]) -> Bool {
  every boundary in boundaries {
    every fetched in pages {
      every call in fetched.page.calls {
        if is_at_corner_of(call.says, boundary, parcel, pages) {
          any cited in boundary.calls { is_citation(cited, call, fetched) }
        }
      }
    }
  }
}

// It's a monument at a corner that one of the line's own calls names, and that the line's senior
// course doesn't rule out.
spec fn is_at_corner_of(says: Call, boundary: Boundary, parcel: Str, pages: [FetchedPage]) -> Bool {
  opaque
  says is :monument(monument)
    and monument.corner is some(corner)
    and not is_off_the_line(corner, boundary.calls)
    and any fetched in pages {
      any call in fetched.page.calls {
        call.line_of(parcel) == boundary.line and names(call.says, corner)
      }
    }
}

// A conflict at one of the parcel's corners is ruled among all of the fetched monuments there,
// whatever line it's on. One at any other corner is ruled among those that it lists.
spec fn rules_every_corner(boundaries: [Boundary], pages: [FetchedPage]) -> Bool {
  opaque
  every boundary in boundaries {
    every conflict in boundary.conflicts {
      if conflict.corner is some(corner) {
        if any other in boundaries { is_corner_of(corner, other.calls) } {
          names_the_senior(conflict.ruling, fetched_at(corner, pages))
        } else {
          names_the_senior(conflict.ruling, conflict.calls)
        }
      }
    }
  }
}

spec fn fetched_at(corner: Str, pages: [FetchedPage]) -> [CitedCall] {
  opaque

  claim every cited in result { marks(cited.call, corner) and is_on_any_page(cited, pages) }
  claim every fetched in pages {
    every call in fetched.page.calls {
      not marks(call.says, corner) or result.has(citation(call, fetched))
    }
  }

  pages.flat_map(fetched => fetched.page.calls.filter_map(call => {
    if marks(call.says, corner) { citation(call, fetched) } else { none }
  }))
}

// Two monuments that differ at one of the parcel's corners are never passed over, and what controls
// that corner was recorded no later than either.
spec fn settles_every_corner(boundaries: [Boundary], parcel: Str, pages: [FetchedPage]) -> Bool {
  opaque
  every boundary in boundaries {
    every one in pages {
      every a in one.page.calls {
        every other in pages {
          every b in other.page.calls {
            if is_at_corner_of(a.says, boundary, parcel, pages)
                and a.says.marked_corner() == b.says.marked_corner()
                and not says_the_same(a.says, b.says) {
              settles(boundary, citation(a, one), citation(b, other))
            }
          }
        }
      }
    }
  }
}

spec fn settles(boundary: Boundary, a: CitedCall, b: CitedCall) -> Bool {
  opaque
  any conflict in boundary.conflicts {
    conflict.corner == a.call.marked_corner()
      and conflict.calls.has(a)
      and conflict.calls.has(b)
      and if conflict.ruling.controlling() is some(winner) {
        not is_senior(a.document, winner.document)
      }
  }
}

// Each call of a description is on the page that it cites, and no page has a senior one in its
// place.
spec fn is_walked_on_the_pages(walk: Walk, parcel: Str, pages: [FetchedPage]) -> Bool {
  opaque
  if walk is :described(description) {
    every step in description.steps { is_step_on_the_pages(step, parcel, pages) }
  }
}

spec fn is_step_on_the_pages(step: Step, parcel: Str, pages: [FetchedPage]) -> Bool {
  opaque
  is_on_some_page(step.course, step.line, parcel, pages)
    and is_on_some_page(step.distance, step.line, parcel, pages)
    and (if step.marker is :marked(monument) { is_on_any_page(monument, pages) })
    and every fetched in pages {
      every call in fetched.page.calls {
        is_on_line = call.line_of(parcel) == step.line
        match call.says {
          :course(_) => not (is_on_line and is_senior(fetched.document, step.course.document))
          :distance(_) => not (is_on_line and is_senior(fetched.document, step.distance.document))
          :monument(monument) => monument.corner != step.end or match step.marker {
            :marked(winner) => not is_senior(fetched.document, winner.document)
            :tied => true
            :unmarked => false
          }
          :area(_) => true
        }
      }
    }
}
