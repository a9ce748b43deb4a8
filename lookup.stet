// Puts the gathering and the ranking together.

part of platdeed

// `documents` has each one that a page was fetched of, senior first.
pub data Report {
  parcel: ParcelId,
  boundaries: List<Boundary>,
  area_conflict: AreaConflict? = none,
  documents: List<Document>,
  gaps: List<Gap>,
}

// A provisional report has gaps. Its rulings are right for the calls that were compared, but a
// stronger one may be on a missing page, or may spell its line another way.
pub type Lookup = complete(Report) | provisional(Report)

pub fn Lookup.report(self) -> read Report uses nothing {
  match self {
    :complete(report) | :provisional(report) => report
  }
}

// Fetches the deeds and plats of a parcel and its adjoiners, and rules on each of its lines.
pub fn look_up(parcel: ParcelId, options: Options = Options {}) -> Lookup fails LookupError
    uses Recorder, tasks {
  claim if succeeds { (result is :complete(_)) == result.report().gaps.is_empty() }
  claim if succeeds {
    every boundary in result.report().boundaries { is_rightly_weighed(boundary) }
  }

  claim if succeeds { result.report().parcel == parcel }
  claim if succeeds {
    any gather returned dossier {
      cites_only(result.report().boundaries, parcel, dossier.pages)
        and leaves_nothing_out(result.report().boundaries, parcel, dossier.pages)
        and compares_every_area(result.report().area_conflict, parcel, dossier.pages)
        and is_as_indexed(dossier.pages, dossier.searches)
        and lists_documents(result.report().documents, dossier.pages)
        and dossier.gaps.is_prefix_of(result.report().gaps)
        and (result is :provisional(_) or (dossier.gaps.is_empty() and is_whole(dossier, parcel)))
        and (result is :provisional(_) or is_consistent(dossier.searches))
        and (result is :provisional(_)
          or hears_both_sides(result.report().boundaries, parcel, dossier.searches))
        and (result is :provisional(_) or all_name_their_parcels(dossier.pages, dossier.searches))
    }
  }

  gathered = gather(parcel, options)
  boundaries = line_up(sightings_in(parcel, gathered.pages))
  var report = Report {
    parcel,
    boundaries,
    area_conflict: compare_areas(parcel, gathered.pages),
    documents: documents_of(gathered.pages),
    gaps: gathered.gaps + unheard_sides(parcel, boundaries, gathered) + stray_documents(gathered),
  }

  // The index may have matched another spelling of the parcel than the one that the calls use.
  if report.boundaries.is_empty() { report.gaps.push(:no_calls) }
  if report.gaps.is_empty() { :complete(report) } else { :provisional(report) }
}

// A call on one of the parcel's lines.
data Sighting { line: Line, cited: CitedCall }

fn line_up(sightings: [Sighting]) -> List<Boundary> {
  claim every boundary in result { is_rightly_weighed(boundary) }
  claim every sighting in sightings { result.any(boundary => boundary.line == sighting.line) }
  claim every boundary in result { has_just_its_calls(boundary, sightings) }

  groups = sightings.group_by(sighting => sighting.line)
  prove every line, group in groups { is_group_of(line, group, sightings) }
  groups.map((line, group) => weigh_group(line, group))
}

fn weigh_group(line: Line, group: [Sighting]) -> Boundary {
  claim result.line == line
  claim is_rightly_weighed(result)
  claim every cited in result.calls {
    any sighting in group { sighting.cited == cited }
  }

  claim every sighting in group { result.calls.has(sighting.cited) }

  weigh(line, group.map(sighting => sighting.cited))
}

spec fn is_group_of(line: Line, group: [Sighting], sightings: [Sighting]) -> Bool {
  (every sighting in group { sighting.line == line and sightings.has(sighting) })
    and every sighting in sightings { sighting.line != line or group.has(sighting) }
}

spec fn has_just_its_calls(boundary: Boundary, sightings: [Sighting]) -> Bool {
  (every cited in boundary.calls {
    any sighting in sightings { sighting.line == boundary.line and sighting.cited == cited }
  })
    and every sighting in sightings {
      sighting.line != boundary.line or boundary.calls.has(sighting.cited)
    }
}

fn sightings_in(parcel: Str, pages: [FetchedPage]) -> List<Sighting> {
  claim every sighting in result {
    is_on_some_page(sighting.cited, sighting.line, parcel, pages)
  }

  claim every fetched in pages {
    every call in fetched.page.calls {
      if call.line_of(parcel) is some(line) {
        any sighting in result {
          sighting.line == line and is_citation(sighting.cited, call, fetched)
        }
      }
    }
  }

  pages.flat_map(fetched => fetched.page.calls.filter_map(call => {
    Sighting { line: try call.line_of(parcel), cited: citation(call, fetched) }
  }))
}

fn citation(call: LineCall, fetched: FetchedPage) -> CitedCall {
  CitedCall { call: call.says, document: fetched.document, page: fetched.page.number }
}

fn documents_of(pages: [FetchedPage]) -> List<Document> {
  claim lists_documents(result, pages)

  by_id = Map.of(pages, fetched => (fetched.document.id, fetched.document))
  by_id.values().sorted_by(document => (document.recorded, document.order_in_day))
}

// Each document that a page was fetched of is there, and no other, with the senior ones first.
spec fn lists_documents(documents: [Document], pages: [FetchedPage]) -> Bool {
  (every fetched in pages {
    documents.any(document => document.id == fetched.document.id)
  })
    and (every document in documents { pages.any(fetched => fetched.document == document) })
    and every later in 0..documents.size {
      every earlier in 0..later { not is_senior(documents[later], documents[earlier]) }
    }
}

spec fn is_citation(cited: CitedCall, call: LineCall, fetched: FetchedPage) -> Bool {
  cited.call == call.says
    and cited.document == fetched.document
    and cited.page == fetched.page.number
}

spec fn is_on_some_page(cited: CitedCall, line: Line, parcel: Str, pages: [FetchedPage]) -> Bool {
  any fetched in pages {
    any call in fetched.page.calls {
      is_citation(cited, call, fetched) and call.line_of(parcel) == line
    }
  }
}

// Each call is on the page that it cites, and is about the line that it's listed under.
spec fn cites_only(boundaries: [Boundary], parcel: Str, pages: [FetchedPage]) -> Bool {
  every boundary in boundaries {
    every cited in boundary.calls { is_on_some_page(cited, boundary.line, parcel, pages) }
  }
}

// Each line that a page mentions is reported, with all of its calls weighed together.
spec fn leaves_nothing_out(boundaries: [Boundary], parcel: Str, pages: [FetchedPage]) -> Bool {
  every fetched in pages {
    every call in fetched.page.calls {
      if call.line_of(parcel) is some(line) {
        boundaries.any(boundary => boundary.line == line) and every boundary in boundaries {
          boundary.line != line or any cited in boundary.calls { is_citation(cited, call, fetched) }
        }
      }
    }
  }
}
