// Puts the gathering and the ranking together.

part of platdeed

// `tolerance` is the lookup's. `documents` has each one that a page was fetched of, senior first.
pub data Report {
  parcel: ParcelId,
  tolerance: Tolerance = Tolerance {},
  boundaries: List<Boundary>,
  area_conflict: AreaConflict? = none,
  walk: Walk = :no_corners,
  documents: List<Document>,
  gaps: List<Gap>,
}

// A provisional report has gaps. Its rulings are right for the calls that were compared, but a
// stronger one may be on a missing page, or may spell its line another way.
pub type Lookup = complete(Report) | provisional(Report)

pub fn Lookup.report(self) -> read Report uses nothing {
  match self {
    :complete(report) | :provisional(report) => report
  }
}

// Fetches the deeds and plats of a parcel and its adjoiners, rules on each of its lines, and walks
// them.
pub fn look_up(parcel: ParcelId, options: Options = Options {}) -> Lookup fails LookupError
    uses Recorder, tasks {
  // Each comment below names the rules in NOTES.md that its claims state. Tolerance compares two
  // lookups, so what's proved of it is at the top of proofs/tolerating.stet.

  claim if succeeds { result.report().parcel == parcel }
  claim if succeeds { result.report().tolerance == options.tolerance }

  // Rank, Seniority and Conflicts, among the calls that each line has.
  claim if succeeds {
    every boundary in result.report().boundaries { is_rightly_weighed(boundary, options.tolerance) }
  }

  // Description.
  claim if succeeds {
    is_rightly_walked(result.report().walk, result.report().boundaries)
  }

  // Completeness, as far as the report itself shows it.
  claim if succeeds { (result is :complete(_)) == result.report().gaps.is_empty() }
  claim if succeeds and result is :complete(report) { are_all_distinct(report.boundaries) }
  claim if succeeds and result.report().walk is :described(description) {
    description.is_provisional == (result is :provisional(_))
  }

  // This holds the report against what was fetched. It's one claim so that it's about one dossier.
  claim if succeeds {
    any gather returned dossier {
      // Citations and Corners: each call is on its page, and is the line's own or at its corners.
      cites_only(result.report().boundaries, parcel, dossier.pages)
        // Citations: a document has the date that the index gave it, and is listed.
        and is_as_indexed(dossier.pages, dossier.searches)
        and lists_documents(result.report().documents, dossier.pages)
        // Citations and Description, for each step.
        and is_walked_on_the_pages(result.report().walk, parcel, dossier.pages)
        // Conflicts: no call on a line, and no area of the parcel, escapes comparison.
        and leaves_nothing_out(result.report().boundaries, parcel, dossier.pages)
        and compares_every_area(result.report().area_conflict, parcel, dossier.pages)
        // Corners: a line has every monument at the corners that its senior course gives.
        and weighs_every_corner(result.report().boundaries, parcel, dossier.pages)
        // Seniority and Conflicts, at each corner.
        and rules_every_corner(result.report().boundaries, dossier.pages)
        and settles_every_corner(result.report().boundaries, parcel, dossier.pages)
        // Completeness: all was read, both sides were heard, and no document is stray.
        and dossier.gaps.is_prefix_of(result.report().gaps)
        and (result is :provisional(_) or (dossier.gaps.is_empty() and is_whole(dossier, parcel)))
        and (result is :provisional(_) or is_consistent(dossier.searches))
        and (result is :provisional(_)
          or hears_both_sides(result.report().boundaries, parcel, dossier))
        and (result is :provisional(_) or all_name_their_parcels(dossier.pages, dossier.searches))
    }
  }

  gathered = gather(parcel, options)
  filed = file_by_line(parcel, gathered.pages)
  at_corners = parcel_monuments(filed, gathered.pages)
  boundaries = line_up(parcel, filed, at_corners, gathered.pages, options.tolerance)
  unheard = unheard_sides(parcel, filed, gathered)
  prove if gathered.gaps.is_empty() and unheard.is_empty() {
    hears_both_sides(boundaries, parcel, gathered)
  }

  var report = Report {
    parcel,
    tolerance: options.tolerance,
    boundaries,
    area_conflict: compare_areas(parcel, gathered.pages),
    documents: documents_of(gathered.pages),
    gaps: gathered.gaps + unheard + stray_documents(gathered) + lines_with_same_corners(boundaries),
  }

  // The index may have matched another spelling of the parcel than the one that the calls use.
  if report.boundaries.is_empty() { report.gaps.push(:no_calls) }
  report.walk = walk(
    parcel,
    report.boundaries,
    at_corners,
    gathered.pages,
    is_provisional: not report.gaps.is_empty(),
  )
  proof corners_are_settled(report.boundaries, parcel, gathered.pages, options.tolerance)
  proof walk_cites_the_pages(report.walk, report.boundaries, parcel, gathered.pages)
  if report.gaps.is_empty() { :complete(report) } else { :provisional(report) }
}
