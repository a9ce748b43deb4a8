// Short ways to record the deeds of A and its neighbors, to look A up, and to read the report, for
// the other tests.

import ./platdeed {
  Boundary, Call, CitedCall, Corner, Document, DocumentId, Line, LineCall, Lookup, Options, Rank,
  Recorder, Report, Ruling, StandIn, Tolerance, look_up, made_up_document,
}

pub const line_with_b = Line { adjoiner: "B" }

pub fn between(parcel: Str, adjoiner: Str, calls: [Call], leg: Str = "") -> List<LineCall> {
  calls.map(says => LineCall { parcel, adjoiner, leg, says })
}

// Files calls under A's line with B.
pub fn shared(calls: [Call]) -> List<LineCall> { between("A", "B", calls) }

// Files calls under an unshared line of A.
pub fn along(leg: Str, calls: [Call]) -> List<LineCall> {
  calls.map(says => LineCall { parcel: "A", leg, says })
}

pub fn deed_of(id: DocumentId, year: Int) -> Document {
  made_up_document(id, :deed, "{year}-01-01")
}

pub fn deed_a() -> Document { deed_of("A-1", 1948) }
pub fn deed_b(year: Int = 1953) -> Document { deed_of("B-1", year) }
pub fn plat() -> Document { made_up_document("P-1", :plat, "2004-01-01") }

// Records a deed of one page, which is listed only under the parcel that its number begins with.
pub fn add_deed(edit county: StandIn, id: DocumentId, year: Int, calls: [LineCall]) {
  (parcel, _) = id.cut('-')
  county.record(deed_of(id, year), [parcel], [copy calls])
}

pub fn look_up_a(county: StandIn, tolerance: Tolerance = Tolerance {}) -> Lookup {
  with Recorder = county { look_up("A", Options { tolerance }) }
}

pub fn complete_report(county: StandIn, tolerance: Tolerance = Tolerance {}) -> Report {
  lookup = look_up_a(county, tolerance)
  expect lookup is :complete(_)
  lookup.report()
}

pub fn only_line(county: StandIn, tolerance: Tolerance = Tolerance {}) -> Boundary {
  boundaries = complete_report(county, tolerance).boundaries
  expect boundaries.size == 1
  boundaries[0]
}

// Returns the controlling call of each line.
pub fn winners(report: Report) -> List<CitedCall?> {
  report.boundaries.map(boundary => boundary.controlling)
}

pub fn rulings(boundary: Boundary) -> List<(Rank, Corner?, Ruling)> {
  boundary.conflicts.map(conflict => (conflict.rank, conflict.corner, conflict.ruling))
}

// Returns the rank of each conflict.
pub fn disputed(boundary: Boundary) -> List<Rank> {
  boundary.conflicts.map(conflict => conflict.rank)
}
