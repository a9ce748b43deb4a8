// A slow, plain model of a lookup in a tangled county, and the checks of a report against it. The
// model calls none of the package's logic, not even `agrees_with`.

import ./platdeed {
  AreaConflict, Boundary, CitedCall, Conflict, Corner, Document, Gap, Line, LineCall, Lookup, Page,
  ParcelId, Rank, StandIn, Tolerance,
}
import ./tangled_counties { Saying, corners, parcels, placed, sayings }

// What a surveyor would bring back from the recorder's office.
pub data Notebook {
  documents: List<Document> = [],
  lines: Map<Line, List<CitedCall>> = Map(),
  areas: List<CitedCall> = [],
  monuments: List<(LineCall, CitedCall)> = [],
  gaps: List<Gap> = [],
  chains: Map<Text, List<Document>> = Map(),
}

pub fn research(county: StandIn, parcel: ParcelId) -> Notebook {
  var notebook = Notebook {}, names: List<ParcelId> = [parcel], seen = Set<Text>(), at = 0
  while names.get(at) is some(name) {
    at += 1
    if county.search_times.has(name) {
      notebook.gaps.push(:unsearched(name, :timed_out))
      continue
    }

    chain = county.index.get(name) else {
      notebook.gaps.push(:unsearched(name, :missing))
      continue
    }

    notebook.chains[name] = chain
    for document in chain {
      if not seen.add(document.id) { continue }
      for number in 1..=document.page_count {
        match county.pages.get((document.id, number)) {
          some(page) => notebook.copy_out(page, document, parcel)
          none => notebook.gaps.push(:unread(document, number, :missing))
        }
      }
    }

    for line, _ in notebook.lines {
      if line.adjoiner is some(adjoiner) { names.push_unique(adjoiner) }
    }
  }

  notebook.gaps.append(silent_sides(county, notebook, parcel))
  for document in notebook.documents {
    if is_stray(county, notebook, document) { notebook.gaps.push(:stray(document)) }
  }

  notebook.gaps.append(doubled_lines(notebook))
  if notebook.lines.is_empty() { notebook.gaps.push(:no_calls) }
  notebook
}

fn doubled_lines(notebook: Notebook) -> List<Gap> {
  ends = notebook.lines.map((line, own) => (line, senior_ends(own)))
  var gaps = List<Gap>()
  for at, first in corners {
    for second in corners[at + 1..] {
      lines = ends.filter(it => it.1.has(first) and it.1.has(second)).map(it => it.0)
      if lines.size > 1 { gaps.push(:same_corners(first, second, lines)) }
    }
  }

  gaps
}

fn has_every_page(county: StandIn, document: Document) -> Bool {
  List
    .filled_by(document.page_count, at => at + 1)
    .all(number => county.pages.has((document.id, number)))
}

fn silent_sides(county: StandIn, notebook: Notebook, parcel: ParcelId) -> List<Gap> {
  var gaps = List<Gap>()
  for line, calls in notebook.lines {
    adjoiner = line.adjoiner else continue
    for side in [parcel, adjoiner] {
      chain = notebook.chains.get(side) else continue
      if chain.all(document => has_every_page(county, document))
          and not calls.any(cited => chain.has(cited.document)) {
        gaps.push(:unheard(line, side))
      }
    }
  }

  gaps
}

fn is_stray(county: StandIn, notebook: Notebook, document: Document) -> Bool {
  calls =
    county.pages.values().filter(page => page.document == document.id).flat_map(page => page.calls)
  is_named = notebook.chains.any((name, chain) => {
    chain.has(document) and calls.any(call => call.parcel == name or call.adjoiner == name)
  })

  has_every_page(county, document) and not calls.is_empty() and not is_named
}

fn Notebook.copy_out(edit self, page: Page, document: Document, parcel: Str) {
  @documents.push_unique(document)
  for call in page.calls {
    cited = CitedCall { call: call.says, document, page: page.number }
    if call.says is :area(area) and area.parcel == parcel { @areas.push(cited) }
    if corner_of(cited) is not none { @monuments.push((call, cited)) }
    if call.parcel != parcel and call.adjoiner != parcel { continue }
    adjoiner: ParcelId? = if call.parcel == parcel { call.adjoiner } else { call.parcel }
    @lines.get_or_insert(Line { adjoiner, leg: call.leg }, []).push(cited)
  }
}

// Returns a line's own calls, and the monuments that other lines have at its corners.
fn Notebook.calls_on(self, line: Line, parcel: ParcelId) -> List<CitedCall> {
  own = @lines[line]
  ends = corners_of(own)
  own + @monuments.filter_map(((filed, cited)) => {
    is_own = filed.leg == line.leg
      and ((filed.parcel == parcel and filed.adjoiner == line.adjoiner)
        or (filed.adjoiner == parcel and filed.parcel == line.adjoiner))
    if ends.has(corner_of(cited)) and not is_own { cited } else { none }
  })
}

// A line's corners are those that its senior course joins, or else all that its calls name.
fn corners_of(calls: [CitedCall]) -> List<Corner?> {
  joined = senior_ends(calls)
  if joined.is_empty() {
    calls.flat_map(cited => ends_of(cited) + [corner_of(cited)])
  } else {
    joined
  }
}

fn senior_ends(calls: [CitedCall]) -> List<Corner?> {
  courses = calls.filter(cited => cited.call is :course(_))
  if courses.all(cited => ends_of(cited).is_empty()) or differ(strongest(courses)) { return [] }
  strongest(courses).flat_map(ends_of)
}

fn ends_of(cited: CitedCall) -> List<Corner?> {
  if cited.call is :course(it) and it.start is not none { [it.start, it.end] } else { [] }
}

// Returns every monument at a corner, or none if no line of the parcel has that corner.
fn Notebook.monuments_at(self, corner: Corner) -> List<CitedCall>? {
  if not @lines.any((_, own) => corners_of(own).has(corner)) { return none }
  at_corner(@monuments.map(found => found.1), corner)
}

fn corner_of(cited: CitedCall) -> Corner? {
  if cited.call is :monument(it) { it.corner } else { none }
}

fn meaning(cited: CitedCall) -> read Saying {
  wording = placed(cited.call, none, none)
  sayings.first_where(saying => saying.wordings.has(wording)) else panic("no other call is made")
}

fn are_apart(a: CitedCall, b: CitedCall) -> Bool {
  corner_of(a) is not none and corner_of(b) is not none and corner_of(a) != corner_of(b)
}

fn are_alike(a: CitedCall, b: CitedCall) -> Bool {
  meaning(a) == meaning(b) and not are_apart(a, b) and are_run_alike(a, b)
}

// No course here is near east or west, so its first letter says which way it's run.
fn are_run_alike(a: CitedCall, b: CitedCall) -> Bool {
  (:course(one), :course(other)) = (a.call, b.call) else return true
  if one.start is none or other.start is none { return true }
  ends = if one.from == other.from { (other.start, other.end) } else { (other.end, other.start) }
  (one.start, one.end) == ends
}

fn clash(a: CitedCall, b: CitedCall) -> Bool { not are_alike(a, b) and not are_apart(a, b) }
pub fn differ(calls: [CitedCall]) -> Bool { calls.any(a => calls.any(b => clash(a, b))) }

// A county's documents are all of the same day of the year.
pub fn age(document: Document) -> (Int, Int) {
  (Int(document.recorded.year), document.order_in_day)
}

pub fn of_rank(calls: [CitedCall], rank: Rank) -> List<CitedCall> {
  calls.filter(cited => meaning(cited).rank == rank)
}

pub const ranks: List<Rank> = [:monument, :course, :distance, :area]

// The oldest calls of the highest rank that the line has.
fn strongest(calls: [CitedCall]) -> List<CitedCall> {
  best = ranks.map(rank => of_rank(calls, rank)).filter(group => not group.is_empty())[0]
  best.filter(cited => best.all(other => age(cited.document) <= age(other.document)))
}

fn are_close(a: CitedCall, b: CitedCall, tolerance: Tolerance) -> Bool {
  if tolerance == Tolerance {} { return are_alike(a, b) }
  apart = (meaning(a).measure - meaning(b).measure).abs()
  match (a.call, b.call) {
    (:course(_), :course(_)) => apart <= tolerance.seconds and are_run_alike(a, b)
    (:distance(_), :distance(_)) => apart <= tolerance.feet.to_int(:down)
    else => are_alike(a, b)
  }
}

// Two calls that differ count as one only if they're close to each other and to the senior one.
fn count_as_one(a: CitedCall, b: CitedCall, calls: [CitedCall], tolerance: Tolerance) -> Bool {
  if are_alike(a, b) { return true }
  if not are_close(a, b, tolerance) { return false }
  earliest = strongest(of_rank(calls, meaning(a).rank))
  not differ(earliest)
    and earliest.all(senior => are_close(a, senior, tolerance) and are_close(b, senior, tolerance))
}

fn is_in_doubt(
  rivals: [CitedCall],
  winner: CitedCall?,
  calls: [CitedCall],
  tolerance: Tolerance,
) -> Bool {
  if rivals.is_empty() { return false }
  if rivals[0].call is :monument(_) {
    return rivals.any(a => corner_of(a) is none and rivals.any(b => clash(a, b)))
  }

  disagree = rivals.any(a => rivals.any(b => not count_as_one(a, b, calls, tolerance)))
  best = winner else return disagree
  if rivals.any(rival => not is_given_with(rival, best, calls, tolerance)) { return true }
  if not unreached_corners(rivals, calls, tolerance).is_empty() { return true }
  if meaning(best).rank is :area or meaning(rivals[0]).rank is not :area { return disagree }
  parcels.any(parcel => {
    differ(rivals.filter(rival => rival.call is :area(area) and area.parcel == parcel))
  })
}

// Returns the line's corners whose senior monument some course or distance isn't given with.
fn unreached_corners(
  rivals: [CitedCall],
  calls: [CitedCall],
  tolerance: Tolerance,
) -> List<Corner> {
  corners.filter(corner => {
    monuments = at_corner(calls, corner)
    if monuments.is_empty() or not corners_of(calls).has(corner) { return false }
    earliest = strongest(monuments)
    not differ(earliest) and rivals.any(rival => {
      rival.call is :course(_) | :distance(_)
        and not is_given_with(rival, earliest[0], calls, tolerance)
    })
  })
}

// Says whether any one document says both things.
fn is_given_with(
  one: CitedCall,
  other: CitedCall,
  calls: [CitedCall],
  tolerance: Tolerance,
) -> Bool {
  calls.any(a => {
    count_as_one(a, one, calls, tolerance)
      and calls.any(b => b.document == a.document and are_close(b, other, tolerance))
  })
}

fn has_same_items<T: Equal>(a: [T], b: [T]) -> Bool {
  if a == b { return true }
  a.size == b.size and a.all(item => a.count(x => x == item) == b.count(x => x == item))
}

fn expect_right_rulings(
  boundary: Boundary,
  notebook: Notebook,
  parcel: ParcelId,
  tolerance: Tolerance,
) {
  calls = notebook.calls_on(boundary.line, parcel)
  expect has_same_items(boundary.calls, calls)
  expect (boundary.controlling is none) == differ(strongest(calls))
  if boundary.controlling is some(winner) {
    expect strongest(calls).has(winner)
    expect corner_of(winner) == strongest(calls).filter_map(corner_of).min()
  }

  disputed = corners.filter(corner => differ(at_corner(calls, corner)))
  expect boundary.conflicts.map(conflict => conflict.corner)[..disputed.size]
    == disputed.map(corner => some(corner))
  for at, corner in disputed {
    listed = at_corner(calls, corner)
    expect_right_corner(boundary.conflicts[at], listed, notebook.monuments_at(corner) else listed)
  }

  others = boundary.conflicts[disputed.size..]
  expect others.map(conflict => conflict.rank) == ranks.filter(
    rank => is_in_doubt(of_rank(calls, rank), boundary.controlling, calls, tolerance)
  )
  for conflict in others {
    expect conflict.corner is none
    expect has_same_items(conflict.calls, of_rank(calls, conflict.rank))
    expect conflict.calls.map(cited => age(cited.document)).is_sorted()
    expect conflict.ruling == match boundary.controlling {
      some(winner) if meaning(winner).rank == conflict.rank => :by_seniority(winner)
      some(winner) => :by_rank(winner)
      none => :tied
    }

    if conflict.ruling is :by_rank(winner) {
      expect_right_explanation(conflict, winner, calls, tolerance)
    }
  }
}

// Besides the controlling call, it cites the senior monument of each corner in `unreached`.
fn expect_right_explanation(
  conflict: Conflict,
  winner: CitedCall,
  calls: [CitedCall],
  tolerance: Tolerance,
) {
  remarks = conflict.explanation().strip_prefix("{winner} controls") else panic("it begins so")
  unreached = unreached_corners(conflict.calls, calls, tolerance)
    .filter(corner => corner != corner_of(winner))
  expect remarks.count(", page ") == unreached.size
  for corner in unreached {
    expect strongest(at_corner(calls, corner)).any(senior => remarks.contains("{senior}"))
  }
}

fn at_corner(calls: [CitedCall], corner: Corner) -> List<CitedCall> {
  calls.filter(cited => corner_of(cited) == corner)
}

fn expect_right_corner(conflict: Conflict, listed: [CitedCall], monuments: [CitedCall]) {
  expect conflict.rank is :monument and has_same_items(conflict.calls, listed)
  expect conflict.calls.map(cited => age(cited.document)).is_sorted()
  if differ(strongest(monuments)) {
    expect conflict.ruling is :tied
  } else {
    expect conflict.ruling is :by_seniority(senior) and strongest(monuments).has(senior)
  }
}

fn expect_right_areas(found: AreaConflict?, areas: [CitedCall]) {
  expect (found is not none) == differ(areas)
  conflict = found else return
  expect has_same_items(conflict.calls, areas)
  expect conflict.calls.map(cited => age(cited.document)).is_sorted()
  expect (conflict.senior is none) == differ(strongest(areas))
  if conflict.senior is some(senior) { expect strongest(areas).has(senior) }
}

pub fn expect_right_report(county: StandIn, lookup: Lookup, tolerance: Tolerance = Tolerance {}) {
  report = lookup.report()
  expect report.tolerance == tolerance
  notebook = research(county, report.parcel)
  expect has_same_items(report.gaps, notebook.gaps)
  expect (lookup is :complete(_)) == notebook.gaps.is_empty()
  expect has_same_items(report.documents, notebook.documents)
  expect report.documents.map(age).is_sorted()
  expect has_same_items(report.boundaries.map(boundary => boundary.line), notebook.lines.keys())
  for boundary in report.boundaries {
    expect_right_rulings(boundary, notebook, report.parcel, tolerance)
  }

  expect_right_areas(report.area_conflict, notebook.areas)
}
