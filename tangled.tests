// Runs whole lookups on counties that are as untidy as real ones, and checks all of each report
// against a model. The model calls none of the package's logic, not even `agrees_with`.

import random
import tasks
import ./platdeed {
  AreaConflict, Boundary, Call, CitedCall, Conflict, Corner, Course, Distance, Document, Gap, Line,
  LineCall, Lookup, Monument, Options, Page, ParcelId, Rank, Recorder, Report, StandIn, Tolerance,
  look_up,
}
import ./samples { acres, deed, feet, heading, monument, north_east, square_feet }

// One thing that a document can say, and the ways to word it. `measure` is a distance's feet, or
// the seconds by which a course's northern end is east of north.
data Saying { rank: Rank, measure: Int = 0, wordings: List<Call> }

const sayings: List<Saying> = [
  Saying { rank: :monument, wordings: [monument("iron pin"), monument(" Iron  PIN")] },
  Saying { rank: :monument, wordings: [monument("iron pipe")] },
  Saying {
    rank: :course,
    measure: 7200,
    wordings: [north_east(2), :course(Course { from: :south, degrees: 2, toward: :west })],
  },
  Saying {
    rank: :course,
    measure: 9000,
    wordings: [:course(Course { from: :north, degrees: 2, minutes: 30, toward: :east })],
  },
  Saying {
    rank: :course,
    measure: -7200,
    wordings: [:course(Course { from: :south, degrees: 2, toward: :east })],
  },
  Saying {
    rank: :distance,
    measure: 660,
    wordings: [
      feet(660),
      :distance(Distance { amount: 10, unit: :chains }),
      :distance(Distance { amount: 201.168, unit: :meters }),
    ],
  },
  Saying { rank: :distance, measure: 10, wordings: [feet(10)] },
  Saying {
    rank: :distance,
    measure: 165,
    wordings: [
      feet(165),
      :distance(Distance { amount: 10, unit: :rods }),
      :distance(Distance { amount: 250, unit: :links }),
    ],
  },
  Saying { rank: :course, measure: 5400, wordings: [heading("N 1 30 0 E"), heading("S 1 30 0 W")] },
  Saying { rank: :area, wordings: [acres(1), square_feet(43_560, "A")] },
  Saying { rank: :area, wordings: [acres(2), square_feet(87_120, "A")] },
  Saying { rank: :area, wordings: [acres(1, "B"), square_feet(43_560, "B")] },
  Saying { rank: :area, wordings: [acres(2, "B"), square_feet(87_120, "B")] },
]

const parcels: List<ParcelId> = ["A", "B", "C", "D", "E"]

fn pick<T: Copy + Owned>(choices: [T], edit rng: random.Rng) -> T {
  choices[rng.below(choices.size)]
}

// Every parcel has a document, and some share one. With so few dates, many are recorded together.
fn tangled_county(seed: u64) -> StandIn {
  var county = StandIn {}, rng = random.new(seed)
  for at in 0..parcels.size + rng.below(6) {
    owner = parcels[at % parcels.size]
    document = Document {
      ..deed(1950 + rng.below(3), 1 + rng.below(2)),
      id: "doc-{at}",
      kind: if rng.below(3) == 0 { :plat } else { :deed },
      page_count: 1 + rng.below(3),
    }

    pages = List.filled_by(document.page_count, _ => tangled_page(owner, edit rng))
    county.record(document, [owner], pages)
    if rng.below(4) == 0 {
      county.index.get_or_insert(pick(parcels, edit rng), []).push(document)
    }
  }

  county
}

// Most of its calls are on its owner's lines, but a plat also shows those of its neighbors.
fn tangled_page(owner: ParcelId, edit rng: random.Rng) -> List<LineCall> {
  List.filled_by(rng.below(6), _ => {
    parcel = if rng.below(4) == 0 { pick(parcels, edit rng) } else { owner }
    other = pick(parcels, edit rng)
    LineCall {
      parcel,
      adjoiner: if other == parcel { none } else { other },
      leg: if rng.below(5) == 0 { "creek" } else { "" },
      says: pick(pick(sayings, edit rng).wordings, edit rng),
    }
  })
}

// The same county after a plat of every parcel has run each line again, so that no side is silent.
fn resurveyed_county(seed: u64) -> StandIn {
  var county = tangled_county(seed)
  calls = county.pages.values().flat_map(page => page.calls)
  plat = Document { ..deed(1990), kind: :plat }
  county.record(plat, parcels.map(parcel => parcel[..]), [
    calls.map(call => LineCall { ..call, says: feet(660) }),
  ])
  county
}

const corners: List<Corner> = ["1", "10", "2"]

// The same county with corners on most of its monuments and courses. Many lines share each one.
fn with_corners(take original: StandIn, seed: u64) -> StandIn {
  var county = original, rng = random.new(seed ^ 2)
  for _, edit page in county.pages {
    for edit call in page.calls {
      if rng.below(4) == 0 { continue }
      start = pick(corners, edit rng)
      end = pick(corners.filter(corner => corner != start), edit rng)
      call.says = placed(call.says, start, end)
    }
  }

  county
}

fn placed(call: Call, start: Corner?, end: Corner?) -> Call {
  match call {
    :monument(it) => :monument(Monument { ..it, corner: start })
    :course(it) => :course(Course { ..it, start, end })
    else => call
  }
}

// The tangled county after it has lost some pages, and can't search for some parcels other than A.
fn neglected_county(seed: u64) -> StandIn {
  var county = tangled_county(seed), rng = random.new(~seed)
  for (document, number) in county.pages.keys() {
    if rng.below(10) == 0 { _ = county.pages.swap_remove((document, number)) }
  }

  for parcel in parcels[1..] {
    match rng.below(10) {
      0 => county.slow_search(parcel, 1h)
      1 => _ = county.index.swap_remove(parcel)
      else => {}
    }
  }

  county
}

// What a surveyor would bring back from the recorder's office.
data Notebook {
  documents: List<Document> = [],
  lines: Map<Line, List<CitedCall>> = Map(),
  areas: List<CitedCall> = [],
  monuments: List<(LineCall, CitedCall)> = [],
  gaps: List<Gap> = [],
  chains: Map<Text, List<Document>> = Map(),
}

fn research(county: StandIn, parcel: ParcelId) -> Notebook {
  var notebook = Notebook {}, names: List<ParcelId> = [parcel], seen = Set<Text>(), at = 0
  while names.get(at) is some(name) {
    at += 1
    if county.search_times.has(name) {
      notebook.gaps.push(:unsearched(name, :timed_out))
      continue
    }

    chain = county.index.get(name) else {
      notebook.gaps.push(:unsearched(name, :missing))
      continue
    }

    notebook.chains[name] = chain
    for document in chain {
      if not seen.add(document.id) { continue }
      for number in 1..=document.page_count {
        match county.pages.get((document.id, number)) {
          some(page) => notebook.copy_out(page, document, parcel)
          none => notebook.gaps.push(:unread(document, number, :missing))
        }
      }
    }

    for line, _ in notebook.lines {
      if line.adjoiner is some(adjoiner) { names.push_unique(adjoiner) }
    }
  }

  notebook.gaps.append(silent_sides(county, notebook, parcel))
  for document in notebook.documents {
    if is_stray(county, notebook, document) { notebook.gaps.push(:stray(document)) }
  }

  notebook.gaps.append(doubled_lines(notebook))
  if notebook.lines.is_empty() { notebook.gaps.push(:no_calls) }
  notebook
}

fn doubled_lines(notebook: Notebook) -> List<Gap> {
  ends = notebook.lines.map((line, own) => (line, senior_ends(own)))
  var gaps = List<Gap>()
  for at, first in corners {
    for second in corners[at + 1..] {
      lines = ends.filter(it => it.1.has(first) and it.1.has(second)).map(it => it.0)
      if lines.size > 1 { gaps.push(:same_corners(first, second, lines)) }
    }
  }

  gaps
}

fn has_every_page(county: StandIn, document: Document) -> Bool {
  List
    .filled_by(document.page_count, at => at + 1)
    .all(number => county.pages.has((document.id, number)))
}

fn silent_sides(county: StandIn, notebook: Notebook, parcel: ParcelId) -> List<Gap> {
  var gaps = List<Gap>()
  for line, calls in notebook.lines {
    adjoiner = line.adjoiner else continue
    for side in [parcel, adjoiner] {
      chain = notebook.chains.get(side) else continue
      if chain.all(document => has_every_page(county, document))
          and not calls.any(cited => chain.has(cited.document)) {
        gaps.push(:unheard(line, side))
      }
    }
  }

  gaps
}

fn is_stray(county: StandIn, notebook: Notebook, document: Document) -> Bool {
  calls =
    county.pages.values().filter(page => page.document == document.id).flat_map(page => page.calls)
  is_named = notebook.chains.any((name, chain) => {
    chain.has(document) and calls.any(call => call.parcel == name or call.adjoiner == name)
  })

  has_every_page(county, document) and not calls.is_empty() and not is_named
}

fn Notebook.copy_out(edit self, page: Page, document: Document, parcel: Str) {
  @documents.push_unique(document)
  for call in page.calls {
    cited = CitedCall { call: call.says, document, page: page.number }
    if call.says is :area(area) and area.parcel == parcel { @areas.push(cited) }
    if corner_of(cited) is not none { @monuments.push((call, cited)) }
    if call.parcel != parcel and call.adjoiner != parcel { continue }
    adjoiner: ParcelId? = if call.parcel == parcel { call.adjoiner } else { call.parcel }
    @lines.get_or_insert(Line { adjoiner, leg: call.leg }, []).push(cited)
  }
}

// Returns a line's own calls, and the monuments that other lines have at its corners.
fn Notebook.calls_on(self, line: Line, parcel: ParcelId) -> List<CitedCall> {
  own = @lines[line]
  ends = corners_of(own)
  own + @monuments.filter_map(((filed, cited)) => {
    is_own = filed.leg == line.leg
      and ((filed.parcel == parcel and filed.adjoiner == line.adjoiner)
        or (filed.adjoiner == parcel and filed.parcel == line.adjoiner))
    if ends.has(corner_of(cited)) and not is_own { cited } else { none }
  })
}

// A line's corners are those that its senior course joins, or else all that its calls name.
fn corners_of(calls: [CitedCall]) -> List<Corner?> {
  joined = senior_ends(calls)
  if joined.is_empty() {
    calls.flat_map(cited => ends_of(cited) + [corner_of(cited)])
  } else {
    joined
  }
}

fn senior_ends(calls: [CitedCall]) -> List<Corner?> {
  courses = calls.filter(cited => cited.call is :course(_))
  if courses.all(cited => ends_of(cited).is_empty()) or differ(strongest(courses)) { return [] }
  strongest(courses).flat_map(ends_of)
}

fn ends_of(cited: CitedCall) -> List<Corner?> {
  if cited.call is :course(it) and it.start is not none { [it.start, it.end] } else { [] }
}

// Returns every monument at a corner, or none if no line of the parcel has that corner.
fn Notebook.monuments_at(self, corner: Corner) -> List<CitedCall>? {
  if not @lines.any((_, own) => corners_of(own).has(corner)) { return none }
  at_corner(@monuments.map(found => found.1), corner)
}

fn corner_of(cited: CitedCall) -> Corner? {
  if cited.call is :monument(it) { it.corner } else { none }
}

fn meaning(cited: CitedCall) -> read Saying {
  wording = placed(cited.call, none, none)
  sayings.first_where(saying => saying.wordings.has(wording)) else panic("no other call is made")
}

fn are_apart(a: CitedCall, b: CitedCall) -> Bool {
  corner_of(a) is not none and corner_of(b) is not none and corner_of(a) != corner_of(b)
}

fn are_alike(a: CitedCall, b: CitedCall) -> Bool {
  meaning(a) == meaning(b) and not are_apart(a, b) and are_run_alike(a, b)
}

// No course here is near east or west, so its first letter says which way it's run.
fn are_run_alike(a: CitedCall, b: CitedCall) -> Bool {
  (:course(one), :course(other)) = (a.call, b.call) else return true
  if one.start is none or other.start is none { return true }
  ends = if one.from == other.from { (other.start, other.end) } else { (other.end, other.start) }
  (one.start, one.end) == ends
}

fn clash(a: CitedCall, b: CitedCall) -> Bool { not are_alike(a, b) and not are_apart(a, b) }
fn differ(calls: [CitedCall]) -> Bool { calls.any(a => calls.any(b => clash(a, b))) }

// A county's documents are all of the same day of the year.
fn age(document: Document) -> (Int, Int) { (Int(document.recorded.year), document.order_in_day) }

fn of_rank(calls: [CitedCall], rank: Rank) -> List<CitedCall> {
  calls.filter(cited => meaning(cited).rank == rank)
}

const ranks: List<Rank> = [:monument, :course, :distance, :area]

// The oldest calls of the highest rank that the line has.
fn strongest(calls: [CitedCall]) -> List<CitedCall> {
  best = ranks.map(rank => of_rank(calls, rank)).filter(group => not group.is_empty())[0]
  best.filter(cited => best.all(other => age(cited.document) <= age(other.document)))
}

fn are_close(a: CitedCall, b: CitedCall, tolerance: Tolerance) -> Bool {
  if tolerance == Tolerance {} { return are_alike(a, b) }
  apart = (meaning(a).measure - meaning(b).measure).abs()
  match (a.call, b.call) {
    (:course(_), :course(_)) => apart <= tolerance.seconds and are_run_alike(a, b)
    (:distance(_), :distance(_)) => apart <= tolerance.feet.to_int(:down)
    else => are_alike(a, b)
  }
}

// Two calls that differ count as one only if they're close to each other and to the senior one.
fn count_as_one(a: CitedCall, b: CitedCall, calls: [CitedCall], tolerance: Tolerance) -> Bool {
  if are_alike(a, b) { return true }
  if not are_close(a, b, tolerance) { return false }
  earliest = strongest(of_rank(calls, meaning(a).rank))
  not differ(earliest)
    and earliest.all(senior => are_close(a, senior, tolerance) and are_close(b, senior, tolerance))
}

fn is_in_doubt(
  rivals: [CitedCall],
  winner: CitedCall?,
  calls: [CitedCall],
  tolerance: Tolerance,
) -> Bool {
  if rivals.is_empty() { return false }
  if rivals[0].call is :monument(_) {
    return rivals.any(a => corner_of(a) is none and rivals.any(b => clash(a, b)))
  }

  disagree = rivals.any(a => rivals.any(b => not count_as_one(a, b, calls, tolerance)))
  best = winner else return disagree
  if rivals.any(rival => not is_given_with(rival, best, calls, tolerance)) { return true }
  if not unreached_corners(rivals, calls, tolerance).is_empty() { return true }
  if meaning(best).rank is :area or meaning(rivals[0]).rank is not :area { return disagree }
  parcels.any(parcel => {
    differ(rivals.filter(rival => rival.call is :area(area) and area.parcel == parcel))
  })
}

// Returns the line's corners whose senior monument some course or distance isn't given with.
fn unreached_corners(
  rivals: [CitedCall],
  calls: [CitedCall],
  tolerance: Tolerance,
) -> List<Corner> {
  corners.filter(corner => {
    monuments = at_corner(calls, corner)
    if monuments.is_empty() or not corners_of(calls).has(corner) { return false }
    earliest = strongest(monuments)
    not differ(earliest) and rivals.any(rival => {
      rival.call is :course(_) | :distance(_)
        and not is_given_with(rival, earliest[0], calls, tolerance)
    })
  })
}

// Says whether any one document says both things.
fn is_given_with(
  one: CitedCall,
  other: CitedCall,
  calls: [CitedCall],
  tolerance: Tolerance,
) -> Bool {
  calls.any(a => {
    count_as_one(a, one, calls, tolerance)
      and calls.any(b => b.document == a.document and are_close(b, other, tolerance))
  })
}

fn has_same_items<T: Equal>(a: [T], b: [T]) -> Bool {
  a.size == b.size and a.all(item => a.count(x => x == item) == b.count(x => x == item))
}

fn expect_right_rulings(
  boundary: Boundary,
  notebook: Notebook,
  parcel: ParcelId,
  tolerance: Tolerance,
) {
  calls = notebook.calls_on(boundary.line, parcel)
  expect has_same_items(boundary.calls, calls)
  expect (boundary.controlling is none) == differ(strongest(calls))
  if boundary.controlling is some(winner) {
    expect strongest(calls).has(winner)
    expect corner_of(winner) == strongest(calls).filter_map(corner_of).min()
  }

  disputed = corners.filter(corner => differ(at_corner(calls, corner)))
  expect boundary.conflicts.map(conflict => conflict.corner)[..disputed.size]
    == disputed.map(corner => some(corner))
  for at, corner in disputed {
    listed = at_corner(calls, corner)
    expect_right_corner(boundary.conflicts[at], listed, notebook.monuments_at(corner) else listed)
  }

  others = boundary.conflicts[disputed.size..]
  expect others.map(conflict => conflict.rank) == ranks.filter(
    rank => is_in_doubt(of_rank(calls, rank), boundary.controlling, calls, tolerance)
  )
  for conflict in others {
    expect conflict.corner is none
    expect has_same_items(conflict.calls, of_rank(calls, conflict.rank))
    expect conflict.calls.map(cited => age(cited.document)).is_sorted()
    expect conflict.ruling == match boundary.controlling {
      some(winner) if meaning(winner).rank == conflict.rank => :by_seniority(winner)
      some(winner) => :by_rank(winner)
      none => :tied
    }

    if conflict.ruling is :by_rank(winner) {
      expect_right_explanation(conflict, winner, calls, tolerance)
    }
  }
}

// Besides the controlling call, it cites the senior monument of each corner that isn't reached.
fn expect_right_explanation(
  conflict: Conflict,
  winner: CitedCall,
  calls: [CitedCall],
  tolerance: Tolerance,
) {
  remarks = conflict.explanation().strip_prefix("{winner} controls") else panic("it begins so")
  unreached = unreached_corners(conflict.calls, calls, tolerance)
    .filter(corner => corner != corner_of(winner))
  expect remarks.count(", page ") == unreached.size
  for corner in unreached {
    expect strongest(at_corner(calls, corner)).any(senior => remarks.contains("{senior}"))
  }
}

fn at_corner(calls: [CitedCall], corner: Corner) -> List<CitedCall> {
  calls.filter(cited => corner_of(cited) == corner)
}

fn expect_right_corner(conflict: Conflict, listed: [CitedCall], monuments: [CitedCall]) {
  expect conflict.rank is :monument and has_same_items(conflict.calls, listed)
  expect conflict.calls.map(cited => age(cited.document)).is_sorted()
  if differ(strongest(monuments)) {
    expect conflict.ruling is :tied
  } else {
    expect conflict.ruling is :by_seniority(senior) and strongest(monuments).has(senior)
  }
}

fn expect_right_areas(found: AreaConflict?, areas: [CitedCall]) {
  expect (found is not none) == differ(areas)
  conflict = found else return
  expect has_same_items(conflict.calls, areas)
  expect conflict.calls.map(cited => age(cited.document)).is_sorted()
  expect (conflict.senior is none) == differ(strongest(areas))
  if conflict.senior is some(senior) { expect strongest(areas).has(senior) }
}

fn expect_right_report(county: StandIn, lookup: Lookup, tolerance: Tolerance = Tolerance {}) {
  report = lookup.report()
  expect report.tolerance == tolerance
  notebook = research(county, report.parcel)
  expect has_same_items(report.gaps, notebook.gaps)
  expect (lookup is :complete(_)) == notebook.gaps.is_empty()
  expect has_same_items(report.documents, notebook.documents)
  expect report.documents.map(age).is_sorted()
  expect has_same_items(report.boundaries.map(boundary => boundary.line), notebook.lines.keys())
  for boundary in report.boundaries {
    expect_right_rulings(boundary, notebook, report.parcel, tolerance)
  }

  expect_right_areas(report.area_conflict, notebook.areas)
}

test "a lookup reports just what a surveyor would" (seed: u64) {
  for county in [tangled_county(seed), resurveyed_county(seed)] {
    for parcel in parcels {
      expect_right_report(county, with Recorder = county { look_up(parcel) })
    }
  }
}

test "so does a lookup where the calls give corners" (seed: u64) {
  for county in [
    with_corners(tangled_county(seed), seed),
    with_corners(neglected_county(seed), seed),
  ] {
    expect_right_report(county, with Recorder = county { look_up("A") })
  }
}

// These are at the differences between the sayings, or just short of them.
const tolerances: List<Tolerance> = [
  Tolerance { seconds: 1799, feet: 155 },
  Tolerance { seconds: 1800, feet: 494.999999 },
  Tolerance { seconds: 1800, feet: 495 },
  Tolerance { seconds: 3600, feet: 650 },
]

test "so does a lookup with a tolerance" (seed: u64) {
  var rng = random.new(seed ^ 3)
  for county in [resurveyed_county(seed), with_corners(neglected_county(seed), seed)] {
    tolerance = pick(tolerances, edit rng)
    lookup = with Recorder = county { look_up("A", Options { tolerance }) }
    expect_right_report(county, lookup, tolerance)
  }
}

// A tolerance can take away a monument that a conflict cites and leave the conflict, so those are
// listed separately.
fn Report.conflicts(self) -> List<(Line, Conflict)> {
  @boundaries.flat_map(boundary => {
    boundary.conflicts.map(conflict => (boundary.line, Conflict { ..conflict, unreached: [] }))
  })
}

fn Report.unreached(self) -> List<(Line, Rank, CitedCall)> {
  @boundaries.flat_map(boundary => boundary.conflicts.flat_map(conflict => {
    conflict.unreached.map(monument => (boundary.line, conflict.rank, monument))
  }))
}

fn Report.apart_from_conflicts(self) -> Report {
  boundaries = @boundaries.map(boundary => Boundary { ..boundary, conflicts: [] })
  Report { ..self, tolerance: Tolerance {}, boundaries }
}

test "a tolerance only takes conflicts away, and never one over a monument" (seed: u64) {
  var rng = random.new(seed ^ 3)
  with Recorder = with_corners(neglected_county(seed), seed) {
    exact = look_up("A").report()
    loose = look_up("A", Options { tolerance: pick(tolerances, edit rng) }).report()
    expect loose.apart_from_conflicts() == exact.apart_from_conflicts()
    expect loose.conflicts() == exact.conflicts()
      .filter(found => { found.1.rank is :monument or loose.conflicts().has(found) })
    expect loose.unreached().all(found => exact.unreached().has(found))
  }
}

test "each lost page and failed search is a gap, and the rest is still ruled on" (seed: u64) {
  county = neglected_county(seed)
  expect_right_report(county, with Recorder = county { look_up("A") })
}

test "the printed report leaves out no gap, line, conflict, call or document" (seed: u64) {
  county = each(neglected_county(seed), with_corners(neglected_county(seed), seed))
  lookup = with Recorder = county { look_up("A") }
  report = lookup.report()
  var expected = report.gaps.map(gap => "{gap}")
  for boundary in report.boundaries {
    expected.push("{boundary.line}")
    if boundary.controlling is some(winner) { expected.push("Controlling call: {winner}") }
    for conflict in boundary.conflicts {
      expected.extend(conflict.calls.map(cited => "{cited}"))
      expected.push(conflict.explanation())
    }
  }

  if report.area_conflict is some(conflict) {
    expected.extend(conflict.calls.map(cited => "{cited}"))
    expected.push(conflict.explanation())
  }

  expected.extend(report.documents.map(document => "{document}"))
  printed = "{lookup}"
  var found = 0
  for line in printed.lines() {
    if expected.get(found) == line.trim() { found += 1 }
  }

  expect expected[found..] == []
  expect printed.contains("PROVISIONAL") == (lookup is :provisional(_))
  all_clear = match lookup {
    :complete(_) => "No conflicts."
    :provisional(_) => "No conflicts among the calls that were compared."
  }

  expect printed.count("No conflicts") == printed.count(all_clear)
  expect printed.count(all_clear)
    == report.boundaries.count(boundary => boundary.conflicts.is_empty())
}

test "whatever calls fail in lookups that run side by side, a complete report lacks nothing" {
  county = resurveyed_county(3)
  with Recorder = county {
    for parcel in parcels[..3] { expect look_up(parcel) is :complete(_) }
    simulate(() => tasks.each_index(3, f: at => {
      lookup = look_up(parcels[at]) catch :unsearched(_) { return }
      if lookup is :complete(_) { expect_right_report(county, lookup) }
    }))
  }
}

test "tangled counties have ties, legs, unshared lines and calls that agree in other words" {
  boundaries = List
    .filled_by(100, seed => {
      with Recorder = tangled_county(u64(seed)) { look_up("A") }
    })
    .flat_map(lookup => lookup.report().boundaries)

  expect boundaries.any(boundary => boundary.controlling is none)
  expect boundaries.any(boundary => boundary.line.leg != "")
  expect boundaries.any(boundary => boundary.line.adjoiner is none)
  for rank in ranks {
    expect boundaries.any(boundary => {
      rivals = of_rank(boundary.calls, rank)
      not differ(rivals) and rivals.any(rival => rival.call != rivals[0].call)
    })
  }
}

test "tangled counties have corners that are tied and settled, on lines that are and aren't" {
  boundaries = List
    .filled_by(200, seed => {
      with Recorder = with_corners(tangled_county(u64(seed)), u64(seed)) { look_up("A") }
    })
    .flat_map(lookup => lookup.report().boundaries)

  for is_line_tied in [true, false] {
    for is_corner_tied in [true, false] {
      expect boundaries.any(boundary => {
        (boundary.controlling is none) == is_line_tied and boundary.conflicts.any(conflict => {
          conflict.corner is not none and (conflict.ruling is :tied) == is_corner_tied
        })
      })
    }
  }
}

test "tangled counties have courses, distances and areas whose conflicts a tolerance takes away" {
  excused = List.filled_by(200, seed => u64(seed)).flat_map(seed => {
    with Recorder = with_corners(tangled_county(seed), seed) {
      loose = look_up("A", Options { tolerance: tolerances[3] }).report().conflicts()
      look_up("A").report().conflicts().filter(found => not loose.has(found))
    }
  })

  for rank in ranks[1..] { expect excused.any(found => found.1.rank == rank) }
}

test "tangled counties have unheard sides and stray documents" {
  gaps = List
    .filled_by(40, seed => with Recorder = tangled_county(u64(seed)) { look_up("A") })
    .flat_map(lookup => lookup.report().gaps)

  expect gaps.any(gap => gap is :unheard(_, "A"))
  expect gaps.any(gap => gap is :unheard(_, side) and side != "A")
  expect gaps.any(gap => gap is :stray(_))
}

test "tangled counties have lines that join the same corners, and monuments that aren't reached" {
  lookups = List.filled_by(100, seed => {
    with Recorder = with_corners(tangled_county(u64(seed)), u64(seed)) { look_up("A") }
  })

  expect lookups.any(lookup => lookup.report().gaps.any(gap => gap is :same_corners(_, _, _)))
  expect lookups.any(lookup => not lookup.report().unreached().is_empty())
}

// The index has an entry for each party, so one mistake in it may be repeated under any parcel.
fn misindexed_county(seed: u64) -> StandIn {
  var county = neglected_county(seed), rng = random.new(seed ^ 1)
  documents = county.index.values().flat_map(chain => chain)
  for _ in 0..3 {
    document = pick(documents, edit rng)
    for _ in 0..1 + rng.below(6) {
      county.index.get_or_insert(pick(parcels, edit rng), []).push(Document {
        ..document,
        recorded: pick([document, deed(1949)], edit rng).recorded,
        order_in_day: document.order_in_day + rng.below(2),
        page_count: document.page_count + rng.below(2),
        grantor: "party {rng.below(2)}",
      })
    }
  }

  county
}

test "no gap is printed twice, and each other way that a document is listed is a gap" (seed: u64) {
  county = misindexed_county(seed)
  report = with Recorder = county { look_up("A").report() }
  printed = report.gaps.map(gap => "{gap}")
  expect Set.of(printed).keys() == printed

  entries = research(county, "A").chains.values().flat_map(chain => chain)
  ways = Set.of(entries.map(entry => (entry.id, age(entry), entry.page_count)))
  expect report.gaps.count(gap => gap is :listed_differently(_, _))
    == ways.size - Set.of(entries.map(entry => entry.id)).size
}
