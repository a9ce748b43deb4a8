import ./lookups { add_deed, between, deed_a, only_line, plat, shared, winners }
import ./samples { cite, deed, feet, monument, north_east }

with platdeed

fn indexed(id: Str) -> Document {
  documents = Recorder.index.values().flat_map(chain => chain)
  documents.first_where(document => document.id == id) else panic("the test has recorded it")
}

test "each of a parcel's lines gets its controlling call" {
  lookup = look_up("12-B")
  expect lookup is :complete(_)
  expect lookup.report().boundaries.map(boundary => boundary.line)
    == [Line { adjoiner: "12-A" }, Line { adjoiner: "12-C" }]
  expect winners(lookup.report()) == [
    cite(north_east(2), indexed("D-1948-212")),
    cite(monument("iron pin"), indexed("P-1989-014")),
  ]
  expect lookup.report().documents.map(document => document.id)
    == ["D-1948-212", "D-1953-087", "D-1961-301", "D-1977-540", "P-1989-014"]
}

test "both neighbors get the same ruling on the line that they share" {
  expect look_up("12-A").report().boundaries[0].conflicts
    == look_up("12-B").report().boundaries[0].conflicts
}

test "without the senior deed's page, the report is only provisional" {
  Recorder.lose_page("D-1948-212", 1)
  lookup = look_up("12-A")
  expect lookup is :provisional(_)
  expect winners(lookup.report()) == [cite(north_east(3), indexed("D-1953-087"))]
  expect not lookup.report().documents.any(document => document.id == "D-1948-212")
}

test "calls on different legs don't conflict" {
  calls = [
    LineCall { parcel: "A", leg: "road", says: feet(100) },
    LineCall { parcel: "A", leg: "river", says: north_east(80) },
  ].list()
  Recorder.record(deed(1950), ["A"], [calls])
  expect winners(look_up("A").report())
    == [cite(feet(100), deed(1950)), cite(north_east(80), deed(1950))]
}

test "documents of one day are listed in the order that they were recorded" {
  calls = [LineCall { parcel: "A", says: feet(100) }].list()
  for document in [deed(1950, 10), deed(1951, 1), deed(1950, 9), deed(1949, 20)] {
    Recorder.record(document, ["A"], [calls])
  }

  expect look_up("A").report().documents.map(document => document.id)
    == ["1949-20", "1950-9", "1950-10", "1951-1"]
}

test "documents that never mention the parcel don't make a complete report" {
  chain = Recorder.index["12-A"]
  Recorder.index["12-a"] = chain
  expect look_up("12-a") is :provisional(report)
    and report.gaps == [:stray(chain[0]), :stray(chain[1]), :no_calls]
}

test "a lookup keeps to its caller's options" {
  expect look_up("12-A", Options { max_pages: 3 }) fails :too_many_pages(3)

  Recorder.fetch_time = 10s
  expect look_up("12-A", Options { time_limit: 5s }) is :provisional(_)
  start = Clock.now()
  expect look_up("12-A", Options { max_at_once: 1 }) is :complete(_)
  expect 40s <= Clock.now() - start < 41s
}

test "the senior call is found on the last of as many pages as a lookup allows" {
  set_time_limit(120s)
  for year in reverse 1900..2000 {
    calls = [LineCall { parcel: "A", says: feet(if year == 1900 { 200 } else { 210 }) }].list()
    var pages = List.filled(99, List<LineCall>())
    pages.push(calls)
    Recorder.record(Document { ..deed(year), page_count: 100 }, ["A"], pages)
  }

  lookup = look_up("A")
  expect lookup is :complete(_)
  expect winners(lookup.report())
    == [CitedCall { call: feet(200), document: indexed("1900-1"), page: 100 }]
}

test "a call that a page gives from each side is listed twice" {
  var county = StandIn {}
  add_deed(edit county, "A-1", 1948, shared([feet(660)]))
  county.record(plat(), ["A", "B"], [shared([feet(655)]) + between("B", "A", [feet(655)])])
  (senior, junior) = (cite(feet(660), deed_a()), cite(feet(655), plat()))
  expect only_line(county).conflicts == [
    Conflict { rank: :distance, calls: [senior, junior, junior], ruling: :by_seniority(senior) },
  ]
}
