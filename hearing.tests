// The gaps for an unheard side, a stray document, and lines that join the same corners.

import ./lookups {
  add_deed, along, between, deed_a, deed_b, deed_of, line_with_b, look_up_a, shared, winners,
}
import ./samples { cite, feet, north_east, run, the_course }

test "a senior deed that misspells the parcel leaves its side unheard" {
  var county = StandIn {}
  add_deed(edit county, "B-1", 1940, between("B", "a", [feet(600)]))
  add_deed(edit county, "A-1", 1948, shared([feet(660)]))
  lookup = look_up_a(county)
  expect lookup is :provisional(report) and report.gaps == [:unheard(line_with_b, "B")]
  expect winners(lookup.report()) == [cite(feet(660), deed_a())]

  county.lose_page("B-1", 1)
  expect look_up_a(county).report().gaps == [:unread(deed_b(1940), 1, :missing)]
}

test "deeds that name the leg differently each leave the other side unheard" {
  var county = StandIn {}
  add_deed(edit county, "A-1", 1948, between("A", "B", [feet(660)], "east"))
  add_deed(edit county, "B-1", 1953, between("B", "A", [feet(600)], "west"))
  lookup = look_up_a(county)
  expect winners(lookup.report()) == [cite(feet(660), deed_a()), cite(feet(600), deed_b())]
  expect lookup is :provisional(report)
    and report.gaps == [
      :unheard(Line { adjoiner: "B", leg: "east" }, "B"),
      :unheard(Line { adjoiner: "B", leg: "west" }, "A"),
    ]
}

test "a plat that both parcels list is heard for both, and a deed needn't have calls" {
  var county = StandIn {}
  calls = shared([feet(660)]) + along("road", [feet(100)])
  county.record(made_up_document("P-1", :plat, "1948-01-01"), ["A", "B"], [calls])
  add_deed(edit county, "A-2", 1977, [])
  expect look_up_a(county) is :complete(report)
    and report.boundaries.map(boundary => boundary.conflicts.size) == [0, 0]
}

test "a neighbor who's described only by lot and block isn't heard" {
  var county = StandIn {}
  add_deed(edit county, "A-1", 1948, shared([feet(660)]))
  add_deed(edit county, "B-1", 1953, [])
  expect look_up_a(county).report().gaps == [:unheard(line_with_b, "B")]

  // The other parcel's lost page doesn't explain that.
  add_deed(edit county, "A-2", 1977, [])
  county.lose_page("A-2", 1)
  expect look_up_a(county).report().gaps is [:unread(_, 1, :missing), :unheard(_, "B")]

  county.slow_search("B", 1h)
  expect look_up_a(county).report().gaps is [:unread(_, 1, :missing), :unsearched("B", :timed_out)]
}

test "a line with one parcel on both sides is unheard only once" {
  var county = StandIn {}
  add_deed(edit county, "A-1", 1948, shared([feet(660)]))
  add_deed(edit county, "B-1", 1953, between("B", "A", [feet(660)]) + between("A", "A", [feet(10)]))
  expect look_up_a(county).report().gaps == [:unheard(Line { adjoiner: "A" }, "A")]
}

test "a senior deed that doesn't name its own parcel is a gap, though both sides are heard" {
  var county = StandIn {}
  add_deed(edit county, "A-1", 1948, between("a", "B", [feet(660)]))
  add_deed(edit county, "B-1", 1953, shared([feet(655)]))
  add_deed(edit county, "A-2", 1977, shared([feet(655)]))
  lookup = look_up_a(county)
  expect lookup is :provisional(report) and report.gaps == [:stray(deed_a())]
  expect lookup.report().boundaries[0].controlling?.document == deed_b()
}

test "a parent tract's deed is one gap, once all of its pages have been read" {
  var county = StandIn {}
  add_deed(edit county, "A-1", 1948, shared([feet(660)]))
  add_deed(edit county, "B-1", 1953, between("B", "A", [feet(660)]))
  parent = made_up_document("farm", :deed, "1900-01-01", 3)
  calls = between("Alder's farm", "C", [feet(2000)])
  county.record(parent, each(["A"].list(), ["B"].list(), ["A", "B"].list()), [calls, [], calls])
  expect look_up_a(county).report().gaps == [:stray(parent)]

  county.lose_page("farm", 2)
  expect look_up_a(county).report().gaps == [:unread(parent, 2, :missing)]
}

test "one call, on any page and on either side, is enough to name a document's parcel" {
  var county = StandIn {}
  add_deed(edit county, "A-1", 1948, shared([feet(660)]))
  add_deed(edit county, "B-1", 1953, between("B", "A", [feet(660)]))
  document = made_up_document("plat", :plat, "1990-01-01", 2)
  call = each(between("B", "C", [feet(10)]), between("C", "B", [feet(10)]))
  county.record(document, ["B"], [between("C", "D", [feet(10)]), call])
  expect look_up_a(county) is :complete(_)
}

// A-1 names no adjoiner for the line that B-1 and A-2 give as shared, and 60 feet shorter.
fn unnamed_adjoiner(senior_course: Call) -> StandIn {
  var county = StandIn {}
  add_deed(edit county, "A-1", 1948, along("", [senior_course, feet(660)]))
  add_deed(edit county, "B-1", 1953, shared([run("S 10 W", "2", "1"), feet(600)]))
  add_deed(edit county, "A-2", 1977, shared([run("S 10 W", "2", "1"), feet(600)]))
  county
}

fn Lookup.printed_gaps(self) -> List<Text> { @report().gaps.map(gap => "{gap}") }

test "two lines whose senior courses join the same corners are a gap, which changes no ruling" {
  county = unnamed_adjoiner(the_course)
  lookup = look_up_a(county)
  expect lookup is :provisional(_)
  expect lookup.printed_gaps() == [
    "These lines weren't compared, though their senior courses all join corners 1 and 2: Unshared line; Line shared with B",
  ]
  expect winners(lookup.report())
    == [cite(the_course, deed_a()), cite(run("S 10 W", "2", "1"), deed_b())]
  expect "{lookup}".count("\n  No conflicts among the calls that were compared.\n") == 2
}

test "a line whose senior course gives no corners joins none, whatever a junior one gives" {
  var county = unnamed_adjoiner(north_east(10))
  expect look_up_a(county) is :complete(_)

  add_deed(edit county, "A-3", 1980, along("", [the_course]))
  expect look_up_a(county) is :complete(_)
}

test "one gap names all of the lines that join two corners, and no other" {
  var county = StandIn {}
  (second_course, named) = each(
    (the_course, "Unshared line (road); Unshared line (Road); Unshared line (ROAD)"),
    (run("N 10 E", "2", "3"), "Unshared line (road); Unshared line (ROAD)"),
  )
  add_deed(edit county, "A-1", 1948, along("road", [the_course]))
  add_deed(edit county, "A-2", 1977, along("Road", [second_course]))
  add_deed(edit county, "A-3", 1980, along("ROAD", [the_course]))
  expect look_up_a(county).printed_gaps() is [gap] and gap.ends_with("corners 1 and 2: {named}")
}

test "the gaps are in order: what wasn't read, unheard sides, stray documents, then same corners" {
  var county = StandIn {}
  calls = shared([the_course]) + along("road", [the_course]) + between("A", "D", [feet(100)])
  add_deed(edit county, "A-1", 1948, calls)
  add_deed(edit county, "A-2", 1977, between("X", "Y", [feet(100)]))
  add_deed(edit county, "B-1", 1953, between("B", "C", [feet(100)]))
  expect look_up_a(county) is :provisional(report)
    and report.gaps == [
      :unsearched("D", :missing),
      :unheard(line_with_b, "B"),
      :stray(deed_of("A-2", 1977)),
      :same_corners("1", "2", [line_with_b, Line { adjoiner: none, leg: "road" }]),
    ]
}
