// Looks up A among a few deeds of A and its neighbors, to see which of their calls get compared.

import ./platdeed {
  AreaConflict, Call, Conflict, Document, DocumentId, Line, LineCall, Lookup, ParcelId, Recorder,
  Boundary, Corner, Rank, Ruling, Options, Tolerance, StandIn, look_up, made_up_document,
}
import ./lookups {
  add_deed, along, between, complete_report, deed_a, deed_b, deed_of, disputed, line_with_b,
  look_up_a, only_line, rulings, shared, winners,
}
import ./samples { acres, cite, feet, marker, monument, north_east, run, square_feet }

test "a senior deed that misspells the parcel leaves its side unheard" {
  var county = StandIn {}
  add_deed(edit county, "B-1", 1940, between("B", "a", [feet(600)]))
  add_deed(edit county, "A-1", 1948, shared([feet(660)]))
  lookup = look_up_a(county)
  expect lookup is :provisional(report) and report.gaps == [:unheard(line_with_b, "B")]
  expect winners(lookup.report()) == [cite(feet(660), deed_a())]

  county.lose_page("B-1", 1)
  expect look_up_a(county).report().gaps == [:unread(deed_b(1940), 1, :missing)]
}

test "deeds that name the leg differently each leave the other side unheard" {
  var county = StandIn {}
  add_deed(edit county, "A-1", 1948, between("A", "B", [feet(660)], "east"))
  add_deed(edit county, "B-1", 1953, between("B", "A", [feet(600)], "west"))
  lookup = look_up_a(county)
  expect winners(lookup.report()) == [cite(feet(660), deed_a()), cite(feet(600), deed_b())]
  expect lookup is :provisional(report)
    and report.gaps == [
      :unheard(Line { adjoiner: "B", leg: "east" }, "B"),
      :unheard(Line { adjoiner: "B", leg: "west" }, "A"),
    ]
}

test "a plat that both parcels list is heard for both, and a deed needn't have calls" {
  var county = StandIn {}
  calls = shared([feet(660)]) + along("road", [feet(100)])
  county.record(made_up_document("P-1", :plat, "1948-01-01"), ["A", "B"], [calls])
  add_deed(edit county, "A-2", 1977, [])
  expect look_up_a(county) is :complete(report)
    and report.boundaries.map(boundary => boundary.conflicts.size) == [0, 0]
}

test "a neighbor who's described only by lot and block isn't heard" {
  var county = StandIn {}
  add_deed(edit county, "A-1", 1948, shared([feet(660)]))
  add_deed(edit county, "B-1", 1953, [])
  expect look_up_a(county).report().gaps == [:unheard(line_with_b, "B")]

  // The other parcel's lost page doesn't explain that.
  add_deed(edit county, "A-2", 1977, [])
  county.lose_page("A-2", 1)
  expect look_up_a(county).report().gaps is [:unread(_, 1, :missing), :unheard(_, "B")]

  county.slow_search("B", 1h)
  expect look_up_a(county).report().gaps is [:unread(_, 1, :missing), :unsearched("B", :timed_out)]
}

test "a line with one parcel on both sides is unheard only once" {
  var county = StandIn {}
  add_deed(edit county, "A-1", 1948, shared([feet(660)]))
  add_deed(edit county, "B-1", 1953, between("B", "A", [feet(660)]) + between("A", "A", [feet(10)]))
  expect look_up_a(county).report().gaps == [:unheard(Line { adjoiner: "A" }, "A")]
}

test "a senior deed that doesn't name its own parcel is a gap, though both sides are heard" {
  var county = StandIn {}
  add_deed(edit county, "A-1", 1948, between("a", "B", [feet(660)]))
  add_deed(edit county, "B-1", 1953, shared([feet(655)]))
  add_deed(edit county, "A-2", 1977, shared([feet(655)]))
  lookup = look_up_a(county)
  expect lookup is :provisional(report) and report.gaps == [:stray(deed_a())]
  expect lookup.report().boundaries[0].controlling?.document == deed_b()
}

test "a parent tract's deed is one gap, once all of its pages have been read" {
  var county = StandIn {}
  add_deed(edit county, "A-1", 1948, shared([feet(660)]))
  add_deed(edit county, "B-1", 1953, between("B", "A", [feet(660)]))
  parent = made_up_document("farm", :deed, "1900-01-01", 3)
  calls = between("Alder's farm", "C", [feet(2000)])
  county.record(parent, each(["A"].list(), ["B"].list(), ["A", "B"].list()), [calls, [], calls])
  expect look_up_a(county).report().gaps == [:stray(parent)]

  county.lose_page("farm", 2)
  expect look_up_a(county).report().gaps == [:unread(parent, 2, :missing)]
}

test "one call, on any page and on either side, is enough to name a document's parcel" {
  var county = StandIn {}
  add_deed(edit county, "A-1", 1948, shared([feet(660)]))
  add_deed(edit county, "B-1", 1953, between("B", "A", [feet(660)]))
  document = made_up_document("plat", :plat, "1990-01-01", 2)
  call = each(between("B", "C", [feet(10)]), between("C", "B", [feet(10)]))
  county.record(document, ["B"], [between("C", "D", [feet(10)]), call])
  expect look_up_a(county) is :complete(_)
}

test "a parcel's areas are compared across its lines" {
  var county = StandIn {}
  add_deed(edit county, "A-1", 1948, along("road", [feet(660), acres(10)]))
  add_deed(edit county, "A-2", 1977, along("river", [feet(660), acres(12)]))
  lookup = look_up_a(county)
  expect lookup is :complete(report)
    and report.boundaries.map(boundary => boundary.conflicts.size) == [0, 0]

  senior = cite(acres(10), deed_a())
  junior = cite(acres(12), deed_of("A-2", 1977))
  expect lookup.report().area_conflict == AreaConflict { calls: [senior, junior], senior }
  expect "{lookup}" == """
    Parcel A

    Unshared line (road)
      Controlling call: 660 feet (deed A-1 of 1948-01-01, page 1)
      No conflicts.

    Unshared line (river)
      Controlling call: 660 feet (deed A-2 of 1977-01-01, page 1)
      No conflicts.

    Conflict over the area of A:
      10 acres in A (deed A-1 of 1948-01-01, page 1)
      12 acres in A (deed A-2 of 1977-01-01, page 1)
      10 acres in A (deed A-1 of 1948-01-01, page 1) is the senior area, since it was recorded first.

    Documents, senior first
      deed A-1 of 1948-01-01
      deed A-2 of 1977-01-01
    """
}

test "the same area in other units is no conflict" {
  var county = StandIn {}
  same = square_feet(435_600, "A")
  add_deed(edit county, "A-1", 1948, along("road", [feet(660), acres(10)]))
  add_deed(edit county, "A-2", 1977, along("river", [feet(660), same]))
  expect look_up_a(county) is :complete(report) and report.area_conflict is none
}

test "areas that differ and were recorded together are tied" {
  var county = StandIn {}
  add_deed(edit county, "A-1", 1948, along("road", [feet(660), acres(10)]))
  add_deed(edit county, "A-2", 1948, along("river", [feet(660), acres(12)]))
  lookup = look_up_a(county)
  expect lookup is :complete(report)
    and report.area_conflict is some(conflict)
    and conflict.calls.size == 2
    and conflict.senior is none
  expect "{lookup}".contains("The areas are tied, since the earliest ones differ")
}

test "an area of the parcel counts even if it's filed under a line between two others" {
  var county = StandIn {}
  add_deed(edit county, "A-1", 1948, shared([feet(660)]) + along("road", [acres(10)]))
  add_deed(
    edit county,
    "B-1",
    1940,
    between("B", "A", [feet(660)]) + between("B", "C", [acres(12)]),
  )
  expect look_up_a(county).report().area_conflict?.senior?.call == acres(12)
}

test "two neighbors' own acreages don't conflict beside a monument that they agree on" {
  var county = StandIn {}
  pin = monument("iron pin")
  add_deed(edit county, "A-1", 1948, shared([pin, acres(10)]))
  add_deed(edit county, "B-1", 1953, shared([pin, acres(30, "B")]))
  expect look_up_a(county) is :complete(report)
    and report.boundaries[0].conflicts == []
    and report.area_conflict is none
}

test "a neighbor's acreage that no deed gives with the monument is a conflict" {
  var county = StandIn {}
  pin = monument("iron pin")
  add_deed(edit county, "A-1", 1948, shared([pin, acres(10)]))
  add_deed(edit county, "B-1", 1953, shared([acres(30, "B")]))
  calls = [cite(acres(10), deed_a()), cite(acres(30, "B"), deed_b())].list()
  expect look_up_a(county) is :complete(report)
    and report.boundaries[0].conflicts
      == [Conflict { rank: :area, calls, ruling: :by_rank(cite(pin, deed_a())) }]
}

test "on a line that has only areas, the senior one controls" {
  var county = StandIn {}
  add_deed(edit county, "A-1", 1948, shared([acres(10)]))
  add_deed(edit county, "B-1", 1953, shared([acres(30, "B")]))
  senior = cite(acres(10), deed_a())
  calls = [senior, cite(acres(30, "B"), deed_b())].list()
  expect look_up_a(county) is :complete(report)
    and report.boundaries[0].conflicts
      == [Conflict { rank: :area, calls, ruling: :by_seniority(senior) }]
    and report.area_conflict is none
}

test "an index entry that's repeated with a second date is one gap" {
  var county = StandIn {}
  add_deed(edit county, "A-1", 1948, along("road", [feet(660)]))
  redated = deed_of("A-1", 1949)
  county.index.get_or_insert("A", []).append([redated, redated])
  expect look_up_a(county).report().gaps == [:listed_differently(deed_a(), redated)]
}

const the_course = run("N 10 E", "1", "2")

// B-1 miscopies A-1's course as running to corner 7, and B-0 has a stone on B's line with C.
fn miscopied(senior_course: Call, stone_at: Corner, more_in_b: [Call] = []) -> StandIn {
  var county = StandIn {}
  add_deed(edit county, "B-0", 1900, between("B", "C", [marker("stone", stone_at)]))
  add_deed(edit county, "A-1", 1948, shared([marker("iron pin", "2"), senior_course, feet(660)]))
  add_deed(
    edit county,
    "B-1",
    1953,
    shared([run("N 10 E", "1", "7"), feet(660)]) + shared(more_in_b),
  )
  county
}

test "a junior course's wrong corner brings no monument onto the line" {
  posts = each(List<Call>(), [marker("post", "7")].list())
  county = miscopied(the_course, "7", posts)
  pin = cite(marker("iron pin", "2"), deed_a())
  line = only_line(county)
  expect line.controlling == pin and rulings(line) == [(:course, none, :by_rank(pin))]
  expect line.calls.map(cited => cited.call).filter(call => call is :monument(_))
    == [pin.call] + posts
}

test "a senior stone that's filed elsewhere controls a line whose senior course runs to it" {
  county = miscopied(the_course, "2")
  stone = cite(marker("stone", "2"), deed_of("B-0", 1900))
  line = only_line(county)
  expect line.controlling == stone and rulings(line)[0] == (:monument, "2", :by_seniority(stone))
  expect line.conflicts[0].calls == [stone, cite(marker("iron pin", "2"), deed_a())]
}

test "if the senior course gives no corners, or is tied, a junior one's are the line's" {
  is_tied = each(false, true)
  var county = miscopied(if is_tied { the_course } else { north_east(10) }, "7")
  if is_tied {
    add_deed(edit county, "A-2", 1948, shared([run("N 11 E", "1", "2")]))
  }

  expect only_line(county).controlling == cite(marker("stone", "7"), deed_of("B-0", 1900))
}

test "a line's own monuments at another corner are compared with each other" {
  var county = miscopied(the_course, "7", [marker("post", "7")])
  add_deed(edit county, "B-2", 1960, shared([marker("pipe", "7")]))
  post = cite(marker("post", "7"), deed_b())
  calls = [post, cite(marker("pipe", "7"), deed_of("B-2", 1960))].list()
  expect only_line(county).conflicts[0]
    == Conflict { rank: :monument, corner: "7", calls, ruling: :by_seniority(post) }
}

test "but a junior one doesn't control that corner, if it's one of the parcel's" {
  var county = miscopied(the_course, "7", [marker("post", "7")])
  add_deed(edit county, "B-2", 1960, shared([marker("pipe", "7")]))
  add_deed(edit county, "A-2", 1977, along("road", [run("S 80 E", "2", "7")]))
  stone = cite(marker("stone", "7"), deed_of("B-0", 1900))
  line = complete_report(county).boundaries[0]
  expect line.controlling?.call == marker("iron pin", "2") and not line.calls.has(stone)
  expect rulings(line)[0] == (:monument, "7", :by_seniority(stone))
  expect line.conflicts[0].calls.map(cited => cited.call)
    == [marker("post", "7"), marker("pipe", "7")]
}

const near_pin = marker("pin", "1")
const far_stone = marker("stone", "2")

// A-1 runs the line from a pin at corner 1, and B-1 has a stone at corner 2.
fn two_ends(more_in_a: [Call], more_in_b: [Call]) -> StandIn {
  var county = StandIn {}
  add_deed(edit county, "A-1", 1948, shared([near_pin, the_course, feet(660)]) + shared(more_in_a))
  add_deed(edit county, "B-1", 1953, shared([far_stone]) + shared(more_in_b))
  county
}

test "a course and a distance conflict if no document shows that they reach the far monument" {
  county = two_ends([], [])
  pin = cite(near_pin, deed_a())
  expect rulings(only_line(county))
    == [(:course, none, :by_rank(pin)), (:distance, none, :by_rank(pin))]
  for conflict in only_line(county).conflicts {
    expect conflict.explanation()
      == "to pin at corner 1 (deed A-1 of 1948-01-01, page 1) controls, "
        + "since monuments outrank {conflict.rank.plural}. "
        + "The documents don't show that every {conflict.rank.name} here runs "
        + "to stone at corner 2 (deed B-1 of 1953-01-01, page 1)."
  }
}

test "a different document may serve for each corner" {
  var county = two_ends([], [the_course])
  expect disputed(only_line(county)) == [:distance]

  add_deed(edit county, "B-2", 1960, shared([far_stone, feet(660)]))
  expect disputed(only_line(county)) == []
}

test "a stone with no corner stands for the far one, though it differs from the pin" {
  var county = two_ends([], [the_course])
  add_deed(edit county, "B-2", 1960, shared([monument("Stone"), feet(660)]))
  expect disputed(only_line(county)) == [:monument]
}

test "the far monument's document may give a distance that's within tolerance" {
  (distance, exactly) = each((feet(660), List<Rank>()), (feet(659.95), [Rank.distance].list()))
  county = two_ends([], [the_course, distance])
  expect disputed(only_line(county)) == exactly
  expect look_up_a(county, Tolerance { feet: 0.1 }) is :complete(report)
    and report.boundaries[0].conflicts == []
}

test "only a corner's senior monument has to be reached" {
  var county = two_ends([], [the_course])
  add_deed(edit county, "B-2", 1960, shared([marker("pipe", "2"), feet(660)]))
  expect disputed(only_line(county)) == [:monument, :distance]
  explanation = only_line(county).conflicts[1].explanation()
  expect explanation.contains("stone") and not explanation.contains("pipe")
}

test "a far monument is cited only if some call isn't shown to reach it" {
  is_reached = each(true, false)
  county = two_ends(if is_reached { [far_stone].list() } else { [] }, [the_course, feet(600)])
  expect disputed(only_line(county)) == [:distance]
  expect only_line(county).conflicts[0].explanation().contains("stone") == not is_reached
}

test "a tied corner asks for nothing, and nor does one that isn't the line's" {
  county = two_ends([], [marker("pipe", "2"), marker("post", "7")])
  expect rulings(only_line(county)) == [(:monument, "2", :tied)]
}

test "on a tied line, no monument has to be reached" {
  county = two_ends([marker("pipe", "1")], [])
  expect rulings(only_line(county)) == [(:monument, "1", :tied)]
}

test "an area needn't be given with the far monument" {
  county = two_ends([acres(10)], [the_course, feet(660)])
  expect disputed(only_line(county)) == []
}

// A-1 names no adjoiner for the line that B-1 and A-2 give as shared, and 60 feet shorter.
fn unnamed_adjoiner(senior_course: Call) -> StandIn {
  var county = StandIn {}
  add_deed(edit county, "A-1", 1948, along("", [senior_course, feet(660)]))
  add_deed(edit county, "B-1", 1953, shared([run("S 10 W", "2", "1"), feet(600)]))
  add_deed(edit county, "A-2", 1977, shared([run("S 10 W", "2", "1"), feet(600)]))
  county
}

fn Lookup.printed_gaps(self) -> List<Text> { @report().gaps.map(gap => "{gap}") }

test "two lines whose senior courses join the same corners are a gap, which changes no ruling" {
  county = unnamed_adjoiner(the_course)
  lookup = look_up_a(county)
  expect lookup is :provisional(_)
  expect lookup.printed_gaps() == [
    "These lines weren't compared, though their senior courses all join corners 1 and 2: Unshared line; Line shared with B",
  ]
  expect winners(lookup.report())
    == [cite(the_course, deed_a()), cite(run("S 10 W", "2", "1"), deed_b())]
  expect "{lookup}".count("\n  No conflicts among the calls that were compared.\n") == 2
}

test "a line whose senior course gives no corners is no such gap, whatever a junior one gives" {
  var county = unnamed_adjoiner(north_east(10))
  expect look_up_a(county) is :complete(_)

  add_deed(edit county, "A-3", 1980, along("", [the_course]))
  expect look_up_a(county) is :complete(_)
}

test "one gap names all of the lines that join two corners, and no other" {
  var county = StandIn {}
  (second_course, named) = each(
    (the_course, "Unshared line (road); Unshared line (Road); Unshared line (ROAD)"),
    (run("N 10 E", "2", "3"), "Unshared line (road); Unshared line (ROAD)"),
  )
  add_deed(edit county, "A-1", 1948, along("road", [the_course]))
  add_deed(edit county, "A-2", 1977, along("Road", [second_course]))
  add_deed(edit county, "A-3", 1980, along("ROAD", [the_course]))
  expect look_up_a(county).printed_gaps() is [gap] and gap.ends_with("corners 1 and 2: {named}")
}

const bare_pin = monument("pin")

// B-1 and B-2 differ over B's area, beside a pin that every deed gives.
fn acreages() -> StandIn {
  var county = StandIn {}
  add_deed(edit county, "A-1", 1948, shared([bare_pin, acres(10)]))
  add_deed(edit county, "B-1", 1953, shared([bare_pin, acres(20, "B")]))
  add_deed(edit county, "B-2", 1960, shared([bare_pin, acres(19, "B")]))
  county
}

// Returns what the line's one conflict says after its ruling.
fn remark_on_areas(county: StandIn) -> Text {
  [conflict] = only_line(county).conflicts else panic("there's one conflict")
  ruling = "to pin (deed A-1 of 1948-01-01, page 1) controls, since monuments outrank areas."
  conflict.explanation().strip_prefix(ruling) else panic("the pin controls")
}

test "an explanation names the senior area of each parcel whose areas differ, senior first" {
  var county = acreages()
  expect only_line(county).conflicts[0].calls.map(cited => cited.call)
    == [acres(10), acres(20, "B"), acres(19, "B")]
  expect remark_on_areas(county) == " The senior area is 20 acres in B."

  add_deed(edit county, "A-2", 1977, shared([bare_pin, acres(9)]))
  expect remark_on_areas(county) == " The senior areas are 10 acres in A and 20 acres in B."

  add_deed(edit county, "B-0", 1900, shared([acres(21, "B")]))
  expect remark_on_areas(county) == " The senior areas are 21 acres in B and 10 acres in A."
}

test "it names none for a parcel whose earliest areas are tied" {
  var county = acreages()
  add_deed(edit county, "B-3", 1953, shared([bare_pin, acres(21, "B")]))
  expect remark_on_areas(county) == ""

  add_deed(edit county, "A-2", 1977, shared([bare_pin, acres(9)]))
  expect remark_on_areas(county) == " The senior area is 10 acres in A."
}

test "nor for one whose areas agree, though no deed gives them with the controlling call" {
  var county = StandIn {}
  add_deed(edit county, "A-1", 1948, shared([bare_pin]))
  add_deed(edit county, "B-1", 1953, shared([acres(10)]))
  add_deed(edit county, "B-2", 1960, shared([square_feet(435_600, "A"), acres(20, "B")]))
  expect remark_on_areas(county) == ""
}
