import ./lookups { add_deed, only_line, shared }
import ./samples { acres, cite, deed, feet, monument, square_feet }

with platdeed

test "a report says which call controls each conflict, why, and where it's recorded" {
  expect "{look_up("12-A")}" == """
    Parcel 12-A

    Line shared with 12-B
      Controlling call: N 2°00'00" E (deed D-1948-212 of 1948-03-12, page 1)
      Conflict over the course:
        N 2°00'00" E (deed D-1948-212 of 1948-03-12, page 1)
        N 3°00'00" E (deed D-1953-087 of 1953-01-26, page 1)
        N 2°00'00" E (deed D-1977-540 of 1977-08-30, page 1)
        N 2°00'00" E (deed D-1948-212 of 1948-03-12, page 1) controls, since it was recorded first.
      Conflict over the distance:
        660 feet (deed D-1948-212 of 1948-03-12, page 1)
        655 feet (deed D-1953-087 of 1953-01-26, page 1)
        660 feet (deed D-1977-540 of 1977-08-30, page 1)
        N 2°00'00" E (deed D-1948-212 of 1948-03-12, page 1) controls, since courses outrank distances. The senior distance is 660 feet.

    Documents, senior first
      deed D-1948-212 of 1948-03-12, Alder to Birch
      deed D-1953-087 of 1953-01-26, Alder to Cole
      deed D-1977-540 of 1977-08-30, Birch to Dunn
    """
}

test "each citation has the page that its call is on" {
  expect "{look_up("12-C")}" == """
    Parcel 12-C

    Line shared with 12-B
      Controlling call: to iron pin (plat P-1989-014 of 1989-10-17, page 1)
      Conflict over the distance:
        650 feet (deed D-1953-087 of 1953-01-26, page 2)
        648 feet (deed D-1961-301 of 1961-05-04, page 1)
        to iron pin (plat P-1989-014 of 1989-10-17, page 1) controls, since monuments outrank distances. The senior distance is 650 feet.

    Documents, senior first
      deed D-1953-087 of 1953-01-26, Alder to Cole
      deed D-1961-301 of 1961-05-04, Alder to Ellis
      plat P-1989-014 of 1989-10-17
    """
}

test "a call prints as a surveyor writes it" {
  bearing = Course { from: :south, degrees: 7, minutes: 5, toward: :west }
  expect "{Call.course(bearing)}" == `S 7°05'00" W`
  expect "{Call.course(Course { ..bearing, seconds: 9, toward: :east })}" == `S 7°05'09" E`
  expect "{Call.course(Course { ..bearing, start: "3", end: "4" })}"
    == `S 7°05'00" W from corner 3 to corner 4`
  expect "{Call.monument(Monument { description: "oak", corner: "4" })}" == "to oak at corner 4"
  expect "{feet(200.5)}" == "200.5 feet"
  expect "{Call.distance(Distance { amount: 200, unit: :rods })}" == "200 rods"
  expect "{Call.area(Area { parcel: "A", amount: 10 })}" == "10 acres in A"
  expect "{Call.area(Area { parcel: "B", amount: 0.5, unit: :square_feet })}"
    == "0.5 square feet in B"
}

// Explains the conflict between some distances and a monument, and returns what's said of the
// distances after the ruling.
fn remark_on(distances: [CitedCall]) -> Text {
  oak = CitedCall { call: monument("oak"), document: deed(2000), page: 7 }
  text = weigh_alone(distances + [oak]).conflicts[0].explanation()
  ruling = "to oak (deed 2000-1 of 2000-06-01, page 7) controls, since monuments outrank distances."
  text.strip_prefix(ruling) else panic("the monument controls")
}

test "a junior distance is never named as the senior one" {
  senior = cite(feet(200), deed(1950, 2))
  junior = cite(feet(each(190, 210)), each(deed(1950, 3), deed(1990, 1)))
  expect remark_on([senior, junior]) == " The senior distance is 200 feet."
  expect remark_on([junior, senior]) == " The senior distance is 200 feet."
}

test "no distance is named as senior if the oldest ones differ, or if there's only one" {
  first = cite(feet(200), deed(1950))
  twin = each(deed(1950), Document { ..deed(1950), id: "twin" })
  junior = cite(feet(210), deed(1990))
  expect remark_on([first, cite(feet(190), twin), junior]) == ""
  expect remark_on([first, cite(feet(200), twin), junior]) == " The senior distance is 200 feet."
  expect remark_on([first]) == ""
}

const bare_pin = monument("pin")

// B-1 and B-2 differ over B's area, beside a pin that every deed gives.
fn acreages() -> StandIn {
  var county = StandIn {}
  add_deed(edit county, "A-1", 1948, shared([bare_pin, acres(10)]))
  add_deed(edit county, "B-1", 1953, shared([bare_pin, acres(20, "B")]))
  add_deed(edit county, "B-2", 1960, shared([bare_pin, acres(19, "B")]))
  county
}

// Returns what the line's one conflict says after its ruling.
fn remark_on_areas(county: StandIn) -> Text {
  [conflict] = only_line(county).conflicts else panic("there's one conflict")
  ruling = "to pin (deed A-1 of 1948-01-01, page 1) controls, since monuments outrank areas."
  conflict.explanation().strip_prefix(ruling) else panic("the pin controls")
}

test "an explanation names the senior area of each parcel whose areas differ, senior first" {
  var county = acreages()
  expect only_line(county).conflicts[0].calls.map(cited => cited.call)
    == [acres(10), acres(20, "B"), acres(19, "B")]
  expect remark_on_areas(county) == " The senior area is 20 acres in B."

  add_deed(edit county, "A-2", 1977, shared([bare_pin, acres(9)]))
  expect remark_on_areas(county) == " The senior areas are 10 acres in A and 20 acres in B."

  add_deed(edit county, "B-0", 1900, shared([acres(21, "B")]))
  expect remark_on_areas(county) == " The senior areas are 21 acres in B and 10 acres in A."
}

test "an explanation names no senior area for a parcel whose earliest areas are tied" {
  var county = acreages()
  add_deed(edit county, "B-3", 1953, shared([bare_pin, acres(21, "B")]))
  expect remark_on_areas(county) == ""

  add_deed(edit county, "A-2", 1977, shared([bare_pin, acres(9)]))
  expect remark_on_areas(county) == " The senior area is 10 acres in A."
}

test "an explanation names no senior area for a parcel whose areas agree" {
  var county = StandIn {}
  add_deed(edit county, "A-1", 1948, shared([bare_pin]))
  add_deed(edit county, "B-1", 1953, shared([acres(10)]))
  add_deed(edit county, "B-2", 1960, shared([square_feet(435_600, "A"), acres(20, "B")]))
  expect remark_on_areas(county) == ""
}

// With so few values, generated areas often agree or are tied.
type Few = Int where 1 <= it <= 3
data Acreage { parcel: Few, acres: Few, year: Few }

fn Acreage.call(self) -> Call { acres(Amount.units(@acres * 1_000_000), "lot {@parcel}") }

// It's among the earliest of its parcel, those agree, and a later one differs.
fn Acreage.wins_a_dispute(self, all: [Acreage]) -> Bool {
  differing = all.filter(other => other.parcel == @parcel and other.acres != @acres)
  not differing.is_empty()
    and differing.all(other => other.year > @year)
    and all.all(other => other.parcel != @parcel or other.year >= @year)
}

test "just the areas that win a dispute are named as senior, oldest first" (areas: List<Acreage>) {
  found = areas.map(area => cite(area.call(), deed(1950 + area.year)))
  boundary = weigh_alone(found + [cite(feet(660), deed(2000))])
  explanation = boundary.conflicts.map(conflict => conflict.explanation()).join("")

  winners = Set.of(areas.filter(area => area.wins_a_dispute(areas))).keys()
  expect explanation.count(" acres in ") == winners.size
  expect winners.all(area => explanation.contains("{area.call()}"))
  as_named = winners.sorted_by(area => explanation.cut_text("{area.call()}").0.size)
  expect as_named.map(area => area.year).is_sorted()
}

test "an area is said to be outranked by distances" {
  boundary = weigh_alone([cite(acres(1), deed(1950)), cite(feet(2), deed(1990))])
  expect boundary.conflicts[0].explanation()
    == "2 feet (deed 1990-1 of 1990-06-01, page 1) controls, since distances outrank areas."
}

test "a document's parties are printed only if both are known" {
  document =
    each(Document { ..deed(1950), grantor: "Alder" }, Document { ..deed(1950), grantee: "Birch" })
  Recorder.record(document, ["A"], [List<LineCall>()])
  expect "{look_up("A")}".ends_with("\n  deed 1950-1 of 1950-06-01")
}

test "a line says that it has no conflicts only if it has none" {
  boundary = weigh_alone([cite(feet(1), deed(1950))], line: Line { adjoiner: "B", leg: "creek" })
  expect boundary_lines(boundary, is_provisional: true, tolerance: Tolerance {})[3..]
    == ["  No conflicts among the calls that were compared."]
  expect boundary_lines(boundary, is_provisional: false, tolerance: Tolerance {}) == [
    "",
    "Line shared with B (creek)",
    "  Controlling call: 1 feet (deed 1950-1 of 1950-06-01, page 1)",
    "  No conflicts.",
  ]
}

test "each gap says what's lacking" {
  long = Document { ..deed(1950, 4), page_count: 3 }
  expect "{Gap.unread(long, 2, :unavailable("closed"))}"
    == "Couldn't read page 2 of deed 1950-4 of 1950-06-01: the recorder failed: closed"
  expect "{Gap.listed_differently(long, Document { ..deed(1940), id: long.id })}"
    == "The index has 1950-4 both as number 4 of 1950-06-01 with 3 pages and as number 1 of 1940-06-01 with 1 page"
  expect "{Gap.no_calls}" == "No page that was read has a call on this parcel's lines"
  expect "{Gap.unheard(Line { adjoiner: "B", leg: "east" }, "A")}"
    == "Line shared with B (east): A's side wasn't heard, since none of its documents has a call there"
  expect "{Gap.stray(long)}"
    == "No call in deed 1950-4 of 1950-06-01 is on a line of a parcel that it's listed under"
}

test "each failure says why there's no report" {
  expect "{LookupError.unsearched(:missing)}"
    == "couldn't search for the parcel: the recorder doesn't have it"
  expect "{LookupError.too_many_pages(9)}"
    == "the documents have more pages than max_pages, which is 9"
  expect "{LookupError.canceled}" == "the lookup was canceled, or its caller's time ran out"
}

test "a provisional report begins with its gaps" {
  Recorder.lose_page("D-1948-212", 1)
  Recorder.slow_search("12-B", 1h)
  expect "{look_up("12-A")}".starts_with("""
    Parcel 12-A
    PROVISIONAL: what couldn't be read or compared may change any of these rulings.
      Couldn't read page 1 of deed D-1948-212 of 1948-03-12: the recorder doesn't have it
      Couldn't search for the adjoiner 12-B: the recorder didn't answer within time_limit
    """)
}

test "a tie names no winner" {
  boundary = weigh_alone([cite(feet(1), deed(1950)), cite(feet(2), deed(1950))], line: Line {
    adjoiner: none,
    leg: "road",
  })

  lines = boundary_lines(boundary, is_provisional: false, tolerance: Tolerance {})
  expect lines[1] == "Unshared line (road)" and lines[2] == "  No call controls."
  expect boundary.conflicts[0].explanation().starts_with("No call controls")
}

test "a recorder's text can't add a line to the report" {
  call = LineCall { parcel: "A", says: monument("oak\n  No conflicts.") }
  Recorder.record(deed(1950), ["A"], [[call].list()])
  expect "{look_up("A")}".contains("to oak?  No conflicts.")
}

test "a recorder's parties, legs and excuses can't add a line to the report" {
  forged = "x\n  No conflicts.\u{1b}[2J"
  calls = [LineCall { parcel: "A", adjoiner: "B", leg: forged, says: feet(1) }].list()
  Recorder.record(Document { ..deed(1950), grantor: forged, grantee: "Birch" }, ["A"], [calls])
  Recorder.search.answer_next(:found(Recorder.index["A"]))
  Recorder.search.answer_next(:unavailable(forged))
  expect "{look_up("A")}".count("x?  No conflicts.?[2J") == 3
}

test "a recorder's text can't add a line to an explanation" {
  forged = cite(monument("oak\n  No conflicts.\u{1b}[2J"), deed(1990))
  boundary = weigh_alone([cite(feet(200), deed(1950)), forged])
  expect boundary.conflicts[0].explanation().starts_with("to oak?  No conflicts.?[2J (deed")
}

fn is_one_safe_line(text: Str) -> Bool { text.char_list().all(c => not c.is_unsafe_to_print()) }

test "any part of a report prints as one line that's safe for a terminal" (
  line: Line,
  conflict: Conflict,
  area_conflict: AreaConflict,
  step: Step,
  obstacle: Obstacle,
  gap: Gap,
  cause: Cause,
  failure: LookupError,
) {
  var texts = ["{line}", conflict.explanation(), "{gap}", "{cause}", "{failure}"].list()
  texts.append([area_conflict.explanation(), "{step}", "{obstacle}"])
  for cited in conflict.calls {
    texts.append(["{cited}", "{cited.call}", "{cited.document}"])
  }

  for text in texts { expect is_one_safe_line(text) }
}

test "a recorder's text can't add a line to a description" (description: Description) {
  lines = "{description}".split('\n').list()
  expect lines.size == description.steps.size + if description.is_provisional { 6 } else { 5 }
  expect lines.all(is_one_safe_line)
}

test "each reason that a line can't be walked is printed with the line" {
  obstacles = Flaw.all.map(flaw => Obstacle { line: Line { adjoiner: "B" }, flaw })
  expect "{Walk.blocked(obstacles)}" == """
    No description, since these lines can't be walked:
      Line shared with B: it has no course
      Line shared with B: its earliest courses differ, and neither is senior
      Line shared with B: its senior course gives no corners
      Line shared with B: it has no distance
      Line shared with B: its earliest distances differ, and neither is senior
    """
}
