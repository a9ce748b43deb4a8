// Looks up A, a square lot of ten acres whose corners are 1 to 4, clockwise from the southwest.
// A report lists its lines as west, north, the line with B, and south.

import ./platdeed {
  Call, CitedCall, Corner, Course, Description, Flaw, Marker, Obstacle, Step, Document, Line,
  LineCall, Lookup, Rank, Recorder, Report, Ruling, StandIn, Distance, look_up, made_up_document,
}
import ./lookups {
  add_deed, along, between, complete_report, deed_a, deed_b, line_with_b, look_up_a, rulings,
  shared, winners,
}
import ./samples { acres, cite, feet, marker, monument, north_east, run }

const stone = marker("stone", "3")
const oak = marker("oak", "4")
const ten_chains = Call.distance(Distance { amount: 10, unit: :chains })

// The calls of the deeds A-1 and B-1, each of which is listed only under its own parcel.
data Deeds { of_a: List<LineCall>, of_b: List<LineCall>, year_of_b: Int = 1953 }

fn square_lot() -> Deeds {
  Deeds {
    of_a: along("west", [run("N 10 E", "1", "2"), feet(660), acres(10)])
      + along("north", [run("S 80 E", "2", "3"), ten_chains])
      + shared([run("S 10 W", "3", "4"), feet(660), stone, oak])
      + along("south", [run("S 80 E", "1", "4"), feet(660)]),
    of_b: between("B", "A", [run("N 10 E", "4", "3"), feet(660), stone]),
  }
}

fn by_a(call: Call) -> CitedCall { cite(call, deed_a()) }
fn by_b(call: Call, year: Int = 1953) -> CitedCall { cite(call, deed_b(year)) }

fn Deeds.county(self) -> StandIn {
  var county = StandIn {}
  add_deed(edit county, "A-1", 1948, @of_a)
  add_deed(edit county, "B-1", @year_of_b, @of_b)
  county
}

// The square lot, after B-1 has been given another year or other calls on the line with A.
fn with_b(year: Int, calls: [Call]) -> Deeds {
  Deeds { ..square_lot(), of_b: between("B", "A", calls), year_of_b: year }
}

fn Report.description(self) -> Description {
  :described(description) = @walk else panic("there's no description: {@walk}")
  description
}

// Makes a step that's on A-1's calls, and runs the way that its course is written.
fn step_by_a(line: Line, course: Call, distance: Call, reaches: Marker) -> Step {
  (:course(written), :distance(length)) = (course, distance) else panic("they're of those ranks")
  (some(start), some(end)) = (written.start, written.end) else panic("the course has corners")
  bearing = Course { ..written, start: none, end: none }
  Step {
    line,
    start,
    end,
    bearing,
    length,
    course: by_a(course),
    distance: by_a(distance),
    marker: reaches,
  }
}

fn unshared(leg: Str) -> Line { Line { adjoiner: none, leg } }

fn square_steps() -> List<Step> {
  south = step_by_a(unshared("south"), run("N 80 W", "4", "1"), feet(660), :unmarked)
  [
    step_by_a(unshared("west"), run("N 10 E", "1", "2"), feet(660), :unmarked),
    step_by_a(unshared("north"), run("S 80 E", "2", "3"), ten_chains, :marked(by_a(stone))),
    step_by_a(line_with_b, run("S 10 W", "3", "4"), feet(660), :marked(by_a(oak))),
    Step { ..south, course: by_a(run("S 80 E", "1", "4")) },
  ]
}

fn square_description() -> Description {
  Description {
    beginning: "1",
    steps: square_steps(),
    perimeter: 2640.0,
    misclosure: 0.0,
    acres: 10.0,
    senior_area: by_a(acres(10)),
    is_provisional: false,
  }
}

test "deeds that agree have no conflict, and a monument controls both lines at its corner" {
  report = complete_report(square_lot().county())
  expect report.boundaries.map(rulings) == [[], [], [], []] and report.area_conflict is none
  expect winners(report) == [by_a(run("N 10 E", "1", "2")), by_a(stone), by_a(stone), by_a(oak)]
  expect report.boundaries.map(boundary => boundary.calls.size) == [3, 4, 7, 3]
  expect report.description() == square_description()
}

test "a senior neighbor's shorter distance is the only conflict" {
  report = complete_report(with_b(1940, [run("N 10 E", "4", "3"), feet(655), stone]).county())
  expect report.boundaries.map(rulings)
    == [[], [], [(:distance, none, :by_rank(by_b(stone, 1940)))], []]

  var steps = square_steps()
  steps[1].marker = :marked(by_b(stone, 1940))
  steps[2].course = by_b(run("N 10 E", "4", "3"), 1940)
  steps[2].distance = by_b(feet(655), 1940)
  steps[2].length = Distance { amount: 655 }
  expect report.description() == Description {
    ..square_description(),
    steps,
    perimeter: 2635.0,
    misclosure: 5.0,
    acres: 9.924,
  }
}

test "a senior pipe that's filed between two other parcels controls its corner" {
  pipe = by_b(marker("iron pipe", "3"), 1940)
  var deeds = with_b(1940, [run("N 10 E", "4", "3"), feet(660)])
  deeds.of_b += between("B", "C", [pipe.call])

  // C isn't in the index, so a search for it would be a gap.
  report = complete_report(deeds.county())
  expect report.boundaries.map(rulings) == [
    [],
    [
      (:monument, "3", :by_seniority(pipe)),
      (:course, none, :by_rank(pipe)),
      (:distance, none, :by_rank(pipe)),
    ],
    [(:monument, "3", :by_seniority(pipe))],
    [],
  ]
  expect report.boundaries[each(1, 2)].conflicts[0].calls == [pipe, by_a(stone)]
  expect report.description().steps[1].marker == :marked(pipe)
}

test "a course that's run from the wrong corner is a conflict" {
  report = complete_report(with_b(1953, [run("N 10 E", "3", "4"), feet(660), stone]).county())
  expect report.boundaries.map(rulings) == [[], [], [(:course, none, :by_rank(by_a(stone)))], []]
  expect report.description() == square_description()
  expect complete_report(with_b(1953, [north_east(10), feet(660), stone]).county()).boundaries
      .map(rulings)
    == [[], [], [], []]
}

test "two monuments that one deed gives at a corner tie both of its lines" {
  var deeds = square_lot()
  deeds.of_a += along("south", [marker("post", "4")])
  report = complete_report(deeds.county())
  expect report.boundaries.map(rulings)
    == [[], [], [(:monument, "4", :tied)], [(:monument, "4", :tied)]]
  expect winners(report)[1..] == [by_a(stone), none, none]

  var description = square_description()
  description.steps[2].marker = :tied
  expect report.description() == description
  expect "{report}".contains("page 1), to corner 4, whose monuments are tied\n")
}

test "a monument with no corner is weighed only on its own line" {
  var deeds = square_lot()
  deeds.of_b += between("B", "A", [monument("post")])
  expect complete_report(deeds.county()).boundaries.map(rulings)
    == [[], [], [(:monument, none, :by_seniority(by_a(stone)))], []]
}

test "a monument that's filed under another line doesn't count as hearing a side" {
  lookup = look_up_a(Deeds { ..square_lot(), of_b: between("B", "C", [stone]) }.county())
  expect lookup is :provisional(report) and report.gaps == [:unheard(line_with_b, "B")]
  expect lookup.report().boundaries[2].calls.has(by_b(stone))
  expect "{lookup}".count("\n  No conflicts among the calls that were compared.\n") == 4
  expect lookup.report().description()
    == Description { ..square_description(), is_provisional: true }
  expect "{lookup.report().description()}".lines()[1]
    == "  PROVISIONAL: what couldn't be read or compared may change this description."
}

test "an overruled course gives its line no corner, and no other corner is weighed" {
  var deeds = with_b(1953, [run("N 10 E", "4", "5"), feet(660), stone])
  deeds.of_b += between("B", "C", [marker("pin", "5"), marker("pipe", "5")])
    + between("B", "C", [marker("pin", "6"), marker("pipe", "6")])
  expect complete_report(deeds.county()).boundaries.map(rulings)
    == [[], [], [(:course, none, :by_rank(by_a(stone)))], []]
}

test "a senior course with no corners leaves no description, and no gap" {
  report = complete_report(with_b(1940, [north_east(10), feet(660), stone]).county())
  expect report.walk == :blocked([Obstacle { line: line_with_b, flaw: :course_without_corners }])
  expect "{report}".contains("\n  Line shared with B: its senior course gives no corners\n")
}

test "a line that's left out leaves no description, and no gap" {
  var deeds = square_lot()
  deeds.of_a.retain(call => call.leg != "south")
  report = complete_report(deeds.county())
  expect report.walk is :no_ring
  expect "{report}".contains("\nNo description, since the lines don't form a single ring of three")
}

test "each line that can't be walked is named, with each of its reasons" {
  var deeds = with_b(1948, [run("N 11 E", "4", "3"), feet(655)])
  deeds.of_a.retain(call => call.leg != "west" or call.says is :area(_))
  expect complete_report(deeds.county()).walk == :blocked([
    Obstacle { line: unshared("west"), flaw: :no_course },
    Obstacle { line: unshared("west"), flaw: :no_distance },
    Obstacle { line: line_with_b, flaw: :tied_course },
    Obstacle { line: line_with_b, flaw: :tied_distance },
  ])
}

test "corners that are named only on other parcels' lines change nothing" {
  deeds = Deeds {
    of_a: shared([monument("stone"), north_east(10)]),
    of_b: between("B", "A", [monument("stone")]) + between("B", "C", [stone, marker("pipe", "3")]),
  }

  report = complete_report(deeds.county())
  expect report.walk is :no_corners and report.boundaries.map(rulings) == [[]]
  expect not "{report}".lower_ascii().contains("description")
}

test "the parcel's senior area is beside the figures, unless it has none or they're tied" {
  for (year, senior) in [
    (1940, some(by_b(acres(12), 1940))),
    (1948, none),
    (1953, by_a(acres(10))),
  ] {
    var deeds = Deeds { ..square_lot(), year_of_b: year }
    deeds.of_b += between("B", "C", [acres(12)])
    expect complete_report(deeds.county()).description().senior_area == senior
  }

  var deeds = square_lot()
  deeds.of_a.retain(call => call.says is not :area(_))
  deeds.of_b += between("B", "A", [acres(30, "B")])
  expect complete_report(deeds.county()).description().senior_area is none
  expect "{complete_report(deeds.county()).description()}".ends_with(
    "\n  It encloses 10.000 acres."
  )
}

test "the printed description follows the rulings, and cites each call" {
  expect "{look_up_a(with_b(1940, [run("N 10 E", "4", "3"), feet(655), stone]).county())}" == """
    Parcel A

    Unshared line (west)
      Controlling call: N 10°00'00" E from corner 1 to corner 2 (deed A-1 of 1948-01-01, page 1)
      No conflicts.

    Unshared line (north)
      Controlling call: to stone at corner 3 (deed B-1 of 1940-01-01, page 1)
      No conflicts.

    Line shared with B
      Controlling call: to stone at corner 3 (deed B-1 of 1940-01-01, page 1)
      Conflict over the distance:
        655 feet (deed B-1 of 1940-01-01, page 1)
        660 feet (deed A-1 of 1948-01-01, page 1)
        to stone at corner 3 (deed B-1 of 1940-01-01, page 1) controls, since monuments outrank distances. The senior distance is 655 feet. The documents don't show that every distance here runs to oak at corner 4 (deed A-1 of 1948-01-01, page 1).

    Unshared line (south)
      Controlling call: to oak at corner 4 (deed A-1 of 1948-01-01, page 1)
      No conflicts.

    Description, clockwise from corner 1
      Unshared line (west): N 10°00'00" E (deed A-1 of 1948-01-01, page 1), 660 feet (deed A-1 of 1948-01-01, page 1), to corner 2
      Unshared line (north): S 80°00'00" E (deed A-1 of 1948-01-01, page 1), 10 chains (deed A-1 of 1948-01-01, page 1), to stone at corner 3 (deed B-1 of 1940-01-01, page 1)
      Line shared with B: S 10°00'00" W (deed B-1 of 1940-01-01, page 1), 655 feet (deed B-1 of 1940-01-01, page 1), to oak at corner 4 (deed A-1 of 1948-01-01, page 1)
      Unshared line (south): N 80°00'00" W (deed A-1 of 1948-01-01, page 1), 660 feet (deed A-1 of 1948-01-01, page 1), to corner 1
      Monuments hold over courses and distances.
      The perimeter is 2635.00 feet.
      It misses closing by 5.00 feet.
      It encloses 9.924 acres, beside the senior area of 10 acres in A (deed A-1 of 1948-01-01, page 1).

    Documents, senior first
      deed B-1 of 1940-01-01
      deed A-1 of 1948-01-01
    """
}
