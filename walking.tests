import ./lookups { add_deed, along, complete_report, disputed, line_with_b, look_up_a, shared }
import ./samples { acres, feet, marker, meters, run }

// Walks a parcel that has a line of one length for each course.
fn walk_courses(courses: [Call], length: Call = feet(100)) -> Walk {
  var calls = List<LineCall>(), county = StandIn {}
  for at, course in courses { calls += along("{at}", [course, length]) }
  add_deed(edit county, "A-1", 1948, calls)
  look_up_a(county).report().walk
}

fn Walk.route(self) -> List<Text> {
  :described(description) = self else return []
  [description.beginning] + description.steps.map(step => step.end)
}

// Its corners are given clockwise, from the southwest.
fn triangle(a: Corner, b: Corner, c: Corner) -> List<Call> {
  [run("N 30 E", a, b), run("S 30 E", b, c), run("N 90 W", c, a)]
}

test "a walk goes clockwise from the corner that sorts first, however the corners are named" {
  expect walk_courses(triangle("1", "2", "3")).route() == ["1", "2", "3", "1"]
  expect walk_courses(triangle("1", "3", "2")).route() == ["1", "3", "2", "1"]
  expect walk_courses(triangle("9", "2", "10")).route() == ["10", "9", "2", "10"]
  expect walk_courses(triangle("a", "Z", "A")).route() == ["A", "a", "Z", "A"]
}

test "lines that aren't a single ring of three or more corners have no description" {
  ring = triangle("1", "2", "3")
  courses = each(
    ring[..1].list(),
    ring[..2].list(),
    [ring[0], run("S 30 W", "2", "1")].list(),
    ring + triangle("4", "5", "6"),
    ring + triangle("1", "4", "5"),
    ring + triangle("2", "4", "5"),
    ring + [run("N 0 E", "2", "4")],
    ring + [run("N 0 E", "2", "0")],
    ring + [run("S 30 E", "2", "3")],
    ring + [run("N 90 E", "2", "4"), run("S 30 W", "4", "3")],
  )
  expect walk_courses(courses) is :no_ring
}

test "one monument's corner is enough to say why there's no description" {
  var county = StandIn {}
  add_deed(edit county, "A-1", 1948, shared([marker("oak", "1"), feet(100)]))
  expect look_up_a(county).report().walk
    == :blocked([Obstacle { line: line_with_b, flaw: :no_course }])
}

fn Walk.figures(self) -> (F64, F64, F64)? {
  :described(description) = self else return none
  (description.perimeter, description.misclosure, description.acres)
}

test "the figures are in feet and acres, whatever the distances are in" {
  meters = Call.distance(Distance { amount: 100, unit: :meters })
  expect walk_courses(triangle("1", "2", "3"), meters).figures() == (984.25, 0.0, 1.07)
}

test "a perimeter that's just halfway is rounded up" {
  (side, around) = each((feet(0.335), 1.01), (feet(100.005), 300.02), (feet(100.004999), 300.01))
  expect walk_courses(triangle("1", "2", "3"), side).figures()?.0 == around
}

test "a walk that doesn't close is closed by a straight line" {
  three_sides = [run("N 0 E", "1", "2"), run("N 90 E", "2", "3"), run("S 0 E", "3", "1")]
  expect walk_courses(three_sides, feet(660)).figures() == (1980.0, 660.0, 10.0)

  straight = [run("N 10 E", "1", "2"), run("N 10 E", "2", "3"), run("N 10 E", "3", "1")]
  expect walk_courses(straight).figures() == (300.0, 300.0, 0.0)
}

test "a lot that's too small to show in acres is still walked clockwise" {
  walked = walk_courses(triangle("1", "3", "2"), feet(0.000001))
  expect walked.route() == ["1", "3", "2", "1"] and walked.figures() == (0.0, 0.0, 0.0)
}

test "the longest distances that a page can give still have figures" {
  longest = Call.distance(Distance { amount: Amount.units(Int.max_value()), unit: :chains })
  side = 9_223_372_036_854.775807 * 66.0
  (around, _, acres) =
    walk_courses(triangle("1", "2", "3"), longest).figures() else panic("it's a ring")
  expect (around / (3.0 * side)).is_near(1.0, 1e-12)
  expect (acres / (side * side * 0.75.sqrt() / 2.0 / 43_560.0)).is_near(1.0, 1e-12)
}

// A-1 gives six unshared lines, the legs "a" to "f", whose ring crosses itself.
fn crossed_lot(more_in_a: [LineCall]) -> StandIn {
  calls = along("a", [run("N 0 E", "1", "2"), feet(660)])
    + along("b", [run("N 90 E", "2", "3"), feet(330)])
    + along("c", [run("S 0 E", "3", "4"), feet(330)])
    + along("d", [run("N 90 W", "4", "5"), feet(990)])
    + along("e", [run("S 0 E", "5", "6"), feet(330)])
    + along("f", [run("N 90 E", "6", "1"), feet(660)])
  var county = StandIn {}
  add_deed(edit county, "A-1", 1948, calls + more_in_a)
  county
}

test "a ring that crosses itself goes clockwise around its larger loop, and has its net area" {
  walked = complete_report(crossed_lot([])).walk
  expect walked.route() == ["1", "6", "5", "4", "3", "2", "1"]
  expect walked.figures() == (3300.0, 0.0, 2.5)
}

test "an area with no adjoiner and no leg makes a line of its own, which blocks the description" {
  line = Line { adjoiner: none }
  expect complete_report(crossed_lot(along("", [acres(2.5)]))).walk
    == :blocked([Obstacle { line, flaw: :no_course }, Obstacle { line, flaw: :no_distance }])
}

test "a senior distance in two units that differ at all blocks the description" {
  report = complete_report(crossed_lot(along("a", [meters(201.17)])), Tolerance { feet: 0.1 })
  expect report.boundaries.map(disputed) == [[:distance], [], [], [], [], []]
  expect report.walk
    == :blocked([Obstacle { line: Line { adjoiner: none, leg: "a" }, flaw: :tied_distance }])
}
