// Looks up A with a tolerance, after a modern plat has measured its old deed's line again.

import ./platdeed {
  Call, CitedCall, Conflict, Document, Feet, LineCall, Lookup, Options, Rank, Recorder, Report,
  StandIn, Tolerance, ToleranceFeet, look_up, made_up_document,
}
import ./lookups {
  along, complete_report, deed_a, deed_b, disputed, look_up_a, only_line, plat, shared,
}
import ./samples { acres, cite, feet, heading, meters, the_course, usual }

const old_calls: List<Call> = [the_course, feet(660)]
const new_calls: List<Call> = [heading("S 9 59 41 W", "2", "1"), feet(659.94)]

fn county_of(in_deed: List<LineCall>, in_plat: List<LineCall>) -> StandIn {
  var county = StandIn {}
  county.record(deed_a(), ["A"], [in_deed])
  county.record(plat(), ["A", "B"], [in_plat])
  county
}

fn retraced(in_deed: [Call], in_plat: [Call]) -> StandIn {
  county_of(shared(in_deed), shared(in_plat))
}

fn typed_feet(text: Str) -> ToleranceFeet? { ToleranceFeet.of(try Feet.read(text)) }

test "a caller can read a tolerance that a user typed" {
  expect typed_feet("0.1") == usual.feet
  expect typed_feet(each("-0.1", "0.0000001", "a foot")) is none
}

test "a plat that's within tolerance of the deed has no conflict with it" {
  county = retraced(old_calls, new_calls)
  report = complete_report(county, usual)
  expect report.tolerance == usual and report.boundaries.map(disputed) == [[]]
  expect report.boundaries[0].controlling == cite(the_course, deed_a())

  exact = with Recorder = county { look_up("A").report() }
  expect exact.tolerance == Tolerance { seconds: 0, feet: 0 }
  expect exact.boundaries.map(disputed) == [[:course, :distance]]
}

test "the print gives both tolerances, and says that a line has no conflict beyond them" {
  expect "{complete_report(retraced(old_calls, new_calls), usual)}".starts_with("""
    Parcel A
    Tolerances: 20 seconds for courses, 0.1 feet for distances

    Line shared with B
      Controlling call: N 10°00'00" E from corner 1 to corner 2 (deed A-1 of 1948-01-01, page 1)
      No conflicts beyond tolerance.

    """)
}

test "the print gives both tolerances if only one is set" {
  (tolerance, expected) = each(
    (Tolerance { seconds: 1 }, "Tolerances: 1 second for courses, 0 feet for distances"),
    (Tolerance { seconds: 3600 }, "Tolerances: 3600 seconds for courses, 0 feet for distances"),
    (
      Tolerance { feet: 0.000001 },
      "Tolerances: 0 seconds for courses, 0.000001 feet for distances",
    ),
    (Tolerance { feet: 10 }, "Tolerances: 0 seconds for courses, 10 feet for distances"),
  )
  lines =
    "{complete_report(retraced(old_calls, old_calls), tolerance)}".lines().map(line => copy line)
  expect lines[1] == expected and lines[5] == "  No conflicts beyond tolerance."
}

test "with no tolerance set, the print says nothing of one" {
  report = complete_report(retraced(old_calls, each(old_calls, new_calls)))
  expect not "{report}".lower_ascii().contains("tolerance")
}

test "each tolerance is only for its own kind of call" {
  county = retraced(old_calls, new_calls)
  expect disputed(only_line(county, Tolerance { seconds: 20 })) == [:distance]
  expect disputed(only_line(county, Tolerance { feet: 20 })) == [:course]
}

test "a difference of exactly the tolerance is within it" {
  (at_limit, past_limit) = (heading("N 10 0 20 E", "1", "2"), heading("N 10 0 21 E", "1", "2"))
  expect disputed(only_line(retraced(old_calls, [at_limit, feet(660.1)]), usual)) == []
  expect disputed(only_line(retraced(old_calls, [past_limit, feet(660.1)]), usual)) == [:course]
  expect disputed(only_line(retraced(old_calls, [at_limit, feet(660.100001)]), usual))
    == [:distance]
}

test "a distance in meters is converted exactly" {
  expect disputed(only_line(retraced(old_calls, [meters(201.19)]), usual)) == []
  expect disputed(only_line(retraced(old_calls, [meters(201.2)]), usual)) == [:distance]
}

test "a course may be in the next quadrant, but not at another corner or run the wrong way" {
  in_deed = [heading("N 0 0 5 E", "1", "2"), feet(660)]
  for course in [heading("N 0 0 10 W", "1", "2"), heading("S 0 0 10 E")] {
    expect disputed(only_line(retraced(in_deed, [course]), usual)) == []
  }

  for course in [heading("N 0 0 5 E", "1", "3"), heading("N 0 0 5 E", "2", "1")] {
    expect disputed(only_line(retraced(in_deed, [course]), usual)) == [:course]
  }
}

test "a blunder's conflict lists every distance, even one that's within tolerance" {
  var county = retraced(old_calls, new_calls)
  county.record(deed_b(), ["B"], [shared([feet(600)])])
  expect only_line(county, usual).conflicts == [
    Conflict {
      rank: :distance,
      calls: [cite(feet(660), deed_a()), cite(feet(600), deed_b()), cite(feet(659.94), plat())],
      ruling: :by_rank(cite(the_course, deed_a())),
    },
  ]
}

// A-1, B-1 and P-1 each give one call.
fn measured_thrice(calls: [Call]) -> StandIn {
  var county = retraced([calls[0]], [calls[2]])
  county.record(deed_b(), ["B"], [shared([calls[1]])])
  county
}

fn conflict_of_three(calls: [Call]) -> Conflict {
  cited = [cite(calls[0], deed_a()), cite(calls[1], deed_b()), cite(calls[2], plat())].list()
  Conflict { rank: calls[0].rank(), calls: cited, ruling: :by_seniority(cited[0]) }
}

test "two distances that are beyond tolerance of each other conflict, however near the senior one" {
  apart = [feet(660), feet(659.92), feet(660.08)]
  expect only_line(measured_thrice(apart), Tolerance { feet: 0.1 }).conflicts
    == [conflict_of_three(apart)]

  near = measured_thrice([feet(660), feet(659.95), feet(660.05)])
  expect "{complete_report(near, Tolerance { feet: 0.1 })}".contains(
    "\n  No conflicts beyond tolerance.\n"
  )
}

fn either_side_of_north(seconds: Int) -> List<Call> {
  [
    heading("N 0 0 0 E", "1", "2"),
    heading("N 0 0 {seconds} W", "1", "2"),
    heading("S 0 0 {seconds} W", "2", "1"),
  ]
}

test "two courses that are beyond tolerance of each other conflict, in any quadrant or direction" {
  (apart, near) = (either_side_of_north(15), either_side_of_north(10))
  expect only_line(measured_thrice(apart), Tolerance { seconds: 20 }).conflicts
    == [conflict_of_three(apart)]
  expect only_line(measured_thrice(near), Tolerance { seconds: 20 }).conflicts == []
}

test "areas that nearly agree still conflict" {
  county = retraced(old_calls + [acres(10)], new_calls + [acres(9.999)])
  report = complete_report(county, usual)
  expect report.boundaries.map(disputed) == [[:area]] and report.area_conflict is not none
  expect report.area_conflict == complete_report(county).area_conflict
}

test "a tolerance doesn't close a gap" {
  var county = StandIn {}
  county.record(deed_a(), ["A"], [shared(old_calls)])
  county.record(plat(), ["A"], [shared(new_calls)])
  county.slow_search("B", 1h)
  lookup = look_up_a(county, usual)
  expect lookup is :provisional(_) and lookup.report().gaps == [:unsearched("B", :timed_out)]
  expect lookup.report().boundaries.map(disputed) == [[]]
  expect "{lookup}".starts_with("""
    Parcel A
    Tolerances: 20 seconds for courses, 0.1 feet for distances
    PROVISIONAL: what couldn't be read or compared may change any of these rulings.
    """)
  expect "{lookup}".contains(
    "\n  No conflicts beyond tolerance among the calls that were compared.\n"
  )
}

test "a distance that's given with a nearly equal course is no conflict, and is still walked" {
  county = county_of(
    along("west", [heading("N 30 30 0 E", "1", "2"), feet(300)])
      + along("east", [heading("S 59 30 0 E", "2", "3"), feet(400)])
      + along("south", [heading("S 83 37 48 W", "3", "1")]),
    along("south", [heading("S 83 37 55 W", "3", "1"), feet(500)]),
  )
  report = complete_report(county, usual)
  expect report.boundaries.map(disputed) == [[], [], []]
  :described(description) = report.walk else panic("there's no description: {report.walk}")
  expect "{description.steps[2]}"
    == `Unshared line (south): S 83°37'48" W (deed A-1 of 1948-01-01, page 1), 500 feet (plat P-1 of 2004-01-01, page 1), to corner 1`
  expect (description.perimeter, description.misclosure, description.acres) == (1200.0, 0.0, 1.377)

  exact = complete_report(county)
  expect exact.walk == report.walk
  expect exact.boundaries.map(disputed) == [[], [], [:course, :distance]]
  expect exact.boundaries[2].line.leg == "south"
}
