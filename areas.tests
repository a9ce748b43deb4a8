// A parcel's areas across its lines, and two neighbors' areas on the line that they share.

import ./lookups { add_deed, along, between, deed_a, deed_b, deed_of, look_up_a, shared }
import ./samples { acres, cite, feet, monument, square_feet }

test "a parcel's areas are compared across its lines" {
  var county = StandIn {}
  add_deed(edit county, "A-1", 1948, along("road", [feet(660), acres(10)]))
  add_deed(edit county, "A-2", 1977, along("river", [feet(660), acres(12)]))
  lookup = look_up_a(county)
  expect lookup is :complete(report)
    and report.boundaries.map(boundary => boundary.conflicts.size) == [0, 0]

  senior = cite(acres(10), deed_a())
  junior = cite(acres(12), deed_of("A-2", 1977))
  expect lookup.report().area_conflict == AreaConflict { calls: [senior, junior], senior }
  expect "{lookup}" == """
    Parcel A

    Unshared line (road)
      Controlling call: 660 feet (deed A-1 of 1948-01-01, page 1)
      No conflicts.

    Unshared line (river)
      Controlling call: 660 feet (deed A-2 of 1977-01-01, page 1)
      No conflicts.

    Conflict over the area of A:
      10 acres in A (deed A-1 of 1948-01-01, page 1)
      12 acres in A (deed A-2 of 1977-01-01, page 1)
      10 acres in A (deed A-1 of 1948-01-01, page 1) is the senior area, since it was recorded first.

    Documents, senior first
      deed A-1 of 1948-01-01
      deed A-2 of 1977-01-01
    """
}

test "the same area in other units is no conflict" {
  var county = StandIn {}
  same = square_feet(435_600, "A")
  add_deed(edit county, "A-1", 1948, along("road", [feet(660), acres(10)]))
  add_deed(edit county, "A-2", 1977, along("river", [feet(660), same]))
  expect look_up_a(county) is :complete(report) and report.area_conflict is none
}

test "areas that differ and were recorded together are tied" {
  var county = StandIn {}
  add_deed(edit county, "A-1", 1948, along("road", [feet(660), acres(10)]))
  add_deed(edit county, "A-2", 1948, along("river", [feet(660), acres(12)]))
  lookup = look_up_a(county)
  expect lookup is :complete(report)
    and report.area_conflict is some(conflict)
    and conflict.calls.size == 2
    and conflict.senior is none
  expect "{lookup}".contains("The areas are tied, since the earliest ones differ")
}

test "an area of the parcel counts even if it's filed under a line between two others" {
  var county = StandIn {}
  add_deed(edit county, "A-1", 1948, shared([feet(660)]) + along("road", [acres(10)]))
  add_deed(
    edit county,
    "B-1",
    1940,
    between("B", "A", [feet(660)]) + between("B", "C", [acres(12)]),
  )
  expect look_up_a(county).report().area_conflict?.senior?.call == acres(12)
}

test "two neighbors' own acreages don't conflict beside a monument that they agree on" {
  var county = StandIn {}
  pin = monument("iron pin")
  add_deed(edit county, "A-1", 1948, shared([pin, acres(10)]))
  add_deed(edit county, "B-1", 1953, shared([pin, acres(30, "B")]))
  expect look_up_a(county) is :complete(report)
    and report.boundaries[0].conflicts == []
    and report.area_conflict is none
}

test "a neighbor's acreage that no deed gives with the monument is a conflict" {
  var county = StandIn {}
  pin = monument("iron pin")
  add_deed(edit county, "A-1", 1948, shared([pin, acres(10)]))
  add_deed(edit county, "B-1", 1953, shared([acres(30, "B")]))
  calls = [cite(acres(10), deed_a()), cite(acres(30, "B"), deed_b())].list()
  expect look_up_a(county) is :complete(report)
    and report.boundaries[0].conflicts
      == [Conflict { rank: :area, calls, ruling: :by_rank(cite(pin, deed_a())) }]
}

test "on a line that has only areas, the senior one controls" {
  var county = StandIn {}
  add_deed(edit county, "A-1", 1948, shared([acres(10)]))
  add_deed(edit county, "B-1", 1953, shared([acres(30, "B")]))
  senior = cite(acres(10), deed_a())
  calls = [senior, cite(acres(30, "B"), deed_b())].list()
  expect look_up_a(county) is :complete(report)
    and report.boundaries[0].conflicts
      == [Conflict { rank: :area, calls, ruling: :by_seniority(senior) }]
    and report.area_conflict is none
}
