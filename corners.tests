import ./lookups {
  add_deed, along, between, complete_report, deed_a, deed_b, deed_of, only_line, rulings, shared,
  winners,
}
import ./samples { cite, deed, feet, marker, monument, north_east, run, the_course }

test "monuments at different corners don't conflict, and the name that sorts first controls" {
  (first, later) = each(("3", "4"), ("10", "2"), ("Z", "a"), ("a", "a "))
  var found = [marker("stone", first), marker("oak", later)].list()
  if each(true, false) { found.reverse() }
  boundary = weigh_deeds([found])
  expect boundary.conflicts == [] and boundary.controlling?.call == marker("stone", first)
}

test "the senior monument controls the line, whatever its corner is called" {
  boundary = weigh_deeds([[marker("oak", "4")], [marker("stone", "3")]])
  expect boundary.conflicts == [] and boundary.controlling?.call == marker("oak", "4")
}

test "a conflict at a corner has just that corner's monuments, and their senior controls it" {
  oak = cite(marker("oak", "4"), deed(1960))
  post = cite(marker("post", "4"), deed(1970))
  boundary = weigh_deeds([[marker("stone", "3")], [oak.call], [post.call]])
  expect boundary.controlling?.call == marker("stone", "3")
  expect boundary.conflicts
    == [Conflict { rank: :monument, corner: "4", calls: [oak, post], ruling: :by_seniority(oak) }]
}

test "a corner can be tied on a line that isn't" {
  boundary = weigh_deeds([[marker("stone", "3")], [marker("oak", "4"), marker("post", "4")]])
  expect boundary.controlling?.call == marker("stone", "3")
  expect rulings(boundary) == [(:monument, "4", :tied)]
  expect boundary_lines(boundary, is_provisional: false, tolerance: Tolerance {})[3..] == [
    "  Conflict over the monument at corner 4:",
    "    to oak at corner 4 (deed 1960-1 of 1960-06-01, page 1)",
    "    to post at corner 4 (deed 1960-1 of 1960-06-01, page 1)",
    "    No monument controls corner 4, since the earliest differ and neither is senior.",
  ]
}

test "a tie at one corner ties the line, but not its other corner" {
  stone = cite(marker("stone", "3"), deed(1950))
  boundary =
    weigh_deeds([[marker("oak", "4"), marker("post", "4"), stone.call], [marker("pipe", "3")]])
  expect boundary.controlling is none
  expect rulings(boundary) == [(:monument, "3", :by_seniority(stone)), (:monument, "4", :tied)]
}

test "a monument with no corner is compared with those at both ends" {
  ends = [marker("stone", "3"), marker("oak", "4")].list()
  boundary = weigh_deeds([ends, [monument("stone")]])
  expect rulings(boundary)
    == [(:monument, none, :by_seniority(cite(marker("stone", "3"), deed(1950))))]
  expect boundary.conflicts[0].calls == boundary.calls
  expect rulings(weigh_deeds([ends + [monument("stone")]])) == [(:monument, none, :tied)]
}

test "a monument with no corner agrees with the same one at either end" {
  boundary = weigh_deeds([[monument("stone"), marker("Stone", "4"), marker("stone", "3")]])
  expect boundary.conflicts == [] and boundary.controlling?.call == marker("stone", "3")
}

test "a distance isn't given with a stone by one at the other end, but is by one with no corner" {
  senior = cite(marker("stone", "3"), deed(1950))
  expect rulings(weigh_deeds([[senior.call], [feet(660), marker("stone", "4")]]))
    == [(:distance, none, :by_rank(senior))]
  expect weigh_deeds([[senior.call], [feet(660), each(monument("stone"), senior.call)]]).conflicts
    == []
}

// B-1 miscopies A-1's course as running to corner 7, and B-0 has a stone on B's line with C.
fn miscopied(senior_course: Call, stone_at: Corner, more_in_b: [Call] = []) -> StandIn {
  var county = StandIn {}
  add_deed(edit county, "B-0", 1900, between("B", "C", [marker("stone", stone_at)]))
  add_deed(edit county, "A-1", 1948, shared([marker("iron pin", "2"), senior_course, feet(660)]))
  add_deed(
    edit county,
    "B-1",
    1953,
    shared([run("N 10 E", "1", "7"), feet(660)]) + shared(more_in_b),
  )
  county
}

test "a junior course's wrong corner brings no monument onto the line" {
  posts = each(List<Call>(), [marker("post", "7")].list())
  county = miscopied(the_course, "7", posts)
  pin = cite(marker("iron pin", "2"), deed_a())
  line = only_line(county)
  expect line.controlling == pin and rulings(line) == [(:course, none, :by_rank(pin))]
  expect line.calls.map(cited => cited.call).filter(call => call is :monument(_))
    == [pin.call] + posts
}

test "a senior stone that's filed elsewhere controls a line whose senior course runs to it" {
  county = miscopied(the_course, "2")
  stone = cite(marker("stone", "2"), deed_of("B-0", 1900))
  line = only_line(county)
  expect line.controlling == stone and rulings(line)[0] == (:monument, "2", :by_seniority(stone))
  expect line.conflicts[0].calls == [stone, cite(marker("iron pin", "2"), deed_a())]
}

test "if the senior course gives no corners, or is tied, a junior one's are the line's" {
  is_tied = each(false, true)
  var county = miscopied(if is_tied { the_course } else { north_east(10) }, "7")
  if is_tied {
    add_deed(edit county, "A-2", 1948, shared([run("N 11 E", "1", "2")]))
  }

  expect only_line(county).controlling == cite(marker("stone", "7"), deed_of("B-0", 1900))
}

test "a line's own monuments at another corner are compared with each other" {
  var county = miscopied(the_course, "7", [marker("post", "7")])
  add_deed(edit county, "B-2", 1960, shared([marker("pipe", "7")]))
  post = cite(marker("post", "7"), deed_b())
  calls = [post, cite(marker("pipe", "7"), deed_of("B-2", 1960))].list()
  expect only_line(county).conflicts[0]
    == Conflict { rank: :monument, corner: "7", calls, ruling: :by_seniority(post) }
}

test "a line's own monuments at another line's corner take that corner's ruling" {
  var county = miscopied(the_course, "7", [marker("post", "7")])
  add_deed(edit county, "B-2", 1960, shared([marker("pipe", "7")]))
  add_deed(edit county, "A-2", 1977, along("road", [run("S 80 E", "2", "7")]))
  stone = cite(marker("stone", "7"), deed_of("B-0", 1900))
  line = complete_report(county).boundaries[0]
  expect line.controlling?.call == marker("iron pin", "2") and not line.calls.has(stone)
  expect rulings(line)[0] == (:monument, "7", :by_seniority(stone))
  expect line.conflicts[0].calls.map(cited => cited.call)
    == [marker("post", "7"), marker("pipe", "7")]
}

test "a line's own monuments at another line's corner are tied if that corner is" {
  var county = StandIn {}
  pin = marker("pin", "2")
  (stone, oak) = (marker("stone", "7"), marker("oak", "7"))
  (post, pipe) = (marker("post", "7"), marker("pipe", "7"))
  road = along("road", [run("S 80 E", "2", "7")])
  add_deed(edit county, "B-0", 1900, between("B", "C", [stone, oak]))
  add_deed(edit county, "A-1", 1948, shared([the_course, pin]) + road)
  add_deed(edit county, "B-1", 1953, shared([post]))
  add_deed(edit county, "B-2", 1960, shared([pipe]))
  report = complete_report(county)
  expect winners(report) == [cite(pin, deed_a()), none]
  expect report.boundaries.map(rulings) == [[(:monument, "7", :tied)], [(:monument, "7", :tied)]]
  expect report.boundaries.map(line => line.conflicts[0].calls.map(cited => cited.call))
    == [[post, pipe], [stone, oak, post, pipe]]
}

test "a parcel that touches only at a corner isn't searched, so its senior monument is missed" {
  var county = StandIn {}
  pin = marker("pin", "2")
  add_deed(edit county, "C-1", 1900, between("C", "B", [marker("stone", "2")]))
  add_deed(edit county, "A-1", 1948, shared([the_course, pin]))
  add_deed(edit county, "B-1", 1953, shared([the_course]) + between("B", "C", [pin]))
  with Recorder = county {
    expect look_up("A") is :complete(report) and report.documents == [deed_a(), deed_b()]
    expect Recorder.search(parcel: "C") never called
  }

  line = only_line(county)
  expect line.controlling == cite(pin, deed_a()) and line.conflicts == []
}

test "a line lists equally senior monuments by corner, after any that has none" {
  in_order = [monument("pin"), marker("pin", "1"), marker("pin", "2"), marker("pin", "7")].list()
  var county = StandIn {}
  add_deed(edit county, "A-1", 1948, along("road", in_order.reversed() + [run("S 10 W", "2", "1")]))
  expect only_line(county).calls[..4].map(cited => cited.call) == in_order
}
