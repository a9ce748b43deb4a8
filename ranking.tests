import ./lookups { add_deed, disputed, only_line, shared }
import ./samples { acres, cite, deed, feet, monument, north_east, run, the_course }

test "a higher rank controls, even from the junior deed" {
  by_rank = [monument("oak"), north_east(45), feet(200), acres(10)]
  higher = each(0..3)
  winner = cite(by_rank[higher], deed(1990))
  loser = cite(by_rank[each(higher + 1..4)], deed(1950))
  expect controlling_call([winner, loser]) == winner
  expect controlling_call([loser, winner]) == winner
}

test "the senior deed controls at equal rank" {
  (first, second) = each(
    (monument("oak"), monument("stone")),
    (north_east(45), north_east(44)),
    (feet(200), feet(190)),
    (acres(10), acres(9)),
  )
  senior = cite(first, deed(1950, 7))
  junior = cite(second, each(deed(1951, 1), deed(1950, 8), deed(9999)))
  expect controlling_call([junior, senior]) == senior
  expect controlling_call([senior, junior]) == senior
}

test "nothing controls in a dead heat" {
  twin = Document { ..deed(1950), id: "twin" }
  expect controlling_call([cite(feet(200), deed(1950)), cite(feet(190), twin)]) is none
  expect controlling_call([cite(feet(200), deed(1950)), cite(feet(190), deed(1950))]) is none
  expect controlling_call([]) is none
}

test "a tie among weaker calls, or among calls that agree, doesn't matter" {
  oak = cite(monument("oak"), deed(1990))
  expect controlling_call([cite(feet(200), deed(1950)), cite(feet(190), deed(1950)), oak]) == oak
  expect controlling_call([oak, cite(monument("Oak"), deed(1990))]) == oak
}

test "a course with no corners doesn't hide a tie between two that it agrees with" {
  var calls = [run("N 10 E", "3", "4"), run("N 10 E", "4", "3")].list()
  calls.insert(each(0..=2), north_east(10))
  expect controlling_call(calls.map(call => cite(call, deed(1950)))) is none
}

test "of equally senior courses that agree, one with corners controls" {
  bare = cite(north_east(10), deed(1950))
  cornered = cite(run("S 10 W", "3", "4"), deed(1950))
  expect controlling_call([bare, cornered]) == cornered
  expect controlling_call([cornered, bare]) == cornered
  expect controlling_call([cite(cornered.call, deed(1951)), bare]) == bare
}

test "a later deed doesn't inherit its chain's date, so it can lose to the junior chain's first" {
  var county = StandIn {}
  add_deed(edit county, "A-1", 1948, shared([the_course]))
  add_deed(edit county, "B-1", 1953, shared([the_course, feet(600)]))
  add_deed(edit county, "A-2", 1977, shared([the_course, feet(660)]))
  line = only_line(county)
  expect disputed(line) == [:distance]
  expect line.conflicts[0].explanation().ends_with("The senior distance is 600 feet.")
}
