// Whether a line's courses and distances are given with the monuments at both of its corners.

import ./lookups {
  add_deed, deed_a, deed_b, deed_of, disputed, look_up_a, only_line, rulings, shared,
}
import ./samples { acres, cite, feet, marker, monument, the_course }

const near_pin = marker("pin", "1")
const far_stone = marker("stone", "2")

// A-1 runs the line from a pin at corner 1, and B-1 has a stone at corner 2.
fn two_ends(more_in_a: [Call], more_in_b: [Call]) -> StandIn {
  var county = StandIn {}
  add_deed(edit county, "A-1", 1948, shared([near_pin, the_course, feet(660)]) + shared(more_in_a))
  add_deed(edit county, "B-1", 1953, shared([far_stone]) + shared(more_in_b))
  county
}

test "a course and a distance conflict if no document gives them with the far monument" {
  county = two_ends([], [])
  pin = cite(near_pin, deed_a())
  expect rulings(only_line(county))
    == [(:course, none, :by_rank(pin)), (:distance, none, :by_rank(pin))]
  for conflict in only_line(county).conflicts {
    expect conflict.explanation()
      == "to pin at corner 1 (deed A-1 of 1948-01-01, page 1) controls, "
        + "since monuments outrank {conflict.rank.plural}. "
        + "The documents don't show that every {conflict.rank.name} here runs "
        + "to stone at corner 2 (deed B-1 of 1953-01-01, page 1)."
  }
}

test "a different document may give a call with the monument at each corner" {
  var county = two_ends([], [the_course])
  expect disputed(only_line(county)) == [:distance]

  add_deed(edit county, "B-2", 1960, shared([far_stone, feet(660)]))
  expect disputed(only_line(county)) == []
}

test "a call that's given with a stone with no corner is given with the far stone" {
  var county = two_ends([], [the_course])
  add_deed(edit county, "B-2", 1960, shared([monument("Stone"), feet(660)]))
  expect disputed(only_line(county)) == [:monument]
}

test "the far monument's document may give a distance that's within tolerance" {
  (distance, exactly) = each((feet(660), List<Rank>()), (feet(659.95), [Rank.distance].list()))
  county = two_ends([], [the_course, distance])
  expect disputed(only_line(county)) == exactly
  expect look_up_a(county, Tolerance { feet: 0.1 }) is :complete(report)
    and report.boundaries[0].conflicts == []
}

test "a call has to be given with only the senior monument of a corner" {
  var county = two_ends([], [the_course])
  add_deed(edit county, "B-2", 1960, shared([marker("pipe", "2"), feet(660)]))
  expect disputed(only_line(county)) == [:monument, :distance]
  explanation = only_line(county).conflicts[1].explanation()
  expect explanation.contains("stone") and not explanation.contains("pipe")
}

test "a far monument is cited only if some call isn't given with it" {
  is_given = each(true, false)
  county = two_ends(if is_given { [far_stone].list() } else { [] }, [the_course, feet(600)])
  expect disputed(only_line(county)) == [:distance]
  expect only_line(county).conflicts[0].explanation().contains("stone") == not is_given
}

test "no call has to be given with a monument at a tied corner, or at one that isn't the line's" {
  county = two_ends([], [marker("pipe", "2"), marker("post", "7")])
  expect rulings(only_line(county)) == [(:monument, "2", :tied)]
}

test "on a tied line, no call has to be given with a monument" {
  county = two_ends([marker("pipe", "1")], [])
  expect rulings(only_line(county)) == [(:monument, "1", :tied)]
}

test "an area needn't be given with the far monument" {
  county = two_ends([acres(10)], [the_course, feet(660)])
  expect disputed(only_line(county)) == []
}

test "the monuments that a call isn't given with are cited senior first, and then by corner" {
  year_of_pin = each(1960, 1953)
  var county = StandIn {}
  add_deed(edit county, "A-1", 1948, shared([the_course, feet(660), marker("post", "7")]))
  add_deed(edit county, "B-1", 1953, shared([far_stone]))
  add_deed(edit county, "B-2", year_of_pin, shared([near_pin]))
  post = cite(marker("post", "7"), deed_a())
  line = only_line(county)
  expect line.controlling == post
  expect rulings(line) == [(:course, none, :by_rank(post)), (:distance, none, :by_rank(post))]

  (stone, pin) = (cite(far_stone, deed_b()), cite(near_pin, deed_of("B-2", year_of_pin)))
  (first, second) = if year_of_pin == 1960 { (stone, pin) } else { (pin, stone) }
  for conflict in line.conflicts {
    doubt = "The documents don't show that every {conflict.rank.name} here runs"
    expect conflict.unreached == [first, second]
    expect conflict.explanation().ends_with("{doubt} {first}. {doubt} {second}.")
  }
}
