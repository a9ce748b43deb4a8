import ./lookups { rulings }
import ./samples { cite, deed, feet, marker, monument }

test "monuments at different corners don't conflict, and the name that sorts first controls" {
  (first, later) = each(("3", "4"), ("10", "2"), ("Z", "a"), ("a", "a "))
  var found = [marker("stone", first), marker("oak", later)].list()
  if each(true, false) { found.reverse() }
  boundary = weigh_deeds([found])
  expect boundary.conflicts == [] and boundary.controlling?.call == marker("stone", first)
}

test "the senior monument controls the line, whatever its corner is called" {
  boundary = weigh_deeds([[marker("oak", "4")], [marker("stone", "3")]])
  expect boundary.conflicts == [] and boundary.controlling?.call == marker("oak", "4")
}

test "a conflict at a corner has just that corner's monuments, and their senior controls it" {
  oak = cite(marker("oak", "4"), deed(1960))
  post = cite(marker("post", "4"), deed(1970))
  boundary = weigh_deeds([[marker("stone", "3")], [oak.call], [post.call]])
  expect boundary.controlling?.call == marker("stone", "3")
  expect boundary.conflicts
    == [Conflict { rank: :monument, corner: "4", calls: [oak, post], ruling: :by_seniority(oak) }]
}

test "a corner can be tied on a line that isn't" {
  boundary = weigh_deeds([[marker("stone", "3")], [marker("oak", "4"), marker("post", "4")]])
  expect boundary.controlling?.call == marker("stone", "3")
  expect rulings(boundary) == [(:monument, "4", :tied)]
  expect boundary_lines(boundary, is_provisional: false)[3..] == [
    "  Conflict over the monument at corner 4:",
    "    to oak at corner 4 (deed 1960-1 of 1960-06-01, page 1)",
    "    to post at corner 4 (deed 1960-1 of 1960-06-01, page 1)",
    "    No monument controls corner 4, since the earliest differ and neither is senior.",
  ]
}

test "a tie at one corner ties the line, but not its other corner" {
  stone = cite(marker("stone", "3"), deed(1950))
  boundary =
    weigh_deeds([[marker("oak", "4"), marker("post", "4"), stone.call], [marker("pipe", "3")]])
  expect boundary.controlling is none
  expect rulings(boundary) == [(:monument, "3", :by_seniority(stone)), (:monument, "4", :tied)]
}

test "a monument with no corner is compared with those at both ends" {
  ends = [marker("stone", "3"), marker("oak", "4")].list()
  boundary = weigh_deeds([ends, [monument("stone")]])
  expect rulings(boundary)
    == [(:monument, none, :by_seniority(cite(marker("stone", "3"), deed(1950))))]
  expect boundary.conflicts[0].calls == boundary.calls
  expect rulings(weigh_deeds([ends + [monument("stone")]])) == [(:monument, none, :tied)]
}

test "a monument with no corner agrees with the same one at either end" {
  boundary = weigh_deeds([[monument("stone"), marker("Stone", "4"), marker("stone", "3")]])
  expect boundary.conflicts == [] and boundary.controlling?.call == marker("stone", "3")
}

test "a stone at the other end doesn't confirm a distance, though one with no corner does" {
  senior = cite(marker("stone", "3"), deed(1950))
  expect rulings(weigh_deeds([[senior.call], [feet(660), marker("stone", "4")]]))
    == [(:distance, none, :by_rank(senior))]
  expect weigh_deeds([[senior.call], [feet(660), each(monument("stone"), senior.call)]]).conflicts
    == []
}
