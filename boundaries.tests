import ./lookups { rulings }
import ./samples { acres, cite, deed, feet, monument, north_east, run }

test "deeds that say the same have no conflict" {
  calls = [feet(200), north_east(45), monument("iron pin")].list()
  boundary = weigh_deeds([calls, calls])
  expect boundary.conflicts.is_empty()
  expect boundary.controlling == cite(monument("iron pin"), deed(1950))
}

test "the senior distance settles a conflict of distances" {
  senior = cite(feet(200), deed(1950))
  junior = cite(feet(210), deed(1960))
  expect weigh_deeds([[feet(200)], [feet(210)]]).conflicts
    == [Conflict { rank: :distance, calls: [senior, junior], ruling: :by_seniority(senior) }]
}

test "a monument that both deeds call settles their distances" {
  boundary = weigh_deeds([[feet(200), monument("oak")], [feet(203), monument("oak")]])
  expect rulings(boundary) == [(:distance, none, :by_rank(cite(monument("oak"), deed(1950))))]
}

test "calls of different ranks conflict unless one document gives both" {
  course = cite(north_east(45), deed(1960))
  expect rulings(weigh_deeds([[feet(200), acres(10)], [north_east(45)]]))
    == [(:distance, none, :by_rank(course)), (:area, none, :by_rank(course))]
  expect weigh_deeds([[feet(200)], [north_east(45), feet(200)]]).conflicts.is_empty()
}

test "a deed that contradicts itself leaves its line tied" {
  boundary = weigh_deeds([[north_east(45), north_east(54), feet(200)], [feet(210)]])
  expect boundary.controlling is none
  expect rulings(boundary) == [(:course, none, :tied), (:distance, none, :tied)]
}

test "in a tie, neither monument is used to judge the weaker calls" {
  (one, other) = each(("oak", "stone"), ("stone", "oak"))
  boundary = weigh_deeds([[monument(one), monument(other)], [monument("oak"), feet(200)]])
  expect rulings(boundary) == [(:monument, none, :tied)]
}

test "if one parcel's areas differ, the conflict lists the neighbor's too" {
  fixed = each(monument("oak"), north_east(45), feet(200))
  expect weigh_deeds([[fixed, acres(10)], [fixed, acres(30, "B")]]).conflicts.is_empty()

  boundary = weigh_deeds([[fixed, acres(10), acres(31, "B")], [fixed, acres(30, "B")]])
  expect rulings(boundary) == [(:area, none, :by_rank(cite(fixed, deed(1950))))]
  expect boundary.conflicts[0].calls.size == 3
}

test "an area needs only one document to give it with the controlling call" {
  boundary = weigh_deeds([[feet(200), acres(10), acres(30, "B")], [acres(30, "B")]])
  expect boundary.conflicts.is_empty()
}

test "on a tied line, two neighbors' areas conflict" {
  boundary = weigh_deeds([[feet(200), feet(210), acres(10)], [feet(200), acres(30, "B")]])
  expect rulings(boundary) == [(:distance, none, :tied), (:area, none, :tied)]
}

test "two junior courses conflict though each agrees with the senior one" {
  opposed = [run("N 10 E", "3", "4"), run("N 10 E", "4", "3")].list()
  expect rulings(weigh_deeds([[north_east(10)], opposed]))
    == [(:course, none, :by_seniority(cite(north_east(10), deed(1950))))]
  expect rulings(weigh_deeds([[monument("oak"), north_east(10)], opposed]))
    == [(:course, none, :by_rank(cite(monument("oak"), deed(1950))))]
}

// With so few values, generated calls often agree, tie or share a document.
type Choice = Int where 1 <= it <= 2
data Draw { rank: Rank, value: Choice, year: Choice, order_in_day: Choice }

fn Draw.cited(self) -> CitedCall {
  call = match @rank {
    :monument => monument("pin {@value}")
    :course => north_east(@value)
    :distance => feet(if @value == 1 { 100 } else { 200 })
    :area => acres(if @value == 1 { 10 } else { 20 })
  }

  cite(call, deed(1950 + @year, @order_in_day))
}

test "the rulings are the same in whatever order the calls were found" (draws: List<Draw>) {
  forward = weigh_alone(draws.map(draw => draw.cited()))
  backward = weigh_alone(draws.reversed().map(draw => draw.cited()))
  expect forward.controlling == backward.controlling
  expect forward.conflicts.all(conflict => conflict.ruling.controlling() == forward.controlling)
  expect rulings(forward) == rulings(backward)
}

test "the calls are lined up by rank, and then by seniority" (draws: List<Draw>) {
  var expected = List<CitedCall>()
  for rank in [Rank.monument, :course, :distance, :area] {
    for when in [(1, 1), (1, 2), (2, 1), (2, 2)] {
      for draw in draws {
        if draw.rank == rank and (draw.year, draw.order_in_day) == when {
          expected.push(draw.cited())
        }
      }
    }
  }

  expect weigh_alone(draws.map(draw => draw.cited())).calls == expected
}
