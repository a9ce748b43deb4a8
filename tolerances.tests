import ./lookups { disputed }
import ./samples { acres, feet, heading, meters, monument, usual }

const widest = Tolerance { seconds: 3600, feet: ToleranceFeet.units(Int.max_value()) }

test "a tolerance can't be negative, or more than a degree" {
  expect ToleranceSeconds.of(each(-1, 3601)) is none
  expect ToleranceSeconds.of(each(0, 3600)) is not none
  expect json.try_decode<ToleranceFeet>(each("-0.000001", "0.0000001")) is none
}

test "a course is within tolerance up to the last second, on either side and in either direction" {
  senior = heading("N 10 0 0 E")
  for written in ["N 10 0 20 E", "N 9 59 40 E", "S 10 0 20 W", "S 9 59 40 W"] {
    expect heading(written).is_within(usual, senior)
  }

  for written in ["N 10 0 21 E", "N 9 59 39 E", "S 10 0 21 W", "S 9 59 39 W", "N 10 0 0 W"] {
    expect not heading(written).is_within(usual, senior)
  }
}

test "courses differ by the angle between them, across each edge of a quadrant" {
  (senior, near, far) = each(
    ("N 0 0 5 E", "N 0 0 15 W", "N 0 0 16 W"),
    ("S 0 0 5 E", "S 0 0 15 W", "S 0 0 16 W"),
    ("N 89 59 55 E", "S 89 59 45 E", "S 89 59 44 E"),
    ("N 89 59 55 W", "S 89 59 45 W", "S 89 59 44 W"),
  )
  placed = heading(senior, "1", "2")
  expect heading(near, "1", "2").is_within(usual, placed)
  expect not heading(far, "1", "2").is_within(usual, placed)
  expect heading(near).is_within(usual, placed) and not heading(far).is_within(usual, placed)
}

test "no tolerance makes up for another corner or the wrong direction" {
  (start, end) = each(("2", "1"), ("1", "3"), ("3", "2"))
  senior = heading("N 10 0 0 E", "1", "2")
  expect not heading("N 10 0 0 E", start, end).is_within(widest, senior)
}

test "a distance is within tolerance up to the last place, in any unit" {
  expect each(feet(660.1), feet(659.9), meters(201.19848)).is_within(usual, feet(660))
  expect not each(feet(660.100001), feet(659.899999), meters(201.198481))
    .is_within(usual, feet(660))
}

test "the widest tolerance and the longest distance are compared exactly" {
  most = Amount.units(Int.max_value())
  expect feet(most).is_within(widest, feet(0.000001))
  expect not Call.distance(Distance { amount: most, unit: :chains }).is_within(widest, feet(most))
}

test "monuments and areas get no tolerance" {
  expect not acres(10).is_within(widest, acres(10.000001))
  expect not monument("iron pin").is_within(widest, monument("iron pipe"))
}

test "each junior call is measured from the senior one, and from every other junior" {
  expect disputed(weigh_deeds([[feet(660)], [feet(660.05)], [feet(659.95)]], usual)) == []
  expect disputed(weigh_deeds([[feet(660)], [feet(660.1)], [feet(659.9)]], usual)) == [:distance]
  expect disputed(weigh_deeds([[feet(660)], [feet(660.1)], [feet(660.2)]], usual)) == [:distance]

  (senior, left) = (heading("N 10 0 0 E"), heading("N 9 59 40 E", "1", "2"))
  expect disputed(weigh_deeds([[senior], [left], [heading("S 10 0 0 W", "2", "1")]], usual)) == []
  expect disputed(weigh_deeds([[senior], [left], [heading("S 10 0 20 W", "2", "1")]], usual))
    == [:course]
  expect disputed(weigh_deeds([[senior], [left], [heading("N 9 59 20 E", "1", "2")]], usual))
    == [:course]
}

test "two junior courses that run apart conflict, though each is near a senior one with no corners" {
  other = each(heading("N 10 0 5 E", "2", "1"), heading("N 10 0 5 E", "1", "3"))
  expect disputed(
    weigh_deeds([[heading("N 10 0 0 E")], [heading("N 10 0 5 E", "1", "2")], [other]], usual)
  ) == [:course]
}

test "the earliest calls are tied however little they differ" {
  boundary = weigh_deeds([[feet(660), feet(660.01)]], usual)
  expect boundary.controlling is none and boundary.conflicts.map(it => it.ruling) == [:tied]
  expect disputed(weigh_deeds([[monument("oak"), feet(660), feet(660.01)]], usual)) == [:distance]
}

test "a line that's tied by its monuments still has a senior distance" {
  expect disputed(
    weigh_deeds([[monument("oak"), monument("elm"), feet(660)], [feet(660.01)]], usual)
  ) == [:monument]
}

test "a call that's given with one within tolerance of the senior call is given with that too" {
  expect disputed(weigh_deeds([[feet(660)], [monument("oak"), feet(660.1)]], usual)) == []
  expect disputed(weigh_deeds([[feet(660)], [feet(660.1), acres(10)]], usual)) == []
  expect disputed(weigh_deeds([[feet(660)], [feet(660.2), acres(10)]], usual)) == [:distance, :area]
}

test "distances that nearly agree still need a document that gives the controlling call" {
  expect disputed(weigh_deeds([[feet(660)], [feet(660.1)], [monument("oak")]], usual))
    == [:distance]
}

// A call that's up to 30 steps from 660 feet, or from a bearing at the edge of a quadrant. `usual`
// allows 20 steps.
type Steps = Int where -30 <= it <= 30
data Measurement { steps: Steps, is_reversed: Bool, has_corners: Bool }

fn Measurement.distance(self) -> Call { feet(Amount.units(660_000_000 + @steps * 5000)) }

fn Measurement.course(self, azimuth: Int) -> Call {
  turned = (azimuth + @steps + if @is_reversed { 180 * 3600 } else { 0 }).floor_mod(360 * 3600)
  (pole, angle, side) = match turned / (90 * 3600) {
    0 => ("N", turned, "E")
    1 => ("S", 180 * 3600 - turned, "E")
    2 => ("S", turned - 180 * 3600, "W")
    else => ("N", 360 * 3600 - turned, "W")
  }

  written = "{pole} {angle / 3600} {angle / 60 % 60} {angle % 60} {side}"
  if not @has_corners { return heading(written) }
  if @is_reversed { heading(written, "2", "1") } else { heading(written, "1", "2") }
}

test "measurements conflict just when the furthest apart are beyond tolerance" (
  first: Measurement,
  second: Measurement,
  third: Measurement,
) {
  chain = [first, second, third]
  is_apart = chain.any(a => chain.any(b => a.steps - b.steps > 20))
  expect disputed(weigh_deeds(chain.map(it => [it.distance()].list()), usual)).has(:distance)
    == is_apart
  for degrees in [0, 10, 90, 180, 270] {
    expect disputed(weigh_deeds(chain.map(it => [it.course(degrees * 3600)].list()), usual))
        .has(:course)
      == is_apart
  }
}
