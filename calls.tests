import ./samples { run }

fn course(from: Pole, degrees: Degrees, toward: Side) -> Call {
  :course(Course { from, degrees, toward })
}

fn length(amount: Amount, unit: LengthUnit) -> Call { :distance(Distance { amount, unit }) }

test "a line that's run the other way has the same course" (bearing: Course) {
  back = Course {
    ..bearing,
    from: if bearing.from is :north { :south } else { :north },
    toward: if bearing.toward is :east { :west } else { :east },
    start: bearing.end,
    end: bearing.start,
  }

  expect Call.course(bearing).agrees_with(:course(back))
}

test "courses agree only if they lie along one line" {
  expect not course(:north, 45, :east).agrees_with(course(:north, 45, :west))
  expect not course(:north, 45, :east).agrees_with(course(:south, 45, :east))
  expect course(:north, 0, :east).agrees_with(course(:north, 0, :west))
  expect course(:north, 90, :east).agrees_with(course(:south, 90, :east))

  one_second_off = Course { from: :north, degrees: 45, seconds: 1, toward: :east }
  expect not course(:north, 45, :east).agrees_with(:course(one_second_off))
}

test "courses with corners agree only if they join the same two, on the same bearing" {
  down = run("S 10 W", "3", "4")
  expect down.agrees_with(each(down, run("N 10 E", "4", "3"), course(:north, 10, :east)))
  expect not down.agrees_with(
    each(
      run("N 10 E", "3", "4"),
      run("S 10 W", "4", "3"),
      run("S 10 W", "3", "5"),
      run("S 10 W", "2", "4"),
      run("N 10 E", "4", "5"),
      run("S 11 W", "3", "4"),
      course(:south, 10, :east),
    )
  )
}

test "a course due north or east is the same from either quadrant, but not when it's reversed" {
  expect run("N 0 E", "1", "2").agrees_with(each(run("N 0 W", "1", "2"), run("S 0 E", "2", "1")))
  expect run("N 90 E", "1", "2").agrees_with(each(run("S 90 E", "1", "2"), run("N 90 W", "2", "1")))
  expect not run("N 0 E", "1", "2").agrees_with(run("S 0 E", "1", "2"))
  expect not run("N 90 E", "1", "2").agrees_with(run("N 90 W", "1", "2"))
}

test "every minute and second of a course counts" {
  angles = [(2, 0, 0), (2, 30, 0), (2, 0, 30), (2, 1, 0), (2, 0, 1), (2, 59, 59), (3, 0, 0)]
  toward = each(Side.all)
  courses = angles.map(((degrees, minutes, seconds)) => {
    Call.course(Course { from: :north, degrees, minutes, seconds, toward })
  })

  for at, one in courses {
    for other in courses[..at] { expect not one.agrees_with(other) }
  }
}

test "a distance is the same in any unit" {
  chain = length(1, :chains)
  expect chain.agrees_with(length(66, :feet))
  expect chain.agrees_with(length(4, :rods))
  expect chain.agrees_with(length(100, :links))
  expect chain.agrees_with(length(20.1168, :meters))
  expect not chain.agrees_with(length(66.000001, :feet))
}

test "areas agree only if they're of one parcel" {
  acre = Call.area(Area { parcel: "A", amount: 1 })
  expect acre.agrees_with(:area(Area { parcel: "A", amount: 43_560, unit: :square_feet }))
  expect not acre.agrees_with(:area(Area { parcel: "A", amount: 1.01 }))
  expect not acre.agrees_with(:area(Area { parcel: "B", amount: 1 }))
}

test "a monument's capitals and spacing don't matter" {
  pin = Call.monument(Monument { description: "iron pin" })
  expect pin.agrees_with(:monument(Monument { description: " Iron  PIN" }))
  expect pin.agrees_with(:monument(Monument { description: "iron\u{a0}pin" }))
  expect not pin.agrees_with(:monument(Monument { description: "iron pipe" }))
}

test "a call agrees with itself, and never with one of another rank" (a: Call, b: Call) {
  expect a.agrees_with(a)
  expect a.agrees_with(b) == b.agrees_with(a)
  expect a.rank() == b.rank() or not a.agrees_with(b)
}

test "an impossible call isn't read" {
  text = each(
    `{"call":"course","from":"north","degrees":90,"minutes":1,"toward":"east"}`,
    `{"call":"course","from":"north","degrees":10,"minutes":60,"toward":"east"}`,
    `{"call":"distance","amount":-3}`,
    `{"call":"distance","amount":3,"unit":"varas"}`,
    `{"call":"monument","description":" "}`,
  )
  expect json.try_decode<Call>(text) is none
}
