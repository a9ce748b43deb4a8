// Plots a walk on a plane, in feet. Nothing here bears on a ruling.

part of platdeed

data Point { east: F64, north: F64 }

// Returns where each step ends, as seen from the beginning.
fn plot(steps: [Step]) -> List<Point> {
  var here = Point { east: 0.0, north: 0.0 }
  steps.map(step => {
    angle = (F64(step.bearing.azimuth()) / 3600.0).to_radians()
    feet = F64(step.length.exact_length()) / F64(one_foot)
    here = Point { east: here.east + feet * angle.sin(), north: here.north + feet * angle.cos() }
    here
  })
}

const one_foot = Distance { amount: 1 }.exact_length()

// Returns the square feet that a walk encloses, once a straight line has closed it. That's negative
// if it goes counterclockwise.
fn clockwise_area(steps: [Step]) -> F64 {
  points = plot(steps)
  var doubled = 0.0
  for at in 1..points.size {
    (from, to) = (points[at - 1], points[at])
    doubled += from.north * to.east - from.east * to.north
  }

  doubled / 2.0
}

// Returns the feet between a walk's end and its beginning.
fn misclosure(steps: [Step]) -> F64 {
  end = plot(steps).last() else return 0.0
  end.east.hypot(end.north)
}

// Returns the feet around, to 0.01. The sum is exact, so that a half always rounds up.
fn perimeter(steps: [Step]) -> F64 {
  hundredth = one_foot / 100
  var total = hundredth / 2
  for step in steps {
    total = total.checked_add(step.length.exact_length())
      else panic("that takes more lines than fit in memory")
  }

  F64(total / hundredth) / 100.0
}
