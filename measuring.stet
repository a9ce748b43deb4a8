// Plots a walk on a plane, in feet. Nothing here bears on a ruling.

part of platdeed

data Point { east: F64, north: F64 }

// Returns where each step ends, as seen from the beginning.
fn plot(steps: [Step]) -> List<Point> {
  var here = Point { east: 0.0, north: 0.0 }
  steps.map(step => {
    angle = (F64(step.bearing.azimuth()) / 3600.0).to_radians()
    feet = F64(step.length.exact_length()) / F64(one_foot)
    here = Point { east: here.east + feet * angle.sin(), north: here.north + feet * angle.cos() }
    here
  })
}

const one_foot = Distance { amount: 1 }.exact_length()

// Returns the square feet that a walk encloses, once a straight line has closed it. That's negative
// if it goes counterclockwise.
fn clockwise_area(steps: [Step]) -> F64 {
  points = plot(steps)
  var doubled = 0.0
  for at in 1..points.size {
    (from, to) = (points[at - 1], points[at])
    doubled += from.north * to.east - from.east * to.north
  }

  doubled / 2.0
}
