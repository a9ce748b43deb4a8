// Helpers for the tests of this module's parts, which need its private functions.

import ./lookups { line_with_b }
import ./samples { cite, deed }

// Weighs the calls of a parcel's only line.
fn weigh_alone(found: [CitedCall], tolerance: Tolerance = Tolerance {}) -> Boundary {
  weigh(line_with_b, found, tolerance)
}

// Weighs deeds of 1950, 1960 and so on, with the junior ones' calls found first.
fn weigh_deeds(deeds: [List<Call>], tolerance: Tolerance = Tolerance {}) -> Boundary {
  var found = List<CitedCall>()
  for at, calls in reverse deeds {
    found.extend(calls.map(call => cite(call, deed(1950 + 10 * at))))
  }

  weigh_alone(found, tolerance)
}
