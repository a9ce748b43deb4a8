// Helpers for the tests of this module's parts, which need its private functions.

import ./lookups { line_with_b }
import ./samples { cite, deed }

// Weighs the calls of a parcel's only line, with the monuments at its corners as a lookup has them.
fn weigh_alone(
  found: [CitedCall],
  tolerance: Tolerance = Tolerance {},
  line: Line = line_with_b,
) -> Boundary {
  weigh_line(line, found, monuments_of(found), tolerance)
}

fn monuments_of(found: [CitedCall]) -> ByCorner {
  corners = corners_of(found)
  by_corner(found.filter(cited => cited.call.marks_any(corners)))
}

// Weighs deeds of 1950, 1960 and so on, with the junior ones' calls found first.
fn weigh_deeds(deeds: [List<Call>], tolerance: Tolerance = Tolerance {}) -> Boundary {
  var found = List<CitedCall>()
  for at, calls in reverse deeds {
    found.extend(calls.map(call => cite(call, deed(1950 + 10 * at))))
  }

  weigh_alone(found, tolerance)
}
