// Lays out lots whose true shapes are known, scatters their calls among deeds, and checks that a
// lookup puts each lot back together. No trigonometry is used here, so every figure is exact.

import random
import ./platdeed {
  Amount, Corner, Course, Distance, LengthUnit, Line, LineCall, Options, Pole, Recorder, Side,
  StandIn, Step, Tolerance, look_up,
}
import ./samples { cite, deed, feet, marker, run }

// `heading` is in quarter turns to the right of the lot's first edge.
data Edge { heading: Int, chains: Int }

// A row of columns that are each one chain wide, gone around clockwise. It's seldom convex.
fn outline(heights: [Int]) -> List<Edge> {
  var edges = List<Edge>(), level = 0
  for height in heights {
    if height != level {
      edges.push(Edge {
        heading: if height > level { 0 } else { 2 },
        chains: (height - level).abs(),
      })
    }

    edges.push(Edge { heading: 1, chains: 1 })
    level = height
  }

  edges + [Edge { heading: 2, chains: level }, Edge { heading: 3, chains: heights.size }]
}

// `tilt` is the seconds of arc by which the lot's first edge is east of north.
fn bearing_of(heading: Int, tilt: Int) -> Course {
  quadrants: [(Pole, Side); 4] = [
    (:north, :east),
    (:south, :east),
    (:south, :west),
    (:north, :west),
  ]
  (from, toward) = quadrants[heading % 4]
  angle = if heading % 2 == 0 { tilt } else { 90 * 3600 - tilt }
  Course { from, degrees: angle / 3600, minutes: angle / 60 % 60, seconds: angle % 60, toward }
}

fn in_any_unit(chains: Int, edit rng: random.Rng) -> Distance {
  ways: [(Amount, LengthUnit); 5] = [
    (1, :chains),
    (66, :feet),
    (4, :rods),
    (100, :links),
    (20.1168, :meters),
  ]
  (amount, unit) = ways[rng.below(ways.size)]
  Distance { amount: amount * chains, unit }
}

// Returns the steps around the lot, as its deed of 1950 gives them.
fn true_steps(edges: [Edge], edit rng: random.Rng) -> List<Step> {
  tilt = if rng.below(4) == 0 { 0 } else { rng.below(90 * 3600) }
  var corners: List<Corner> = List.filled_by(edges.size, at => "{at}")
  rng.shuffle(edit corners)
  List.filled_by(edges.size, at => {
    (start, end) = (corners[at], corners[(at + 1) % edges.size])
    bearing = bearing_of(edges[at].heading, tilt)
    written = match rng.below(2) {
      0 => Course { ..bearing, start, end }
      else => Course { ..bearing_of(edges[at].heading + 2, tilt), start: end, end: start }
    }

    length = in_any_unit(edges[at].chains, edit rng)
    Step {
      line: Line { adjoiner: none, leg: "edge {at}" },
      start,
      end,
      bearing,
      length,
      course: cite(:course(written), deed(1950)),
      distance: cite(:distance(length), deed(1950)),
      marker: if rng.below(2) == 0 {
        :unmarked
      } else {
        :marked(cite(marker("stone", end), deed(1950)))
      },
    }
  })
}

// The senior deed files its monuments elsewhere. The junior one contradicts all that it says.
fn county_of(steps: [Step], edit rng: random.Rng) -> StandIn {
  var senior = List<LineCall>(), junior = List<LineCall>()
  for step in steps {
    for says in [step.course.call, step.distance.call] {
      senior.push(LineCall { parcel: "A", leg: step.line.leg, says })
    }

    for says in [run("N 45 E", step.start, "far"), feet(1)] {
      junior.push(LineCall { parcel: "A", leg: step.line.leg, says })
    }

    :marked(stone) = step.marker else continue
    senior.push(LineCall { parcel: "B", adjoiner: "C", says: stone.call })
    junior.push(LineCall { parcel: "A", leg: step.line.leg, says: marker("post", step.end) })
  }

  rng.shuffle(edit senior)
  rng.shuffle(edit junior)
  var county = StandIn {}
  county.record(deed(1990), ["A"], [junior])
  county.record(deed(1950), ["A"], [senior])
  county
}

test "a lot is described as it was laid out, however its calls are written" (seed: u64) {
  var rng = random.new(seed)
  heights = List.filled_by(1 + rng.below(8), _ => 1 + rng.below(9))
  edges = outline(heights)
  steps = true_steps(edges, edit rng)
  lookup = with Recorder = county_of(steps, edit rng) { look_up("A") }

  first = steps.find_where(step => step.start == "0") else panic("some corner has that name")
  expect lookup is :complete(report)
    and report.walk is :described(description)
    and description.beginning == "0"
    and description.steps == steps[first..].list() + steps[..first].list()
    and description.perimeter == F64(66 * edges.sum(edge => edge.chains))
    and description.misclosure == 0.0
    and description.acres == F64(heights.sum()) / 10.0
}

test "no tolerance changes a lot's description" (seed: u64, tolerance: Tolerance) {
  var rng = random.new(seed)
  steps = true_steps(outline([1 + rng.below(3), 1 + rng.below(3)]), edit rng)
  with Recorder = county_of(steps, edit rng) {
    expect look_up("A", Options { tolerance }).report().walk == look_up("A").report().walk
  }
}

test "a lot that lacks any one of its lines has no description" (seed: u64) {
  var rng = random.new(seed)
  var steps = true_steps(outline([1 + rng.below(3), 1 + rng.below(3)]), edit rng)
  _ = steps.remove(rng.below(steps.size))
  lookup = with Recorder = county_of(steps, edit rng) { look_up("A") }
  expect lookup is :complete(report) and report.walk is :no_ring
}
