// Walks the parcel's lines from corner to corner, on their senior courses and distances.

part of platdeed

// One line, as it's walked. `bearing` is in the direction of travel, so it may be the reverse of
// the `course` that's cited. `length` is what `distance` says, and `marker` is what stands at
// `end`.
pub data Step {
  line: Line,
  start: Corner,
  end: Corner,
  bearing: Course,
  length: Distance,
  course: CitedCall,
  distance: CitedCall,
  marker: Marker,
}

// The steps go clockwise from `beginning`, and back to it. `perimeter` and `misclosure`, which is
// how far the walk ends from its beginning, are in feet, to 0.01. `acres` is what it encloses, to
// 0.001. `senior_area` is none if the parcel has no area, or if its areas are tied.
pub data Description {
  beginning: Corner,
  steps: List<Step>,
  perimeter: F64,
  misclosure: F64,
  acres: F64,
  senior_area: CitedCall?,
  is_provisional: Bool,
}

// What's wrong with a line's senior course or distance, so that the line can't be walked.
pub type Flaw = no_course | tied_course | course_without_corners | no_distance | tied_distance

pub data Obstacle { line: Line, flaw: Flaw }

// The parcel's description, or why there's none. It's `:no_corners` if no call on the parcel's
// lines names a corner, and `:no_ring` if every line can be walked but they aren't one ring of
// three or more.
pub type Walk = described(Description) | blocked(List<Obstacle>) | no_ring | no_corners

fn walk(
  parcel: Str,
  boundaries: [Boundary],
  at_corners: ByCorner,
  pages: [FetchedPage],
  is_provisional: Bool,
) -> Walk {
  proved require every boundary in boundaries { has_its_monuments(boundary.calls, at_corners) }
  claim is_rightly_walked(result, boundaries)
  claim if result is :described(description) { description.is_provisional == is_provisional }

  has_corners = boundaries.any(boundary => boundary.calls.any(cited => cited.call.names_a_corner()))
  if not has_corners { return :no_corners }

  obstacles = boundaries.flat_map(boundary => boundary.obstacles())
  prove are_the_obstacles(obstacles, boundaries)
  if not obstacles.is_empty() { return :blocked(obstacles) }
  steps = clockwise_ring(boundaries, at_corners) else return :no_ring
  :described(Description {
    beginning: steps[0].start,
    steps,
    perimeter: perimeter(steps),
    misclosure: misclosure(steps).round_to(2),
    acres: (clockwise_area(steps).abs() / F64(AreaUnit.acres.in_square_feet)).round_to(3),
    senior_area: controlling_call(areas_in(parcel, pages)),
    is_provisional,
  })
}

fn Boundary.obstacles(self) -> List<Obstacle> {
  claim every obstacle in result { obstacle.line == @line and has_flaw(self, obstacle.flaw) }
  claim every flaw: Flaw {
    not has_flaw(self, flaw) or result.has(Obstacle { line: @line, flaw })
  }

  @flaws().map(flaw => Obstacle { line: @line, flaw })
}

fn Boundary.flaws(self) -> List<Flaw> {
  claim every flaw: Flaw { result.has(flaw) == has_flaw(self, flaw) }

  var flaws = List<Flaw>()
  match senior_call(@calls, :course) {
    some(course) => if not course.call.names_a_corner() { flaws.push(:course_without_corners) }
    none => flaws.push(if @has_rank(:course) { :tied_course } else { :no_course })
  }

  if senior_call(@calls, :distance) is none {
    flaws.push(if @has_rank(:distance) { :tied_distance } else { :no_distance })
  }

  flaws
}

fn Boundary.has_rank(self, rank: Rank) -> Bool { @calls.any(cited => cited.call.rank() == rank) }

// Returns the line as it's walked from each of its ends, or nothing if it has a flaw.
fn Boundary.both_ways(self, at_corners: ByCorner) -> List<Step> {
  proved require has_its_monuments(@calls, at_corners)
  claim every step in result { walks(step, self) }

  course = senior_call(@calls, :course) else return []
  distance = senior_call(@calls, :distance) else return []
  (:course(written), :distance(length)) = (course.call, distance.call) else return []
  [written, written.reversed()].filter_map(run => {
    (start, end) = (try run.start, try run.end)
    bearing = Course { ..run, start: none, end: none }
    marker = marker_at(end, at_corners)
    proof senior_course_fixes_the_corners(course, @calls)
    proof marker_is_the_lines(marker, end, @calls, at_corners)
    Step { line: @line, start, end, bearing, length, course, distance, marker }
  })
}

fn Course.reversed(self) -> Course {
  Course {
    ..self,
    from: if @from is :north { :south } else { :north },
    toward: if @toward is :east { :west } else { :east },
    start: @end,
    end: @start,
  }
}

// Returns none unless the lines form one ring of three or more corners.
fn clockwise_ring(boundaries: [Boundary], at_corners: ByCorner) -> List<Step>? {
  proved require every boundary in boundaries { has_its_monuments(boundary.calls, at_corners) }
  claim if result is some(steps) { walks_each_line_once(steps, boundaries) and is_ring(steps) }
  claim if result is some(steps) {
    every step in steps { steps[0].start <= step.start }
  }

  lines = Set.of(boundaries.map(boundary => boundary.line))
  exits =
    boundaries.flat_map(boundary => boundary.both_ways(at_corners)).group_by(step => step.start)
  prove every _, ways in exits {
    every step in ways {
      any boundary in boundaries { walks(step, boundary) }
    }
  }

  beginning = try exits.keys().min()
  prove every corner, _ in exits { beginning <= corner }

  // They're sorted so that even a walk that encloses nothing doesn't depend on the pages' order.
  [one_way, other_way] = exits[beginning].sorted_by(step => step.end) else return none
  prove is_an_exit(one_way, exits) and one_way.start == beginning
  prove is_an_exit(other_way, exits) and other_way.start == beginning
  steps = try follow(one_way, exits, lines)
  if clockwise_area(steps) >= 0.0 { steps } else { follow(other_way, exits, lines) }
}

// Takes the first step, and goes on until every line has been walked. Returns none if that comes to
// a dead end, reaches a corner twice, or doesn't end at the beginning after three or more steps.
fn follow(first: Step, exits: Map<Corner, List<Step>>, lines: Set<Line>) -> List<Step>? {
  proved require every corner, steps in exits {
    every step in steps { step.start == corner }
  }

  claim if result is some(steps) { is_ring(steps) and steps[0] == first }
  claim if result is some(steps) { steps.all_distinct(step => step.line) }
  claim if result is some(steps) {
    every line in lines {
      any step in steps { step.line == line }
    }
  }

  claim if result is some(steps) {
    every step in steps { step == first or is_an_exit(step, exits) }
  }

  var steps = List<Step>(), unwalked = copy lines, reached = Set<Corner>()
  var step = copy first
  loop {
    invariant step == first or is_an_exit(step, exits)
    invariant every done in steps { done == first or is_an_exit(done, exits) }
    invariant if steps.is_empty() {
      step == first
    } else {
      steps[0] == first and step.start == steps[steps.size - 1].end
    }

    invariant every at in 1..steps.size { steps[at].start == steps[at - 1].end }
    invariant every done in steps { not unwalked.has(done.line) and reached.has(done.end) }
    invariant steps.all_distinct(done => done.line) and steps.all_distinct(done => done.end)
    invariant every line in lines {
      unwalked.has(line) or any done in steps { done.line == line }
    }

    decreases unwalked.size

    if not unwalked.swap_remove(step.line) or not reached.add(step.end) { return none }
    steps.push(step)
    if unwalked.is_empty() { break }
    step = try (try exits.get(step.end)).first_where(next => unwalked.has(next.line))
  }

  if step.end == first.start and steps.size >= 3 { steps } else { none }
}

// The rest of this file says what a walk should be, for the claims.

spec fn is_rightly_walked(walk: Walk, boundaries: [Boundary]) -> Bool {
  opaque
  has_corners = any boundary in boundaries {
    any cited in boundary.calls { cited.call.names_a_corner() }
  }

  is_clear = every boundary in boundaries {
    every flaw: Flaw { not has_flaw(boundary, flaw) }
  }

  match walk {
    :described(description) => is_clear
      and walks_each_line_once(description.steps, boundaries)
      and is_ring(description.steps)
      and description.beginning == description.steps[0].start
      and every step in description.steps { description.beginning <= step.start }
    :blocked(obstacles) =>
      has_corners and not obstacles.is_empty() and are_the_obstacles(obstacles, boundaries)
    :no_ring => has_corners and is_clear
    :no_corners => not has_corners
  }
}

spec fn are_the_obstacles(obstacles: [Obstacle], boundaries: [Boundary]) -> Bool {
  (every obstacle in obstacles {
    any boundary in boundaries {
      boundary.line == obstacle.line and has_flaw(boundary, obstacle.flaw)
    }
  })
    and every boundary in boundaries {
      every flaw: Flaw {
        not has_flaw(boundary, flaw) or obstacles.has(Obstacle { line: boundary.line, flaw })
      }
    }
}

spec fn has_flaw(boundary: Boundary, flaw: Flaw) -> Bool {
  opaque
  courses = of_rank(boundary.calls, :course)
  distances = of_rank(boundary.calls, :distance)
  match flaw {
    :no_course => courses.is_empty()
    :tied_course => is_dead_heat(courses)
    :course_without_corners => any senior in courses {
      is_senior_among(senior, courses) and not senior.call.names_a_corner()
    }
    :no_distance => distances.is_empty()
    :tied_distance => is_dead_heat(distances)
  }
}

spec fn walks_each_line_once(steps: [Step], boundaries: [Boundary]) -> Bool {
  (every step in steps {
    any boundary in boundaries { walks(step, boundary) }
  })
    and (every boundary in boundaries {
      any step in steps { step.line == boundary.line }
    })
    and steps.all_distinct(step => step.line)
}

spec fn is_an_exit(step: Step, exits: Map<Corner, List<Step>>) -> Bool {
  exits.get(step.start) is some(steps) and steps.has(step)
}

// Each step starts where the last one ended, no corner is reached twice, and the walk closes.
spec fn is_ring(steps: [Step]) -> Bool {
  steps.size >= 3
    and (every at in 1..steps.size { steps[at].start == steps[at - 1].end })
    and steps[steps.size - 1].end == steps[0].start
    and steps.all_distinct(step => step.end)
}

// The step runs the line's senior course, one way or the other, for its senior distance.
spec fn walks(step: Step, boundary: Boundary) -> Bool {
  opaque
  step.line == boundary.line
    and is_senior_among(step.course, of_rank(boundary.calls, :course))
    and is_senior_among(step.distance, of_rank(boundary.calls, :distance))
    and step.course.call is :course(written)
    and written.start is not none
    and step.start != step.end
    and is_same_course(written, Course { ..step.bearing, start: step.start, end: step.end })
    and step.distance.call == :distance(step.length)
    and is_marker_at(step.marker, step.end, boundary.calls)
}

// Each call of a description is on the page that it cites, and no page has a senior one in its
// place.
spec fn is_walked_on_the_pages(walk: Walk, parcel: Str, pages: [FetchedPage]) -> Bool {
  opaque
  if walk is :described(description) {
    every step in description.steps { is_step_on_the_pages(step, parcel, pages) }
  }
}

spec fn is_step_on_the_pages(step: Step, parcel: Str, pages: [FetchedPage]) -> Bool {
  opaque
  is_filed_under(step.course, step.line, parcel, pages)
    and is_filed_under(step.distance, step.line, parcel, pages)
    and (if step.marker is :marked(monument) { is_on_cited_page(monument, pages) })
    and every fetched in pages {
      every call in fetched.page.calls {
        is_on_line = call.line_of(parcel) == step.line
        match call.says {
          :course(_) => not (is_on_line and is_senior(fetched.document, step.course.document))
          :distance(_) => not (is_on_line and is_senior(fetched.document, step.distance.document))
          :monument(monument) => monument.corner != step.end or match step.marker {
            :marked(winner) => not is_senior(fetched.document, winner.document)
            :tied => true
            :unmarked => false
          }
          :area(_) => true
        }
      }
    }
}
