import ./samples { cite, deed, feet, marker, run }

// Walks a parcel that has a line of 100 feet for each course.
fn walk_courses(courses: [Call]) -> Walk {
  boundaries = List.filled_by(courses.size, at => {
    calls = [courses[at], feet(100)].map(call => cite(call, deed(1950)))
    weigh(Line { adjoiner: none, leg: "{at}" }, calls)
  })

  walk(boundaries, is_provisional: false)
}

fn Walk.route(self) -> List<Text> {
  :described(description) = self else return []
  [description.beginning] + description.steps.map(step => step.end)
}

// Its corners are given clockwise, from the southwest.
fn triangle(a: Corner, b: Corner, c: Corner) -> List<Call> {
  [run("N 30 E", a, b), run("S 30 E", b, c), run("N 90 W", c, a)]
}

test "a walk goes clockwise from the corner that sorts first, however the corners are named" {
  expect walk_courses(triangle("1", "2", "3")).route() == ["1", "2", "3", "1"]
  expect walk_courses(triangle("1", "3", "2")).route() == ["1", "3", "2", "1"]
  expect walk_courses(triangle("9", "2", "10")).route() == ["10", "9", "2", "10"]
  expect walk_courses(triangle("a", "Z", "A")).route() == ["A", "a", "Z", "A"]
}

test "lines that aren't a single ring of three or more corners have no description" {
  ring = triangle("1", "2", "3")
  courses = each(
    ring[..1].list(),
    ring[..2].list(),
    [ring[0], run("S 30 W", "2", "1")].list(),
    ring + triangle("4", "5", "6"),
    ring + triangle("1", "4", "5"),
    ring + triangle("2", "4", "5"),
    ring + [run("N 0 E", "2", "4")],
    ring + [run("N 0 E", "2", "0")],
    ring + [run("S 30 E", "2", "3")],
    ring + [run("N 90 E", "2", "4"), run("S 30 W", "4", "3")],
  )
  expect walk_courses(courses) is :no_ring
}

test "one monument's corner is enough to say why there's no description" {
  line = Line { adjoiner: "B" }
  boundary = weigh(line, [marker("oak", "1"), feet(100)].map(call => cite(call, deed(1950))))
  expect walk([boundary], is_provisional: false) == :blocked([Obstacle { line, flaw: :no_course }])
}
