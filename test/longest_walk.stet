// Describes a lot that takes as many pages as a lookup allows. Any work that grew with the square
// of its lines or corners would keep this from finishing.

import platdeed {
  Call, Course, Distance, Document, LineCall, Monument, Page, PageNumber, Pole, Recorder, Side,
}
import time

const page_count = 10_000
const lines_on_page = 4
const line_count = page_count * lines_on_page

const quadrants: [(Pole, Side); 4] = [
  (:north, :east),
  (:south, :east),
  (:south, :west),
  (:north, :west),
]

// One plat of a square lot, which has a pin at every foot of its sides.
type Plat {}

Plat is Recorder {
  fn search(self, _parcel: Str) -> Recorder.search {
    recorded = time.Date.of(1950, 5, 1) else panic("that's a real date")
    :found([Document { id: "plat", kind: :plat, recorded, order_in_day: 1, page_count }])
  }

  fn fetch(self, document: Str, page: PageNumber) -> Recorder.fetch {
    lines = List.filled_by(lines_on_page, at => calls_on((page - 1) * lines_on_page + at))
    :found(Page { document, number: page, calls: lines.flat_map(calls => calls) })
  }
}

fn calls_on(line: Int) -> List<LineCall> {
  (from, toward) = quadrants[line * 4 / line_count]
  calls: List<Call> = [
    :course(Course {
      from,
      degrees: 45,
      toward,
      start: "{line}",
      end: "{(line + 1) % line_count}",
    }),
    :distance(Distance { amount: 1 }),
    :monument(Monument { description: "pin", corner: "{line}" }),
  ]
  calls.map(says => LineCall { parcel: "A", leg: "{line}", says })
}

fn main() -> u8 {
  printed = with Recorder = Plat {} { "{platdeed.look_up("A")}" }
  figures = """
      The perimeter is 40000.00 feet.
      It misses closing by 0.00 feet.
      It encloses 2295.684 acres.
    """

  is_right = printed.contains(figures) and printed.count("No conflicts.") == line_count
  if is_right { return 0 }
  Log.line("the lot wasn't described as it was laid out")
  1
}
