// Weighs as many retracements as a lookup allows, with a tolerance. Any work that grew with the
// square of a line's calls would keep this from finishing.

import platdeed {
  Amount, Call, Course, Distance, Document, LineCall, Options, Page, PageNumber, Recorder,
  Tolerance,
}
import time

const plat_count = 10_000
const line_count = 20

// Each plat measures every line a little differently. The last has a blunder on line 7.
type Plats {}

Plats is Recorder {
  fn search(self, _parcel: Str) -> Recorder.search {
    recorded = time.Date.of(1950, 5, 1) else panic("that's a real date")
    :found(List.filled_by(plat_count, at => {
      Document { id: "{at}", kind: :plat, recorded, order_in_day: at, page_count: 1 }
    }))
  }

  fn fetch(self, document: Str, page: PageNumber) -> Recorder.fetch {
    plat = document.to_int() else return :missing
    lines = List.filled_by(line_count, line => calls_on(line, plat))
    :found(Page { document, number: page, calls: lines.flat_map(calls => calls) })
  }
}

fn calls_on(line: Int, plat: Int) -> List<LineCall> {
  is_blunder = plat == plat_count - 1 and line == 7
  amount: Amount = if is_blunder { 600 } else { Amount.units(660_000_000 + plat) }
  calls: List<Call> = [
    :course(Course {
      from: :north,
      degrees: 10,
      seconds: (10 + plat) % 21,
      toward: :east,
      start: "{line}",
      end: "{line + 1}",
    }),
    :distance(Distance { amount }),
  ]
  calls.map(says => LineCall { parcel: "A", leg: "{line}", says })
}

fn main() -> u8 {
  options = Options { tolerance: Tolerance { seconds: 20, feet: 0.1 } }
  printed = with Recorder = Plats {} { "{platdeed.look_up("A", options)}" }
  is_right = printed.count("No conflicts beyond tolerance.") == line_count - 1
    and printed.count("Conflict over") == 1
    and printed.contains("\n    600 feet (plat 9999 of 1950-05-01, page 1)\n")
  if is_right { return 0 }
  Log.line("the blunder wasn't the only conflict")
  1
}
