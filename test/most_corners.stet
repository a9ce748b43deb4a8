// Weighs as many plats as a lookup allows against the monuments at their lines' corners. The road
// has many distances and two corners, and the creek has many corners and one distance, so neither
// should take time that grows with the square of the plats. A line with many of both still can,
// if its distances differ beyond tolerance, and isn't tried here.

import platdeed {
  Amount, Call, Corner, Course, Distance, Document, LineCall, Monument, Page, PageNumber, Recorder,
}
import time

const plat_count = 10_000

// Every plat measures the road differently, between the same two pins. Each has its own pin on the
// creek, and the last gives no distance to it. Each has its own name for the ditch.
type Plats {}

Plats is Recorder {
  fn search(self, _parcel: Str) -> Recorder.search {
    recorded = time.Date.of(1950, 5, 1) else panic("that's a real date")
    :found(List.filled_by(plat_count, at => {
      Document { id: "{at}", kind: :plat, recorded, order_in_day: at, page_count: 1 }
    }))
  }

  fn fetch(self, document: Str, page: PageNumber) -> Recorder.fetch {
    plat = document.to_int() else return :missing
    var calls = along("road", [
      run("1", "2"),
      feet(Amount.units(660_000_000 + plat)),
      pin("1"),
      pin("2"),
    ])
      + along("creek", [pin("creek {plat}")])
      + along("ditch {plat}", [run("3", "4")])
    if plat < plat_count - 1 { calls += along("creek", [feet(660)]) }
    :found(Page { document, number: page, calls })
  }
}

fn along(leg: Str, calls: [Call]) -> List<LineCall> {
  calls.map(says => LineCall { parcel: "A", leg, says })
}

fn pin(corner: Corner) -> Call { :monument(Monument { description: "pin", corner }) }
fn feet(amount: Amount) -> Call { :distance(Distance { amount }) }

fn run(start: Corner, end: Corner) -> Call {
  :course(Course { from: :north, degrees: 10, toward: :east, start, end })
}

fn main() -> u8 {
  lookup = with Recorder = Plats {} { platdeed.look_up("A") }
  printed = "{lookup}"
  is_right = lookup.report().gaps is [:same_corners("3", "4", lines)]
    and lines.size == plat_count
    and printed.count("Conflict over") == 2
    and printed.count("here runs to") == 1
    and printed.contains("here runs to pin at corner creek 9999 (plat 9999 of 1950-05-01, page 1).")
  if is_right { return 0 }
  Log.line("the gap and the two conflicts weren't as the plats were drawn")
  1
}
