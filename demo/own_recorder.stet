// Reports on two deeds that are kept in memory, so it needs no site. A county with an API of its
// own gets a provider like this one.

import platdeed { Call, Distance, Document, LineCall, Monument, Page, PageNumber, Recorder }
import time

// A deed of one page, whose calls are all on the line between its parcel and one adjoiner.
data Deed { id: Text, year: Int, parcel: Text, adjoiner: Text, calls: List<Call> }

type Cabinet { deeds: List<Deed> }

Cabinet is Recorder {
  fn search(self, parcel: Str) -> Recorder.search {
    :found(@deeds.filter(deed => deed.parcel == parcel).map(deed => {
      recorded = time.Date.of(deed.year, 5, 1) else panic("the years below are real")
      Document { id: deed.id, kind: :deed, recorded, order_in_day: 1, page_count: 1 }
    }))
  }

  fn fetch(self, document: Str, page: PageNumber) -> Recorder.fetch {
    deed = @deeds.first_where(deed => deed.id == document and page == 1) else return :missing
    calls = deed.calls.map(says => LineCall { parcel: deed.parcel, adjoiner: deed.adjoiner, says })
    :found(Page { document, number: page, calls })
  }
}

fn main() {
  senior = Deed {
    id: "Book 4/17",
    year: 1911,
    parcel: "Mill lot",
    adjoiner: "Orchard",
    calls: [:distance(Distance { amount: 3, unit: :chains })],
  }

  junior = Deed {
    id: "Book 9/52",
    year: 1936,
    parcel: "Orchard",
    adjoiner: "Mill lot",
    calls: [:distance(Distance { amount: 205 }), :monument(Monument { description: "white oak" })],
  }

  with Recorder = Cabinet { deeds: [senior, junior] } {
    Console.print("{platdeed.look_up("Orchard")}")
  }
}
