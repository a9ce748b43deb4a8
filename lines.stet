// Files each fetched call under the line of the parcel that it's about.

part of platdeed

// One straight line of the parcel that was looked up. There's no adjoiner along a road or a river.
// `leg` tells apart lines that have the same adjoiner.
pub data Line { adjoiner: ParcelId?, leg: Text = "" }

// Returns the line as it's seen from a parcel, or none if it isn't one of that parcel's.
fn LineCall.line_of(self, parcel: Str) -> Line? {
  // Both neighbors' deeds get the same line, whichever side each names first.
  claim (result is not none) == (@parcel == parcel or @adjoiner == parcel)
  claim if result is some(line) {
    line.leg == @leg
      and ((@parcel == parcel and line.adjoiner == @adjoiner)
        or (@adjoiner == parcel and line.adjoiner == @parcel))
  }

  if @parcel == parcel { return Line { adjoiner: @adjoiner, leg: @leg } }
  if @adjoiner == parcel { return Line { adjoiner: @parcel, leg: @leg } }
  none
}

// The calls that are filed under each of the parcel's lines.
type Filed = Map<Line, List<CitedCall>>

fn file_by_line(parcel: Str, pages: [FetchedPage]) -> Filed {
  claim is_as_filed(result, parcel, pages)

  var filed = Filed()
  for fetched in pages {
    for call in fetched.page.calls {
      line = call.line_of(parcel) else continue
      filed.get_or_insert(line, []).push(citation(call, fetched))
    }
  }

  filed
}

spec fn is_as_filed(filed: Filed, parcel: Str, pages: [FetchedPage]) -> Bool {
  (every line, own in filed {
    every cited in own { is_filed_under(cited, line, parcel, pages) }
  })
    and every fetched in pages {
      every call in fetched.page.calls {
        if call.line_of(parcel) is some(line) {
          filed.get(line) is some(own) and any cited in own { is_citation(cited, call, fetched) }
        }
      }
    }
}

// The page that it cites has the call, under this line of the parcel.
spec fn is_filed_under(cited: CitedCall, line: Line, parcel: Str, pages: [FetchedPage]) -> Bool {
  any fetched in pages {
    any call in fetched.page.calls {
      is_citation(cited, call, fetched) and call.line_of(parcel) == line
    }
  }
}

// Each line that a page mentions is reported, with all of its calls weighed together.
spec fn leaves_nothing_out(boundaries: [Boundary], parcel: Str, pages: [FetchedPage]) -> Bool {
  every fetched in pages {
    every call in fetched.page.calls {
      if call.line_of(parcel) is some(line) {
        boundaries.any(boundary => boundary.line == line) and every boundary in boundaries {
          boundary.line != line or any cited in boundary.calls { is_citation(cited, call, fetched) }
        }
      }
    }
  }
}
