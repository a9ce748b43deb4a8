// Looks up A among a few deeds of A and its neighbors, to see which of their calls get compared.

import ./platdeed {
  Call, Document, DocumentId, LineCall, Lookup, ParcelId, Recorder, StandIn, look_up,
  made_up_document,
}
import ./samples { feet }

// Records a deed of one page, which is listed only under the parcel that its number begins with.
fn StandIn.add_deed(edit self, id: DocumentId, year: Int, calls: [LineCall]) {
  (parcel, _) = id.cut('-')
  @record(deed_of(id, year), [parcel], [copy calls])
}

fn deed_of(id: DocumentId, year: Int) -> Document { made_up_document(id, :deed, "{year}-01-01") }

fn between(parcel: ParcelId, adjoiner: ParcelId, says: Call, leg: Str = "") -> LineCall {
  LineCall { parcel, adjoiner, leg, says }
}

fn Lookup.winners(self) -> List<Call?> {
  @report().boundaries.map(boundary => boundary.controlling?.call)
}

with Recorder = StandIn {}

test "a senior deed that misspells the parcel leaves its side unheard" {
  Recorder.add_deed("B-1", 1940, [between("B", "a", feet(600))])
  Recorder.add_deed("A-1", 1948, [between("A", "B", feet(660))])
  lookup = look_up("A")
  expect lookup is :provisional(report) and report.gaps.size == 1
  expect lookup.winners() == [feet(660)]
}
