// The documents that a recorder keeps, and the port that they're asked for through.

part of platdeed

// The recorder's instrument number, or a book and page.
pub type DocumentId = Text where not it.is_blank(), "can't be blank"

pub type DocumentKind = deed | plat
pub type PageNumber = Int where it >= 1

// A document's entry in the index. Of two that were recorded on one day, the one with the lower
// order_in_day came first.
pub data Document {
  id: DocumentId,
  kind: DocumentKind,
  recorded: time.Date,
  order_in_day: Int,
  page_count: PageNumber,
  grantor: Text = "",
  grantee: Text = "",
}

// A call, and the line that it's about. The parcels on its two sides may be given in either order.
pub data LineCall { parcel: ParcelId, adjoiner: ParcelId? = none, leg: Text = "", says: Call }

pub data Page { document: DocumentId, number: PageNumber, calls: List<LineCall> }

// A call, with the record that it came from.
pub data CitedCall { call: Call, document: Document, page: PageNumber }

// A county recorder. `:missing` means that it has no such parcel or page, and `:unavailable` says
// why it couldn't tell. A lookup sets its own time limit, and calls from several tasks at once.
pub port Recorder {
  // Lists every deed in the parcel's chain of title, and every plat that shows the parcel.
  search(parcel: Str) within forever -> found(List<Document>) | missing | unavailable(Text)
  fetch(document: Str, page: PageNumber) within forever -> found(Page) | missing | unavailable(Text)
}
