// The documents that a recorder keeps.

part of platdeed

// The recorder's instrument number, or a book and page.
pub type DocumentId = Text where not it.is_blank(), "can't be blank"

pub type DocumentKind = deed | plat
pub type PageNumber = Int where it >= 1

// A document's entry in the index. Of two that were recorded on one day, the one with the lower
// order_in_day came first.
pub data Document {
  id: DocumentId,
  kind: DocumentKind,
  recorded: time.Date,
  order_in_day: Int,
  page_count: PageNumber,
}

// A call, with the record that it came from.
pub data CitedCall { call: Call, document: Document, page: PageNumber }
