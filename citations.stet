// Ties each call in a report to the fetched page that it's on.

part of platdeed

fn citation(call: LineCall, fetched: FetchedPage) -> CitedCall {
  CitedCall { call: call.says, document: fetched.document, page: fetched.page.number }
}

fn documents_of(pages: [FetchedPage]) -> List<Document> {
  claim lists_documents(result, pages)

  by_id = Map.of(pages, fetched => (fetched.document.id, fetched.document))
  by_id.values().sorted_by(document => (document.recorded, document.order_in_day))
}

// Each document that a page was fetched of is there, and no other, with the senior ones first.
spec fn lists_documents(documents: [Document], pages: [FetchedPage]) -> Bool {
  (every fetched in pages {
    documents.any(document => document.id == fetched.document.id)
  })
    and (every document in documents { pages.any(fetched => fetched.document == document) })
    and every later in 0..documents.size {
      every earlier in 0..later { not is_senior(documents[later], documents[earlier]) }
    }
}

spec fn is_citation(cited: CitedCall, call: LineCall, fetched: FetchedPage) -> Bool {
  cited.call == call.says
    and cited.document == fetched.document
    and cited.page == fetched.page.number
}

// The page that it cites has the call, under whatever line of whatever parcel.
spec fn is_on_cited_page(cited: CitedCall, pages: [FetchedPage]) -> Bool {
  any fetched in pages {
    any call in fetched.page.calls { is_citation(cited, call, fetched) }
  }
}

// Each call is on the page that it cites. It's filed under the line that it's listed under, or is a
// monument at one of that line's corners.
spec fn cites_only(boundaries: [Boundary], parcel: Str, pages: [FetchedPage]) -> Bool {
  every boundary in boundaries {
    every cited in boundary.calls {
      is_filed_under(cited, boundary.line, parcel, pages)
        or (is_on_cited_page(cited, pages) and is_at_corner_of(cited.call, boundary, parcel, pages))
    }
  }
}
