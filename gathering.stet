// Fetches the pages of a parcel's documents and its adjoiners', and notes what it couldn't get.

part of platdeed

pub type Count = Int where it >= 1

// `time_limit` is for each search and each page. `max_pages` is for the whole lookup, so that a
// wrong page count in the index can't keep it going for days.
pub data Options {
  time_limit: Duration = 2m,
  max_at_once: Count = 4,
  max_pages: Count = 10_000,
  tolerance: Tolerance = Tolerance {},
}

pub type Cause = missing | timed_out | unavailable(Text)

// Something that a lookup couldn't learn, and that might have changed a ruling. A parcel's side of
// a shared line is `:unheard` if none of the documents that are listed under it has a call there. A
// document is `:stray` if none of its calls names a parcel that it's listed under. Lines have the
// `:same_corners` if their senior courses all join those two, either way round.
pub type Gap =
  | unsearched(ParcelId, Cause)
  | unread(Document, PageNumber, Cause)
  | listed_differently(Document, Document)
  | no_calls
  | unheard(Line, ParcelId)
  | stray(Document)
  | same_corners(Corner, Corner, List<Line>)

pub type LookupError = unsearched(Cause) | too_many_pages(Count) | canceled

// `searches` has those that succeeded, which say whose documents the pages are of.
data Dossier { searches: List<Search>, pages: List<FetchedPage>, gaps: List<Gap> }

// What a ruling depends on in an index's entry. An index has an entry for each grantor and grantee.
data Filing { id: DocumentId, recorded: time.Date, order_in_day: Int, page_count: PageNumber }

// The documents that the index has listed so far. `contradictions` has the other ways that it has
// listed them, each of which is a gap already.
type Catalog {
  documents: Map<Text, Document> = Map(),
  contradictions: Set<Filing> = Set(),
  page_count: Int = 0,
} where page_count >= 0
  claim every id, known in @documents { known.id == id }

// A deed's calls name its adjoiners, so each round searches for those that the last one found.
fn gather(parcel: ParcelId, options: Options) -> Dossier {
  claim if succeeds and result.gaps.is_empty() { is_whole(result, parcel) }
  claim if succeeds and result.gaps.is_empty() { is_consistent(result.searches) }
  claim if succeeds { is_as_indexed(result.pages, result.searches) }

  first = match requests.search(parcel, options.time_limit) {
    :got(search) => search
    :lacking(cause) => fail LookupError.unsearched(cause)
  }

  var catalog = Catalog {}, searched = Set.of([parcel])
  var listed = first.documents, searches: List<Search> = [first]
  var pages = List<FetchedPage>(), gaps = List<Gap>()
  while not listed.is_empty() {
    invariant searched.has(parcel) and has_adjoiners(searched, parcel, pages)
    invariant is_as_indexed(pages, searches)
    invariant catalog.contradictions.is_empty() or not gaps.is_empty()
    invariant every document in listed { was_listed(document, searches) }
    invariant if gaps.is_empty() {
      every name in searched { was_searched(name, searches) }
    }

    invariant if gaps.is_empty() {
      every _, known in catalog.documents { was_read(known, pages) }
    }

    invariant if gaps.is_empty() {
      every search in searches {
        every document in search.documents { listed.has(document) or catalog.has(document) }
      }
    }

    wanted = catalog.admit(listed, options.max_pages, edit gaps)
    fetched = fetch_pages(wanted, options, edit gaps)
    adjoiners = new_adjoiners(parcel, fetched, edit searched)
    pages.append(fetched)
    found = search_adjoiners(adjoiners, options, edit gaps)
    listed = found.flat_map(search => search.documents)
    searches.append(found)
  }

  Dossier { searches, pages, gaps }
}

// Adds the documents that are new, and returns their pages. A plat is listed under each of its
// lots.
fn Catalog.admit(
  edit self,
  listed: [Document],
  max_pages: Count,
  edit gaps: List<Gap>,
) -> List<(Document, PageNumber)> {
  proved require @contradictions.is_empty() or not gaps.is_empty()
  claim @contradictions.is_empty() or not gaps.is_empty()
  claim gaps.size >= old gaps.size
  claim every id, known in old @documents { @documents.get(id) == known }
  claim if succeeds and gaps.is_empty() {
    every document in listed { @has(document) }
  }

  claim if succeeds {
    every id, known in @documents { (old @documents).has(id) or has_pages_of(result, known) }
  }

  claim if succeeds {
    every page in result { listed.has(page.0) }
  }

  var wanted = List<(Document, PageNumber)>()
  for document in listed {
    if @documents.get(document.id) is some(known) {
      if document.filing() != known.filing() and @contradictions.add(document.filing()) {
        gaps.push(:listed_differently(known, document))
      }

      continue
    }

    if document.page_count > max_pages - @page_count { fail LookupError.too_many_pages(max_pages) }
    @page_count += document.page_count
    @documents[document.id] = document
    for number in 1..=document.page_count { wanted.push((document, number)) }
  }

  wanted
}

fn Document.filing(self) -> Filing {
  Filing { id: @id, recorded: @recorded, order_in_day: @order_in_day, page_count: @page_count }
}

fn fetch_pages(
  wanted: [(Document, PageNumber)],
  options: Options,
  edit gaps: List<Gap>,
) -> List<FetchedPage> {
  // Each page that's wanted is either fetched or reported.
  claim if succeeds { result.size + gaps.size == wanted.size + old gaps.size }
  claim gaps.size >= old gaps.size
  claim if succeeds and gaps.is_empty() {
    every page in wanted { was_fetched(page.0, page.1, result) }
  }

  claim if succeeds {
    every fetched in result { wanted.has((fetched.document, fetched.page.number)) }
  }

  answers = tasks.map(wanted, options.max_at_once, ((document, number)) => {
    requests.fetch(document, number, options.time_limit)
  })

  prove every at, page in wanted {
    if answers[at] is :got(fetched) { fetched.document == page.0 and fetched.page.number == page.1 }
  }

  var pages = List<FetchedPage>()
  for at, (document, number) in wanted {
    invariant every fetched in pages { wanted.has((fetched.document, fetched.page.number)) }
    invariant if gaps.is_empty() {
      every page in wanted[..at] { was_fetched(page.0, page.1, pages) }
    }

    match answers[at] {
      :got(page) => pages.push(page)
      :lacking(cause) => gaps.push(:unread(document, number, cause))
    }
  }

  pages
}

// Returns the adjoiners that these pages name and `searched` doesn't have, and adds them to it.
fn new_adjoiners(
  parcel: Str,
  pages: [FetchedPage],
  edit searched: Set<ParcelId>,
) -> List<ParcelId> {
  claim has_adjoiners(searched, parcel, pages)
  claim every name in old searched { searched.has(name) }
  claim every name in searched { (old searched).has(name) or result.has(name) }

  var adjoiners = List<ParcelId>()
  for fetched in pages {
    for call in fetched.page.calls {
      line = call.line_of(parcel) else continue
      if line.adjoiner is some(adjoiner) and searched.add(adjoiner) { adjoiners.push(adjoiner) }
    }
  }

  adjoiners
}

fn search_adjoiners(adjoiners: [ParcelId], options: Options, edit gaps: List<Gap>) -> List<Search> {
  claim gaps.size >= old gaps.size
  claim if succeeds and gaps.is_empty() {
    every adjoiner in adjoiners { was_searched(adjoiner, result) }
  }

  answers = tasks.map(adjoiners, options.max_at_once, adjoiner => {
    requests.search(adjoiner, options.time_limit)
  })

  prove every at, adjoiner in adjoiners {
    if answers[at] is :got(search) { search.parcel == adjoiner }
  }

  var searches = List<Search>()
  for at, adjoiner in adjoiners {
    invariant if gaps.is_empty() {
      every done in adjoiners[..at] { was_searched(done, searches) }
    }

    match answers[at] {
      :got(search) => searches.push(search)
      :lacking(cause) => gaps.push(:unsearched(adjoiner, cause))
    }
  }

  searches
}

// The parcel and each adjoiner that a page names were searched, and all that they listed was read.
spec fn is_whole(dossier: Dossier, parcel: Str) -> Bool {
  was_searched(parcel, dossier.searches)
    and (every fetched in dossier.pages {
      every call in fetched.page.calls {
        if call.line_of(parcel) is some(line) and line.adjoiner is some(adjoiner) {
          was_searched(adjoiner, dossier.searches)
        }
      }
    })
    and every search in dossier.searches {
      every document in search.documents { was_read(document, dossier.pages) }
    }
}

spec fn was_searched(parcel: Str, searches: [Search]) -> Bool {
  any search in searches { search.parcel == parcel }
}

spec fn was_read(document: Document, pages: [FetchedPage]) -> Bool {
  every number in 1..=document.page_count { was_fetched(document, number, pages) }
}

spec fn was_fetched(document: Document, number: Int, pages: [FetchedPage]) -> Bool {
  any fetched in pages {
    is_same_entry(fetched.document, document) and fetched.page.number == number
  }
}

// No document has two entries that differ, which would leave its seniority or its length a guess.
spec fn is_consistent(searches: [Search]) -> Bool {
  every one in searches {
    every a in one.documents {
      every other in searches {
        every b in other.documents { a.id != b.id or is_same_entry(a, b) }
      }
    }
  }
}

// This doesn't call `filing`, so that a slip there can't change both.
spec fn is_same_entry(a: Document, b: Document) -> Bool {
  a.id == b.id
    and a.recorded == b.recorded
    and a.order_in_day == b.order_in_day
    and a.page_count == b.page_count
}

// Each page gets its seniority from an entry that the index really gave.
spec fn is_as_indexed(pages: [FetchedPage], searches: [Search]) -> Bool {
  every fetched in pages { was_listed(fetched.document, searches) }
}

spec fn was_listed(document: Document, searches: [Search]) -> Bool {
  any search in searches { search.documents.has(document) }
}

spec fn Catalog.has(self, document: Document) -> Bool {
  @documents.get(document.id) is some(known) and is_same_entry(known, document)
}

spec fn has_pages_of(wanted: [(Document, PageNumber)], document: Document) -> Bool {
  every number in 1..=document.page_count { wanted.has((document, number)) }
}

spec fn has_adjoiners(names: Set<ParcelId>, parcel: Str, pages: [FetchedPage]) -> Bool {
  every fetched in pages {
    every call in fetched.page.calls {
      if call.line_of(parcel) is some(line) and line.adjoiner is some(adjoiner) {
        names.has(adjoiner)
      }
    }
  }
}
