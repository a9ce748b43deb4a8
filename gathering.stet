// Fetches the pages of a parcel's documents and its adjoiners', and notes what it couldn't get.

part of platdeed

pub type Count = Int where it >= 1

// `time_limit` is for each search and each page. `max_pages` is for the whole lookup, so that a
// wrong page count in the index can't keep it going for days.
pub data Options { time_limit: Duration = 2m, max_at_once: Count = 4, max_pages: Count = 10_000 }

pub type Cause = missing | timed_out | unavailable(Text)

// Something that a lookup couldn't learn, and that might have changed a ruling.
pub type Gap =
  | unsearched(ParcelId, Cause)
  | unread(Document, PageNumber, Cause)
  | listed_differently(Document, Document)
  | no_calls

pub type LookupError = unsearched(Cause) | too_many_pages(Count) | canceled

data Dossier { pages: List<FetchedPage>, gaps: List<Gap> }

// The documents that the index has listed so far.
data Catalog { documents: Map<Text, Document> = Map(), page_count: Int = 0 } where page_count >= 0

// A deed's calls name its adjoiners, so each round searches for those that the last one found.
fn gather(parcel: ParcelId, options: Options) -> Dossier {
  var listed = match requests.search(parcel, options.time_limit) {
    :got(documents) => documents
    :lacking(cause) => fail LookupError.unsearched(cause)
  }

  var catalog = Catalog {}, searched = Set.of([parcel])
  var pages = List<FetchedPage>(), gaps = List<Gap>()
  while not listed.is_empty() {
    wanted = catalog.admit(listed, options.max_pages, edit gaps)
    fetched = fetch_pages(wanted, options, edit gaps)
    adjoiners = new_adjoiners(parcel, fetched, edit searched)
    pages.append(fetched)
    listed = search_adjoiners(adjoiners, options, edit gaps)
  }

  Dossier { pages, gaps }
}

// Adds the documents that are new, and returns their pages. A plat is listed under each of its
// lots.
fn Catalog.admit(
  edit self,
  listed: [Document],
  max_pages: Count,
  edit gaps: List<Gap>,
) -> List<(Document, PageNumber)> {
  var wanted = List<(Document, PageNumber)>()
  for document in listed {
    if @documents.get(document.id) is some(known) {
      if not known.is_listed_as(document) { gaps.push(:listed_differently(known, document)) }
      continue
    }

    if document.page_count > max_pages - @page_count { fail LookupError.too_many_pages(max_pages) }
    @page_count += document.page_count
    @documents[document.id] = document
    for number in 1..=document.page_count { wanted.push((document, number)) }
  }

  wanted
}

// Compares only what a ruling depends on, since an index has an entry for each grantor and grantee.
fn Document.is_listed_as(self, other: Document) -> Bool {
  @recorded == other.recorded
    and @order_in_day == other.order_in_day
    and @page_count == other.page_count
}

fn fetch_pages(
  wanted: [(Document, PageNumber)],
  options: Options,
  edit gaps: List<Gap>,
) -> List<FetchedPage> {
  // Each page that's wanted is either fetched or reported.
  claim if succeeds { result.size + gaps.size == wanted.size + old gaps.size }

  answers = tasks.map(wanted, options.max_at_once, ((document, number)) => {
    requests.fetch(document, number, options.time_limit)
  })

  var pages = List<FetchedPage>()
  for at, (document, number) in wanted {
    match answers[at] {
      :got(page) => pages.push(page)
      :lacking(cause) => gaps.push(:unread(document, number, cause))
    }
  }

  pages
}

// Returns the adjoiners that these pages name and `searched` doesn't have, and adds them to it.
fn new_adjoiners(
  parcel: Str,
  pages: [FetchedPage],
  edit searched: Set<ParcelId>,
) -> List<ParcelId> {
  var adjoiners = List<ParcelId>()
  for fetched in pages {
    for call in fetched.page.calls {
      line = call.line_of(parcel) else continue
      if line.adjoiner is some(adjoiner) and searched.add(adjoiner) { adjoiners.push(adjoiner) }
    }
  }

  adjoiners
}

fn search_adjoiners(
  adjoiners: [ParcelId],
  options: Options,
  edit gaps: List<Gap>,
) -> List<Document> {
  answers = tasks.map(adjoiners, options.max_at_once, adjoiner => {
    requests.search(adjoiner, options.time_limit)
  })

  var listed = List<Document>()
  for at, adjoiner in adjoiners {
    match answers[at] {
      :got(documents) => listed.extend(documents)
      :lacking(cause) => gaps.push(:unsearched(adjoiner, cause))
    }
  }

  listed
}

// Returns the line as it's seen from a parcel, or none if it isn't one of that parcel's.
fn LineCall.line_of(self, parcel: Str) -> Line? {
  // Both neighbors' deeds get the same line, whichever side each names first.
  claim (result is not none) == (@parcel == parcel or @adjoiner == parcel)
  claim if result is some(line) {
    line.leg == @leg
      and ((@parcel == parcel and line.adjoiner == @adjoiner)
        or (@adjoiner == parcel and line.adjoiner == @parcel))
  }

  if @parcel == parcel { return Line { adjoiner: @adjoiner, leg: @leg } }
  if @adjoiner == parcel { return Line { adjoiner: @parcel, leg: @leg } }
  none
}
