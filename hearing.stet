// Finds where documents were read, but their calls may never have met those that they bear on.

part of platdeed

// Returns a gap for each side of a shared line that no call came from.
fn unheard_sides(parcel: ParcelId, boundaries: [Boundary], dossier: Dossier) -> List<Gap> {
  claim if dossier.gaps.is_empty() and result.is_empty() {
    hears_both_sides(boundaries, parcel, dossier.searches)
  }

  listings = dossier.listings()
  partly_read = dossier.partly_read_parcels()
  var gaps = List<Gap>()
  for boundary in boundaries {
    adjoiner = boundary.line.adjoiner else continue

    // This is a set because a call may put one parcel on both sides.
    for side in Set.of([parcel, adjoiner]) {
      is_heard = boundary.calls.any(cited => listings.has((side, cited.document.id)))
      if not is_heard and not partly_read.has(side) { gaps.push(:unheard(boundary.line, side)) }
    }
  }

  gaps
}

// Returns a gap for each document that was read in full and has calls, but has none on a line of a
// parcel that it's listed under.
fn stray_documents(dossier: Dossier) -> List<Gap> {
  claim if dossier.gaps.is_empty() and result.is_empty() {
    all_name_their_parcels(dossier.pages, dossier.searches)
  }

  listings = dossier.listings()
  partly_read = dossier.partly_read_documents()
  at_home = Set.of(dossier.pages.filter_map(fetched => {
    id = fetched.document.id
    names_its_parcel = fetched.page.calls.any(call => {
      listings.has((call.parcel, id)) or (call.adjoiner is some(side) and listings.has((side, id)))
    })

    if names_its_parcel { id } else { none }
  }))

  strays = dossier.pages.filter(fetched => {
    id = fetched.document.id
    not fetched.page.calls.is_empty() and not at_home.has(id) and not partly_read.has(id)
  })

  documents_of(strays).map(document => Gap.stray(document))
}

// Pairs each parcel that was searched with each document that its search listed.
fn Dossier.listings(self) -> Set<(Text, Text)> {
  claim every listing in result { was_listed_under(listing.0, listing.1, @searches) }

  Set.of(@searches.flat_map(search => {
    search.documents.map(document => (search.parcel, document.id))
  }))
}

// A search or a page of each of these failed. That's a gap already, and may be why it's silent.
fn Dossier.partly_read_parcels(self) -> Set<Text> {
  claim if @gaps.is_empty() { result.is_empty() }

  unread = @partly_read_documents()
  var parcels = Set<Text>()
  for gap in @gaps {
    if gap is :unsearched(parcel, _) { parcels.add(parcel) }
  }

  for search in @searches {
    if search.documents.any(document => unread.has(document.id)) { parcels.add(search.parcel) }
  }

  parcels
}

fn Dossier.partly_read_documents(self) -> Set<DocumentId> {
  Set.of(@gaps.filter_map(gap => if gap is :unread(document, _, _) { document.id } else { none }))
}

// Each shared line has a call from the parcel's own documents, and one from its adjoiner's.
spec fn hears_both_sides(boundaries: [Boundary], parcel: Str, searches: [Search]) -> Bool {
  every boundary in boundaries {
    if boundary.line.adjoiner is some(adjoiner) {
      boundary.calls.any(cited => was_listed_under(parcel, cited.document.id, searches))
        and boundary.calls.any(cited => was_listed_under(adjoiner, cited.document.id, searches))
    }
  }
}

// Each document that has calls has one that's on a line of a parcel that it's listed under.
spec fn all_name_their_parcels(pages: [FetchedPage], searches: [Search]) -> Bool {
  every fetched in pages {
    fetched.page.calls.is_empty() or any other in pages {
      other.document.id == fetched.document.id and any call in other.page.calls {
        was_listed_under(call.parcel, other.document.id, searches)
          or (call.adjoiner is some(side) and was_listed_under(side, other.document.id, searches))
      }
    }
  }
}

spec fn was_listed_under(parcel: Str, id: Str, searches: [Search]) -> Bool {
  any search in searches {
    search.parcel == parcel and any document in search.documents { document.id == id }
  }
}
