// Finds where documents were read, but their calls may never have met those that they bear on.

part of platdeed

// Returns a gap for each side of a shared line that none of the line's own calls came from.
fn unheard_sides(parcel: ParcelId, filed: Filed, dossier: Dossier) -> List<Gap> {
  claim if dossier.gaps.is_empty() and result.is_empty() {
    every line, own in filed {
      if line.adjoiner is some(adjoiner) {
        own.any(cited => was_listed_under(parcel, cited.document.id, dossier.searches))
          and own.any(cited => was_listed_under(adjoiner, cited.document.id, dossier.searches))
      }
    }
  }

  listings = dossier.listings()
  partly_read = dossier.partly_read_parcels()
  var gaps = List<Gap>()
  for line, own in filed {
    adjoiner = line.adjoiner else continue

    // This is a set because a call may put one parcel on both sides.
    for side in Set.of([parcel, adjoiner]) {
      is_heard = own.any(cited => listings.has((side, cited.document.id)))
      if not is_heard and not partly_read.has(side) { gaps.push(:unheard(line, side)) }
    }
  }

  gaps
}

// Returns a gap for each document that was read in full and has calls, but has none on a line of a
// parcel that it's listed under.
fn stray_documents(dossier: Dossier) -> List<Gap> {
  claim if dossier.gaps.is_empty() and result.is_empty() {
    all_name_their_parcels(dossier.pages, dossier.searches)
  }

  listings = dossier.listings()
  partly_read = dossier.partly_read_documents()
  at_home = Set.of(dossier.pages.filter_map(fetched => {
    id = fetched.document.id
    names_its_parcel = fetched.page.calls.any(call => {
      listings.has((call.parcel, id)) or (call.adjoiner is some(side) and listings.has((side, id)))
    })

    if names_its_parcel { id } else { none }
  }))

  strays = dossier.pages.filter(fetched => {
    id = fetched.document.id
    not fetched.page.calls.is_empty() and not at_home.has(id) and not partly_read.has(id)
  })

  documents_of(strays).map(document => Gap.stray(document))
}

// Returns a gap for each pair of corners that the senior courses of several lines join. They may be
// one line under two names, but that would be a guess.
fn lines_with_same_corners(boundaries: [Boundary]) -> List<Gap> {
  claim if result.is_empty() { are_all_distinct(boundaries) }

  placed = boundaries.filter_map(boundary => (try senior_ends(boundary.calls), boundary.line))
  by_ends = placed.group_by(((ends, _)) => ends)
  prove every one in boundaries {
    every other in boundaries {
      if join_the_same_corners(one, other) {
        any a in placed {
          a.1 == one.line and any b in placed { b.1 == other.line and a.0 == b.0 }
        }
      }
    }
  }

  prove every a in placed { by_ends.get(a.0) is some(together) and together.has(a) }
  by_ends.filter_map(((first, second), together) => {
    if together.size < 2 { return none }
    Gap.same_corners(first, second, together.map(((_, line)) => line))
  })
}

// Pairs each parcel that was searched with each document that its search listed.
fn Dossier.listings(self) -> Set<(Text, Text)> {
  claim every listing in result { was_listed_under(listing.0, listing.1, @searches) }

  Set.of(@searches.flat_map(search => {
    search.documents.map(document => (search.parcel, document.id))
  }))
}

// A search or a page of each of these failed. That's a gap already, and may be why it's silent.
fn Dossier.partly_read_parcels(self) -> Set<Text> {
  claim if @gaps.is_empty() { result.is_empty() }

  unread = @partly_read_documents()
  var parcels = Set<Text>()
  for gap in @gaps {
    if gap is :unsearched(parcel, _) { parcels.add(parcel) }
  }

  for search in @searches {
    if search.documents.any(document => unread.has(document.id)) { parcels.add(search.parcel) }
  }

  parcels
}

fn Dossier.partly_read_documents(self) -> Set<DocumentId> {
  Set.of(@gaps.filter_map(gap => if gap is :unread(document, _, _) { document.id } else { none }))
}

// Each shared line has a call from the parcel's own documents, and one from its adjoiner's.
spec fn hears_both_sides(boundaries: [Boundary], parcel: Str, dossier: Dossier) -> Bool {
  every boundary in boundaries {
    if boundary.line.adjoiner is some(adjoiner) {
      hears(boundary, parcel, parcel, dossier) and hears(boundary, adjoiner, parcel, dossier)
    }
  }
}

// A monument that's only weighed on the line, and is filed under another, doesn't count.
spec fn hears(boundary: Boundary, side: Str, parcel: Str, dossier: Dossier) -> Bool {
  any cited in boundary.calls {
    was_listed_under(side, cited.document.id, dossier.searches)
      and is_filed_under(cited, boundary.line, parcel, dossier.pages)
  }
}

// Each document that has calls has one that's on a line of a parcel that it's listed under.
spec fn all_name_their_parcels(pages: [FetchedPage], searches: [Search]) -> Bool {
  every fetched in pages {
    fetched.page.calls.is_empty() or any other in pages {
      other.document.id == fetched.document.id and any call in other.page.calls {
        was_listed_under(call.parcel, other.document.id, searches)
          or (call.adjoiner is some(side) and was_listed_under(side, other.document.id, searches))
      }
    }
  }
}

spec fn are_all_distinct(boundaries: [Boundary]) -> Bool {
  every one in boundaries {
    every other in boundaries {
      one.line == other.line or not join_the_same_corners(one, other)
    }
  }
}

spec fn join_the_same_corners(one: Boundary, other: Boundary) -> Bool {
  any start: Corner {
    any end: Corner {
      joins(one.calls, start, end) and joins(other.calls, start, end)
    }
  }
}

spec fn was_listed_under(parcel: Str, id: Str, searches: [Search]) -> Bool {
  any search in searches {
    search.parcel == parcel and any document in search.documents { document.id == id }
  }
}
