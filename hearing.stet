// Finds where documents were read, but their calls may never have met those that they bear on.

part of platdeed

// Each shared line has a call from the parcel's own documents, and one from its adjoiner's.
spec fn hears_both_sides(boundaries: [Boundary], parcel: Str, searches: [Search]) -> Bool {
  every boundary in boundaries {
    if boundary.line.adjoiner is some(adjoiner) {
      boundary.calls.any(cited => was_listed_under(parcel, cited.document.id, searches))
        and boundary.calls.any(cited => was_listed_under(adjoiner, cited.document.id, searches))
    }
  }
}

spec fn was_listed_under(parcel: Str, id: Str, searches: [Search]) -> Bool {
  any search in searches {
    search.parcel == parcel and any document in search.documents { document.id == id }
  }
}
