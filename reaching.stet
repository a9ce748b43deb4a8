// Asks whether a line's courses and distances are shown to run to the monuments at its corners.

part of platdeed

// Returns the senior monuments at the line's corners that no document gives with one of the rivals.
// The controlling call is left out, since every weaker call is weighed against that anyway.
fn unreached_by(
  rivals: [CitedCall],
  controlling: CitedCall?,
  calls: [CitedCall],
  tolerance: Tolerance,
) -> List<CitedCall> {
  proved require is_whole_rank(rivals, calls) and is_rank_in_order(rivals, calls)
  claim are_the_unreached(result, rivals, controlling, calls, tolerance)

  winner = controlling else return []
  if not rivals.any(rival => rival.call is :course(_) | :distance(_)) { return [] }
  others = corner_monuments(calls).filter(monument => monument != winner)
  if others.is_empty() { return [] }

  // These keep a line with thousands of documents from having every pair of its calls tried.
  mentions = calls.group_by(cited => cited.call.mention())
  by_document = rivals.group_by(rival => rival.document.id)
  distinct = Map.of(rivals, rival => (rival.call, rival)).values()

  senior = controlling_call(rivals)
  others.filter(monument => {
    witnesses = witnesses_of(monument.call, mentions)
    distinct.any(rival => not is_vouched_for(rival, witnesses, by_document, senior, tolerance))
  })
}

// Returns the senior monument at each of the line's corners, but none for a corner that's tied.
fn corner_monuments(calls: [CitedCall]) -> List<CitedCall> {
  claim every monument in result { calls.has(monument) and holds_a_corner(monument, calls) }
  claim every monument in calls {
    not holds_a_corner(monument, calls) or result.any(found => is_same_monument(found, monument))
  }

  if calls.all(cited => cited.call.marked_corner() is none) { return [] }
  corners = corners_of(calls)
  calls
    .filter(cited => cited.call.marks_any(corners))
    .group_by(cited => cited.call.marked_corner())
    .filter_map((_, together) => controlling_call(together))
}

// What a monument is, and the corner that it gives.
type Mention = (Text, Corner?)

fn Call.mention(self) -> Mention? {
  :monument(monument) = self else return none
  (monument.key(), monument.corner)
}

// Returns the documents that give a monument, at its own corner or with none.
fn witnesses_of(call: Call, mentions: Map<Mention?, List<CitedCall>>) -> Set<DocumentId> {
  (key, corner) = call.mention() else return Set()
  agreeing = (mentions.get((key, corner)) else []) + (mentions.get((key, none)) else [])
  Set.of(agreeing.map(cited => cited.document.id))
}

// Says whether some witness gives the rival, or a call that counts as agreeing with it.
fn is_vouched_for(
  rival: CitedCall,
  witnesses: Set<DocumentId>,
  by_document: Map<DocumentId, List<CitedCall>>,
  senior: CitedCall?,
  tolerance: Tolerance,
) -> Bool {
  witnesses.has(rival.document.id) or witnesses.any(id => {
    by_document.get(id) is some(given)
      and given.any(other => other.call.counts_as(rival.call, senior, tolerance))
  })
}

// They're the monuments that some rival isn't shown to reach, apart from the controlling one.
spec fn are_the_unreached(
  unreached: [CitedCall],
  rivals: [CitedCall],
  controlling: CitedCall?,
  calls: [CitedCall],
  tolerance: Tolerance,
) -> Bool {
  opaque
  winner = controlling else return unreached.is_empty()
  (every monument in unreached {
    calls.has(monument) and monument != winner and is_unreached(monument, rivals, calls, tolerance)
  })
    and every monument in calls {
      if is_unreached(monument, rivals, calls, tolerance) {
        is_same_monument(winner, monument)
          or any found in unreached { is_same_monument(found, monument) }
      }
    }
}

spec fn is_unreached(
  monument: CitedCall,
  rivals: [CitedCall],
  calls: [CitedCall],
  tolerance: Tolerance,
) -> Bool {
  holds_a_corner(monument, calls) and any rival in rivals {
    rival.call is :course(_) | :distance(_)
      and not one_document_gives(rival.call, monument.call, calls, tolerance)
  }
}

// It's the senior monument at one of the line's corners.
spec fn holds_a_corner(monument: CitedCall, calls: [CitedCall]) -> Bool {
  opaque
  monument.call.marked_corner() is some(corner)
    and is_corner_of(corner, calls)
    and is_marker_at(:marked(monument), corner, calls)
}

spec fn is_same_monument(a: CitedCall, b: CitedCall) -> Bool {
  says_the_same(a.call, b.call) and a.call.marked_corner() == b.call.marked_corner()
}
