// Asks whether a line's courses and distances are shown to run to the monuments at its corners.

part of platdeed

// Returns the senior monuments at the line's corners that no document gives with one of the rivals,
// in the line's order. The controlling call is left out, since every weaker call is weighed against
// that anyway.
fn unreached_by(
  rivals: [CitedCall],
  controlling: CitedCall?,
  calls: [CitedCall],
  at_corners: ByCorner,
  tolerance: Tolerance,
) -> List<CitedCall> {
  proved require is_whole_rank(rivals, calls) and is_rank_in_order(rivals, calls)
  proved require has_its_monuments(calls, at_corners)
  claim are_the_unreached(result, rivals, controlling, calls, tolerance)

  winner = controlling else return []
  if not rivals.any(rival => rival.call is :course(_) | :distance(_)) { return [] }
  others = senior_monuments(calls, at_corners).filter(monument => monument != winner)
  if others.is_empty() { return [] }

  // These keep a line with thousands of documents from having every pair of its calls tried.
  mentions = by_mention(calls)
  by_document = rivals.group_by(rival => rival.document.id)
  distinct = Map.of(rivals, rival => (rival.call, rival)).values()

  senior = controlling_call(rivals)
  prove are_by_document(by_document, rivals)
  prove every rival in distinct { rivals.has(rival) }
  prove every rival in rivals {
    any one in distinct { one.call == rival.call }
  }

  prove every monument in others {
    calls.has(monument)
      and holds_a_corner(monument, calls)
      and monument.call.marked_corner() is not none
  }

  prove every monument in others {
    every rival in distinct {
      has_a_voucher(rival, monument.call, mentions, by_document, senior, tolerance)
        == one_document_gives(rival.call, monument.call, calls, tolerance)
    }
  } by {
    vouchers_give_both(
      rival, monument.call, mentions, by_document, senior, rivals, calls, tolerance,
    )
  }

  unreached = others.filter(monument => {
    not are_all_vouched_for(distinct, monument.call, mentions, by_document, senior, tolerance)
  })

  prove every monument in others {
    unreached.has(monument) == is_unreached(monument, rivals, calls, tolerance)
  }

  prove every monument in calls {
    every found in others {
      if is_unreached(monument, rivals, calls, tolerance) and is_same_monument(found, monument) {
        is_unreached(found, rivals, calls, tolerance)
      }
    }
  } by {
    prove every rival in rivals {
      one_document_gives(rival.call, found.call, calls, tolerance)
        == one_document_gives(rival.call, monument.call, calls, tolerance)
    } by {
      same_monument_has_same_witnesses(rival.call, found, monument, calls, tolerance)
    }
  }

  unreached.sorted_by(monument => (monument.priority(), monument.call.marked_corner() else ""))
}

// The monuments on a line, by what each is and the corner that it gives.
type ByMention = Map<(Text, Corner?), List<CitedCall>>

fn by_mention(calls: [CitedCall]) -> ByMention {
  claim are_by_mention(result, calls)

  var mentions = ByMention()
  for cited in calls {
    :monument(it) = cited.call else continue
    mentions.get_or_insert((it.key(), it.corner), []).push(cited)
  }

  mentions
}

type ByDocument = Map<DocumentId, List<CitedCall>>

// Says whether each rival, or a call that counts as agreeing with it, is in some document that
// gives the monument at its corner or with none.
fn are_all_vouched_for(
  rivals: [CitedCall],
  monument: Call,
  mentions: ByMention,
  by_document: ByDocument,
  senior: CitedCall?,
  tolerance: Tolerance,
) -> Bool {
  claim result == every rival in rivals {
    has_a_voucher(rival, monument, mentions, by_document, senior, tolerance)
  }

  witnesses = witnesses_of(monument, mentions)
  rivals.all(
    rival => witnesses.has(rival.document.id) or witnesses.any(id => {
      by_document.get(id) is some(given)
        and given.any(other => other.call.counts_as(rival.call, senior, tolerance))
    })
  )
}

fn witnesses_of(monument: Call, mentions: ByMention) -> Set<DocumentId> {
  claim every id: DocumentId { result.has(id) == is_a_witness(id, monument, mentions) }

  :monument(it) = monument else return Set()
  key = it.key()
  agreeing = (mentions.get((key, it.corner)) else []) + (mentions.get((key, none)) else [])
  Set.of(agreeing.map(cited => cited.document.id))
}

// They're the monuments that some rival isn't shown to reach, apart from the controlling one.
spec fn are_the_unreached(
  unreached: [CitedCall],
  rivals: [CitedCall],
  controlling: CitedCall?,
  calls: [CitedCall],
  tolerance: Tolerance,
) -> Bool {
  opaque
  winner = controlling else return unreached.is_empty()
  (every monument in unreached {
    calls.has(monument) and monument != winner and is_unreached(monument, rivals, calls, tolerance)
  })
    and every monument in calls {
      if is_unreached(monument, rivals, calls, tolerance) {
        is_same_monument(winner, monument)
          or any found in unreached { is_same_monument(found, monument) }
      }
    }
}

spec fn misses_another_monument(
  cited: CitedCall,
  controlling: CitedCall?,
  calls: [CitedCall],
  tolerance: Tolerance,
) -> Bool {
  opaque
  controlling is some(winner)
    and cited.call is :course(_) | :distance(_)
    and any monument in calls {
      holds_a_corner(monument, calls)
        and not is_same_monument(winner, monument)
        and not one_document_gives(cited.call, monument.call, calls, tolerance)
    }
}

spec fn is_unreached(
  monument: CitedCall,
  rivals: [CitedCall],
  calls: [CitedCall],
  tolerance: Tolerance,
) -> Bool {
  holds_a_corner(monument, calls) and any rival in rivals {
    rival.call is :course(_) | :distance(_)
      and not one_document_gives(rival.call, monument.call, calls, tolerance)
  }
}
