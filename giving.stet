// Asks whether a call is "given with" a stronger one, which means that one document gives both.
// Calls of different ranks can't be compared without a survey, so "200 feet to an iron pin" is the
// only sign that they fit. The stronger call is a line's controlling one, or a corner's monument.

part of platdeed

// Returns the stronger calls that some rival isn't given with. The rivals are all of a line's calls
// of one rank, and `differ` says whether any two on one subject differ beyond tolerance.
fn not_given_with(
  rivals: [CitedCall],
  differ: Bool,
  stronger: [CitedCall],
  controlling: CitedCall?,
  calls: [CitedCall],
  tolerance: Tolerance,
) -> List<CitedCall> {
  proved require is_whole_rank(rivals, calls) and is_rank_in_order(rivals, calls)
  proved require if differ {
    every rival in rivals { rival.call is :course(_) | :distance(_) }
  } else {
    are_one_by_subject(rivals, controlling, calls, tolerance)
  }

  claim every cited in result { stronger.has(cited) }
  claim every cited in stronger {
    result.has(cited) == not are_all_given_with(rivals, cited.call, calls, tolerance)
  }

  has_corners = stronger.any(cited => cited.call.marked_corner() is not none)
  mentions = if has_corners { by_mention(calls) } else { ByMention() }
  if not differ {
    // The rivals on a subject count as one, so a document that gives any of them gives them all.
    subjects = documents_by_subject(rivals, controlling)
    return stronger.filter(cited => {
      givers = givers_of(cited.call, calls, mentions, tolerance)
      proof any_rival_will_do(cited.call, givers, subjects, rivals, controlling, calls, tolerance)
      not subjects.all((_, documents) => documents.has_any(givers))
    })
  }

  // Each different rival is asked about each stronger call, so this can take quadratic time on a
  // line with thousands of both corners and different distances.
  distinct = Map.of(rivals, rival => (rival.call, rival)).values()
  by_document = rivals.group_by(rival => rival.document.id)
  senior = controlling_call(rivals)
  prove are_by_document(by_document, rivals)
  prove every rival in distinct { rivals.has(rival) }
  prove every rival in rivals {
    any one in distinct { one.call == rival.call }
  }

  stronger.filter(cited => {
    givers = givers_of(cited.call, calls, mentions, tolerance)
    prove every rival in distinct {
      is_given_by(givers, rival, by_document, senior, tolerance)
        == is_given_with(rival.call, cited.call, calls, tolerance)
    } by {
      givers_give_both(rival, cited.call, givers, by_document, senior, rivals, calls, tolerance)
    }

    not are_all_given_by(givers, distinct, by_document, senior, tolerance)
  })
}

// Returns the documents that give a call, or one that's within tolerance of it.
fn givers_of(
  call: Call,
  calls: [CitedCall],
  mentions: ByMention,
  tolerance: Tolerance,
) -> Set<DocumentId> {
  proved require call.marked_corner() is none or are_by_mention(mentions, calls)
  claim are_the_givers(result, call, calls, tolerance)

  // A line may have thousands of corners, so a corner's monument is looked up and not searched for.
  if call is :monument(it) and it.corner is not none {
    key = it.key()
    agreeing = (mentions.get((key, it.corner)) else []) + (mentions.get((key, none)) else [])
    prove every b in agreeing { calls.has(b) and are_close(b.call, call, tolerance) }
    prove every b in calls { not are_close(b.call, call, tolerance) or agreeing.has(b) }
    return Set.of(agreeing.map(cited => cited.document.id))
  }

  Set.of(calls.filter_map(cited => {
    if cited.call.is_within(tolerance, call) { cited.document.id } else { none }
  }))
}

// The monuments on a line, by what each is and the corner that it gives.
type ByMention = Map<(Text, Corner?), List<CitedCall>>

fn by_mention(calls: [CitedCall]) -> ByMention {
  claim are_by_mention(result, calls)

  var mentions = ByMention()
  for cited in calls {
    :monument(it) = cited.call else continue
    mentions.get_or_insert((it.key(), it.corner), []).push(cited)
  }

  mentions
}

type BySubject = Map<ParcelId?, Set<DocumentId>>

fn documents_by_subject(rivals: [CitedCall], controlling: CitedCall?) -> BySubject {
  claim are_by_subject(result, rivals, controlling)

  var subjects = BySubject()
  for rival in rivals {
    subjects.get_or_insert(subject_of(rival.call, controlling), Set()).add(rival.document.id)
  }

  subjects
}

type ByDocument = Map<DocumentId, List<CitedCall>>

// Says whether each rival, or a call that counts as agreeing with it, is in one of the documents.
fn are_all_given_by(
  documents: Set<DocumentId>,
  rivals: [CitedCall],
  by_document: ByDocument,
  senior: CitedCall?,
  tolerance: Tolerance,
) -> Bool {
  claim result == every rival in rivals {
    is_given_by(documents, rival, by_document, senior, tolerance)
  }

  rivals.all(
    rival => documents.has(rival.document.id) or documents.any(id => {
      by_document.get(id) is some(given)
        and given.any(other => other.call.counts_as(rival.call, senior, tolerance))
    })
  )
}

spec fn are_all_given_with(
  rivals: [CitedCall],
  stronger: Call,
  calls: [CitedCall],
  tolerance: Tolerance,
) -> Bool {
  every rival in rivals { is_given_with(rival.call, stronger, calls, tolerance) }
}

spec fn is_given_with(
  call: Call,
  stronger: Call,
  calls: [CitedCall],
  tolerance: Tolerance,
) -> Bool {
  opaque
  any a in calls {
    any b in calls {
      a.document.id == b.document.id
        and count_as_one(a.call, call, calls, tolerance)
        and are_close(b.call, stronger, tolerance)
    }
  }
}

spec fn count_as_one(a: Call, b: Call, calls: [CitedCall], tolerance: Tolerance) -> Bool {
  opaque
  says_the_same(a, b) or are_tolerated(a, b, calls, tolerance)
}

spec fn are_one_by_subject(
  rivals: [CitedCall],
  controlling: CitedCall?,
  calls: [CitedCall],
  tolerance: Tolerance,
) -> Bool {
  every a in rivals {
    every b in rivals {
      subject_of(a.call, controlling) != subject_of(b.call, controlling)
        or count_as_one(a.call, b.call, calls, tolerance)
    }
  }
}
