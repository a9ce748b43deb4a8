// Shows that looking witnesses up by monument and by document finds what trying every pair would.

part of platdeed

spec fn are_by_mention(mentions: ByMention, calls: [CitedCall]) -> Bool {
  (every mention, together in mentions {
    every cited in together {
      calls.has(cited) and cited.call is :monument(it) and (it.key(), it.corner) == mention
    }
  })
    and every cited in calls {
      if cited.call is :monument(it) {
        mentions.get((it.key(), it.corner)) is some(together) and together.has(cited)
      }
    }
}

spec fn are_by_document(by_document: ByDocument, calls: [CitedCall]) -> Bool {
  (every id, given in by_document {
    every cited in given { calls.has(cited) and cited.document.id == id }
  })
    and every cited in calls {
      by_document.get(cited.document.id) is some(given) and given.has(cited)
    }
}

spec fn is_a_witness(id: DocumentId, monument: Call, mentions: ByMention) -> Bool {
  opaque
  :monument(it) = monument else return false
  (mentions.get((it.key(), it.corner)) is some(placed)
      and any cited in placed { cited.document.id == id })
    or (mentions.get((it.key(), none)) is some(unplaced)
      and any cited in unplaced { cited.document.id == id })
}

spec fn has_a_voucher(
  rival: CitedCall,
  monument: Call,
  mentions: ByMention,
  by_document: ByDocument,
  senior: CitedCall?,
  tolerance: Tolerance,
) -> Bool {
  opaque
  is_a_witness(rival.document.id, monument, mentions) or any id, given in by_document {
    is_a_witness(id, monument, mentions) and any other in given {
      says_the_same(other.call, rival.call) or are_near(other.call, rival.call, senior, tolerance)
    }
  }
}

proof fn witnesses_give_the_monument(
  id: DocumentId,
  monument: Call,
  mentions: ByMention,
  calls: [CitedCall],
  tolerance: Tolerance,
) {
  require are_by_mention(mentions, calls), monument.marked_corner() is not none
  claim is_a_witness(id, monument, mentions) == any b in calls {
    b.document.id == id and are_close(b.call, monument, tolerance)
  }
}

proof fn rivals_count_as_one(
  a: Call,
  rival: CitedCall,
  senior: CitedCall?,
  rivals: [CitedCall],
  calls: [CitedCall],
  tolerance: Tolerance,
) {
  require is_rank_in_order(rivals, calls),
    rivals.has(rival),
    rival.call is :course(_) | :distance(_)
  require is_the_senior(senior, rivals)
  claim count_as_one(a, rival.call, calls, tolerance)
    == (says_the_same(a, rival.call) or are_near(a, rival.call, senior, tolerance))
  claim if count_as_one(a, rival.call, calls, tolerance) { a.rank() == rival.call.rank() }

  prove (senior is none) == (senior_of(rivals) is none)

  if senior is some(cited) and senior_of(rivals) is some(found) {
    any_senior_will_do(a, found, cited, rivals, tolerance)
  }
}

spec fn is_the_senior(senior: CitedCall?, rivals: [CitedCall]) -> Bool {
  match senior {
    some(cited) => is_senior_among(cited, rivals)
    none => rivals.is_empty() or is_dead_heat(rivals)
  }
}

proof fn vouchers_give_both(
  rival: CitedCall,
  monument: Call,
  mentions: ByMention,
  by_document: ByDocument,
  senior: CitedCall?,
  rivals: [CitedCall],
  calls: [CitedCall],
  tolerance: Tolerance,
) {
  require is_whole_rank(rivals, calls),
    is_rank_in_order(rivals, calls),
    is_the_senior(senior, rivals)
  require are_by_mention(mentions, calls), are_by_document(by_document, rivals)
  require rivals.has(rival),
    rival.call is :course(_) | :distance(_),
    monument.marked_corner() is not none
  claim has_a_voucher(rival, monument, mentions, by_document, senior, tolerance)
    == one_document_gives(rival.call, monument, calls, tolerance)

  prove every a in calls {
    count_as_one(a.call, rival.call, calls, tolerance)
      == (rivals.has(a)
        and (says_the_same(a.call, rival.call) or are_near(a.call, rival.call, senior, tolerance)))
  } by {
    rivals_count_as_one(a.call, rival, senior, rivals, calls, tolerance)
  }

  prove every a in calls {
    is_a_witness(a.document.id, monument, mentions) == any b in calls {
      b.document.id == a.document.id and are_close(b.call, monument, tolerance)
    }
  } by {
    witnesses_give_the_monument(a.document.id, monument, mentions, calls, tolerance)
  }

  prove calls.has(rival) and says_the_same(rival.call, rival.call)
  prove one_document_gives(rival.call, monument, calls, tolerance) == any a in calls {
    count_as_one(a.call, rival.call, calls, tolerance)
      and is_a_witness(a.document.id, monument, mentions)
  }
}
