// Shows that looking calls up by monument, by subject and by document finds what trying every pair
// would.

part of platdeed

spec fn are_by_mention(mentions: ByMention, calls: [CitedCall]) -> Bool {
  (every mention, together in mentions {
    every cited in together {
      calls.has(cited) and cited.call is :monument(it) and (it.key(), it.corner) == mention
    }
  })
    and every cited in calls {
      if cited.call is :monument(it) {
        mentions.get((it.key(), it.corner)) is some(together) and together.has(cited)
      }
    }
}

spec fn are_by_document(by_document: ByDocument, calls: [CitedCall]) -> Bool {
  (every id, given in by_document {
    every cited in given { calls.has(cited) and cited.document.id == id }
  })
    and every cited in calls {
      by_document.get(cited.document.id) is some(given) and given.has(cited)
    }
}

spec fn are_by_subject(subjects: BySubject, rivals: [CitedCall], controlling: CitedCall?) -> Bool {
  (every subject, documents in subjects {
    (any rival in rivals { subject_of(rival.call, controlling) == subject })
      and every id in documents {
        any rival in rivals {
          subject_of(rival.call, controlling) == subject and rival.document.id == id
        }
      }
  })
    and every rival in rivals {
      subjects.get(subject_of(rival.call, controlling)) is some(documents)
        and documents.has(rival.document.id)
    }
}

spec fn are_the_givers(
  givers: Set<DocumentId>,
  call: Call,
  calls: [CitedCall],
  tolerance: Tolerance,
) -> Bool {
  every id: DocumentId {
    givers.has(id) == any b in calls { b.document.id == id and are_close(b.call, call, tolerance) }
  }
}

spec fn is_given_by(
  givers: Set<DocumentId>,
  rival: CitedCall,
  by_document: ByDocument,
  senior: CitedCall?,
  tolerance: Tolerance,
) -> Bool {
  opaque
  givers.has(rival.document.id) or any id, given in by_document {
    givers.has(id) and any other in given {
      says_the_same(other.call, rival.call) or are_near(other.call, rival.call, senior, tolerance)
    }
  }
}

proof fn any_rival_will_do(
  stronger: Call,
  givers: Set<DocumentId>,
  subjects: BySubject,
  rivals: [CitedCall],
  controlling: CitedCall?,
  calls: [CitedCall],
  tolerance: Tolerance,
) {
  require is_whole_rank(rivals, calls), are_one_by_subject(rivals, controlling, calls, tolerance)
  require are_by_subject(subjects, rivals, controlling),
    are_the_givers(givers, stronger, calls, tolerance)
  claim are_all_given_with(rivals, stronger, calls, tolerance) == every _, documents in subjects {
    any id in documents { givers.has(id) }
  }

  prove every rival in rivals {
    every a in calls {
      count_as_one(a.call, rival.call, calls, tolerance)
        == (rivals.has(a)
          and subject_of(a.call, controlling) == subject_of(rival.call, controlling))
    }
  }

  prove every rival in rivals {
    is_given_with(rival.call, stronger, calls, tolerance) == any a in rivals {
      subject_of(a.call, controlling) == subject_of(rival.call, controlling)
        and givers.has(a.document.id)
    }
  }
}

proof fn rivals_count_as_one(
  a: Call,
  rival: CitedCall,
  senior: CitedCall?,
  rivals: [CitedCall],
  calls: [CitedCall],
  tolerance: Tolerance,
) {
  require is_rank_in_order(rivals, calls),
    rivals.has(rival),
    rival.call is :course(_) | :distance(_)
  require is_the_senior(senior, rivals)
  claim count_as_one(a, rival.call, calls, tolerance)
    == (says_the_same(a, rival.call) or are_near(a, rival.call, senior, tolerance))
  claim if count_as_one(a, rival.call, calls, tolerance) { a.rank() == rival.call.rank() }

  prove (senior is none) == (senior_of(rivals) is none)

  if senior is some(cited) and senior_of(rivals) is some(found) {
    any_senior_will_do(a, found, cited, rivals, tolerance)
  }
}

spec fn is_the_senior(senior: CitedCall?, rivals: [CitedCall]) -> Bool {
  match senior {
    some(cited) => is_senior_among(cited, rivals)
    none => rivals.is_empty() or is_dead_heat(rivals)
  }
}

proof fn givers_give_both(
  rival: CitedCall,
  stronger: Call,
  givers: Set<DocumentId>,
  by_document: ByDocument,
  senior: CitedCall?,
  rivals: [CitedCall],
  calls: [CitedCall],
  tolerance: Tolerance,
) {
  require is_whole_rank(rivals, calls),
    is_rank_in_order(rivals, calls),
    is_the_senior(senior, rivals)
  require are_the_givers(givers, stronger, calls, tolerance), are_by_document(by_document, rivals)
  require rivals.has(rival), rival.call is :course(_) | :distance(_)
  claim is_given_by(givers, rival, by_document, senior, tolerance)
    == is_given_with(rival.call, stronger, calls, tolerance)

  prove every a in calls {
    count_as_one(a.call, rival.call, calls, tolerance)
      == (rivals.has(a)
        and (says_the_same(a.call, rival.call) or are_near(a.call, rival.call, senior, tolerance)))
  } by {
    rivals_count_as_one(a.call, rival, senior, rivals, calls, tolerance)
  }

  prove calls.has(rival) and says_the_same(rival.call, rival.call)
  prove is_given_with(rival.call, stronger, calls, tolerance) == any a in calls {
    count_as_one(a.call, rival.call, calls, tolerance) and givers.has(a.document.id)
  }
}

proof fn rivals_agree_or_differ(
  rivals: [CitedCall],
  controlling: CitedCall?,
  calls: [CitedCall],
  tolerance: Tolerance,
) {
  require is_whole_rank(rivals, calls), any rival in rivals { rival.call is not :monument(_) }
  claim some_differ(rivals, controlling, calls, tolerance)
    or are_one_by_subject(rivals, controlling, calls, tolerance)
}
