// A lemma for the claim that each date follows from its rule.
part of schedule

// A ruling depends only on the dates of the events that its limits go by.
proof fn same_ruling(offer: Offer, office: Office, one: [Day?], other: [Day?], limits: Limits) {
  claim if every limit in limits.list {
    if limit.basis is :counted(_, from) { one.get(from) == other.get(from) }
  } {
    ruled_day(offer, office, one, limits) == ruled_day(offer, office, other, limits)
  }
}
