// Lemmas for the claim that a chain is followed as the wording means.
part of conflicts

// A task is written to be wherever an event that it leans on is.
proof fn one_link(offer: Offer, event: EventId, from: EventId, side: Direction, landmark: EventId) {
  require from < offer.events.size, leans_on(offer, event, from, side, landmark)
  claim if is_written_to_be(offer, from, side, landmark) {
    is_written_to_be(offer, event, side, landmark)
  }

  prove every links: Links {
    if is_written_within(offer, from, side, landmark, links.count) {
      is_written_to_be(offer, event, side, landmark)
    }
  } by {
    some_count(offer, event, side, landmark, Links { count: max(links.count, 0) + 1 })
  }
}

// Gives the prover a count of links to try for the `any`.
proof fn some_count(
  offer: Offer,
  event: EventId,
  side: Direction,
  landmark: EventId,
  links: Links,
) {
  claim if is_written_within(offer, event, side, landmark, links.count) {
    is_written_to_be(offer, event, side, landmark)
  }
}

// If no task of a group is said to be on that side, and they lean only on each other, none is
// written to be there, even if they're in a circle.
proof fn silent_group(
  offer: Offer,
  group: [EventId],
  side: Direction,
  landmark: EventId,
  links: Int,
) {
  require every task in group { is_silent_in(offer, group, task, side, landmark) }
  claim every task in group { not is_written_within(offer, task, side, landmark, links) }

  if links > 0 { silent_group(offer, group, side, landmark, links - 1) }
}

spec fn is_silent_in(
  offer: Offer,
  group: [EventId],
  task: EventId,
  side: Direction,
  landmark: EventId,
) -> Bool {
  not says(offer, task, side, landmark) and every from in 0..offer.events.size {
    if leans_on(offer, task, from, side, landmark) { group.has(from) }
  }
}
