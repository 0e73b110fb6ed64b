// Lemmas for the claim that a chain is followed as the wording means.
part of conflicts

// Says what `is_written_to_be` means for one link of a chain, with no count of links.
proof fn one_link(offer: Offer, event: EventId, side: Direction, landmark: EventId) {
  claim if not is_silent(offer, event, landmark) {
    is_written_to_be(offer, event, side, landmark) == says(offer, event, side, landmark)
  }

  claim if is_silent(offer, event, landmark)
      and offer.events.get(event)?.rule is some(:counted(_, from)) {
    is_written_to_be(offer, event, side, landmark) == is_written_to_be(offer, from, side, landmark)
  }

  some_count(offer, event, side, landmark, Links { count: 0 })
  if offer.events.get(event)?.rule is some(:counted(_, from)) {
    prove every links: Links {
      if is_silent(offer, event, landmark)
          and is_written_within(offer, from, side, landmark, links.count) {
        is_written_to_be(offer, event, side, landmark)
      }
    } by {
      some_count(offer, event, side, landmark, Links { count: max(links.count, 0) + 1 })
    }

    prove every links: Links {
      if is_silent(offer, event, landmark)
          and is_written_within(offer, event, side, landmark, links.count) {
        is_written_to_be(offer, from, side, landmark)
      }
    } by {
      some_count(offer, from, side, landmark, Links { count: links.count - 1 })
    }
  }
}

// Gives the prover a count of links to try for the `any`.
proof fn some_count(
  offer: Offer,
  event: EventId,
  side: Direction,
  landmark: EventId,
  links: Links,
) {
  claim if is_written_within(offer, event, side, landmark, links.count) {
    is_written_to_be(offer, event, side, landmark)
  }
}

// A chain that never mentions the landmark, even one that ends in a circle, is on neither side.
proof fn silent_chain(
  offer: Offer,
  chain: [EventId],
  event: EventId,
  side: Direction,
  landmark: EventId,
  links: Int,
) {
  require chain.has(event)
  require every link in chain {
    is_silent(offer, link, landmark)
      and if offer.events.get(link)?.rule is some(:counted(_, from)) {
        chain.has(from)
      } else {
        true
      }
  }

  claim not is_written_within(offer, event, side, landmark, links)

  if links > 0 and offer.events.get(event)?.rule is some(:counted(_, from)) {
    silent_chain(offer, chain, from, side, landmark, links - 1)
  }
}
