// Finds the deadlines that land in an impossible order.
part proofs/conflicts

import ./counting { Direction }
import ./days { Day }
import ./offer { EventId, Offer, Order, acceptance, closing }

pub type Conflict =
  | past_closing
  | before_acceptance
  | later_than(EventId)    // It has to come first.
  | earlier_than(EventId)  // It's counted forward from that event.
  | lapsed(Day)            // It's acceptance, and that was the last day for it.

// `dates` has an item for each of the offer's events. `accept_by` is any last day for acceptance.
pub fn conflicts_of(
  offer: Offer,
  dates: [Day?],
  event: EventId,
  accept_by: Day? = none,
) -> List<Conflict> {
  require dates.size == offer.events.size, event < dates.size
  claim result.has(:past_closing)
    == (lands_after(dates, event, closing)
      and not offer.events[event].is_history
      and not is_written_to_be(offer, event, :after, closing))
  claim result.has(:before_acceptance)
    == (lands_after(dates, acceptance, event)
      and not offer.events[event].is_history
      and (event == closing or not is_written_to_be(offer, event, :before, acceptance)))

  // Only wording that puts something at or after closing can excuse a task that lands past it.
  claim if lands_after(dates, event, closing) and not offer.events[event].is_history {
    result.has(:past_closing) or puts_something_at_or_after_closing(offer)
  }

  // Nor is it excused by being counted from a task that's due by closing, or in a window before it.
  claim if lands_after(dates, event, closing)
      and not offer.events[event].is_history
      and offer.events[event].rule is :counted(_, task)
      and task != closing
      and offer.events[task].rule is :counted(:by | :window(_), end)
      and end == closing {
    result.has(:past_closing)
      or offer.orders.has(Order { earlier: closing, later: event })
      or offer.orders.has(Order { earlier: closing, later: task })
  }

  // It's too late for another event exactly when it lands after one that it has to precede.
  claim every other: EventId {
    result.has(:later_than(other))
      == (lands_after(dates, event, other)
        and (offer.orders.has(Order { earlier: event, later: other })
          or is_counted(offer, event, :before, other)))
  }

  // It's too early for another exactly when it lands before the one that it's counted forward from.
  claim every other: EventId {
    result.has(:earlier_than(other))
      == (lands_after(dates, other, event) and is_counted(offer, event, :after, other))
  }

  // Acceptance is late exactly when it lands after its last day.
  claim every limit: Day {
    result.has(:lapsed(limit))
      == (event == acceptance and accept_by == limit and dates[event] is some(day) and day > limit)
  }

  // Nothing is reported twice.
  claim every conflict in result { result.count_of(conflict) == 1 }

  var found = List<Conflict>()
  if event == acceptance and accept_by is some(limit) and is_later(dates[event], limit) {
    found.push(:lapsed(limit))
  }

  if not offer.events[event].is_history {
    if is_later(dates[event], dates[closing])
        and not is_meant_to_be(offer, event, :after, closing) {
      found.push(:past_closing)
    }

    // No wording can make it right to close first.
    if is_later(dates[acceptance], dates[event])
        and (event == closing or not is_meant_to_be(offer, event, :before, acceptance)) {
      found.push(:before_acceptance)
    }
  }

  if offer.events[event].rule is :counted(offset, from) {
    match offset.direction() {
      :after => if is_later(dates[from], dates[event]) { found.push(:earlier_than(from)) }
      :before => if is_later(dates[event], dates[from]) { found.push(:later_than(from)) }
    }
  }

  for order in offer.orders {
    if order.earlier == event and is_later(dates[event], dates[order.later]) {
      found.push_unique(:later_than(order.later))
    }
  }

  found
}

fn is_later(date: Day?, other: Day?) -> Bool {
  date is some(day) and other is some(other_day) and day > other_day
}

// Whether the wording itself puts the event, or one that it's counted from, on that side of the
// landmark, as in "possession is two days after closing".
fn is_meant_to_be(offer: Offer, event: EventId, side: Direction, landmark: EventId) -> Bool {
  require event < offer.events.size
  claim result == is_written_to_be(offer, event, side, landmark)

  other_side: Direction = if side is :after { :before } else { :after }
  chain = offer.chain(event)
  for at, link in chain {
    invariant every passed in chain[..at] { is_silent(offer, passed, landmark) }
    invariant if at < chain.size {
      is_written_to_be(offer, event, side, landmark)
        == is_written_to_be(offer, chain[at], side, landmark)
    }

    proof one_link(offer, link, side, landmark)
    if is_put(offer, link, side, landmark) { return true }

    // What's due by closing doesn't follow it, whatever it's counted from. Nor does what follows
    // acceptance precede it.
    if is_put(offer, link, other_side, landmark) { return false }
  }

  prove every links: Links {
    not is_written_within(offer, event, side, landmark, links.count)
  } by {
    silent_chain(offer, chain, event, side, landmark, links.count)
  }

  false
}

fn is_put(offer: Offer, event: EventId, side: Direction, landmark: EventId) -> Bool {
  order = match side {
    :after => Order { earlier: landmark, later: event }
    :before => Order { earlier: event, later: landmark }
  }

  offer.orders.has(order)
    or offer.events[event].rule is :counted(offset, from)
      and from == landmark
      and (offset.direction() == side or offset is :period(period) and period.count == 0)
}

// The rest says what the wording means, for the claims above. It calls none of the code.

spec data Links { count: Int }

spec fn is_written_to_be(offer: Offer, event: EventId, side: Direction, landmark: EventId) -> Bool {
  any links: Links { is_written_within(offer, event, side, landmark, links.count) }
}

// A task is written to be on a side of the landmark if its own wording says so. If that says
// nothing of the landmark, it goes by the event that it's counted from, up to `links` times.
spec fn is_written_within(
  offer: Offer,
  event: EventId,
  side: Direction,
  landmark: EventId,
  links: Int,
) -> Bool {
  if not is_silent(offer, event, landmark) { return says(offer, event, side, landmark) }
  links > 0
    and offer.events.get(event)?.rule is some(:counted(_, from))
    and is_written_within(offer, from, side, landmark, links - 1)
}

spec fn is_silent(offer: Offer, event: EventId, landmark: EventId) -> Bool {
  not says(offer, event, :after, landmark) and not says(offer, event, :before, landmark)
}

// A task that's at the landmark, as in "at closing", counts as being on both sides of it.
spec fn says(offer: Offer, event: EventId, side: Direction, landmark: EventId) -> Bool {
  (earlier, later) = if side is :after { (landmark, event) } else { (event, landmark) }
  offer.orders.has(Order { earlier, later })
    or is_counted(offer, event, side, landmark)
    or offer.events.get(event)?.rule is some(:counted(:period(period), from))
      and from == landmark
      and period.count == 0
}

// A task that's due by an event, or in a window that ends there, is counted back from it.
spec fn is_counted(offer: Offer, event: EventId, side: Direction, from: EventId) -> Bool {
  offer.events.get(event)?.rule is some(:counted(offset, source))
    and source == from
    and match offset {
      :period(period) => period.direction == side
      :window(_) | :by => side is :before
    }
}

spec fn puts_something_at_or_after_closing(offer: Offer) -> Bool {
  offer.orders.any(order => order.earlier == closing) or offer.events.any(event => {
    event.rule is :counted(:period(period), from)
      and from == closing
      and (period.count == 0 or period.direction is :after)
  })
}

pub spec fn lands_after(dates: [Day?], event: Int, other: Int) -> Bool {
  0 <= event < dates.size
    and 0 <= other < dates.size
    and dates[event] is some(late)
    and dates[other] is some(early)
    and late - early >= 1
}
