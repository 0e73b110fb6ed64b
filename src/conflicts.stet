// Finds the deadlines that land in an impossible order.
import ./counting { Direction }
import ./days { Day }
import ./offer { EventId, Offer, Order, acceptance, closing }

pub type Conflict =
  | past_closing
  | before_acceptance
  | later_than(EventId)    // It has to come first.
  | earlier_than(EventId)  // It's counted forward from that event.

// `dates` has an item for each of the offer's events.
pub fn conflicts_of(offer: Offer, dates: [Day?], event: EventId) -> List<Conflict> {
  require dates.size == offer.events.size, event < dates.size
  claim result.has(:past_closing)
    == (lands_after(dates, event, closing)
      and not offer.events[event].is_history
      and not is_meant_to_be(offer, event, :after, closing))
  claim result.has(:before_acceptance)
    == (lands_after(dates, acceptance, event)
      and not offer.events[event].is_history
      and (event == closing or not is_meant_to_be(offer, event, :before, acceptance)))

  // Only wording that puts something at or after closing can excuse a task that lands past it.
  claim if lands_after(dates, event, closing) and not offer.events[event].is_history {
    result.has(:past_closing) or puts_something_at_or_after_closing(offer)
  }

  // Nor is it excused by being counted from a task that's due by closing, or in a window before it.
  claim if lands_after(dates, event, closing)
      and not offer.events[event].is_history
      and offer.events[event].rule is :counted(_, task)
      and task != closing
      and offer.events[task].rule is :counted(:by | :window(_), end)
      and end == closing {
    result.has(:past_closing)
      or offer.orders.has(Order { earlier: closing, later: event })
      or offer.orders.has(Order { earlier: closing, later: task })
  }

  // No stated order is broken without a word.
  claim every order in offer.orders {
    if order.earlier == event and lands_after(dates, event, order.later) {
      result.has(:later_than(order.later))
    }
  }

  // A deadline on the wrong side of the event that it's counted from is reported.
  claim if offer.events[event].rule is :counted(offset, from) {
    match offset.direction() {
      :after => not lands_after(dates, from, event) or result.has(:earlier_than(from))
      :before => not lands_after(dates, event, from) or result.has(:later_than(from))
    }
  }

  // What's reported is true of the dates.
  claim every conflict in result {
    match conflict {
      :later_than(other) => lands_after(dates, event, other)
      :earlier_than(other) => lands_after(dates, other, event)
      :past_closing | :before_acceptance => true
    }
  }

  var found = List<Conflict>()
  if not offer.events[event].is_history {
    if is_later(dates[event], dates[closing])
        and not is_meant_to_be(offer, event, :after, closing) {
      found.push(:past_closing)
    }

    // No wording can make it right to close first.
    if is_later(dates[acceptance], dates[event])
        and (event == closing or not is_meant_to_be(offer, event, :before, acceptance)) {
      found.push(:before_acceptance)
    }
  }

  if offer.events[event].rule is :counted(offset, from) {
    match offset.direction() {
      :after => if is_later(dates[from], dates[event]) { found.push(:earlier_than(from)) }
      :before => if is_later(dates[event], dates[from]) { found.push(:later_than(from)) }
    }
  }

  for order in offer.orders {
    if order.earlier == event and is_later(dates[event], dates[order.later]) {
      found.push_unique(:later_than(order.later))
    }
  }

  found
}

fn is_later(date: Day?, other: Day?) -> Bool {
  date is some(day) and other is some(other_day) and day > other_day
}

// Whether the wording itself puts the event, or one that it's counted from, on that side of the
// landmark, as in "possession is two days after closing".
fn is_meant_to_be(offer: Offer, event: EventId, side: Direction, landmark: EventId) -> Bool {
  for link in offer.chain(event) {
    if is_put(offer, link, side, landmark) { return true }

    // What's due by closing doesn't follow it, whatever it's counted from.
    if landmark == closing and is_put(offer, link, :before, closing) { return false }
  }

  false
}

fn is_put(offer: Offer, event: EventId, side: Direction, landmark: EventId) -> Bool {
  order = match side {
    :after => Order { earlier: landmark, later: event }
    :before => Order { earlier: event, later: landmark }
  }

  offer.orders.has(order)
    or offer.events[event].rule is :counted(offset, from)
      and from == landmark
      and (offset.direction() == side or offset is :period(period) and period.count == 0)
}

spec fn puts_something_at_or_after_closing(offer: Offer) -> Bool {
  offer.orders.any(order => order.earlier == closing) or offer.events.any(event => {
    event.rule is :counted(:period(period), from)
      and from == closing
      and (period.count == 0 or period.direction is :after)
  })
}

pub spec fn lands_after(dates: [Day?], event: Int, other: Int) -> Bool {
  0 <= event < dates.size
    and 0 <= other < dates.size
    and dates[event] is some(late)
    and dates[other] is some(early)
    and late - early >= 1
}
