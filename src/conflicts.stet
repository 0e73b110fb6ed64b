// Finds the deadlines that land in an impossible order.
part proofs/conflicts

import ./counting { Direction, Offset }
import ./days { Day }
import ./limits { Basis, Ruling }
import ./offer { EventId, Offer, Order, Rule, acceptance, closing }

pub type Conflict =
  | past_closing
  | before_acceptance
  | later_than(EventId)    // It has to come first.
  | earlier_than(EventId)  // It's counted forward from that event.
  | lapsed(Day)            // It's acceptance, and that was the last day for it.
  | floor_after_cap(floor: Day, cap: Day)

// `dates` has an item for each of the offer's events. `accept_by` is any last day for acceptance,
// and `ruling` says how the event's limits work out, if it has several.
pub fn conflicts_of(
  offer: Offer,
  dates: [Day?],
  event: EventId,
  accept_by: Day? = none,
  ruling: Ruling? = none,
) -> List<Conflict> {
  require dates.size == offer.events.size, event < dates.size
  claim result.has(:past_closing)
    == (lands_after(dates, event, closing)
      and offer.events[event].is_task
      and not is_written_to_be(offer, event, :after, closing))
  claim result.has(:before_acceptance)
    == (lands_after(dates, acceptance, event)
      and offer.events[event].is_task
      and (event == closing or not is_written_to_be(offer, event, :before, acceptance)))

  // Only wording that puts something at or after closing can excuse a task that lands past it.
  claim if lands_after(dates, event, closing) and offer.events[event].is_task {
    result.has(:past_closing) or puts_something_at_or_after_closing(offer)
  }

  // Nor is it excused by being counted from a task that's due by closing, or in a window before it.
  claim if lands_after(dates, event, closing)
      and offer.events[event].is_task
      and offer.events[event].rule is :counted(_, task)
      and task != closing
      and offer.events[task].rule is :counted(:by | :window(_), end)
      and end == closing {
    result.has(:past_closing)
      or offer.orders.has(Order { earlier: closing, later: event })
      or offer.orders.has(Order { earlier: closing, later: task })
  }

  // It's too late for another event exactly when it lands after one that it has to precede.
  claim every other: EventId {
    result.has(:later_than(other))
      == (lands_after(dates, event, other)
        and (offer.orders.has(Order { earlier: event, later: other })
          or is_held_to(offer, event, ruling, :before, other)))
  }

  // It's too early for another exactly when it lands before the one that it's counted forward from.
  claim every other: EventId {
    result.has(:earlier_than(other))
      == (lands_after(dates, other, event) and is_held_to(offer, event, ruling, :after, other))
  }

  // Acceptance is late exactly when it lands after its last day.
  claim every limit: Day {
    result.has(:lapsed(limit))
      == (event == acceptance and accept_by == limit and dates[event] is some(day) and day > limit)
  }

  // A floor is marked exactly when it's later than the cap.
  claim every floor: Day {
    every cap: Day {
      result.has(:floor_after_cap(floor, cap))
        == (ruling is some(ruled) and ruled.floor == floor and ruled.cap == cap and floor > cap)
    }
  }

  // Nothing is reported twice.
  claim every conflict in result { result.count_of(conflict) == 1 }

  var found = List<Conflict>()
  if event == acceptance and accept_by is some(limit) and is_later(dates[event], limit) {
    found.push(:lapsed(limit))
  }

  if offer.events[event].is_task {
    if is_later(dates[event], dates[closing])
        and not is_meant_to_be(offer, event, :after, closing) {
      found.push(:past_closing)
    }

    // No wording can make it right to close first.
    if is_later(dates[acceptance], dates[event])
        and (event == closing or not is_meant_to_be(offer, event, :before, acceptance)) {
      found.push(:before_acceptance)
    }
  }

  // Of several limits, one that merely loses a choice causes no conflict.
  (picked, governing) = binding_bases(offer.events[event].rule, ruling)
  if wrong_side(dates, event, picked) is some(conflict) { found.push(conflict) }
  if wrong_side(dates, event, governing) is some(conflict) { found.push_unique(conflict) }

  if ruling is some(ruled)
      and (ruled.floor, ruled.cap) is (some(floor), some(cap))
      and floor > cap {
    found.push(:floor_after_cap(floor, cap))
  }

  for order in offer.orders {
    if order.earlier == event and is_later(dates[event], dates[order.later]) {
      found.push_unique(:later_than(order.later))
    }
  }

  found
}

// What the event would be counted from but for a floor or a cap, and what it is counted from.
fn binding_bases(rule: Rule, ruling: Ruling?) -> (Basis?, Basis?) {
  match (rule, ruling) {
    (:counted(offset, from), _) => (Basis.counted(offset, from), none)
    (:limited(limits), some(ruled)) =>
      (limits.list[ruled.picked].basis, limits.list[ruled.governing].basis)
    else => (none, none)
  }
}

fn wrong_side(dates: [Day?], event: EventId, basis: Basis?) -> Conflict? {
  :counted(offset, from) = try basis else return none
  match offset.direction() {
    :after if is_later(dates[from], dates[event]) => :earlier_than(from)
    :before if is_later(dates[event], dates[from]) => :later_than(from)
    else => none
  }
}

fn is_later(date: Day?, other: Day?) -> Bool {
  date is some(day) and other is some(other_day) and day > other_day
}

// Whether the wording itself puts the event, or one that any of its limits is counted from, on that
// side of the landmark, as in "possession is two days after closing".
fn is_meant_to_be(offer: Offer, event: EventId, side: Direction, landmark: EventId) -> Bool {
  require event < offer.events.size
  claim result == is_written_to_be(offer, event, side, landmark)
  claim if result and side is :after and landmark == closing {
    puts_something_at_or_after_closing(offer)
  }

  var reached: List<EventId> = [event], seen = Set.of([event]), sources = List<EventId>(), at = 0
  while reached.get(at) is some(task) {
    invariant every id: EventId { seen.has(id) == reached.has(id) }
    invariant every other in reached {
      other < offer.events.size
        and if is_written_to_be(offer, other, side, landmark) {
          is_written_to_be(offer, event, side, landmark)
        } else {
          true
        }
    }

    invariant every passed in reached[..at] { is_silent_in(offer, reached, passed, side, landmark) }

    if is_put(offer, task, side, landmark) { return true }

    find_leaned_on(offer, task, side, landmark, edit sources)
    for from in sources {
      proof one_link(offer, task, from, side, landmark)
      if not seen.has(from) {
        seen.add(from)
        reached.push(from)
      }
    }

    at += 1
  }

  prove every links: Links {
    not is_written_within(offer, event, side, landmark, links.count)
  } by {
    silent_group(offer, reached, side, landmark, links.count)
  }

  false
}

fn is_put(offer: Offer, event: EventId, side: Direction, landmark: EventId) -> Bool {
  require event < offer.events.size
  claim result == says(offer, event, side, landmark)

  is_ordered(offer, event, side, landmark) or match offer.events[event].rule {
    :counted(offset, from) => from == landmark and reaches(offset, side)
    :limited(limits) => limits.list.any(limit => {
      limit.basis is :counted(offset, from) and from == landmark and reaches(offset, side)
    })
    :on(_) | :today | :unnamed | :unclear(_) => false
  }
}

fn reaches(offset: Offset, side: Direction) -> Bool {
  offset.direction() == side or offset is :period(period) and period.count == 0
}

// Lists the events whose side of the landmark this one takes. What's due by closing doesn't follow
// it, whatever closing is counted from. Nor does what's said to come before it. The list is reused,
// since the calendar does this for each link of each chain.
fn find_leaned_on(
  offer: Offer,
  event: EventId,
  side: Direction,
  landmark: EventId,
  edit found: List<EventId>,
) {
  require event < offer.events.size
  claim every from: EventId {
    found.has(from) == leans_on(offer, event, from, side, landmark)
  }

  claim every from in found { from < offer.events.size }

  found.clear()
  if is_ordered(offer, event, if side is :after { :before } else { :after }, landmark) { return }
  match offer.events[event].rule {
    :counted(_, from) => if from != landmark { found.push(from) }
    :limited(limits) => for at, limit in limits.list {
      invariant every id: EventId {
        found.has(id)
          == (id != landmark and any passed in 0..at {
            limits.list[passed].basis is :counted(_, source) and source == id
          })
      }

      if limit.basis is :counted(_, from) and from != landmark { found.push(from) }
    }
    :on(_) | :today | :unnamed | :unclear(_) => {}
  }
}

fn is_ordered(offer: Offer, event: EventId, side: Direction, landmark: EventId) -> Bool {
  offer.orders.has(match side {
    :after => Order { earlier: landmark, later: event }
    :before => Order { earlier: event, later: landmark }
  })
}

// The rest says what the wording means, for the claims above. It calls none of the code.

spec data Links { count: Int }

spec fn is_written_to_be(offer: Offer, event: EventId, side: Direction, landmark: EventId) -> Bool {
  any links: Links { is_written_within(offer, event, side, landmark, links.count) }
}

// A task is written to be on a side of the landmark if its own wording says so, or if it leans on
// an event that is, up to `links` times.
spec fn is_written_within(
  offer: Offer,
  event: EventId,
  side: Direction,
  landmark: EventId,
  links: Int,
) -> Bool {
  says(offer, event, side, landmark)
    or links > 0 and any from in 0..offer.events.size {
      leans_on(offer, event, from, side, landmark)
        and is_written_within(offer, from, side, landmark, links - 1)
    }
}

// One of its limits is counted from that other event, and it isn't said to be on the other side.
spec fn leans_on(
  offer: Offer,
  event: EventId,
  from: EventId,
  side: Direction,
  landmark: EventId,
) -> Bool {
  (earlier, later) = if side is :after { (event, landmark) } else { (landmark, event) }
  from != landmark
    and not offer.orders.has(Order { earlier, later })
    and any basis in bases_of(offer, event) { basis is :counted(_, source) and source == from }
}

// A task that's at the landmark, as in "at closing", counts as being on both sides of it.
spec fn says(offer: Offer, event: EventId, side: Direction, landmark: EventId) -> Bool {
  (earlier, later) = if side is :after { (landmark, event) } else { (event, landmark) }
  offer.orders.has(Order { earlier, later }) or any basis in bases_of(offer, event) {
    is_counted(basis, side, landmark)
      or basis is :counted(:period(period), from) and from == landmark and period.count == 0
  }
}

spec fn bases_of(offer: Offer, event: EventId) -> [Basis] {
  match offer.events.get(event)?.rule {
    some(:on(day)) => [:on(day)]
    some(:counted(offset, from)) => [:counted(offset, from)]
    some(:limited(limits)) => limits.list.map(limit => limit.basis)
    else => []
  }
}

// Of several limits, only the option that's picked and the limit that governs hold a task to a
// side.
spec fn is_held_to(
  offer: Offer,
  event: EventId,
  ruling: Ruling?,
  side: Direction,
  from: EventId,
) -> Bool {
  match offer.events[event].rule {
    :counted(offset, source) => is_counted(:counted(offset, source), side, from)
    :limited(limits) => ruling is some(ruled) and any at, limit in limits.list {
      (at == ruled.picked or at == ruled.governing) and is_counted(limit.basis, side, from)
    }
    else => false
  }
}

// A task that's due by an event, or in a window that ends there, is counted back from it.
spec fn is_counted(basis: Basis, side: Direction, from: EventId) -> Bool {
  basis is :counted(offset, source) and source == from and match offset {
    :period(period) => period.direction == side
    :on_or_after => side is :after
    :window(_) | :by | :at_earliest(_) => side is :before
  }
}

spec fn puts_something_at_or_after_closing(offer: Offer) -> Bool {
  offer.orders.any(order => order.earlier == closing) or any event in 0..offer.events.size {
    any basis in bases_of(offer, event) {
      basis is :counted(offset, from)
        and from == closing
        and (offset is :on_or_after
          or offset is :period(period) and (period.count == 0 or period.direction is :after))
    }
  }
}

pub spec fn lands_after(dates: [Day?], event: Int, other: Int) -> Bool {
  0 <= event < dates.size
    and 0 <= other < dates.size
    and dates[event] is some(late)
    and dates[other] is some(early)
    and late - early >= 1
}
