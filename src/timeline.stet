// How an offer works out for one acceptance day.
import time
import ./conflicts { Conflict, conflicts_of }
import ./counting
import ./days { Day }
import ./limits { Basis, Ruling }
import ./offer { EventId, Offer, acceptance }
import ./office { Office }
import ./schedule { Trial, dates_of, last_day_to_accept, ruling_of }

// Each list has an item for each of the offer's events.
pub data Timeline {
  dates: List<Day?>,
  conflicts: List<List<Conflict>>,
  // What each event's chain follows. Of several limits, it's the one that governs, or else the
  // first that has no date.
  followed: List<Basis?>,
}

pub fn Timeline.new(offer: Offer, office: Office, trial: Trial) -> Timeline {
  claim result.dates == dates_of(offer, office, trial)
  claim result.conflicts.size == offer.events.size

  // Any last day for acceptance is the date that it has when no day is tried, unless the last
  // day is an event of its own.
  claim every event in 0..offer.events.size {
    untried = dates_of(offer, office, Trial { today: trial.today })[acceptance]
    limit = match offer.last_day {
      some(last) => if last == acceptance { untried } else { result.dates[last] }
      none => none
    }

    result.conflicts[event] == conflicts_of(
      offer,
      result.dates,
      event,
      limit,
      ruling_for(offer, office, result.dates, event),
    )
  }

  // The chain of a task that has several limits follows the one that governs.
  claim result.followed.size == offer.events.size
  claim every event in 0..offer.events.size {
    if offer.events[event].rule is :limited(limits)
        and ruling_of(offer, office, result.dates, limits) is some(ruling) {
      result.followed[event] == limits.list.get(ruling.governing)?.basis
    }
  }

  dates = dates_of(offer, office, trial)
  accept_by = last_day_to_accept(offer, office, trial)
  Timeline {
    conflicts: List.filled_by(dates.size, event => {
      conflicts_of(offer, dates, event, accept_by, ruling_for(offer, office, dates, event))
    }),
    followed: List.filled_by(dates.size, event => followed_basis(offer, office, dates, event)),
    dates,
  }
}

fn followed_basis(offer: Offer, office: Office, dates: [Day?], event: EventId) -> Basis? {
  match offer.events[event].rule {
    :on(day) => :on(day)
    :counted(offset, from) => :counted(offset, from)
    :limited(limits) => match ruling_of(offer, office, dates, limits) {
      some(ruling) => limits.list[ruling.governing].basis
      none => limits.list.first_where(
        limit => schedule.day_of(offer, office, dates, limit.basis) is none
      )?.basis
    }
    :today | :unnamed | :unclear(_) => none
  }
}

// The event, the one that it's counted from, and so on. A circle is followed once around.
pub fn Timeline.chain(self, event: EventId) -> List<EventId> {
  claim result.first() == event
  claim every at in 1..result.size { @source(result[at - 1]) == result[at] }
  claim if result.last() is some(end) and @source(end) is some(from) { result.has(from) }

  var links: List<EventId> = [event], seen = Set.of([event]), last = event
  while @source(last) is some(from) and not seen.has(from) {
    invariant links.last() == last
    invariant every id: EventId {
      if seen.has(id) { links.has(id) }
    }

    links.push(from)
    seen.add(from)
    last = from
  }

  links
}

// The event that this one is counted from.
pub fn Timeline.source(self, event: EventId) -> EventId? {
  if @followed.get(event) is some(some(:counted(_, from))) { from } else { none }
}

fn ruling_for(offer: Offer, office: Office, dates: [Day?], event: EventId) -> Ruling? {
  if offer.events[event].rule is :limited(limits) {
    ruling_of(offer, office, dates, limits)
  } else {
    none
  }
}

// The years in which a count starts or ends, but for which the office lists no holiday at all.
pub fn Timeline.years_without_holidays(self, offer: Offer, office: Office) -> List<Int> {
  var years = Set<Int>()
  for event, date in @dates {
    if date is none { continue }
    rule = offer.events[event].rule
    for basis in rule.bases() {
      :counted(offset, from) = basis else continue
      end = if rule is :limited(_) { schedule.day_of(offer, office, @dates, basis) } else { date }
      years.extend([year_of(end else panic("each limit has a date")), year_of(@day_of(from))])
      if offset is :window(window)
          and counting.first_day(office, @day_of(from), window) is some(first) {
        years.add(year_of(first))
      }
    }
  }

  for holiday, _ in office.holidays { _ = years.swap_remove(year_of(holiday)) }
  years.keys().sorted()
}

// For an event that's known to have a date, as the source of any dated event does.
pub fn Timeline.day_of(self, event: EventId) -> Day {
  @dates[event] else panic("the event has no date")
}

fn year_of(day: Day) -> Int { time.Date.from_day_number(day).year }
