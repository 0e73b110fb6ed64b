// Follows an offer's chains of deadlines, to give each event its date.
part proofs/schedule

import ./counting { Offset, Period }
import ./days { Day }
import ./limits { Basis, Dated, Limits, Ruling, is_ruling }
import ./offer { EventId, Offer, Rule, acceptance }
import ./office { Office }

// `tried` is an acceptance day to use in place of the one that the offer gives.
pub data Trial { today: Day, tried: Day? = none }

// Returns the date of each event, if it has one.
pub fn dates_of(offer: Offer, office: Office, trial: Trial) -> List<Day?> {
  claim result.size == offer.events.size

  // Each date follows from its own rule, and the date of the event that it's counted from.
  claim every event in 0..result.size { follows_rule(offer, office, trial, result, event) }

  // Nothing that depends on a circle, an unnamed event or unclear wording has a date.
  claim every group: Set<Int> {
    if is_groundless(offer, group) {
      every event in 0..result.size {
        if group.has(event) { result[event] is none }
      }
    }
  }

  // No period of plain days gets a date that differs from the one that the offer's own days give.
  claim every event in acceptance + 1..result.size {
    if result[event] is some(day)
        and offer.events[event].rule is :counted(:period(period), from)
        and period.unit is :days {
      every unit in offer.defined_days {
        result[from] is some(start)
          and counting.deadline(office, start, Period { ..period, unit }) == day
      }
    }
  }

  // A task with several limits has a date only if they all have, and it's never later than a cap.
  claim every event in 0..result.size {
    if result[event] is some(day) and offer.events[event].rule is :limited(limits) {
      is_tried = event == acceptance and trial.tried is not none
      every limit in limits.list {
        own_day(offer, office, result, limit.basis) is some(own)
          and (limit.role is not :cap or day <= own or is_tried)
      }
    }
  }

  claim terminates

  var dates: List<Day?> = List.filled(offer.events.size, none)
  var is_settled = List.filled(offer.events.size, false)
  loop {
    decreases is_settled.count(settled => not settled)

    invariant is_right_so_far(offer, office, trial, dates, is_settled)

    spec waiting = is_settled.count(settled => not settled)
    var has_progressed = false
    for event in 0..offer.events.size {
      invariant is_right_so_far(offer, office, trial, dates, is_settled)
      invariant is_settled.count(settled => not settled)
        <= waiting - if has_progressed { 1 } else { 0 }
      invariant has_progressed or every passed in 0..event {
        is_settled[passed] or not is_ready(offer.events[passed].rule, is_settled)
      }

      rule = offer.events[event].rule
      if is_settled[event] or not rule.all_sources(from => is_settled[from]) { continue }
      stated: Day? = match rule {
        :on(day) => day
        :today => trial.today
        :unnamed | :unclear(_) => none
        :counted(offset, from) => day_of(offer, office, dates, :counted(offset, from))
        :limited(limits) => ruling_of(offer, office, dates, limits)?.day
      }

      is_tried = event == acceptance and stated is not none and trial.tried is not none
      spec earlier = dates
      dates[event] = if is_tried { trial.tried } else { stated }
      is_settled[event] = true
      prove every other in 0..offer.events.size {
        if is_settled[other] and offer.events[other].rule is :limited(limits) {
          ruled_day(offer, office, dates, limits) == ruled_day(offer, office, earlier, limits)
        }
      } by {
        if offer.events[other].rule is :limited(limits) {
          same_ruling(offer, office, earlier, dates, limits)
        }
      }

      has_progressed = true
    }

    // Whatever is still unsettled is waiting on a circle.
    if not has_progressed { return dates }
  }
}

// The last day on which the offer can be accepted, if it sets one.
pub fn last_day_to_accept(offer: Offer, office: Office, trial: Trial) -> Day? {
  event = try offer.last_day

  // A tried day would take the place of acceptance's own last day.
  dates_of(
    offer,
    office,
    if event == acceptance { Trial { today: trial.today } } else { trial },
  )[event]
}

// Whether the office would count these plain days as another kind than the offer says they are.
pub fn is_disputed(offer: Offer, office: Office, offset: Offset) -> Bool {
  period: Period = match offset {
    :period(period) => period
    :window(window) | :at_earliest(window) => window
    :by | :on_or_after => return false
  }

  period.unit is :days and period.count > 0 and offer.defined_days.any(unit => {
    (unit is :business_days) != counting.counts_business_days(office, period)
  })
}

// The date that a limit has by itself, given the dates of the offer's events.
pub fn day_of(offer: Offer, office: Office, dates: [Day?], basis: Basis) -> Day? {
  claim result == own_day(offer, office, dates, basis)

  match basis {
    :on(day) => day
    :counted(offset, _) if is_disputed(offer, office, offset) => none
    :counted(offset, from) => counting.due_day(office, try dates[from], offset)
  }
}

// Returns none if any of the limits has no date.
pub fn ruling_of(offer: Offer, office: Office, dates: [Day?], limits: Limits) -> Ruling? {
  claim (result is none)
    == any limit in limits.list { own_day(offer, office, dates, limit.basis) is none }
  claim if result is some(ruling) {
    own = limits.list.map(limit => as_dated(offer, office, dates, limits, limit.basis))
    ruling == limits.ruling(own) and is_ruling(limits, own, ruling)
  }

  var dated = List<Dated>()
  for limit in limits.list {
    day = try day_of(offer, office, dates, limit.basis)
    rank = if limits.picks_event and limit.basis is :counted(_, from) {
      try dates[from]
    } else {
      day
    }

    dated.push(Dated { day, rank })
  }

  limits.ruling(dated)
}

pub spec fn follows_rule(
  offer: Offer,
  office: Office,
  trial: Trial,
  dates: [Day?],
  event: Int,
) -> Bool {
  stated: Day? = match offer.events[event].rule {
    :on(day) => day
    :today => trial.today
    :counted(offset, from) => own_day(offer, office, dates, :counted(offset, from))
    :limited(limits) => ruled_day(offer, office, dates, limits)
    :unnamed | :unclear(_) => none
  }

  dates[event]
    == if event == acceptance and stated is not none { trial.tried else stated } else { stated }
}

spec fn ruled_day(offer: Offer, office: Office, dates: [Day?], limits: Limits) -> Day? {
  if any limit in limits.list { own_day(offer, office, dates, limit.basis) is none } { return none }
  limits.ruling(limits.list.map(limit => as_dated(offer, office, dates, limits, limit.basis))).day
}

spec fn own_day(offer: Offer, office: Office, dates: [Day?], basis: Basis) -> Day? {
  match basis {
    :on(day) => day
    :counted(:period(period), _) if is_counted_two_ways(offer, office, period) => none
    :counted(:window(window) | :at_earliest(window), _)
      if is_counted_two_ways(offer, office, window) => none
    :counted(offset, from) if dates.get(from) is some(some(day)) =>
      counting.due_day(office, day, offset)
    :counted(..) => none
  }
}

// It means something only for a limit that has a date.
spec fn as_dated(
  offer: Offer,
  office: Office,
  dates: [Day?],
  limits: Limits,
  basis: Basis,
) -> Dated {
  day = own_day(offer, office, dates, basis) else 0
  Dated {
    day,
    rank: if limits.picks_event and basis is :counted(_, from) {
      (dates.get(from) else none) else 0
    } else {
      day
    },
  }
}

spec fn is_counted_two_ways(offer: Offer, office: Office, period: Period) -> Bool {
  if period.unit is not :days or period.count == 0 { return false }
  is_business = office.plain_days_are_business or period.count <= office.short_period
  offer.defined_days.has(if is_business { :calendar_days } else { :business_days })
}

// Whether each event of the group is unnamed, unclear, or has a limit that's counted from another
// in the group. A circle is such a group, and so is a circle with everything that depends on it.
pub spec fn is_groundless(offer: Offer, group: Set<Int>) -> Bool {
  every event in 0..offer.events.size {
    if group.has(event) {
      match offer.events[event].rule {
        :counted(_, from) => group.has(from)
        :limited(limits) => any limit in limits.list {
          limit.basis is :counted(_, from) and group.has(from)
        }
        :unnamed | :unclear(_) => true
        :on(_) | :today => false
      }
    }
  }
}

spec fn is_right_so_far(
  offer: Offer,
  office: Office,
  trial: Trial,
  dates: [Day?],
  is_settled: [Bool],
) -> Bool {
  every event in 0..offer.events.size {
    if is_settled[event] {
      follows_rule(offer, office, trial, dates, event)
        and is_ready(offer.events[event].rule, is_settled)
    } else {
      dates[event] is none
    }
  }
}

spec fn is_ready(rule: Rule, is_settled: [Bool]) -> Bool {
  match rule {
    :counted(_, from) => is_settled[from]
    :limited(limits) => every limit in limits.list {
      if limit.basis is :counted(_, from) { is_settled[from] }
    }
    :on(_) | :today | :unnamed | :unclear(_) => true
  }
}
