// Tries every acceptance day in the coming month.
import time
import ./days { Day }
import ./offer { EventId, Offer, acceptance }
import ./office { Office }
import ./schedule { Trial, dates_of }
import ./timeline { Timeline }

// From worst to best.
pub type Outcome = past_closing | out_of_order | undated | fits

// The events that have each kind of trouble. None is in more than one list.
pub data Verdict {
  past_closing: List<EventId> = [],
  out_of_order: List<EventId> = [],
  undated: List<EventId> = [],
}

// Consecutive acceptance days that have the same verdict.
pub data Stretch { first: Day, last: Day, verdict: Verdict }

// The same date next month, or that month's last day if it's too short.
pub fn last_day(today: Day) -> Day {
  claim is_a_month_later(time.Date.from_day_number(today), time.Date.from_day_number(result))

  (time.Date.from_day_number(today).plus_months(1)
    else panic("the clock is near the year 10000")).day_number()
}

// Returns a timeline for each day from today through `last_day`.
pub fn try_each_day(offer: Offer, office: Office, today: Day) -> List<Timeline> {
  claim result.size == last_day(today) - today + 1

  // Each is the timeline that the margin would have, with that day tried.
  claim every ahead, timeline in result {
    timeline == Timeline(offer, office, Trial { today, tried: today + ahead })
  }

  // No day is judged by another day's acceptance.
  claim every ahead, timeline in result {
    if timeline.dates[acceptance] is some(accepted) { accepted == today + ahead }
  }

  // No day fits that's later than the offer says it must be accepted by.
  claim if offer.last_day == acceptance
      and dates_of(offer, office, Trial { today })[acceptance] is some(limit) {
    every ahead, timeline in result {
      if today + ahead > limit { verdict_of(timeline).outcome() is not :fits }
    }
  }

  // The same goes for a last day that stands apart from acceptance's date, even one with no date.
  claim if offer.last_day is some(last) and last != acceptance {
    every ahead, timeline in result {
      if verdict_of(timeline).outcome() is :fits {
        timeline.dates[last] is some(limit) and today + ahead <= limit
      }
    }
  }

  List.filled_by(last_day(today) - today + 1, ahead => Timeline(offer, office, Trial {
    today,
    tried: today + ahead,
  }))
}

pub fn verdict_of(timeline: Timeline) -> Verdict {
  require timeline.conflicts.size == timeline.dates.size

  // Each list has just the events whose worst trouble is of its kind.
  claim every event: EventId {
    result.past_closing.has(event) == (trouble(timeline, event) is :past_closing)
      and result.out_of_order.has(event) == (trouble(timeline, event) is :out_of_order)
      and result.undated.has(event) == (trouble(timeline, event) is :undated)
  }

  // A day is marked by the worst trouble that any event has.
  claim every event in 0..timeline.dates.size {
    Int(result.outcome()) <= Int(trouble(timeline, event))
  }

  claim result.outcome() is :fits
    or any event in 0..timeline.dates.size { trouble(timeline, event) == result.outcome() }

  // A day is never said to fit while anything is undated or out of order.
  claim (result.outcome() is :fits) == every event in 0..timeline.dates.size {
    timeline.dates[event] is not none and timeline.conflicts[event].is_empty()
  }

  var verdict = Verdict {}
  for event, conflicts in timeline.conflicts {
    if conflicts.has(:past_closing) {
      verdict.past_closing.push(event)
    } else if not conflicts.is_empty() {
      verdict.out_of_order.push(event)
    } else if timeline.dates[event] is none {
      verdict.undated.push(event)
    }
  }

  verdict
}

pub fn Verdict.outcome(self) -> Outcome {
  if not @past_closing.is_empty() { return :past_closing }
  if not @out_of_order.is_empty() { return :out_of_order }
  if not @undated.is_empty() { :undated } else { :fits }
}

// `verdicts` starts with today's.
pub fn stretches(today: Day, verdicts: [Verdict]) -> List<Stretch> {
  // The stretches cover every day once, in order.
  claim result.is_empty() == verdicts.is_empty()
  claim if result.first() is some(first) { first.first == today }
  claim if result.last() is some(last) { last.last == today + verdicts.size - 1 }
  claim every at in 1..result.size { result[at].first == result[at - 1].last + 1 }

  // Each has the verdict of every one of its days, and is as long as it can be.
  claim every stretch in result {
    today <= stretch.first <= stretch.last < today + verdicts.size
      and every day in stretch.first..=stretch.last { verdicts[day - today] == stretch.verdict }
  }

  claim every at in 1..result.size { result[at].verdict != result[at - 1].verdict }

  var found = List<Stretch>()
  for ahead, verdict in verdicts {
    if ahead > 0 and verdict == verdicts[ahead - 1] {
      found[found.size - 1].last = today + ahead
    } else {
      found.push(Stretch { first: today + ahead, last: today + ahead, verdict })
    }
  }

  found
}

spec fn is_a_month_later(date: time.Date, later: time.Date) -> Bool {
  (later.year, later.month)
      == if date.month == 12 { (date.year + 1, 1) } else { (date.year, date.month + 1) }
    and later.day == min(date.day, time.month_length(later.year, later.month))
}

spec fn trouble(timeline: Timeline, event: Int) -> Outcome {
  conflicts = timeline.conflicts.get(event) else return :fits
  if conflicts.has(:past_closing) { return :past_closing }
  if conflicts.size > 0 { return :out_of_order }
  if timeline.dates.get(event) is some(none) { :undated } else { :fits }
}
