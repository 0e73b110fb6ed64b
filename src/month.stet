// Tries every acceptance day in the coming month.
import time
import ./days { Day }
import ./offer { EventId, Offer }
import ./office { Office }
import ./schedule { Trial }
import ./timeline { Timeline }

// From worst to best.
pub type Outcome = past_closing | out_of_order | undated | fits

// The events that have each kind of trouble. None is in more than one list.
pub data Verdict {
  past_closing: List<EventId> = [],
  out_of_order: List<EventId> = [],
  undated: List<EventId> = [],
}

// Consecutive acceptance days that have the same verdict.
pub data Stretch { first: Day, last: Day, verdict: Verdict }

// The same date next month, or that month's last day if it's too short.
pub fn last_day(today: Day) -> Day {
  (time.Date.from_day_number(today).plus_months(1)
    else panic("the clock is near the year 10000")).day_number()
}

// Returns a timeline for each day from today through `last_day`.
pub fn try_each_day(offer: Offer, office: Office, today: Day) -> List<Timeline> {
  List.filled_by(last_day(today) - today + 1, ahead => Timeline(offer, office, Trial {
    today,
    tried: today + ahead,
  }))
}

pub fn verdict_of(timeline: Timeline) -> Verdict {
  require timeline.conflicts.size == timeline.dates.size
  claim every event in 0..timeline.dates.size {
    result.past_closing.has(event) == timeline.conflicts[event].has(:past_closing)
  }

  // A day is never said to fit while anything is undated or out of order.
  claim (result.outcome() is :fits) == every event in 0..timeline.dates.size {
    timeline.dates[event] is not none and timeline.conflicts[event].is_empty()
  }

  var verdict = Verdict {}
  for event, conflicts in timeline.conflicts {
    if conflicts.has(:past_closing) {
      verdict.past_closing.push(event)
    } else if not conflicts.is_empty() {
      verdict.out_of_order.push(event)
    } else if timeline.dates[event] is none {
      verdict.undated.push(event)
    }
  }

  verdict
}

pub fn Verdict.outcome(self) -> Outcome {
  if not @past_closing.is_empty() { return :past_closing }
  if not @out_of_order.is_empty() { return :out_of_order }
  if not @undated.is_empty() { :undated } else { :fits }
}

// `verdicts` starts with today's.
pub fn stretches(today: Day, verdicts: [Verdict]) -> List<Stretch> {
  var found = List<Stretch>()
  for ahead, verdict in verdicts {
    if ahead > 0 and verdict == verdicts[ahead - 1] {
      found[found.size - 1].last = today + ahead
    } else {
      found.push(Stretch { first: today + ahead, last: today + ahead, verdict })
    }
  }

  found
}
