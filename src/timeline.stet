// How an offer works out for one acceptance day.
import time
import ./conflicts { Conflict, conflicts_of }
import ./counting
import ./days { Day }
import ./limits { Ruling }
import ./offer { EventId, Offer, acceptance }
import ./office { Office }
import ./schedule { Trial, dates_of, last_day_to_accept, ruling_of }

// Each list has an item for each of the offer's events.
pub data Timeline { dates: List<Day?>, conflicts: List<List<Conflict>> }

pub fn Timeline.new(offer: Offer, office: Office, trial: Trial) -> Timeline {
  claim result.dates == dates_of(offer, office, trial)
  claim result.conflicts.size == offer.events.size

  // Any last day for acceptance is the date that it has when no day is tried, unless the last
  // day is an event of its own.
  claim every event in 0..offer.events.size {
    untried = dates_of(offer, office, Trial { today: trial.today })[acceptance]
    limit = match offer.last_day {
      some(last) => if last == acceptance { untried } else { result.dates[last] }
      none => none
    }

    result.conflicts[event] == conflicts_of(
      offer,
      result.dates,
      event,
      limit,
      ruling_for(offer, office, result.dates, event),
    )
  }

  dates = dates_of(offer, office, trial)
  accept_by = last_day_to_accept(offer, office, trial)
  Timeline {
    conflicts: List.filled_by(dates.size, event => {
      conflicts_of(offer, dates, event, accept_by, ruling_for(offer, office, dates, event))
    }),
    dates,
  }
}

fn ruling_for(offer: Offer, office: Office, dates: [Day?], event: EventId) -> Ruling? {
  if offer.events[event].rule is :limited(limits) {
    ruling_of(offer, office, dates, limits)
  } else {
    none
  }
}

// The years in which a count starts or ends, but for which the office lists no holiday at all.
pub fn Timeline.years_without_holidays(self, offer: Offer, office: Office) -> List<Int> {
  var years = Set<Int>()
  for event, date in @dates {
    if date is some(day) and offer.events[event].rule is :counted(offset, from) {
      years.extend([year_of(day), year_of(@day_of(from))])
      if offset is :window(window)
          and counting.first_day(office, @day_of(from), window) is some(first) {
        years.add(year_of(first))
      }
    }
  }

  for holiday, _ in office.holidays { _ = years.swap_remove(year_of(holiday)) }
  years.keys().sorted()
}

// For an event that's known to have a date, as the source of any dated event does.
pub fn Timeline.day_of(self, event: EventId) -> Day {
  @dates[event] else panic("the event has no date")
}

fn year_of(day: Day) -> Int { time.Date.from_day_number(day).year }
