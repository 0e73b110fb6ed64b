// These tests write whole offers out in words, and compare the margin with a plain model's dates.
import ./limits_model
import ./model { Conventions, Count, Deal, Draft, Numeral, Unit, Winter, new_year }

type DayOfMonth = Int where 1 <= it <= 31

test "the margin agrees with dates worked out by hand" (
  draft: Draft,
  conventions: Conventions,
  today: Winter,
  tried: Winter?,
) {
  deal = Deal {
    draft,
    conventions,
    today: new_year + today,
    tried: tried.map(ahead => Day(new_year + ahead)),
  }

  found = of_offer(draft.text(), conventions.file(), Trial { today: deal.today, tried: deal.tried })
  expect found.accepted == deal.date(:acceptance)
  expect found.notes.map(note => note.title.lower_ascii())
    == draft.written().map(task => "{task.name}")
      + draft.orders().map(order => "{order.earlier.name}, then {order.later.name}")

  for at, order in draft.orders() {
    note = found.notes[draft.written().size + at]
    expect (note.value[..], note.status)
      == match (deal.date(order.earlier), deal.date(order.later)) {
        (some(earlier), some(later)) if earlier <= later => ("in order", :fine)
        (some(_), some(_)) => ("out of order", :impossible)
        else => ("not checked", :undated)
      }
  }

  for at, task in draft.written() {
    note = found.notes[at]
    date = deal.date(task) else {
      expect (note.value[..], note.status) == ("no date", :undated)
      continue
    }

    expect note.value == days.full(date)
    expect note.problems.map(problem => problem.lower_ascii()).sorted() == deal.problems(task)
    expect note.status == if deal.problems(task).is_empty() { :fine } else { :impossible }

    is_tried = task is :acceptance and tried is not none
    expect (note.details.first_where(detail => detail.starts_with("←")) else "").lower_ascii()
      == if is_tried { "" } else { deal.trail(task) }
  }
}

test "tasks that have several limits agree with dates worked out by hand" (
  deal: limits_model.Deal,
) {
  trial = Trial { today: new_year, tried: Day(new_year + deal.accepted) }
  notes = of_offer(deal.text(), deal.conventions.file(), trial).notes
  expect notes.map(note => note.title.lower_ascii()) == deal.noted().map(task => "{task.name}")

  dates = deal.dates()
  for at, task in deal.noted() {
    note = notes[at]
    outcome = deal.outcome(task, dates) else {
      expect (note.value[..], note.status) == ("no date", :undated)
      continue
    }

    expect note.value == days.full(outcome.day)
    expect note.problems.map(problem => problem.lower_ascii()).sorted()
      == deal.problems(task, outcome, dates)
    expect (note.details.first_where(detail => detail.starts_with("←")) else "").lower_ascii()
      == deal.trail(task, dates)

    // Each limit's line ends with its own date, and any year.
    listed = note.details.filter_map(detail => detail.cut_text(": ").1)
    if outcome.own_days.size == 1 { continue }
    expect listed.map(line => copy line.trim_suffix(" (governs)").cut(',').0)
      == outcome.own_days.map(day => days.brief(day))
    expect listed.count(line => line.ends_with("(governs)")) == 1
      and listed[outcome.governing].ends_with("(governs)")
  }
}

test "every length below a thousand days is read, however it's written" {
  numeral = each(Numeral.all)
  for count in 1..1000 {
    text = "The survey is {model.length(count, :days, numeral)} after acceptance."
    note = of_offer(text, "closed day after: stay", Trial { today: new_year }).notes[0]
    expect (count, note.value) == (count, days.full(new_year + count))
  }
}

const window_leads: [Str; 9] = [
  "within", "during the", "no more than", "not more than", "at most", "no earlier than",
  "not earlier than", "no sooner than", "not sooner than",
]

test "a task in a window is shown the first and last days that it's allowed" (
  conventions: Conventions,
  closes: DayOfMonth,
  count: Count,
  unit: Unit,
  numeral: Numeral,
  lead: u8,
  style: u8,
  is_from_date: Bool,
) {
  last = Day(new_year + closes - 1)
  first = conventions.count(last, count, unit, -1)
  date = "January {closes}, 2027"
  end = if is_from_date { date } else { "closing" }
  window =
    "{window_leads[lead % window_leads.size]} {model.length(count, unit, numeral)} before {end}"
  clause = match style % 3 {
    0 => "The visit is {window}"
    1 => "Buyer may make a visit {window}"
    else => "{window}, Buyer may make a visit"
  }

  text = "Closing is on {date}. {clause}."
  note = of_offer(text, conventions.file(), Trial { today: new_year }).notes[1]
  expect (note.title[..], note.value, note.status) == ("Visit", days.full(last), :fine)
  expect note.details.has("first day {days.brief(first)}")
}

// Ways to time a task from an event, and whether each writes it to follow that event.
const ties: [(Str, Bool); 21] = [
  ("at", true),
  ("at noon on the day of", true),
  ("the same day as", true),
  ("two days after", true),
  ("no later than nine days after", true),
  ("by", false),
  ("on or before", false),
  ("at or before", false),
  ("before or at", false),
  ("prior to or on", false),
  ("no later than", false),
  ("not later than", false),
  ("no later than the same day as", false),
  ("no later than at", false),
  ("by or at", false),
  ("at or prior to", false),
  ("by 5:00 p.m. on the day of", false),
  ("no later than noon on the date of", false),
  ("one day before", false),
  ("within five days before", false),
  ("at most zero days before", false),
]

test "a task past closing is marked unless its chain is written to follow closing" (
  chain: [u8; 4],
  closes: DayOfMonth,
  is_closing_counted: Bool,
) {
  date = "on January {closes}, 2027"
  closing = if is_closing_counted { "at possession" } else { date }
  var text = "Possession is {date}, and is after closing. Closing is {closing}.", from = "closing"
  for at, choice in chain {
    text.add(" Task{at} is due {ties[choice % ties.size].0} {from}.")
    from = "task{at}"
  }

  // This is further than the chain can have gone back.
  text.add(" Repairs are due 30 days after {from}.")
  notes = of_offer(text, "holiday: 2027-01-18", Trial { today: new_year }).notes
  expect notes.size == chain.size + 4

  // A time of day is only read on the day of closing or acceptance.
  expect notes.any(note => note.status is :undated)
    == chain[1..].any(choice => ties[choice % ties.size].0.ends_with(" of"))

  later_days = List.filled_by(90, ahead => days.full(new_year + closes + ahead))
  (_, follows_closing) = ties[chain[0] % ties.size]
  for note in notes {
    expect note.problems.any(problem => problem.ends_with("past Closing"))
      == (later_days.has(note.value) and not follows_closing)
  }
}
