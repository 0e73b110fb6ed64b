// These tests write whole offers out in words, and compare the margin with a plain model's dates.
import time
import ./helpers { day }
import ./office { Roll }

type Task = acceptance | closing | inspection | repairs | survey
type Few = Int where 1 <= it <= 12
type DayOfMonth = Int where 1 <= it <= 31
type Term = on_january(DayOfMonth) | counted(Link) | left_out
data Link { count: Few, is_business: Bool, is_after: Bool, from: Task }

const new_year = day("2027-01-01")
const holiday = day("2027-01-18")

fn sentence(task: Task, term: Term, style: u8) -> Text {
  timing = match term {
    :left_out => return ""
    :on_january(number) => "on January {number}, 2027"
    :counted(link) => {
      unit = if link.is_business { "business days" } else { "days" }
      "{link.count} {unit} {if link.is_after { "after" } else { "prior to" }} the {link.from.name}"
    }
  }

  match style % 4 {
    0 => "The {task.name} is due {timing}. "
    1 => "Buyer shall complete the {task.name} {timing}; "
    2 => "{task.name.upper_ascii()}: {timing}\n"
    else => "The {task.name} {timing}, and "
  }
}

fn is_open(on: Day) -> Bool {
  time.Date.from_day_number(on).weekday() <= 5 and on != holiday
}

// `terms` has an item for each task but acceptance. A chain of more than five links is a circle.
fn by_hand(terms: [Term], accepted: Day, task: Task, links: Int = 0) -> Day? {
  if task is :acceptance { return accepted }
  match terms[Int(task) - 1] {
    :on_january(number) => new_year + number - 1
    :counted(link) if links <= 5 => {
      step = if link.is_after { 1 } else { -1 }
      var date = try by_hand(terms, accepted, link.from, links + 1)
      for _ in 0..link.count {
        date += step
        while link.is_business and not is_open(date) { date += step }
      }

      while not is_open(date) { date += step }
      date
    }
    :counted(_) | :left_out => none
  }
}

fn is_counted(terms: [Term], task: Task, is_after: Bool, landmark: Task) -> Bool {
  task is not :acceptance
    and terms[Int(task) - 1] is :counted(link)
    and ((link.from, link.is_after) == (landmark, is_after)
      or is_counted(terms, link.from, is_after, landmark))
}

test "the margin agrees with dates worked out by hand" (
  terms: [Term; 4],
  styles: [u8; 4],
  start: DayOfMonth,
) {
  accepted = Day(new_year + start - 1)
  var text = ""
  for at, term in terms { text.add(sentence(Task.all[at + 1], term, styles[at])) }
  notes = of_offer(text, "holiday: 2027-01-18", Trial { today: new_year, tried: accepted }).notes

  written = Task.all[1..].filter(task => terms[Int(task) - 1] is not :left_out)
  expect notes.map(note => note.title.lower_ascii()) == written.map(task => "{task.name}")
  for at, task in written {
    date = by_hand(terms, accepted, task) else {
      expect notes[at].value == "no date"
      continue
    }

    is_late = by_hand(terms, accepted, :closing) is some(end)
      and date > end
      and not is_counted(terms, task, true, :closing)
    is_early =
      date < accepted and (task is :closing or not is_counted(terms, task, false, :acceptance))
    expect notes[at].value == days.full(date)
    expect notes[at].problems.any(problem => problem.ends_with("past Closing")) == is_late
    expect (notes[at].status is :impossible) == (is_late or is_early)
  }
}

const window_leads: [Str; 9] = [
  "within", "during the", "no more than", "not more than", "at most", "no earlier than",
  "not earlier than", "no sooner than", "not sooner than",
]

data Conventions { is_business: Bool, is_same_day: Bool, roll_after: Roll, roll_before: Roll }

fn Conventions.file(self) -> Text {
  """
    days: {if @is_business { "business" } else { "calendar" }}
    day one: {if @is_same_day { "same day" } else { "next day" }}
    closed day after: {@roll_after.name}
    closed day before: {@roll_before.name}
    holiday: 2027-01-18
    """
}

test "a task in a window is shown the first and last days that it's allowed" (
  conventions: Conventions,
  closes: DayOfMonth,
  count: Few,
  lead: u8,
  style: u8,
  is_from_date: Bool,
) {
  last = Day(new_year + closes - 1)
  var first = if conventions.is_same_day { Day(last + 1) } else { last }
  for _ in 0..count {
    first -= 1
    while conventions.is_business and not is_open(first) { first -= 1 }
  }

  date = "January {closes}, 2027"
  end = if is_from_date { date } else { "closing" }
  window = "{window_leads[lead % window_leads.size]} {count} days before {end}"
  clause = match style % 3 {
    0 => "The visit is {window}"
    1 => "Buyer may make a visit {window}"
    else => "{window}, Buyer may make a visit"
  }

  text = "Closing is on {date}. {clause}."
  note = of_offer(text, conventions.file(), Trial { today: new_year }).notes[1]
  expect (note.title[..], note.value, note.status) == ("Visit", days.full(last), :fine)
  expect note.details.has("first day {days.brief(first)}")
}

// Ways to time a task from an event, and whether each writes it to follow that event.
const ties: [(Str, Bool); 16] = [
  ("at", true),
  ("at noon on the day of", true),
  ("two days after", true),
  ("no later than nine days after", true),
  ("by", false),
  ("on or before", false),
  ("at or before", false),
  ("before or at", false),
  ("prior to or on", false),
  ("no later than", false),
  ("not later than", false),
  ("by 5:00 p.m. on the day of", false),
  ("no later than noon on the date of", false),
  ("one day before", false),
  ("within five days before", false),
  ("at most zero days before", false),
]

test "a task past closing is marked unless its chain is written to follow closing" (
  chain: [u8; 4],
  closes: DayOfMonth,
  is_closing_counted: Bool,
) {
  date = "on January {closes}, 2027"
  closing = if is_closing_counted { "at possession" } else { date }
  var text = "Possession is {date}, and is after closing. Closing is {closing}.", from = "closing"
  for at, choice in chain {
    text.add(" Task{at} is due {ties[choice % ties.size].0} {from}.")
    from = "task{at}"
  }

  // This is further than the chain can have gone back.
  text.add(" Repairs are due 30 days after {from}.")
  notes = of_offer(text, "holiday: 2027-01-18", Trial { today: new_year }).notes
  expect notes.size == chain.size + 4

  // A time of day is only read on the day of closing or acceptance.
  expect notes.any(note => note.status is :undated)
    == chain[1..].any(choice => ties[choice % ties.size].0.ends_with(" of"))

  later_days = List.filled_by(90, ahead => days.full(new_year + closes + ahead))
  (_, follows_closing) = ties[chain[0] % ties.size]
  for note in notes {
    expect note.problems.any(problem => problem.ends_with("past Closing"))
      == (later_days.has(note.value) and not follows_closing)
  }
}
