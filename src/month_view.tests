// These tests read the calendar back from the screen, and compare it with a plain model's.
import time
import ./document { Document }
import ./model { Conventions, Deal, Draft, Task, Trouble, Winter, new_year }
import ./schedule { Trial }

type Troubles = List<(Trouble, List<Text>)>

// The lines of the left and right panels, in lower case, on a screen so tall that neither scrolls.
fn panels(deal: Deal, selected: Day) -> (List<Text>, List<Text>) {
  var app = App {
    offer: Document("offer.txt", deal.draft.text()),
    office: Document("office.txt", deal.conventions.file()),
    trial: Trial { today: deal.today },
  }

  var session = ui.Session.new((90, 200))
  screen = session
    .render((edit provider) => with ui.View = edit provider { show(edit app, selected) })
    .text()
  rows = screen.lower_ascii()
    .lines()
    .map(line => line.split_text("│").map(part => "{part}"))
    .filter(parts => parts.size == 5)
  (rows.map(parts => parts[1]), rows.map(parts => parts[3]))
}

// Today through the same date next month, or that month's last day.
fn coming_month(today: Day) -> List<Day> {
  first = time.Date.from_day_number(today)
  List.filled_by(40, ahead => Day(today + ahead)).filter(day => {
    date = time.Date.from_day_number(day)
    date.month == first.month or date.month == first.month + 1 and date.day <= first.day
  })
}

fn mark(troubles: Troubles) -> Str { troubles.first()?.0.mark else "✓" }

// A row for each week, in which each day is under its weekday.
fn weeks_by_hand(month: [(Day, Troubles)]) -> List<Text> {
  var weeks = List<Text>()
  for (day, troubles) in month {
    date = time.Date.from_day_number(day)
    if weeks.is_empty() or date.weekday() == 1 {
      weeks.push(" {days.format("%b", day).lower_ascii()}{"     ".repeat(date.weekday() - 1)}")
    }

    weeks[weeks.size - 1].add(" {"{date.day}".pad_start(2)}{mark(troubles)} ")
  }

  weeks.map(week => "{week.trim_end()}")
}

fn stretches_by_hand(month: [(Day, Troubles)]) -> Text {
  var text = ""
  for stretch in month.chunks_by(((_, troubles)) => troubles) {
    (first, troubles) = stretch[0]
    text.add(" {mark(troubles)} {days.brief(first)}")
    if stretch.size > 1 { text.add(" to {days.brief(stretch[stretch.size - 1].0)}") }
    if troubles.is_empty() { text.add(": all fits") }
    for (kind, names) in troubles { text.add(" {kind.label} {names.join(" ")}") }
  }

  text.lower_ascii()
}

// So that neither the wrapping of a list of tasks nor its order matters.
fn plain_words(text: Str) -> Text {
  words = text.words().map(word => "{word.trim_suffix(",")}")
  words
    .chunks_by(word => Task.from_name(word) is none)
    .flat_map(run => if Task.from_name(run[0]) is none { copy run } else { run.sorted() })
    .join(" ")
}

// A line for the date of each task, and one for each of its problems.
fn timeline_by_hand(deal: Deal) -> List<Text> {
  deal.draft.events().flat_map(task => {
    date = deal.date(task) else return ["? no date {task.name}"]
    problems = deal.problems(task)
    [
      "{if problems.is_empty() { "✓" } else { "✗" }} {days.format("%a %b %-d", date).lower_ascii()} {task.name}",
    ] + problems.map(problem => plain_words(problem))
  })
}

test "the calendar agrees with each acceptance day worked out by hand" (
  draft: Draft,
  conventions: Conventions,
  start: Winter,
  choice: u8,
) {
  deal = Deal { draft, conventions, today: new_year + start, tried: none }
  month = coming_month(deal.today).map(day => (day, Deal { ..deal, tried: day }.troubles()))
  (selected, _) = month[choice % month.size]
  (left, right) = panels(deal, selected)

  weeks = weeks_by_hand(month)
  expect left[1..weeks.size + 1].map(line => "{line.trim_end()}") == weeks
  expect plain_words(left[weeks.size + 1..].join(" ")) == plain_words(stretches_by_hand(month))
  expect right.filter(line => not line.is_blank()).map(line => plain_words(line)).sorted()
    == timeline_by_hand(Deal { ..deal, tried: selected }).sorted()
}
