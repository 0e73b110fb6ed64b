// A plain model of offers whose tasks have several limits. It writes one out as an agent would, and
// works out its dates and conflicts by hand, with none of the program's code.
import time
import ./days { Day }
import ./model { Conventions, Task, Unit, Winter, new_year }

type Length = Int where 1 <= it <= 25
type Side = after | before
type Kind = on(Winter) | period(Length, Unit, Side) | own_day

// `from` mostly picks an earlier task, so that few offers are all circles.
data Drawn { kind: Kind, from: u8 }
type Form = whichever | leading | labeled | from_events
type Others = List<Drawn> where it.size <= 2

data Term {
  first: Drawn,
  others: Others,
  is_later: Bool,
  form: Form,
  floor: Drawn?,
  cap: Drawn?,
  is_cap_first: Bool,
}

// Acceptance is only tried. Each other task has a term.
pub data Deal { terms: [Term; 4], conventions: Conventions, accepted: Winter }

type Role = option | floor | cap
data Limit { role: Role, kind: Kind, from: Task }

fn Deal.term(self, task: Task) -> Term { @terms[Int(task) - 1] }

fn Term.is_from_events(self) -> Bool {
  @form is :from_events and @first.kind is :period(..) and not @others.is_empty()
}

// In the order of the wording.
fn Deal.limits(self, task: Task) -> List<Limit> {
  if task is :acceptance { return [] }
  term = @term(task)
  var drawn: List<(Role, Drawn?)> = [(:option, term.first)]
  for other in term.others {
    drawn.push(
      (
        :option,
        if term.is_from_events() { Drawn { ..other, kind: term.first.kind } } else { other },
      )
    )
  }

  ends: List<(Role, Drawn?)> = [(:floor, term.floor), (:cap, term.cap)]
  (drawn + if term.is_cap_first { ends.reversed() } else { ends }).filter_map(((role, maybe)) => {
    limit = try maybe
    from = Task.all[limit.from % if limit.from % 16 == 15 { 5 } else { Int(task) }]

    // An event's own day can't be the task's, or the sentence would say nothing.
    Limit {
      role,
      kind: limit.kind,
      from: if from == task and limit.kind is :own_day { :acceptance } else { from },
    }
  })
}

fn Limit.words(self) -> Text {
  match @kind {
    :on(number) => "{time.Date.from_day_number(new_year + number)}"
    :period(count, unit, side) => "{model.length(count, unit, :words)} {side.name} the {@from.name}"
    :own_day => "the {@from.name}"
  }
}

fn Limit.led_words(self) -> Text {
  if @kind is :period(..) { @words() } else { "on {@words()}" }
}

pub fn Deal.text(self) -> Text {
  Task.all[1..]
    .map(task => {
      (term, limits) = (@term(task), @limits(task))
      options = limits.filter(limit => limit.role is :option)
      pick = if term.is_later { "later" } else { "earlier" }
      choice = match term.form {
        _ if options.size == 1 => options[0].led_words()
        _ if term.is_from_events() => {
          events = options.map(option => "the {option.from.name}").join(" and ")
          options[0].words().replace("the {options[0].from.name}", "the {pick} of {events}")
        }
        :leading => "the {pick} of {options.map(option => option.led_words()).join(" or ")}"
        :labeled => {
          listed =
            List.filled_by(options.size, at => "({["a", "b", "c"][at]}) {options[at].words()}")
          "on the {pick} of {listed.join(" and ")}"
        }
        else => "{options.map(option => option.led_words()).join(" or ")}, whichever is {pick}"
      }

      ends = limits[options.size..].map(
        limit => "no {if limit.role is :cap { "later" } else { "earlier" }} than {limit.words()}"
      )
      "The {task.name} is due {choice}{if ends.is_empty() { "" } else { ", but " }}{ends.join(" and ")}."
    })
    .join("\n")
}

// The tasks that have a note. A lone "on the survey" could be about a place, so it counts only if
// the survey has a deadline. Without one, a task that's "due" still has a note, but closing
// doesn't.
pub fn Deal.noted(self) -> List<Task> {
  Task.all[1..].filter(task => task is not :closing or @has_deadline(task, links: 0))
}

fn Deal.has_deadline(self, task: Task, links: Int) -> Bool {
  [only] = @limits(task) else return true
  only.kind is not :own_day
    or only.from is :acceptance | :closing
    or links < 5 and @has_deadline(only.from, links + 1)
}

// Each task's date, if it has one. No chain without a circle has more links than there are tasks.
pub fn Deal.dates(self) -> List<Day?> {
  var dates: List<Day?> = [Day(new_year + @accepted), none, none, none, none]
  for _ in Task.all {
    for task in Task.all[1..] { dates[Int(task)] = @outcome(task, dates)?.day }
  }

  dates
}

fn Deal.own_date(self, limit: Limit, dates: [Day?]) -> Day? {
  match limit.kind {
    :on(number) => Day(new_year + number)
    :own_day => dates[Int(limit.from)]
    :period(count, unit, side) => {
      rules = @conventions
      end = rules.count(
        try dates[Int(limit.from)],
        count,
        unit,
        if side is :after { 1 } else { -1 },
      )
      moved = rules.moved(end, if side is :after { rules.roll_after } else { rules.roll_before })
      if limit.role is :floor and side is :before and moved < end { end } else { moved }
    }
  }
}

pub data Outcome {
  day: Day,
  own_days: List<Day>,
  picked: Size,
  governing: Size,
  floor_past_cap: Int,
}

pub fn Deal.outcome(self, task: Task, dates: [Day?]) -> Outcome? {
  (term, limits) = (@term(task), @limits(task))
  own_days = limits.filter_map(limit => @own_date(limit, dates))
  if own_days.size < limits.size { return none }

  ranks = if term.is_from_events() {
    limits.first_items(1 + term.others.size).filter_map(option => dates[Int(option.from)])
  } else {
    copy own_days[..1 + term.others.size]
  }

  picked = try ranks.find(try if term.is_later { ranks.max() } else { ranks.min() })
  floor = limits.find_where(limit => limit.role is :floor).map(at => own_days[at])
    else Day(new_year - 100_000)
  cap = limits.find_where(limit => limit.role is :cap).map(at => own_days[at])
    else Day(new_year + 100_000)
  day = min(max(own_days[picked], floor), cap)
  governing = if floor > cap {
    try limits.find_where(limit => limit.role is :cap)
  } else if own_days[picked] == day {
    picked
  } else {
    ranks.size + (try own_days[ranks.size..].find(day))
  }

  Outcome { day, own_days, picked, governing, floor_past_cap: floor - cap }
}

// Which side of its event a limit is on. It's none for a date, and for "on" an event alone.
fn Deal.side(self, task: Task, limit: Limit) -> Side? {
  match (limit.kind, limit.role) {
    (:on(_), _) => none
    (:period(_, _, side), _) => side
    (:own_day, :cap) => :before
    (:own_day, :floor) => :after
    (:own_day, :option) if @term(task).others.is_empty() => none
    (:own_day, :option) => if @term(task).is_later { :after } else { :before }
  }
}

// For a task that has a date, and so is in no circle.
fn Deal.is_written(self, task: Task, side: Side, landmark: Task) -> Bool {
  @limits(task).any(
    limit => limit.kind is not :on(_)
      and if limit.from == landmark {
        (@side(task, limit) else side) == side
      } else {
        @is_written(limit.from, side, landmark)
      }
  )
}

// What's impossible about a task's date, in the margin's words, sorted.
pub fn Deal.problems(self, task: Task, outcome: Outcome, dates: [Day?]) -> List<Text> {
  var gaps: List<(Int, Text)> = []
  if dates[1] is some(closes) and not @is_written(task, :after, :closing) {
    gaps.push((outcome.day - closes, "* past closing"))
  }

  if task is :closing or not @is_written(task, :before, :acceptance) {
    gaps.push((new_year + @accepted - outcome.day, "* before acceptance"))
  }

  for at in [outcome.picked, outcome.governing] {
    limit = @limits(task)[at]
    if limit.kind is :on(_) { continue }
    from = dates[Int(limit.from)] else panic("each limit has a date")
    gaps.push_unique(match @side(task, limit) else :after {
      :after => (from - outcome.day, "* too early for {limit.from.name}")
      :before => (outcome.day - from, "* too late for {limit.from.name}")
    })
  }

  gaps.push((outcome.floor_past_cap, "its floor is * later than its cap"))
  gaps
    .filter(((gap, _)) => gap > 0)
    .map(((gap, words)) => words.replace("*", gap.with_noun("day", "days")))
    .sorted()
}

// As in "← inspection jan 19 ← acceptance jan 8", for a task that has a date.
pub fn Deal.trail(self, task: Task, dates: [Day?]) -> Text {
  if task is :acceptance { return "" }
  limit = @limits(task)[(@outcome(task, dates) else panic("it has a date")).governing]
  if limit.kind is :on(_) { return "" }
  date = dates[Int(limit.from)] else panic("each limit has a date")
  "← {limit.from.name} {days.brief(date)} {@trail(limit.from, dates)}".trim().lower_ascii()
}
