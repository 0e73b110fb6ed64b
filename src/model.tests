// A plain model of an office and an offer, for drawn tests. It writes both out as an agent would,
// and works out the dates by hand, with none of the program's code. What it expects to see is in
// lower case, since the program shows a name in the case in which it was first written.
import time
import ./days { Day, Weekday }
import ./helpers { day }
import ./office { Roll }

pub const new_year = day("2027-01-01")

// A count of days from New Year's Day.
pub type Winter = Int where 0 <= it < 90
pub type Count = Int where 0 <= it <= 25
type ShortPeriod = Int where 0 <= it <= 8
type Weekend = List<Weekday> where not it.has(:wednesday)  // An office is open on some day.

pub data Conventions {
  weekend: Weekend,
  holidays: List<Winter>,
  is_business: Bool,
  short_period: ShortPeriod,
  is_same_day: Bool,
  roll_after: Roll,
  roll_before: Roll,
}

pub fn Conventions.file(self) -> Text {
  """
    weekend: {if @weekend.is_empty() { "none" } else { @weekend.map(closed => closed.name).join(", ") }}
    days: {if @is_business { "business" } else { "calendar" }}
    short period: {if @short_period == 0 { "none" } else { "{@short_period} days" }}
    day one: {if @is_same_day { "same day" } else { "next day" }}
    closed day after: {@roll_after.name}
    closed day before: {@roll_before.name}
    {@holidays.map(holiday => "holiday: {time.Date.from_day_number(new_year + holiday)}").join("\n")}
    """
}

fn Conventions.is_open(self, on: Day) -> Bool {
  number = time.Date.from_day_number(on).weekday()
  @weekend.all(closed => Int(closed) + 1 != number)
    and @holidays.all(holiday => new_year + holiday != on)
}

pub table Unit  | noun: Str {
  days          | "day"
  business_days | "business day"
  calendar_days | "calendar day"
  weeks         | "week"
}

fn Conventions.skips(self, count: Count, unit: Unit) -> Bool {
  unit is :business_days or unit is :days and (@is_business or count <= @short_period)
}

// `step` is 1 to count forward, and -1 to count back.
pub fn Conventions.count(self, from: Day, count: Count, unit: Unit, step: Int) -> Day {
  if count == 0 { return from }
  skips = @skips(count, unit)
  var date = if @is_same_day { Day(from - step) } else { from }
  for _ in 0..count * if unit is :weeks { 7 } else { 1 } {
    date += step
    while skips and not @is_open(date) { date += step }
  }

  date
}

pub fn Conventions.moved(self, counted: Day, roll: Roll) -> Day {
  var date = counted
  while roll is not :stay and not @is_open(date) {
    date += if roll is :next { 1 } else { -1 }
  }

  date
}

pub type Numeral = digits | words | both | ordinal

const small_numbers = """
  zero one two three four five six seven eight nine ten eleven twelve thirteen fourteen fifteen
  sixteen seventeen eighteen nineteen
  """

// For a number below a thousand.
fn spelled(number: Int) -> Text {
  if number < 20 { return small_numbers.words().list()[number] }
  (start, joint, rest) = if number < 100 {
    tens = "twenty thirty forty fifty sixty seventy eighty ninety".words().list()
    ("{tens[number / 10 - 2]}", "-", number % 10)
  } else {
    ("{spelled(number / 100)} hundred", " and ", number % 100)
  }

  if rest == 0 { start } else { "{start}{joint}{spelled(rest)}" }
}

fn as_ordinal(cardinal: Str) -> Text {
  for (ending, ordinal) in [
    ("one", "first"),
    ("two", "second"),
    ("three", "third"),
    ("ve", "fth"),
    ("eight", "eighth"),
    ("nine", "ninth"),
    ("y", "ieth"),
  ] {
    if cardinal.strip_suffix(ending) is some(stem) { return "{stem}{ordinal}" }
  }

  "{cardinal}th"
}

// As in "ten (10) days" or "the tenth day".
pub fn length(count: Int, unit: Unit, numeral: Numeral) -> Text {
  noun = if count == 1 { "{unit.noun}" } else { "{unit.noun}s" }
  match numeral {
    :ordinal if unit is not :weeks => "the {as_ordinal(spelled(count))} {unit.noun}"
    :digits => "{count} {noun}"
    :words | :ordinal => "{spelled(count)} {noun}"
    :both => "{spelled(count)} ({count}) {noun}"
  }
}

pub type Task = acceptance | closing | inspection | repairs | survey

type Side = after | before | window
data Link { count: Count, numeral: Numeral, unit: Unit, side: Side, from: Task }
type Term = left_out | on(Winter) | counted(Link)
type Style = sentence | duty | heading | run_on

type Phrasing = before | not_later | on_or_before | after | not_before
pub data Order { earlier: Task, later: Task, phrasing: Phrasing }

// A sentence that says what plain days are.
data Definition { is_business: Bool, is_first: Bool }

// An offer, with a term and a style for each task, and then some orders.
pub data Draft {
  terms: [Term; 5],
  styles: [Style; 5],
  drawn_orders: List<Order>,
  definition: Definition?,
  is_acceptance_limited: Bool,
}

fn Task.is_landmark(self) -> Bool { self is :acceptance | :closing }

fn Draft.knows(self, task: Task) -> Bool { task.is_landmark() or @written().has(task) }

// The orders that are written out. Of a task that has no term, the same words would be mere prose,
// or with "on or before" a deadline.
pub fn Draft.orders(self) -> List<Order> {
  @drawn_orders.filter(
    order => order.earlier != order.later and match order.phrasing {
      :before | :not_later => @knows(order.earlier)
      :after | :not_before => @knows(order.later)
      :on_or_before => @knows(order.earlier) and @knows(order.later)
    }
  )
}

fn Draft.states(self, earlier: Task, later: Task) -> Bool {
  @orders().any(order => (order.earlier, order.later) == (earlier, later))
}

// The tasks that have a term, in the order of the wording.
pub fn Draft.written(self) -> List<Task> {
  Task.all.filter(task => @terms[Int(task)] is not :left_out)
}

pub fn Draft.text(self) -> Text {
  body = Task.all.map(task => @sentence(task)).join("")
    + @orders().map(order => order_sentence(order)).join("")
  definition = @definition else return body
  says = "Days means {if definition.is_business { "business" } else { "calendar" }} days."
  if definition.is_first { "{says} {body}" } else { "{body}\n\n{says}" }
}

fn order_sentence(order: Order) -> Text {
  (earlier, later) = (order.earlier.name, order.later.name)
  match order.phrasing {
    :before => "The {earlier} must be finished before the {later}. "
    :not_later => "The {earlier} shall not be later than the {later}. "
    :on_or_before => "Seller shall complete the {earlier} on or before the {later}. "
    :after => "The {later} takes place after the {earlier}. "
    :not_before => "The {later} must not occur before the {earlier}. "
  }
}

// Whether the task is written with "on or before" or "no later than". A window has its own lead.
fn Draft.is_limited(self, task: Task) -> Bool {
  task is :acceptance and @is_acceptance_limited and @link(task)?.side is not some(:window)
}

// "Acceptance is due" sets a last day with no such lead.
fn Draft.has_last_day(self, task: Task) -> Bool {
  is_due = @styles[Int(task)] is :sentence and @link(task)?.side is not some(:window)
  @is_limited(task) or task is :acceptance and is_due
}

fn Draft.sentence(self, task: Task) -> Text {
  timing = match @terms[Int(task)] {
    :left_out => return ""
    :on(number) => {
      date = time.Date.from_day_number(new_year + number)
      lead = if @is_limited(task) { "on or before" } else { "on" }
      "{lead} {["January", "February", "March"][date.month - 1]} {date.day}, 2027"
    }
    :counted(link) => {
      lead = if @is_limited(task) { "no later than " } else { "" }
      period = "{lead}{length(link.count, link.unit, link.numeral)}"
      is_tied = link.count == 0 and link.from.is_landmark() and not task.is_landmark()
      match link.side {
        :after if is_tied => "at {link.from.name}"
        :window if is_tied => "by {link.from.name}"
        :after => "{period} after the {link.from.name}"
        :before => "{period} prior to the {link.from.name}"
        :window => "no earlier than {period} before the {link.from.name}"
      }
    }
  }

  match @styles[Int(task)] {
    :sentence => "The {task.name} is due {timing}. "
    :duty => "Buyer shall complete the {task.name} {timing}; "
    :heading => "{task.name.upper_ascii()}: {timing}\n"
    :run_on => "The {task.name} {timing}, and "
  }
}

fn Draft.link(self, task: Task) -> Link? {
  if @terms[Int(task)] is :counted(link) { link } else { none }
}

// An offer with all that its dates depend on.
pub data Deal { draft: Draft, conventions: Conventions, today: Day, tried: Day? }

// A chain of more than five links is a circle.
pub fn Deal.date(self, task: Task, links: Int = 0) -> Day? {
  if links > 5 { return none }
  stated = match @draft.terms[Int(task)] {
    :left_out => if task is :acceptance { @today } else { return none }
    :on(number) => Day(new_year + number)
    :counted(link) => {
      from = try @date(link.from, links + 1)
      rules = @conventions
      match link.side {
        _ if link.count == 0 => from
        _
          if link.unit is :days
            and @draft.definition is some(definition)
            and definition.is_business != rules.skips(link.count, link.unit) => return none
        :window => from
        :after => rules.moved(rules.count(from, link.count, link.unit, 1), rules.roll_after)
        :before => rules.moved(rules.count(from, link.count, link.unit, -1), rules.roll_before)
      }
    }
  }

  if task is :acceptance { @tried else stated } else { stated }
}

// As in "← inspection jan 19 ← acceptance jan 8", for a task that has a date.
pub fn Deal.trail(self, task: Task) -> Text {
  from = @draft.link(task)?.from else return ""
  date = @date(from) else panic("the source of a dated task has a date")
  "← {from.name} {days.brief(date)} {@trail(from)}".trim().lower_ascii()
}

// Whether a task that has a date is written to be on that side of the landmark.
fn Draft.puts(self, task: Task, is_after: Bool, landmark: Task) -> Bool {
  var follows = @states(landmark, task), precedes = @states(task, landmark)
  if @link(task) is some(link) and link.from == landmark {
    is_at = link.count == 0 and link.side is not :window
    follows = follows or is_at or link.side is :after
    precedes = precedes or is_at or link.side is not :after
  }

  if follows or precedes {
    return if is_after { follows } else { precedes }
  }

  @link(task) is some(link) and @puts(link.from, is_after, landmark)
}

// As in "3 days", if the one lands after the other.
fn Deal.lead(self, late: Task, early: Task) -> Text? {
  gap = (try @date(late)) - (try @date(early))
  if gap > 0 { gap.with_noun("day", "days") } else { none }
}

// What's impossible about a task's date, in the margin's words, sorted.
pub fn Deal.problems(self, task: Task) -> List<Text> {
  var found = List<Text>()
  if @lead(task, :closing) is some(gap) and not @draft.puts(task, true, :closing) {
    found.push("{gap} past closing")
  }

  if @lead(:acceptance, task) is some(gap)
      and (task is :closing or not @draft.puts(task, false, :acceptance)) {
    found.push("{gap} before acceptance")
  }

  if @draft.has_last_day(task)
      and @draft.written().has(task)
      and Deal { ..self, tried: none }.date(task) is some(limit)
      and @tried is some(tried)
      and tried > limit {
    found.push(
      "{(tried - limit).with_noun("day", "days")} late, due by {days.brief(limit).lower_ascii()}"
    )
  }

  for other in Task.all {
    side = if @draft.link(task) is some(link) and link.from == other {
      some(link.side)
    } else {
      none
    }

    if side is some(:after) and @lead(other, task) is some(gap) {
      found.push("{gap} too early for {other.name}")
    }

    if (side is some(:before | :window) or @draft.states(task, other))
        and @lead(task, other) is some(gap) {
      found.push("{gap} too late for {other.name}")
    }
  }

  found.sorted()
}

// The tasks that the offer has. It has acceptance and closing even if it never mentions them.
pub fn Draft.events(self) -> List<Task> {
  Task.all.filter(task => {
    @knows(task)
      or Task.all.any(
        other => @link(other)?.from == task or @states(task, other) or @states(other, task)
      )
  })
}

// The calendar's kinds of trouble, from worst to least.
pub table Trouble | mark: Str | label: Str {
  past_closing    | "✗"       | "past closing:"
  out_of_order    | "!"       | "out of order:"
  undated         | "?"       | "no date:"
}

fn Deal.trouble(self, task: Task) -> Trouble? {
  problems = @problems(task)
  if problems.any(problem => problem.ends_with("past closing")) { return :past_closing }
  if not problems.is_empty() { return :out_of_order }
  if @date(task) is none { :undated } else { none }
}

// Each kind of trouble that some task has, with the names of those tasks.
pub fn Deal.troubles(self) -> List<(Trouble, List<Text>)> {
  found = @draft.events().map(task => (task, @trouble(task)))
  Trouble.all
    .map(
      kind => (
        kind,
        found.filter(((_, trouble)) => trouble == kind).map(((task, _)) => "{task.name}"),
      )
    )
    .filter(((_, names)) => not names.is_empty())
}
