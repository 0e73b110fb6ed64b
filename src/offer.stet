// What an offer says about its events, apart from how it's worded.
import ./counting { Offset, DayKind }
import ./days { Day }
import ./limits { Basis, Limits }

// An event's position in its offer's list.
pub type EventId = Size

// Every offer has these two events, whether or not it mentions them.
pub const acceptance: EventId = 0
pub const closing: EventId = 1

// Why some wording can't be given one date.
pub table Flaw   | explanation: Str {
  no_timing      | "it needs a date, a period or a named event"
  no_event       | "it doesn't say what it's counted from"
  unclear_number | "its length isn't one whole number of days"
  unknown_unit   | "only days and weeks can be counted"
  unclear_side   | "it doesn't say before or after closing"
  no_such_date   | "the calendar has no such date"
  unclear_date   | "its date needs a month's name and a year"
  open_ended     | "it doesn't say on or by one day"
  unclear_span   | "it could mean one day or a span: write \"within\" or \"at least\""
  choice         | "it's a choice that doesn't say which to pick, the earlier or the later"
  other_pick     | "a choice has to be of the earlier or the later of dates, periods or events"
  two_readings   | "it has two readings, as the period may run from either event: write \"or at\" for an event's own day"
  nested_choice  | "one of its limits is another choice"
  own_rule       | "its sentence has a counting rule of its own"
  forbidden      | "it forbids something on those days, and sets no deadline"
  ruled_out      | "it rules out that day, and sets no deadline"
  more_than      | "\"more than\" rules out the day on which the count ends: write \"at least\""
  strict_lead    | "it rules out the day on which the count ends: write \"within\" or \"at least\""
  unread_limit   | "one of its limits isn't a date, a period or a named event"
  window_limit   | "one of its limits is a window, which can't be compared"
  two_deadlines  | "it's given two different deadlines"
  redefined      | "your office lists this name, but this offer defines it as something else"
}

pub type Rule =
  | on(Day)
  | counted(offset: Offset, from: EventId)
  | limited(Limits)
  | today    // Acceptance, in an offer that doesn't say when that is.
  | unnamed  // The offer refers to the event, but never says when it is.
  | unclear(Flaw)

// Whether the test holds for each event that the rule goes by.
pub fn Rule.all_sources(self, holds: fn(EventId) -> Bool) -> Bool {
  match self {
    :counted(_, from) => holds(from)
    :limited(limits) =>
      limits.list.all(limit => if limit.basis is :counted(_, from) { holds(from) } else { true })
    :on(_) | :today | :unnamed | :unclear(_) => true
  }
}

// What the rule goes by, in the order of the wording.
pub fn Rule.bases(self) -> List<Basis> {
  match self {
    :on(day) => [:on(day)]
    :counted(offset, from) => [:counted(offset, from)]
    :limited(limits) => limits.list.map(limit => limit.basis)
    :today | :unnamed | :unclear(_) => []
  }
}

pub data Event {
  name: Text,
  rule: Rule,
  // Only a task is checked against closing and acceptance, and those two count as tasks. These
  // don't: a date of record, as in "the roof was replaced on June 3, 2019", a date that stands
  // alone, the date that a period starts from, and a last day to accept that's apart from
  // acceptance.
  is_task: Bool = true,
}

// The offer says that one event can't come after another.
pub data Order { earlier: EventId, later: EventId }

pub data Offer {
  events: List<Event>,
  orders: List<Order> = [],
  // What its plain days are said to be, as in "days means business days". It may say both kinds.
  defined_days: List<DayKind> = [],
  // The event whose rule gives the last day on which the offer can be accepted. That's acceptance
  // itself, unless acceptance has another date.
  last_day: EventId? = none,
}
  where events.size > closing
    and events.all(event => event.rule.all_sources(from => from < events.size))
    and orders.all(order => order.earlier < events.size and order.later < events.size)
    and if last_day is some(event) { event < events.size } else { true }
