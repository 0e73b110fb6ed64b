// Words the notes that stand beside an offer or an office's file.
import ./conflicts { Conflict }
import ./counting { Offset, Period, Window }
import ./days { Day }
import ./limits { Basis, Limit, Limits }
import ./offer { EventId, Offer, Order, acceptance, closing }
import ./office { Office }
import ./office_file { OfficeFile }
import ./schedule { is_disputed, ruling_of }
import ./timeline { Timeline }
import ./wording { Mention, Reading }

// Each earlier link has a note of its own, so a very long chain can be picked up there.
const max_links_shown = 12

pub type Status = fine | undated | impossible

pub data Note {
  at: Size,  // The offset of the text that it stands beside.
  status: Status = :fine,
  title: Text = "",
  value: Text = "",
  problems: List<Text> = [],
  // Says so if its date is left out of the checks against closing. It's no problem.
  caveat: Text = "",
  details: List<Text> = [],
}

pub fn for_office(file: OfficeFile) -> List<Note> {
  file.lines.map(line => if line.is_mistake {
    Note { at: line.start, status: :undated, problems: [line.message] }
  } else {
    Note { at: line.start, details: [line.message] }
  })
}

pub fn for_offer(
  reading: Reading,
  office: Office,
  timeline: Timeline,
  is_trial: Bool,
) -> List<Note> {
  // Each phrase has a note, which says what the timeline has for it.
  claim result.size == reading.mentions.size
  claim every at, mention in reading.mentions { reports(result[at], mention, timeline) }
  claim every at, mention in reading.mentions {
    owns_up(result[at], mention, reading.offer, timeline)
  }

  reading.mentions.map(mention => match mention.topic {
    :order(order) => order_note(reading.offer, timeline, order, mention.span.start)
    :deadline(event) => {
      var note = deadline_note(reading.offer, office, timeline, event, mention.span.start)
      if is_trial and event == acceptance and note.status is not :undated {
        note.details = ["the day being tried, in place of the one that's written"]
          + limit_details(reading.offer, office, timeline, event)
      }

      note
    }
  })
}

fn order_note(offer: Offer, timeline: Timeline, order: Order, at: Size) -> Note {
  title = "{offer.events[order.earlier].name}, then {offer.events[order.later].name}"
  if [order.earlier, order.later].first_where(event => timeline.dates[event] is none)
      is some(event) {
    problem = "{offer.events[event].name} has no date"
    return Note { at, status: :undated, title, value: "not checked", problems: [problem] }
  }

  details = [order.earlier, order.later].map(event => dated(offer, timeline, event))
  if timeline.conflicts[order.earlier].has(:later_than(order.later)) {
    Note { at, status: :impossible, title, value: "out of order", details }
  } else {
    Note { at, title, value: "in order", details }
  }
}

fn deadline_note(
  offer: Offer,
  office: Office,
  timeline: Timeline,
  event: EventId,
  at: Size,
) -> Note {
  title = offer.events[event].name
  day = timeline.dates[event] else return Note {
    at,
    status: :undated,
    title,
    value: "no date",
    problems: [why_undated(offer, office, timeline, event)],
    details: limit_details(offer, office, timeline, event),
  }

  problems = timeline.conflicts[event].map(conflict => describe(offer, timeline, event, conflict))
  status: Status = if problems.is_empty() { :fine } else { :impossible }
  var note = Note { at, status, title, value: days.full(day), problems }
  if not offer.events[event].is_task {
    note.caveat = if offer.last_day == event {
      "checked only against Acceptance"
    } else {
      "not checked: not read as a task"
    }
  }

  note.details = if offer.events[event].rule is :counted(offset, from) {
    ["{offset} {offer.events[from].name}"] + workings(office, timeline.day_of(from), offset, day)
  } else {
    limit_details(offer, office, timeline, event)
  }

  if timeline.source(event) is not none {
    note.details.push(trail(timeline.chain(event)[1..], link => dated(offer, timeline, link)))
  }

  if not office.is_business_day(day) and offer.events[event].is_task {
    note.details.push("falls on {closed_day(office, day)}")
  }

  note
}

// If the event has several limits, lists each with its own date, and says which governs.
fn limit_details(offer: Offer, office: Office, timeline: Timeline, event: EventId) -> List<Text> {
  :limited(limits) = offer.events[event].rule else return []
  governing = ruling_of(offer, office, timeline.dates, limits)?.governing
  own_days = limits.list.map(limit => schedule.day_of(offer, office, timeline.dates, limit.basis))
  years = Set.of(own_days.filter_map(day => days.format("%Y", try day)))
  var details = choice_heading(limits)
  for at, limit in limits.list {
    day = own_days[at] else {
      details.push("{limit_name(offer, limit)}: no date")
      continue
    }

    date = if years.size > 1 { days.format("%b %-d, %Y", day) } else { days.brief(day) }
    details.push(
      "{limit_name(offer, limit)}: {date}{if governing == at { " (governs)" } else { "" }}"
    )
    if limit.basis is :counted(offset, from) {
      details += workings(office, timeline.day_of(from), offset, day)
    }
  }

  details
}

fn choice_heading(limits: Limits) -> List<Text> {
  match (limits.list.count(limit => limit.role is :option), limits.pick) {
    (1, _) => []
    (2, _) => ["the {limits.pick.name} of"]
    (_, :earlier) => ["the earliest of"]
    (_, :later) => ["the latest of"]
  }
}

// As in "no later than 3 days before Closing".
fn limit_name(offer: Offer, limit: Limit) -> Text {
  lead = match limit.role {
    :option => ""
    :floor => "no earlier than "
    :cap => "no later than "
  }

  match limit.basis {
    :on(_) => "{lead}the written date"
    :counted(:by | :on_or_after, from) if limit.role is not :option =>
      "{lead}{offer.events[from].name}"
    :counted(offset, from) => "{lead}{offset} {offer.events[from].name}"
  }
}

// How the count from an event's day came to end on `day`.
fn workings(office: Office, event_day: Day, offset: Offset, day: Day) -> List<Text> {
  match offset {
    :period(period) => adjustments(office, event_day, period, day)
    :at_earliest(window) => adjustments(office, event_day, window, day)
    :window(window) => window_details(office, event_day, window)
    :by | :on_or_after => []
  }
}

pub fn describe(offer: Offer, timeline: Timeline, event: EventId, conflict: Conflict) -> Text {
  (side, other) = match conflict {
    :past_closing => ("past", closing)
    :before_acceptance => ("before", acceptance)
    :later_than(other) => ("too late for", other)
    :earlier_than(other) => ("too early for", other)
    :floor_after_cap(floor, cap) =>
      return "its floor is {(floor - cap).with_noun("day", "days")} later than its cap"
    :lapsed(limit) => {
      late = timeline.day_of(event) - limit
      return "{late.with_noun("day", "days")} late, due by {days.brief(limit)}"
    }
  }

  gap = (timeline.day_of(event) - timeline.day_of(other)).abs()
  "{gap.with_noun("day", "days")} {side} {offer.events[other].name}"
}

fn window_details(office: Office, event_day: Day, window: Window) -> List<Text> {
  first =
    counting.first_day(office, event_day, window) else return ["its first day is off the calendar"]
  ["first day {days.brief(first)}"] + adjustments(office, event_day, window, first)
}

// What the office's conventions did, where the date isn't what the bare words suggest.
fn adjustments(office: Office, event_day: Day, period: Period, day: Day) -> List<Text> {
  if period.count == 0 { return [] }
  last = counting.last_counted_day(office, event_day, period) else panic("the count gave a date")
  if not counting.counts_business_days(office, period) {
    return if last == day {
      []
    } else {
      ["moved from {days.brief(last)}, {closed_day(office, last)}"]
    }
  }

  var found = List<Text>()
  if period.unit is :days { found.push("counted in business days") }
  for holiday, name in office.holidays {
    is_passed = min(event_day, day) <= holiday <= max(event_day, day)
    if is_passed and (holiday != event_day or office.counts_event_day) {
      found.push("skips {days.brief(holiday)}, {name}")
    }
  }

  found
}

fn why_undated(offer: Offer, office: Office, timeline: Timeline, event: EventId) -> Text {
  chain = timeline.chain(event)
  root = chain[chain.size - 1]
  if timeline.source(root) is some(again) {
    links = trail(chain[1..] + [again], link => offer.events[link].name)
    return "{if again == event { "in" } else { "depends on" }} a circle: {offer.events[event].name} {links}"
  }

  name = offer.events[root].name
  match offer.events[root].rule {
    :unnamed => "depends on \"{name}\", and the offer doesn't say when that is"
    :unclear(flaw) if chain.size == 1 => flaw.explanation
    :unclear(:redefined) => "depends on \"{name}\", which this offer defines as something else"
    :unclear(_) => "depends on {name}, whose wording is unclear"
    else => match chain.first_where(
      link => has_disputed_days(offer, office, timeline.followed[link])
    ) {
      some(link) if link == event =>
        "the offer and the office disagree on whether these are business days"
      some(link) =>
        "depends on {offer.events[link].name}, whose days the offer and the office disagree on"
      none => "the count runs off the calendar"
    }
  }
}

fn has_disputed_days(offer: Offer, office: Office, basis: Basis?) -> Bool {
  basis is some(:counted(offset, _)) and is_disputed(offer, office, offset)
}

fn trail(links: [EventId], label: fn(EventId) -> Text) -> Text {
  shown = links.first_items(max_links_shown).map(link => "← {label(link)}").join(" ")
  if links.size > max_links_shown { "{shown} ← {links.size - max_links_shown} more" } else { shown }
}

fn dated(offer: Offer, timeline: Timeline, event: EventId) -> Text {
  "{offer.events[event].name} {days.brief(timeline.day_of(event))}"
}

fn closed_day(office: Office, day: Day) -> Text {
  office.holidays.get(day) else days.format("a %A", day)
}

pub spec fn reports(note: Note, mention: Mention, timeline: Timeline) -> Bool {
  note.at == mention.span.start and match mention.topic {
    :deadline(event) => reports_deadline(note, event, timeline)
    :order(order) => reports_order(note, order, timeline)
  }
}

// A date that isn't a task's says "not checked", unless it's the last day for acceptance, and no
// task's date has a caveat.
pub spec fn owns_up(note: Note, mention: Mention, offer: Offer, timeline: Timeline) -> Bool {
  :deadline(event) = mention.topic else return true
  (some(some(_)), some(stated)) =
    (timeline.dates.get(event), offer.events.get(event)) else return true
  if stated.is_task { return note.caveat == "" }
  note.caveat
    == if offer.last_day == event {
      "checked only against Acceptance"
    } else {
      "not checked: not read as a task"
    }
}

spec fn reports_deadline(note: Note, event: EventId, timeline: Timeline) -> Bool {
  some(some(day)) =
    timeline.dates.get(event) else return note.status is :undated and note.value == "no date"
  conflicts = timeline.conflicts.get(event) else return false
  note.value == days.full(day)
    and note.problems.size == conflicts.size
    and note.status == if conflicts.size == 0 { :fine } else { :impossible }
}

spec fn reports_order(note: Note, order: Order, timeline: Timeline) -> Bool {
  (some(some(_)), some(some(_))) = (
    timeline.dates.get(order.earlier),
    timeline.dates.get(order.later),
  ) else return note.status is :undated and note.value == "not checked"
  conflicts = timeline.conflicts.get(order.earlier) else return false
  if conflicts.has(:later_than(order.later)) {
    note.status is :impossible and note.value == "out of order"
  } else {
    note.status is :fine and note.value == "in order"
  }
}
