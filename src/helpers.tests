import time
import ./counting { Period }
import ./days { Day }
import ./limits { Limit, Limits, Pick, Role }
import ./margin { Note }
import ./month
import ./offer { Event, EventId, Offer, Order, Rule }
import ./office { Office }
import ./review
import ./schedule { Trial }
import ./wording

pub const closes = "Closing is on February 26, 2027."

// Its inspection is on February 11, if it's accepted on February 1.
pub const inspected = "{closes} Inspection is due ten days after acceptance."

pub fn day(written: Str) -> Day {
  (time.Date.parse(written) else panic("{written} isn't a date")).day_number()
}

// The usual conventions, with a holiday on two Mondays.
pub fn winter_office() -> Office {
  var office = Office {}
  office.holidays[day("2027-01-18")] = "King Day"
  office.holidays[day("2027-02-15")] = "Presidents' Day"
  office
}

pub fn days_after(count: Size, from: EventId) -> Rule {
  :counted(:period(Period { count, unit: :days, direction: :after }), from)
}

pub fn days_before(count: Size, from: EventId) -> Rule {
  :counted(:period(Period { count, unit: :days, direction: :before }), from)
}

// Each limit is given as the rule that it would be by itself.
pub fn limited(list: [(Role, Rule)], pick: Pick = :earlier, picks_event: Bool = false) -> Rule {
  :limited(Limits {
    list: list.map(((role, rule)) => match rule {
      :on(date) => Limit { role, basis: :on(date) }
      :counted(offset, from) => Limit { role, basis: :counted(offset, from) }
      else => panic("that isn't a limit")
    }),
    pick,
    picks_event,
  })
}

// The first two rules are for acceptance and closing.
pub fn offer_with(rules: [Rule], orders: [Order] = []) -> Offer {
  Offer { events: rules.map(rule => Event { name: "", rule }), orders }
}

// The margin of an offer that's accepted on Monday, February 1, 2027, in an office with these
// lines.
pub fn notes_for(text: Str, office: Str = "") -> List<Note> {
  review.of_offer(text, office, Trial { today: day("2027-02-01") }).notes
}

// Each note, as in "Survey: Mon Feb 8, 2027 | 3 days past Closing", for an offer that's accepted on
// February 1, 2027. The office has that month's holiday, and any conventions that are given.
pub fn margin_for(text: Str, conventions: Str = "") -> List<Text> {
  office = "holiday: 2027-02-15 Presidents' Day\n{conventions}"
  review.of_offer(text, office, Trial { today: day("2027-01-08"), tried: day("2027-02-01") }).notes
    .map(note => (["{note.title}: {note.value}"] + note.problems).join(" | "))
}

// What the margin has for a sentence, in an offer with an inspection on February 11 and a closing
// on February 26. It's as in "Mon Feb 8, 2027", or "no date" if none of its notes has one.
pub fn shown_for(sentence: Str) -> Text {
  var values = notes_for("{inspected} {sentence}")[2..]
    .map(note => if note.status is :undated { "no date" } else { note.value })
  values.dedup()
  values.join("; ")
}

// Says which sentence it was, if it fails.
pub fn expect_no_date(timing: Str) {
  expect "{timing}: {shown_for("Survey is due {timing}.")}" == "{timing}: no date"
}

// The notes of an offer, each as in "Survey: Mon Feb 8, 2027 | a problem | a detail". The office
// has the sample's holidays, and today is January 8, 2027.
pub fn full_notes(text: Str, tried: Str = "2027-02-01") -> List<Text> {
  office = "holiday: 2027-01-18 King Day\nholiday: 2027-02-15 Presidents' Day"
  review.of_offer(text, office, Trial { today: day("2027-01-08"), tried: day(tried) }).notes
    .map(note => (["{note.title}: {note.value}"] + note.problems + note.details).join(" | "))
}

// Which days of the coming month fit, as in "Jan 8-Jan 12 fits, Jan 13-Feb 8 out_of_order".
pub fn month_of(text: Str) -> Text {
  today = day("2027-01-08")
  verdicts = month.try_each_day(wording.read(text).offer, winter_office(), today)
    .map(timeline => month.verdict_of(timeline))
  lines = month.stretches(today, verdicts).map(stretch => {
    "{days.brief(stretch.first)}-{days.brief(stretch.last)} {stretch.verdict.outcome().name}"
  })

  lines.join(", ")
}
