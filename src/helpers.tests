import time
import ./counting { Period }
import ./days { Day }
import ./limits { Limit, Limits, Pick, Role }
import ./margin { Note }
import ./month
import ./offer { Event, EventId, Offer, Order, Rule }
import ./office { Office }
import ./office_file
import ./review
import ./schedule { Trial }
import ./wording

pub const closes = "Closing is on February 26, 2027."

// Its inspection is on February 11, if it's accepted on February 1.
pub const inspected = "{closes} Inspection is due ten days after acceptance."

pub fn day(written: Str) -> Day {
  (time.Date.parse(written) else panic("{written} isn't a date")).day_number()
}

pub const january_8 = day("2027-01-08")
pub const february_1 = day("2027-02-01")  // It's a Monday.

// These are the sample office's holidays between January 8 and May. Both are Mondays.
const winter_holidays = "holiday: 2027-01-18 King Day\nholiday: 2027-02-15 Presidents' Day"

// The usual conventions, with those holidays.
pub fn winter_office() -> Office {
  office_file.read(winter_holidays).office else panic("the holidays have a mistake")
}

pub fn days_after(count: Size, from: EventId) -> Rule {
  :counted(:period(Period { count, unit: :days, direction: :after }), from)
}

pub fn days_before(count: Size, from: EventId) -> Rule {
  :counted(:period(Period { count, unit: :days, direction: :before }), from)
}

// Each limit is given as the rule that it would be by itself.
pub fn limited(list: [(Role, Rule)], pick: Pick = :earlier, picks_event: Bool = false) -> Rule {
  :limited(Limits {
    list: list.map(((role, rule)) => match rule {
      :on(date) => Limit { role, basis: :on(date) }
      :counted(offset, from) => Limit { role, basis: :counted(offset, from) }
      else => panic("that isn't a limit")
    }),
    pick,
    picks_event,
  })
}

// The first two rules are for acceptance and closing.
pub fn offer_with(rules: [Rule], orders: [Order] = []) -> Offer {
  Offer { events: rules.map(rule => Event { name: "", rule }), orders }
}

// The margin of an offer, which the helpers below only print. Today is Friday, January 8, 2027, and
// that's the day of acceptance if none is `tried`. `rules` has any more lines for the office's
// file.
pub fn notes_for(
  text: Str,
  rules: Str = "",
  tried: Day? = february_1,
  holidays: Str = winter_holidays,
) -> List<Note> {
  review.of_offer(text, "{holidays}\n{rules}", Trial { today: january_8, tried }).notes
}

// Each note, as in "Repairs: Mon Mar 1, 2027 | 3 days past Closing".
pub fn dates_and_problems(text: Str, rules: Str = "") -> List<Text> {
  notes_for(text, rules).map(note => without_details(note))
}

// Each note, as in "Survey: Mon Feb 8, 2027 | a problem | a detail".
pub fn detailed_notes(text: Str, rules: Str = "", tried: Day? = february_1) -> List<Text> {
  notes_for(text, rules, tried).map(note => with_details(note))
}

pub fn last_detailed_note(text: Str, rules: Str = "", tried: Day? = february_1) -> Text {
  detailed_notes(text, rules, tried).last() else panic("the offer has no notes")
}

pub fn with_details(note: Note) -> Text { ([without_details(note)] + note.details).join(" | ") }

fn without_details(note: Note) -> Text {
  (["{note.title}: {note.value}"] + note.problems).join(" | ")
}

// What the margin has for a sentence, in an offer with an inspection on February 11 and a closing
// on February 26, and an office with no holidays. It's as in "Mon Feb 8, 2027", or "no date" if
// none of its notes has one.
pub fn shown_for(sentence: Str) -> Text {
  var values = notes_for("{inspected} {sentence}", holidays: "")[2..]
    .map(note => if note.status is :undated { "no date" } else { note.value })
  values.dedup()
  values.join("; ")
}

// Says which sentence it was, if it fails.
pub fn expect_no_date(timing: Str) {
  expect "{timing}: {shown_for("Survey is due {timing}.")}" == "{timing}: no date"
}

// Which days of the coming month fit, as in "Jan 8-Jan 12 fits, Jan 13-Feb 8 out_of_order".
pub fn month_of(text: Str) -> Text {
  verdicts = month.try_each_day(wording.read(text).offer, winter_office(), january_8)
    .map(timeline => month.verdict_of(timeline))
  lines = month.stretches(january_8, verdicts).map(stretch => {
    "{days.brief(stretch.first)}-{days.brief(stretch.last)} {stretch.verdict.outcome().name}"
  })

  lines.join(", ")
}
