// Reads the file in which an office states its conventions and holidays.
import time
import unicode
import ./aliases
import ./days { Weekday }
import ./office { Office, Roll }
import ./words { Landmark, text_at }
import ./written_dates

const ascii_digits = ascii_set("0123456789")

// What an office starts from. It spells out the convention that applies when a line is left out.
pub const template = """
  # How this office counts days.
  weekend: Saturday, Sunday
  days: calendar
  short period: none
  day one: next day
  closed day after: next
  closed day before: previous
  acceptance is called: none
  closing is called: none

  # Add a line like this for each holiday:
  # holiday: 2027-01-18 King Day

  """

// What a line was taken to mean, or what's wrong with it. `start` is its offset in the file.
pub data Line { start: Size, message: Text, is_mistake: Bool }

pub data OfficeFile { office: Office?, lines: List<Line> }

type Mistake { message: Text }

pub fn read(text: Str) -> OfficeFile {
  // A line that can't be read is never just skipped, since every date could depend on it.
  claim (result.office is none) == result.lines.any(line => line.is_mistake)

  var office = Office {}, stated = Set<Text>(), lines = List<Line>(), start = 0
  for whole in text.split('\n') {
    content = unicode.trim(whole.trim_prefix("\u{feff}"))
    if not content.is_empty() and not content.starts_with("#") {
      lines.push(
        (Line {
          start,
          message: apply(edit office, edit stated, content),
          is_mistake: false,
        }) catch mistake {
          Line { start, message: mistake.message, is_mistake: true }
        }
      )
    }

    start += whole.size + 1
  }

  OfficeFile { office: if lines.any(line => line.is_mistake) { none } else { office }, lines }
}

// Applies one line, and returns what it means.
fn apply(edit office: Office, edit stated: Set<Text>, line: Str) -> Text {
  (label, rest) = line.cut(':')
  key = label.trim().lower_ascii()
  written = (rest else "").trim()
  if key == "holiday" { return add_holiday(edit office, written) }
  if stated.has(key) {
    fail Mistake { message: "\"{key}\" is already stated above." }
  }

  value = written.lower_ascii()
  meaning = match key[..] {
    "weekend" => set_weekend(edit office, value)
    "days" => {
      office.plain_days_are_business = is_second(value, "calendar", "business")
      "\"Ten days\" means ten {value} days."
    }
    "short period" => set_short_period(edit office, value)
    "day one" => {
      office.counts_event_day = is_second(value, "next day", "same day")
      "The event's own day {if office.counts_event_day { "is day one" } else { "isn't counted" }}."
    }
    "closed day after" => set_roll(edit office.roll_after, value, "after")
    "closed day before" => set_roll(edit office.roll_before, value, "before")
    "acceptance is called" => add_aliases(edit office, written, :acceptance)
    "closing is called" => add_aliases(edit office, written, :closing)
    else => fail Mistake {
      message: "Start with weekend:, days:, short period:, day one:, closed day after:, closed day before:, acceptance is called:, closing is called: or holiday:",
    }
  }

  stated.add(key)
  meaning
}

fn is_second(value: Str, first: Str, second: Str) -> Bool {
  if value != first and value != second { fail Mistake { message: "Write {first} or {second}." } }
  value == second
}

fn set_weekend(edit office: Office, value: Str) -> Text {
  office.weekend = []
  if value == "none" { return "Only holidays are closed days." }
  for word in value.split(',') {
    weekday = Weekday.from_name(word.trim())
      else fail Mistake { message: "Write none, or days such as Saturday, Sunday." }
    office.weekend.push_unique(weekday)
  }

  if office.weekend.size == 7 { fail Mistake { message: "Leave at least one business day." } }
  "These aren't business days."
}

fn set_short_period(edit office: Office, value: Str) -> Text {
  if value == "none" { return "Short periods count as others do." }
  digits = value.trim_suffix(" days").trim_suffix(" day")
  some(some(count)) = digits.parse_digits(10).map(number => Size.of(number))
    else fail Mistake { message: "Write none, or a length such as 5 days." }

  office.short_period = count
  "A period of up to {count.with_noun("day", "days")} counts only business days."
}

fn set_roll(edit roll: Roll, value: Str, side: Str) -> Text {
  roll = Roll.from_name(value) else fail Mistake { message: "Write next, previous or stay." }
  effect = if roll is :stay { "stays there" } else { "moves to the {roll.name} business day" }
  "A deadline {side} an event that lands on a closed day {effect}."
}

fn add_aliases(edit office: Office, value: Str, landmark: Landmark) -> Text {
  if value.equals_no_case_ascii("none") { return "There's no other name for {landmark.name}." }
  for name in value.split(',') {
    spellings = aliases.of(name, landmark)
      else fail Mistake { message: "Write none, or events' names with commas between them." }
    if spellings.any(alias => alias.clashes(office.aliases)) {
      fail Mistake { message: "\"{name.trim()}\" can't mean both acceptance and closing." }
    }

    office.aliases += spellings
  }

  "In an offer, each of these means {landmark.name}."
}

fn add_holiday(edit office: Office, value: Str) -> Text {
  (written, rest) = value.cut(' ')
  name = (rest else "Holiday").trim()
  date = time.Date.parse(written)
    else fail Mistake { message: "Write a date such as 2027-01-18, and then its name." }

  if could_add_days(name) {
    fail Mistake { message: "Give each day its own line, with no other day or number in its name." }
  }

  office.holidays[date.day_number()] = name
  "Closed on {days.full(date.day_number())}."
}

// The end of "2027-12-24 to 26th" or "2027-12-24 (2027-12-25)" mustn't be taken for a name.
fn could_add_days(name: Str) -> Bool {
  tokens = words.tokens_of(name).filter(token => token.text != "the")
  has_bare_number = name.words().any(word => {
    word.bytes.any(byte => byte.is_digit()) and not word.bytes.any(byte => byte.is_letter())
  })

  has_bare_number or is_joining_word(text_at(tokens, 0)) or any at, token in tokens {
    (is_joining_word(token.text) or token.text[..] is "&" | "+" | "-" | "–" | "—" | "," | "/")
      and could_start_a_day(text_at(tokens, at + 1))
  }
}

fn is_joining_word(word: Str) -> Bool {
  word is "to" | "through" | "thru" | "until" | "till" | "and"
}

fn could_start_a_day(word: Str) -> Bool {
  word.get(0) is some('0'..='9')
    or written_dates.month(word.trim_chars(ascii_digits)) is not none
    or written_dates.weekday(word) is not none
}
