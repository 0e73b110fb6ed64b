import ./helpers { day }

expect read(template).office == Office {} and read("").office == Office {}

test "each line sets its own convention" {
  file = read("""
    \u{feff}Weekend: Friday, saturday\r
    days: business
    short period: 5 days
    day one: same day
    closed day after: stay
    closed day before: next
    holiday: 2027-07-05 4th of July
    """)
  expect file.office == Office {
    weekend: [:friday, :saturday],
    holidays: Map.of_pairs([(day("2027-07-05"), "4th of July")]),
    plain_days_are_business: true,
    short_period: 5,
    counts_event_day: true,
    roll_after: :stay,
    roll_before: :next,
  }

  expect read("weekend: none").office == Office { weekend: [] }
}

test "a holiday's name may have an ordinal or a dash in it" {
  name = each("July 4th", "- Christmas", "COVID-19 closure", "Town meeting")
  expect read("holiday: 2027-07-05 {name}").office?.holidays
    == Map.of_pairs([(day("2027-07-05"), "{name}")])
}

test "one bad line leaves no office to count by" {
  line = each(
    "holliday: 2027-01-18",
    "holiday: 2027-02-30",
    "holiday: 2027-12-24 to 2027-12-26",
    "holiday: 2027-12-24 to 26th",
    "holiday: 2027-12-24 Through Monday",
    "holiday: 2027-12-24 -26",
    "holiday: 2027-12-24 ,2027-12-25",
    "holiday: 2027-12-24 Christmas (2027-12-25)",
    "weekend:",
    "weekend: monday, tuesday, wednesday, thursday, friday, saturday, sunday",
    "short period: -1",
    "day one: first",
    "closed day after: later",
    "days: calendar",
  )
  file = read("days: business\n{line}")
  expect file.office is none
  expect file.lines.map(found => (found.start, found.is_mistake)) == [(0, false), (15, true)]
}

test "any text can be read" (text: Text) { _ = read("holiday: 2027-01-18 {text}\n{text}") }

test "a range of holidays isn't taken for one day and its name" {
  expect read(
    "holiday: 2027-12-24 {each("- 26th", "till 26th", "Christmas through Dec 26th")}"
  ).office is none
}

test "a holiday's line is a mistake if anything joins another day to it" {
  name = each("", "Christmas", "Christmas Eve")
  for joint in [
    " to ", " through ", " thru ", " until ", " till ", " and ", " & ", " + ", " - ", " – ", " -",
    " , ", " /",
  ] {
    for other in [
      "26", "26th", "the 26th", "Dec 26th", "December 26", "Dec26", "Monday", "2027-12-26",
    ] {
      line = "holiday: 2027-12-24 {name}{joint}{other}"
      expect (line, read(line).office) is (_, none)
    }
  }
}

test "a name that joins no day to the holiday is only a name" {
  name = each(
    "Lewis and Clark Day",
    "Easter Monday",
    "Memorial Day - observed",
    "Day after Thanksgiving",
    "Founders' Day, office closed",
    "May Day",
  )
  expect read("holiday: 2027-12-24 {name}").office is not none
}

test "a line lists the office's names for acceptance or closing, or none" {
  file = read("Acceptance is called: Effective Date,Ratification\nclosing is called: NONE")
  expect file.lines.map(line => line.message)
    == ["In an offer, each of these means acceptance.", "There's no other name for closing."]
  expect file.office is some(office) and office.aliases.all(alias => alias.landmark is :acceptance)
}

test "a line of names is a mistake unless each is one event's name" {
  listed = each(
    "",
    ",",
    "Settlement,",
    "Settlement,, Completion",
    "none, Settlement",
    "Settlement or Completion",
    "Settlement, and Completion",
    "Settlement; Completion",
    "Settlement/Completion",
    `"Settlement"`,
    "the",
    "Date",
    "Due",
    "Buyer",
    "ten days",
    "February 26",
    "no later than",
  )
  file = read("{each("acceptance", "closing")} is called: {listed}")
  expect file.office is none and file.lines.map(line => line.is_mistake) == [true]
}

test "no name means both events, and neither line is stated twice" {
  line = each(
    "closing is called: {each("Effective Date", "Settlement, the effective day", "Date of Sign-Off")}",
    "closing is called: {each("Acceptance", "Mutual Acceptance")}",
    "acceptance is called: {each("none", "Ratification")}",
  )
  file = read("acceptance is called: Effective Date, Signoff\n{line}")
  expect file.office is none and file.lines.map(found => found.is_mistake) == [false, true]
  expect read("acceptance is called: Close of Escrow").office is none
}

test "an event's usual name may be listed for it" {
  expect read("closing is called: Closing Date, Close of Escrow, closing").office is not none
}

test "any names can be read" (text: Text) { _ = read("closing is called: {text}") }
