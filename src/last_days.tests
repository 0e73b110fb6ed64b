import ./helpers { detailed_notes, last_detailed_note, notes_for }

test "an offer that was accepted has that date, and its last day is only a limit" {
  (accepted, acceptance_note, inspection) = each(
    ("January 11", "Mon Jan 11, 2027", "Thu Jan 21, 2027"),
    ("January 12", "Tue Jan 12, 2027", "Fri Jan 22, 2027"),
    ("January 14", "Thu Jan 14, 2027 | 2 days late, due by Jan 12", "Mon Jan 25, 2027"),
  )
  text = """
    This offer must be accepted by January 12, 2027. The offer was accepted on {accepted}, 2027.
    Inspection is due ten days after acceptance.
    """
  notes = detailed_notes(text, tried: none)
  expect notes[..2] == ["Last day to accept: Tue Jan 12, 2027", "Acceptance: {acceptance_note}"]
  expect notes[2].starts_with("Inspection: {inspection} | 10 days after Acceptance")
  expect notes_for(text, tried: none).map(note => note.caveat[..])
    == ["checked only against Acceptance", "", ""]
}

test "an accepted offer keeps its date if its last day has none, and the reverse isn't guessed" {
  accepted = "The offer was accepted on January 11, 2027."
  limit = each("January 12", "January 12, 2027. Acceptance is due on January 13, 2027")
  notes = detailed_notes("{accepted} This offer must be accepted by {limit}.", tried: none)
  expect notes[0] == "Acceptance: Mon Jan 11, 2027"
  expect notes[1].starts_with("Last day to accept: no date")

  other = each("Acceptance is on", "The offer was to be accepted on")
  expect last_detailed_note(
    "Acceptance is due on January 12, 2027. {other} January 11, 2027.",
    tried: none,
  ) == "Acceptance: no date | it's given two different deadlines"
}
