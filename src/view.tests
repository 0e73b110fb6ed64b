import sim
import system { FakeDisk, FakeLog }
import tasks
import ./helpers { closes, day }

with Fs, Disk, FileInfo, FileControl = FakeDisk.new(), Log = FakeLog.new()

const ctrl_c = "\x03"
const ctrl_d = "\x04"
const ctrl_k = "\x0b"
const ctrl_o = "\x0f"
const ctrl_q = "\x11"
const ctrl_r = "\x12"
const ctrl_s = "\x13"
const ctrl_t = "\x14"
const ctrl_y = "\x19"
const ctrl_z = "\x1a"
const up = "\x1b[A"
const down = "\x1b[B"
const right = "\x1b[C"
const left = "\x1b[D"
const escape = "\x1b"
const backspace = "\x7f"
const holidays = "holiday: 2027-01-18 King Day"

// An agent at an 80-column terminal on Friday, January 8, 2027.
type Desk { app: App, session: ui.Session }

fn Desk.new(offer: Text? = none, size: (Int, Int) = (80, 24)) -> Desk {
  app = App {
    offer: Document("offer.txt", offer),
    office: Document("office.txt", holidays),
    trial: Trial { today: day("2027-01-08") },
  }

  var desk = Desk { app, session: ui.Session.new(size) }
  _ = desk.press("")
  desk
}

// Returns the screen after these keys.
fn Desk.press(edit self, keys: Str) -> Text {
  @session.send_keys(keys)
  @session
    .render((edit provider) => with ui.View = edit provider {
      show(edit @app, Paths { offer: "offer.txt", office: "office.txt" })
    })
    .text()
}

test "the margin keeps up with each key" {
  var desk = Desk()
  expect desk.press("").contains("Type the offer here")
  expect desk.press("Inspection is due ten days after acceptanc").contains("no date")
  screen = desk.press("e")
  expect screen.lines()[..5].map(line => line.trim()).join("\n") == """
    offer.txt (not saved)                       If accepted today, Fri Jan 8, 2027
    Inspection is due ten days after         │ ✓ Inspection       Tue Jan 19, 2027
    acceptance                               │   10 days after Acceptance
    │   moved from Jan 18, King Day
    │   ← Acceptance Jan 8
    """
  expect not desk.press(backspace).contains("Jan 19")
}

test "a window's note shows its last day and its first" {
  var desk = Desk(
    "Closing is on February 26, 2027.\nBuyer may make a final walk-through within 5 days prior to closing."
  )
  expect desk.press("").lines()[3..8].map(line => line.trim()).join("\n") == """
    within 5 days prior to closing.          │ ✓ Final walk-through
    │                    Fri Feb 26, 2027
    │   within 5 days before Closing
    │   first day Feb 21
    │   ← Closing Feb 26
    """
}

test "a change to the office's rules changes the dates, and a mistake there removes them" {
  var desk = Desk("Inspection is due ten days after acceptance.")
  expect desk.press("{ctrl_o}days: business\r{ctrl_o}").contains("Mon Jan 25, 2027")
  expect desk.press("{ctrl_o}x").contains("1 not understood")
  screen = desk.press(ctrl_o)
  expect screen.contains(review.office_mistake) and not screen.contains("Jan")
}

test "Tab goes to each problem in turn" {
  var desk = Desk("A is March 3. B is 2 days after acceptance. C is March 4.")
  for expected in [5, 49, 5] {
    _ = desk.press("\t")
    expect desk.app.offer.cursor() == expected
  }
}

const late_repairs = """
  Closing is January 15, 2027.
  Survey is January 12, 2027.
  Repairs are January 20, 2027.
  Repairs are before the survey.
  Keys are due soon.
  """

test "the screen shows every problem of a task, and counts the notes of each kind" {
  var desk = Desk(late_repairs)
  screen = desk.press("")
  expect screen.contains("✗ Repairs          Wed Jan 20, 2027")
  expect screen.contains("5 days past Closing") and screen.contains("8 days too late for Survey")
  expect screen.contains("✗ 2 out of order  ? 1 with no date  ✓ 2 fine")
}

test "Tab stops at an impossible date, a broken order and a missing date alike" {
  var desk = Desk(late_repairs)
  for phrase in ["January 20", "before the survey", "due soon"] {
    _ = desk.press("\t")
    expect late_repairs[desk.app.offer.cursor()..].starts_with(phrase)
  }
}

test "any text can be drawn on a screen of any size" (text: Text, columns: u8, rows: u8) {
  var desk = Desk(
    "{text} is 2 days after acceptance. Closing is 2 days after {text}",
    (Int(columns), Int(rows) / 8),
  )
  _ = desk.press("\x1b[6~{ctrl_o}")
}

test "a save writes what has changed, and nothing else" {
  var desk = Desk()
  expect not desk.press("one{ctrl_s} two{ctrl_s}").contains("not saved")
  expect Fs.files["offer.txt"] == "one two" and not Fs.files.has("office.txt")
}

test "quitting asks about unsaved changes to either document" {
  var desk = Desk()
  expect desk.press("{each("", ctrl_o)}x{each(ctrl_q, ctrl_c)}").contains("Save before you quit?")
  _ = desk.press(escape)
  expect not desk.session.has_quit() and desk.app.has_changes()
  _ = desk.press("{ctrl_q}{ctrl_d}")
  expect desk.session.has_quit() and Fs.files.is_empty()
}

test "typing on after Ctrl-C keeps her work, and Ctrl-D discards it" {
  Fs.files["offer.txt"] = copy "Wording.".bytes
  var desk = Desk("Wording.")
  screen = desk.press("New words. {ctrl_c}and added")
  expect not desk.session.has_quit()
  expect screen.contains("Save before you quit?") and screen.contains("Ctrl-D")

  screen_after = desk.press(escape)
  expect screen_after.contains("New words. Wording.") and not screen_after.contains("you quit?")
  _ = desk.press("{ctrl_q}{ctrl_d}")
  expect desk.session.has_quit() and Fs.files["offer.txt"] == "Wording."
}

test "on any screen, a typed character or a paste leaves her work in the editor or in its file" {
  opening = each("", ctrl_c, ctrl_q, ctrl_s, ctrl_t, ctrl_o, "\x1bOP")
  is_in_the_way = each(false, true)
  var typing: List<Text> = ["\r", "\t", "é", "\x1b[200~d{ctrl_d}\x1b[201~"]
  for byte in u8(' ')..=u8('~') { typing.push("{Char(byte)}") }
  for typed in typing {
    Fs.files["offer.txt"] = copy (if is_in_the_way { "theirs" } else { "" }).bytes
    var desk = Desk("")
    _ = desk.press("mine{opening}{typed}")
    kept = if desk.session.has_quit() {
      Fs.files["offer.txt"].utf8_lossy()
    } else {
      desk.app.offer.text()
    }

    expect (typed[..], kept.first_bytes(4)) == (typed[..], "mine")
  }
}

test "a save that fails says so, and doesn't quit" {
  Fs.free_bytes = 0
  var desk = Desk()
  expect desk.press("x{ctrl_q}s").contains("Not saved")
  expect not desk.session.has_quit() and desk.app.has_changes()
}

test "someone else's changes are replaced only when she says so, a file at a time" {
  var desk = Desk()
  for name in ["offer.txt", "office.txt"] { Fs.files[name] = copy "theirs".bytes }
  expect desk.press("mine{ctrl_o}#{ctrl_s}typing on\r").contains("offer.txt was changed")
  expect Fs.files["offer.txt"] == "theirs"
  expect desk.press(ctrl_r).contains("office.txt was changed")
  expect Fs.files["offer.txt"] == "mine" and Fs.files["office.txt"] == "theirs"
}

test "of two agents who save at the same time, one is told that she didn't" {
  names = ["ann", "bea"]
  is_asked = tasks.map(names, name => {
    var desk = Desk()
    desk.press("{name}{ctrl_s}").contains("Replace the file?")
  })

  expect is_asked[0] != is_asked[1]
  expect Fs.files["offer.txt"] == if is_asked[0] { "bea" } else { "ann" }
}

type Step = type_a_letter | save | replace_it | go_back | other_agent_saves | other_agent_removes

test "the file and the screen agree with a plain account of who saved what" (steps: List<Step>) {
  Fs.files["offer.txt"] = copy "first".bytes
  var desk = Desk("first"), typed = "", is_asked = false
  var file: Text? = "first", last_seen = "first"
  for turn, step in steps {
    match step {
      :type_a_letter => {
        _ = desk.press("r")
        if not is_asked { typed.add("r") }
      }
      :save => {
        _ = desk.press(ctrl_s)
        if not is_asked and "{typed}first" != last_seen {
          is_asked = file != last_seen
          if not is_asked { (file, last_seen) = ("{typed}first", "{typed}first") }
        }
      }
      :replace_it => {
        _ = desk.press(ctrl_r)
        if is_asked {
          (file, last_seen, is_asked) = ("{typed}first", "{typed}first", false)
        }
      }
      :go_back => {
        _ = desk.press(escape)
        is_asked = false
      }
      :other_agent_saves => {
        file = "theirs {turn}"
        Fs.files["offer.txt"] = copy "theirs {turn}".bytes
      }
      :other_agent_removes => {
        file = none
        _ = Fs.files.swap_remove("offer.txt")
      }
    }

    screen = desk.press("")
    expect Fs.files.get("offer.txt")?.utf8_lossy() == file
    expect desk.app.offer.text() == "{typed}first"
    expect screen.contains("Replace the file?") == is_asked
    expect screen.contains("(not saved)") == ("{typed}first" != last_seen)
  }
}

test "whatever the disk does, it quits only once the offer would outlast a power cut" {
  Fs.files["offer.txt"] = copy "wording".bytes
  var desk = Desk("wording")
  _ = desk.press("new {ctrl_q}")
  simulate(() => _ = desk.press("s"))
  Disk.restart(Sim.below(9))

  expect desk.app.offer.text() == "new wording"
  expect desk.session.has_quit() != desk.press("").contains("Not saved")
  expect Fs.files["offer.txt"] == "new wording"
    or Fs.files["offer.txt"] == "wording" and not desk.session.has_quit()
}

const tight_offer = """
  Acceptance is January 11, 2027. Closing is January 29, 2027.
  Inspection is due ten days after acceptance.
  """

test "the calendar shows which acceptance days push a task past closing" {
  var desk = Desk(tight_offer)
  screen = desk.press(ctrl_t)
  expect screen.contains("18✓  19✓  20✗  21✗")
  expect screen.contains("✓ Jan 8 to Jan 19: all fits") and screen.contains("✗ Jan 20 to Jan 29")
  expect screen.contains("past closing: Inspection")
  expect screen.contains("✗ Jan 30 to Feb 8") and screen.contains("past closing: Acceptance")
  expect desk.press("{down}{right}{right}").contains("3 days past Closing")
}

test "no day fits once the offer has lapsed, and the margin says how late a tried day is" {
  text = """
    Closing is on February 26, 2027. This offer must be accepted by January 12, 2027.
    Inspection is due ten days after acceptance.
    """
  var desk = Desk(text)
  untried = desk.press("")
  expect untried.contains("Fri Jan 22, 2027") and untried.contains("✓ 3 fine")

  calendar = desk.press(ctrl_t)
  expect calendar.contains("✓ Jan 8 to Jan 12: all fits") and calendar.contains("! Jan 13 to Feb 8")
  expect calendar.contains("out of order: Acceptance")
  expect desk.press("{down}{right}").contains("8 days late")

  tried = desk.press("\r")
  expect tried.contains("✗ Acceptance       Wed Jan 20, 2027") and tried.contains("8 days late")
  expect tried.contains("✓ Inspection        Mon Feb 1, 2027")

  var accepted = Desk(text.replace("must be accepted by", "was accepted on"))
  expect accepted.press(ctrl_t).contains("✓ Jan 8 to Feb 8: all fits")
}

test "a day from the calendar dates the margin until it's reset" {
  var desk = Desk(tight_offer)
  screen = desk.press("{ctrl_t}{down}{down}\r")
  expect screen.contains("Trying acceptance on Mon Jan 25, 2027")
    and screen.contains("6 days past Closing")
  expect desk.press("{ctrl_t}{down}{escape}") == screen
  expect desk.press("{ctrl_t}r").contains("Acceptance on Mon Jan 11, 2027")
  expect desk.app.offer.text() == tight_offer
}

table Arrow | key: Str | days: Int {
  up        | up       | -7
  down      | down     | 7
  left      | left     | -1
  right     | right    | 1
}

type Arrows = List<Arrow> where it.size <= 8

test "the arrows choose a day of the coming month, and Enter tries that day" (arrows: Arrows) {
  (first, last) = (day("2027-01-08"), day("2027-02-08"))
  (written, start) =
    each(("January 4", first), ("January 20", day("2027-01-20")), ("March 1", last))
  var desk = Desk("Acceptance is {written}, 2027."), chosen = start
  _ = desk.press(ctrl_t)
  for arrow in arrows {
    _ = desk.press(arrow.key)
    chosen = (chosen + arrow.days).clamp(first, last)
  }

  expect desk.press("\r").contains("Trying acceptance on {days.full(chosen)}")
}

test "the calendar lists a day's tasks by date, with a matter of record only if it's out of order" {
  var desk = Desk("""
    Keys are due soon. Closing is March 1, 2027. Survey is February 1, 2027.
    The roof was replaced on June 3, 2019.
    The permit was issued on February 3, 2027. The permit is before the survey.
    """)
  rows = desk.press(ctrl_t).lines().filter_map(line => line.split_text("│").list().get(3)?.trim())
  expect rows.filter(row => not row.is_empty()).join("\n") == """
    ✓ Fri Jan  8  Acceptance
    ✓ Mon Feb  1  Survey
    ✗ Wed Feb  3  Permit
    2 days too late for Survey
    ✓ Mon Mar  1  Closing
    ? no date     Keys
    """
}

test "no key, click or paste in the calendar alters the wording" (events: List<tui.Event>) {
  var desk = Desk(tight_offer)
  for event in events {
    if desk.app.selected_day is none { _ = desk.press(ctrl_t) }
    desk.session.send_event(event)
    _ = desk.press("")
    expect desk.app.offer.text() == tight_offer and not desk.app.has_changes()
  }
}

test "F1 shows the help until Escape" {
  var desk = Desk()
  help = desk.press("\x1bOP")
  expect help.contains("Wording that gets a date")
  expect help.contains("whichever is later") and help.contains("but no later than closing")
  expect help.contains("Ctrl-Y  put it back") and help.contains("go back")
  expect not desk.press(escape).contains("Wording that gets a date")
}

test "the margin shows each limit of a choice, and which governs" {
  var desk = Desk("""
    Closing is on February 26, 2027.
    Loan approval is due 25 days after acceptance or 7 days before closing, whichever is earlier.
    """)
  expect desk.press("").lines()[2..8].map(line => line.split_text("│").list()[1].trim()).join("\n")
    == """
      ✓ Loan approval     Tue Feb 2, 2027
      the earlier of
      25 days after Acceptance: Feb 2
      (governs)
      7 days before Closing: Feb 19
      ← Acceptance Jan 8
      """
  expect desk.press(ctrl_t).contains("✓ Jan 8 to Feb 8: all fits")
  expect desk.press("{down}{down}{down}\r").contains("← Closing Feb 26")
}

test "the office's names take effect in the margin and the calendar once they're listed" {
  text = """
    Settlement shall be on February 26, 2027. Inspection is due ten days after the Effective Date.
    Repairs are due 20 days after inspection.
    """
  var desk = Desk(text)
  desk.app.trial.tried = day("2027-02-01")
  unlisted = desk.press("")
  expect unlisted.contains("✓ Settlement       Fri Feb 26, 2027")
  expect unlisted.contains("? 2 with no date  ✓ 1 fine")

  lines =
    "acceptance is called: Effective Date, Binding Agreement Date\rclosing is called: Settlement\r"
  expect desk.press("{ctrl_o}{lines}").contains("✓ 3 fine")
  listed = desk.press(ctrl_o)
  expect listed.contains("✓ Closing          Fri Feb 26, 2027")
  expect listed.contains("✓ Inspection       Thu Feb 11, 2027")
  expect listed.contains("✗ Repairs           Wed Mar 3, 2027")
  expect listed.contains("5 days past Closing") and listed.contains("← Acceptance Feb 1")

  calendar = desk.press(ctrl_t)
  expect calendar.contains("✓ Jan 8 to Jan 26: all fits") and calendar.contains("✗ Jan 27 to Feb 8")
  expect calendar.contains("past closing: Repairs") and calendar.contains("Fri Feb 26  Closing")
  expect desk.app.offer.text() == text and not desk.app.offer.is_changed()
}

test "the screen says which dates weren't checked" {
  var desk = Desk(
    "The roof was replaced on June 1, 2025.\nThe survey is due three days after acceptance.\n{closes}"
  )
  desk.app.trial.tried = day("2027-02-01")
  (roof, rest) = desk.press("").cut_text("Survey")
  expect roof.contains("Sun Jun 1, 2025") and roof.contains("not checked")
  expect rest is some(below) and below.contains("Thu Feb 4") and not below.contains("checked")
  expect desk.press(ctrl_t).contains("Jan 8 to Feb 8: all fits")
  _ = desk.press(escape)

  warning = "Nothing was checked against closing"
  desk.app.offer.go_to(desk.app.offer.text().size)
  screen = desk.press(backspace.repeat(closes.size))
  expect screen.contains("Sun Jun 1, 2025") and screen.contains("Thu Feb 4")
  expect screen.contains(warning) and not screen.contains("✗")
  expect not desk.press(ctrl_z.repeat(closes.size)).contains(warning)
  expect desk.app.offer.text().ends_with(closes)
}

// Each sentence has one date, which is after closing's.
table Dated | sentence: Str                               | is_task: Bool {
  task      | "The survey is due March 5, 2027."          | true
  counted   | "Repairs are due 60 days after acceptance." | true
  record    | "The roof was replaced on March 6, 2027."   | false
  alone     | "March 7, 2027."                            | false
  own_date  | "This offer is dated March 8, 2027."        | false
  unread    | "March 9, 2027 ends the time to object."    | false
}

test "each date past closing is marked, or else the screen says that it wasn't checked" (
  drawn: Set<Dated>,
  columns: u8,
) {
  (closing, is_dated) = each(
    ("Closing is on February 26, 2027.", true),
    (each("", "Closing is on February 30, 2027.", "Closing is 5 days after funding."), false),
  )
  text = ([closing] + drawn.keys().map(dated => dated.sentence)).join("\n\n")
  var desk = Desk(text, (80 + Int(columns) / 4, 50))
  screen = desk.press("")
  count = drawn.count(dated => dated.is_task)
  expect screen.count("not checked") == drawn.size - count
  expect screen.count("past Closing") == if is_dated { count } else { 0 }
  expect screen.contains("Nothing was checked against closing") == (count > 0 and not is_dated)
}

test "the editor and the calendar both warn of a year that has no holidays listed" {
  var desk =
    Desk("Closing is on January 14, 2028. The survey is due 3 business days before closing.")
  desk.app.trial.tried = day("2027-02-01")
  warning = "No holidays are listed for 2028."
  editor = desk.press("")
  expect editor.contains("✓ Survey           Tue Jan 11, 2028") and editor.contains(warning)
  calendar = desk.press(ctrl_t)
  expect calendar.contains("If accepted on") and calendar.contains(warning)
}

test "acceptance that's in a circle has no date on any tried day" {
  var desk = Desk("""
    Acceptance is 3 days after the survey. The survey is due 2 days after acceptance. Closing is on February 26, 2027.
    """)
  desk.app.trial.tried = day("2027-02-01")
  editor = desk.press("")
  expect editor.lines()[0].contains("Acceptance has no date")
  expect editor.contains("in a circle: Acceptance") and editor.contains("in a circle: Survey")
  calendar = desk.press(ctrl_t)
  expect calendar.contains("? Jan 8 to Feb 8") and calendar.contains("no date: Acceptance, Survey")
}

test "Ctrl-K cuts a line, and Ctrl-Y puts it back" {
  survey = "The survey is due three days after acceptance."
  text = "Closing is on February 26, 2027.\n{survey}"
  var desk = Desk(text)
  desk.app.trial.tried = day("2027-02-01")
  warning = "Nothing was checked against closing"
  cut = desk.press(ctrl_k)
  expect desk.app.offer.text() == "\n{survey}"
  expect cut.contains("Thu Feb 4, 2027") and cut.contains("(not saved)") and cut.contains(warning)

  restored = desk.press(ctrl_y)
  expect desk.app.offer.text() == text
  expect not restored.contains("(not saved)") and not restored.contains(warning)
}
