// Types into the built program, PROGRAM, on a terminal of its own, and checks what it draws.
//
// Keep this to starting, a key or two and quitting. Test whole screens with a ui.Session.
import exec
import io
import net
import settings
import tasks
import extra/tui

const ctrl_q = "\x11"
const ctrl_t = "\x14"
const wording = "Acceptance is January 8, 2027. Inspection is due ten days after acceptance."

// Plays the program's output on `screen`, which is a terminal emulator, until that shows `text`.
fn wait_for(terminal: net.Conn, edit screen: tui.Pane, text: Str) {
  while not screen.frame(0).text().contains(text) {
    output = tasks.limit_waits(10s, () => terminal.next()) catch _ { none }
    _ = screen.push(output else panic("it didn't show {text}, but {screen.frame(0).text()}"))
  }
}

// Opens offer.txt. Each step is some text to wait for, and the keys to press once it's shown.
fn run_through(steps: [(Str, Str)]) {
  program = settings.program("PROGRAM") else panic("PROGRAM isn't set")
  options = exec.Start {
    input: :terminal,
    output: :terminal,
    rows: 24,
    columns: 80,
    input_permit: exec.any_input(),
  }

  :started(child) = exec.start("{program} offer.txt", options) else panic("it didn't start")
  terminal = Exec.stream(child, :input) else panic("it has no terminal")
  var screen = tui.Pane.new(80, 24, 0)
  for (text, keys) in steps {
    wait_for(terminal, edit screen, text)
    terminal.add(keys.bytes)
  }

  // Read to the end, since it can't end while the terminal's buffer is full.
  while tasks.limit_waits(10s, () => terminal.next()) is not none {}
  if not exec.wait_for_end(child) is :exited(0) { panic("it didn't end cleanly") }
}

// A chain of a thousand deadlines, written from its end, which is the slowest order to follow.
fn long_offer() -> Text {
  var text = ""
  for step in reverse 1..1000 {
    text.add("Step{step} is due one business day after step{step - 1}.\n")
  }

  text + "Step0 is due one day after acceptance."
}

// The same, with a choice and a cap in each link.
fn long_offer_with_limits() -> Text {
  limits = " or January 4, 2000, whichever is later, but no later than December 31, 2999.\n"
  long_offer().replace(".\n", limits)
}

// The same chain in the office's words, with a closing and a cap at it in each link.
fn long_offer_in_our_words() -> Text {
  chain = long_offer().replace(".\n", " and no later than Settlement.\n")
  "Settlement is on December 31, 2999. {chain.replace("acceptance", "the Effective Date")}"
}

// The same chain as one paragraph of capitalized names, with a line break inside each name.
fn long_wrapped_offer() -> Text {
  long_offer().replace("\n", " ").replace("step", "Step").replace("Step", "the Next\nStep")
}

fn main() {
  run_through([
    ("Type the offer here", wording),
    ("Mon Jan 18, 2027", ctrl_q),
    ("Save before you quit?", "s"),
  ])
  if io.read_text("offer.txt") != wording { panic("it didn't save what was typed") }

  run_through([("Mon Jan 18, 2027", "New words. \x03and added"), ("Ctrl-D discards", "\x04")])
  if io.read_text("offer.txt") != wording { panic("Ctrl-D saved what it should have discarded") }

  io.save("offer.txt", long_offer())
  run_through([("1000 fine", ctrl_t), ("no date: Closing", "\r"), ("Trying acceptance", ctrl_q)])
  if io.read_text("offer.txt") != long_offer() { panic("trying a day altered the wording") }

  io.save("offer.txt", long_offer_with_limits())
  run_through([("1000 fine", ctrl_t), ("no date: Closing", "\r"), ("Trying acceptance", ctrl_q)])

  io.save("offer.txt", long_wrapped_offer())
  run_through([("1000 fine", ""), ("Nothing was checked against closing", ctrl_q)])

  io.save("offer.txt", long_offer_in_our_words())
  io.save("office.txt", "acceptance is called: Effective Date\nclosing is called: Settlement")
  run_through([("1001 fine", ctrl_t), ("all fits", "\r"), ("Trying acceptance", ctrl_q)])
}
