// These tests run the real main on a fake terminal. Time is simulated, so waiting takes no time.
import sockets { FakeSignals }
import system { FakeDisk, FakeEnv, FakeLog, FakeStdin, FakeStdout }
import tasks
import unix { FakeStderr, FakeTerminal }

const ctrl_q = "\x11"

with Env = FakeEnv { vars: Map(), arguments: ["offer.txt", "--accept", "2027-01-08"] },
  Fs, Disk, FileInfo, FileControl = FakeDisk.new(),
  Log = FakeLog.new(),
  Signals = FakeSignals.new(),
  Stderr = FakeStderr {},
  Stdin = FakeStdin { input: [], stays_open: true },
  Stdout, Console = FakeStdout.new(),
  Terminal = FakeTerminal.new()

fn write(name: Str, text: Str) { Fs.files[name] = copy text.bytes }

test "an offer is dated by office.txt, and the terminal is put back" {
  run_as_written()  // If the key were lost, the program would rightly keep running.
  write("offer.txt", "Inspection is due ten days after acceptance.")
  write("office.txt", "holiday: 2027-01-18")
  Stdin.after(1s, ctrl_q)
  expect main() == 0 and Terminal.mode is :normal
  expect Stdout.out.contains("Tue Jan 19, 2027")
}

test "the terminal is put back after SIGTERM" {
  run_as_written()  // If the signal were lost, the program would rightly keep running.
  Signals.after(1s, :term)
  _ = main()
  expect Terminal.mode is :normal and Signals.exit_signal == :term
}

test "an office file that's named has to exist" {
  Env.arguments = ["offer.txt", "--office", "ofice.txt"]
  expect main() == 1 and Log.lines.any(line => line.contains("no office file"))
}

test "an office file that's named is the one that's counted by, and the one that's saved" {
  run_as_written()
  Env.arguments = ["offer.txt", "--office", "ours.txt", "--accept", "2027-01-08"]
  write("offer.txt", "Inspection is due ten days after acceptance.")
  write("office.txt", "holiday: 2027-01-18")
  write("ours.txt", "days: business")
  Stdin.after(1s, "\x0f# ours\r{ctrl_q}s")
  expect main() == 0 and Stdout.out.contains("Fri Jan 22, 2027")
  expect Fs.files["ours.txt"] == "# ours\ndays: business"
  expect Fs.files["office.txt"] == "holiday: 2027-01-18"
  expect Fs.files["offer.txt"] == "Inspection is due ten days after acceptance."
}

// The simulated clock starts at 09:00 UTC on March 1.
test "today is the local date" {
  run_as_written()
  (time_zone, today) = each(("UTC0", "Mon Mar 1, 2027"), ("HST10", "Sun Feb 28, 2027"))
  Env.arguments = ["offer.txt"]
  Env.vars["TZ"] = time_zone
  Stdin.after(1s, ctrl_q)
  expect main() == 0 and Stdout.out.contains("If accepted today, {today}")
}

test "a file that isn't text is refused" {
  Fs.files["offer.txt"] = [0xff]
  expect main() == 1 and Log.lines.any(line => line.contains("UTF-8"))
}

test "it says so if there's no terminal" {
  Terminal.attached = false
  expect main() == 1 and Log.lines.any(line => line.contains("can't use the terminal"))
}

test "an offer is saved on the way out" {
  run_as_written()
  Stdin.after(1s, "Dear Seller{ctrl_q}s")
  expect main() == 0 and Fs.files["offer.txt"] == "Dear Seller"
}

test "a second Ctrl-C leaves the question up, with the work still there to save" {
  run_as_written()
  Stdin.after(1s, "Dear Seller\x03 and\x03")
  Stdin.after(2s, "s")
  expect main() == 0 and Fs.files["offer.txt"] == "Dear Seller"
}

test "a hangup keeps unsaved work, without touching the offer or earlier rescues" {
  run_as_written()
  write("offer.txt", "wording")
  write("drafter-unsaved.txt", "earlier\n")
  Stdin.after(1s, "new ")
  Signals.after(2s, :hup)
  expect main() == 130 and Fs.files["offer.txt"] == "wording"
  expect Fs.files["drafter-unsaved.txt"] == "earlier\n=== offer.txt ===\nnew wording\n"
}

test "unsaved work is kept when the keyboard's input ends, for both documents" {
  run_as_written()
  write("office.txt", "days: business")
  Stdin.stays_open = false
  Stdin.after(1s, "wording\x0f#")
  expect main() == 130 and Fs.files["office.txt"] == "days: business"
  expect Fs.files["drafter-unsaved.txt"]
    == "=== offer.txt ===\nwording\n=== office.txt ===\n#days: business\n"
}

test "unsaved work is printed if it can't be kept" {
  run_as_written()
  Fs.free_bytes = 0
  Stdin.after(1s, "Dear Seller")
  Signals.after(2s, :hup)
  expect main() == 130 and Stderr.bytes.contains("Dear Seller")
}

test "a save keeps every byte that she didn't change" (text: Text) {
  run_as_written()
  write("offer.txt", "\u{feff}a\r\n\t\x1b{text}")
  Stdin.after(1s, "x{ctrl_q}s")
  expect main() == 0 and Fs.files["offer.txt"] == "x\u{feff}a\r\n\t\x1b{text}"
}

test "unsaved work is kept even if the terminal can't be put back" {
  run_as_written()
  Stdin.after(1s, "Dear Seller")
  Signals.after(3s, :hup)
  _ = tasks.all(
    () => main(),
    () => {
      _ = tasks.sleep(2s)
      (Stdout.lost, Terminal.attached) = (true, false)
    },
  )
  expect Fs.files["drafter-unsaved.txt"] == "=== offer.txt ===\nDear Seller\n"
}
