// drafter OFFER [--office FILE] [--accept DATE]
import cli
import file_changes
import io
import screen_io { ScreenIo }
import system
import terminal
import time
import zone
import extra/term_ui as ui
import ./app { App }
import ./dialogs
import ./document { Document }
import ./schedule { Trial }
import ./storage { Paths }
import ./view

// Her files are written only by a save, which looks for someone else's changes first.
claim never uses files except [
  io.read_text,
  file_changes.snapshot,
  file_changes.Snapshot.replace_if_unchanged,
  rescue,
  system.time_zone,
  zone.local,
]

claim never uses file_changes.Snapshot.replace_if_unchanged except [storage.save]

// Nothing else can pass a document off as saved.
claim never uses Document.mark_saved except [storage.save]

// Only the two functions that look for unsaved work can quit.
claim never uses ui.quit except [dialogs.quit, dialogs.show]

// Edits a property offer, and shows the date of each deadline in the margin.
data Options {
  offer: cli.File,
  office: cli.File?,   // the office's holidays and conventions, in place of office.txt
  accept: time.Date?,  // start by trying this acceptance day, such as 2027-01-08
}

Options is cli.Cli {
  offer as "OFFER", office as "--office FILE", accept as "--accept DATE"
}

// How long the program has to finish after a signal such as SIGTERM.
const time_to_stop = 5s

// Takes over the terminal, runs the view until it ends, and then puts the terminal back.
fn run_on_screen(edit app: App, paths: Paths) -> ui.Ending {
  (ending, received) = terminal.full_screen(time_to_stop, screen => with ScreenIo = screen.io() {
    ui.run(edit app, (edit draft, edit provider) => with ui.View = edit provider {
      view.show(edit draft, paths)
    })
  })

  // If a signal stopped the program, it exits by that signal once main has returned.
  if received is some(signal) { Signals.exit_with_signal(signal) }
  ending
}

// After a hangup or a signal there's nobody to ask, so the work is kept apart from her own files.
fn rescue(work: Str) {
  io.append_lines("drafter-unsaved.txt", work) catch e {
    io.print_error("{work}drafter: can't keep your unsaved work, so it's printed above: {e}")
    return
  }

  io.print_error("drafter: your unsaved work is at the end of drafter-unsaved.txt")
}

fn main() -> u8 {
  options = cli.read<Options>("drafter") catch e { return cli.report(e) }
  paths = Paths {
    offer: options.offer.path(),
    office: if options.office is some(file) { file.path() } else { "office.txt" },
  }

  local = zone.local(system.time_zone()) catch e { return io.report(1, "drafter: {e}") }
  trial = Trial {
    today: local.to_local(Clock.now()).date.day_number(),
    tried: options.accept?.day_number(),
  }

  var app = storage.open(paths, trial) catch e { return io.report(1, "drafter: {e}") }

  // A mistyped name would otherwise give dates by the wrong conventions.
  if options.office is some(file) and app.office.on_disk is none {
    return io.report(1, "drafter: there's no office file {file}")
  }

  ending = run_on_screen(edit app, paths) catch e {
    return io.report(1, "drafter: can't use the terminal: {e}")
  }

  if ending is :quit { return 0 }
  if app.has_changes() { rescue(storage.unsaved_work(app)) }
  130
}
