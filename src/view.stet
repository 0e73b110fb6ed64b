// What the screen shows, and what each key does.
import unicode
import extra/term_ui as ui
import extra/tui { Style }
import ./app { App }
import ./days { Day }
import ./dialogs
import ./document { Document }
import ./editor_view
import ./month
import ./month_view
import ./review { Review }
import ./schedule { Trial }
import ./storage { Paths }

const first_hint = "Type the offer here, as in: Inspection is due ten days after acceptance."

// This runs several times for each key, so the state changes only inside a handler.
pub fn show(edit app: App, paths: Paths) {
  // While the calendar is up, no key alters the wording, even one that the calendar leaves alone.
  claim if (old app).selected_day is not none {
    app.offer.text() == (old app).offer.text() and app.office.text() == (old app).office.text()
  }

  // Nothing but Ctrl-R replaces someone else's changes.
  claim before storage.save(_, _, replacing) {
    replacing is none
      or last ui.is_pressed(key, mods, _) returned true and (key, mods) == (:char('r'), :ctrl)
  }

  match app.editing {
    _ if app.selected_day is some(day) => {
      title_bar(app.offer, "Every acceptance day in the coming month")
      month_view.show(edit app, day)
    }
    :offer => offer_screen(edit app)
    :office => office_screen(edit app)
  }

  if ui.is_pressed(:char('s'), mods: :ctrl, help: "save") { dialogs.save(edit app, paths) }
  if ui.is_pressed(:char('q'), mods: :ctrl, help: "quit")
      or ui.is_pressed(:char('c'), mods: :ctrl) {
    dialogs.quit(edit app)
  }

  if ui.is_pressed(:function(1), help: "help") { app.dialog = :help }
  ui.key_help()
  dialogs.show(edit app, paths)
}

fn offer_screen(edit app: App) {
  found = review.of_offer(app.offer.text(), app.office.text(), app.trial)
  title_bar(app.offer, acceptance_label(found.accepted, app.trial))
  editor_view.show(edit app.offer, found, first_hint)
  editor_view.status_line(found, "with no date")
  if ui.is_pressed(:char('t'), mods: :ctrl, help: "month") {
    today = app.trial.today
    app.selected_day = (found.accepted else today).clamp(today, month.last_day(today))
  }

  if ui.is_pressed(:char('o'), mods: :ctrl, help: "office") { app.editing = :office }
  problem_key(edit app.offer, found)
}

fn office_screen(edit app: App) {
  found = review.of_office(app.office.text())
  title_bar(app.office, "The office's holidays and conventions")
  editor_view.show(edit app.office, found)
  editor_view.status_line(found, "not understood")
  if ui.is_pressed(:escape, help: "offer") or ui.is_pressed(:char('o'), mods: :ctrl) {
    app.editing = :offer
  }

  problem_key(edit app.office, found)
}

fn problem_key(edit document: Document, found: Review) {
  if found.next_problem(document.cursor()) is some(at) and ui.is_pressed(:tab, help: "problem") {
    document.go_to(at)
  }
}

fn acceptance_label(accepted: Day?, trial: Trial) -> Text {
  day = accepted else return "Acceptance has no date"
  if trial.tried is not none { return "Trying acceptance on {days.full(day)}" }
  if day == trial.today {
    "If accepted today, {days.full(day)}"
  } else {
    "Acceptance on {days.full(day)}"
  }
}

fn title_bar(document: Document, heading: Str) {
  name = if document.is_changed() { "{document.name} (not saved)" } else { document.name }
  ui.canvas(height: :fixed(1), (edit frame) => {
    room = max(frame.columns - heading.size - 3, 0)
    title = " {unicode.pad_end(unicode.truncate_start(name, room), room)} {heading} "
    frame.put(0, 0, title, Style { reverse: true })
  })
}
