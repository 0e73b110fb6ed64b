// The help, and the questions that saving and quitting may ask.
import io
import extra/term_ui as ui
import ./app { App, Paper }
import ./storage { ChangedElsewhere, Paths }

const wording_examples: [Str; 9] = [
  "Closing is on February 16, 2027.",
  "Inspection is due ten days after acceptance.",
  "Seller shall make repairs within 5 business days of inspection.",
  "The final visit is two days before closing.",
  "Possession is at closing.",
  "Repairs must be finished before the final visit.",
  `Buyer may object within a week of acceptance (the "Objection").`,
  "Funding is at closing or March 1, 2027, whichever is later.",
  "Keys are due a week after repairs, but no later than closing.",
]

const keys = """
  Ctrl-T  try each acceptance day    Ctrl-S  save
  Ctrl-O  holidays and conventions   Ctrl-Q  quit
  Tab     go to the next problem     Ctrl-Z  undo     Ctrl-R  redo
  Ctrl-K  cut to the end of a line   Ctrl-Y  put it back
  """

pub fn save(edit app: App, paths: Paths, replacing: Paper? = none) {
  app.dialog = none
  storage.save(edit app, paths, replacing) catch failure {
    app.dialog = match failure {
      ChangedElsewhere(changed) => :confirm_replace(changed.paper)
      io.Error(error) => :not_saved("{error}")
    }
  }
}

pub fn quit(edit app: App) {
  claim if ui.quit called { not app.has_changes() }

  if app.has_changes() { app.dialog = :confirm_quit } else { ui.quit() }
}

pub fn show(edit app: App, paths: Paths) {
  // Her unsaved work is dropped only at Ctrl-D, which no typing can press.
  claim ui.quit never called
    or not app.has_changes()
    or ui.is_pressed(key: :char('d'), mods: :ctrl) returned true

  // The only file that's replaced is the one that she was asked about.
  claim before storage.save(_, _, replacing) {
    if replacing is some(paper) { (old app).dialog == :confirm_replace(paper) }
  }

  dialog = app.dialog else return
  match dialog {
    :help => ui.dialog("help", "Wording that gets a date", width: :fixed(70), gap: 1, () => {
      ui.text(wording_examples.join("\n"))
      ui.text(keys)
      closing_keys(edit app)
    })
    :confirm_quit => ui.dialog("quit", "Save before you quit?", () => {
      ui.text("Your changes aren't saved. Ctrl-D discards them.")
      if ui.is_pressed(:char('s'), help: "save") {
        save(edit app, paths)
        if not app.has_changes() { ui.quit() }
      }

      // She may press Ctrl-C to copy and type on, so no plain letter discards.
      if ui.is_pressed(:char('d'), mods: :ctrl, help: "discard") { ui.quit() }
      closing_keys(edit app)
    })
    :confirm_replace(paper) => ui.dialog("replace {paper.name}", "Replace the file?", () => {
      ui.text("{app.document(paper).name} was changed by someone else while you were editing it.")

      // She may type on after Ctrl-S without looking, so no plain letter answers this.
      if ui.is_pressed(:char('r'), mods: :ctrl, help: "replace it") { save(edit app, paths, paper) }
      closing_keys(edit app)
    })
    :not_saved(reason) => ui.dialog("not saved", "Not saved", () => {
      ui.text(reason)
      closing_keys(edit app)
    })
  }
}

fn closing_keys(edit app: App) {
  if ui.is_pressed(:escape, help: "go back") { app.dialog = none }
  ui.key_help()
}
