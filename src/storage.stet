// Reads and saves the offer and the office's file, both of which are plain text.
import file_changes { Snapshot }
import io
import ./app { App, Paper }
import ./document { Document }
import ./office_file
import ./schedule { Trial }

// Someone else has changed the file since it was read.
pub data ChangedElsewhere { paper: Paper }

pub data Paths { offer: Path, office: Path }

// A file that doesn't exist yet starts out blank, or from the office's template.
pub fn open(paths: Paths, trial: Trial) -> App {
  App {
    offer: Document(paths.offer.display(), contents(paths.offer)),
    office: Document(paths.office.display(), contents(paths.office), office_file.template),
    trial,
  }
}

fn contents(path: Path) -> Text? {
  io.read_text(path) catch io.Error { reason: :missing, .. } { return none }
}

// Saves each document that has changed. Only `replacing` may be saved over someone else's changes.
pub fn save(edit app: App, paths: Paths, replacing: Paper? = none) {
  // Saving never alters the wording, and leaves nothing unsaved unless it fails.
  claim app.offer.text() == (old app.offer).text() and app.office.text() == (old app.office).text()
  claim if succeeds { not app.has_changes() }

  claim before save_document(document, _, paper, may_replace) {
    document.is_changed() and may_replace == (replacing == paper)
  }

  for paper in Paper.all {
    edit document = app.document(paper)
    if not document.is_changed() { continue }
    path = if paper is :offer { paths.offer } else { paths.office }
    save_document(edit document, path, paper, replacing == paper)
  }
}

fn save_document(edit document: Document, path: Path, paper: Paper, may_replace: Bool) {
  // What's written is the text, and only over what the file held when it was last read or saved.
  claim before Snapshot.replace_if_unchanged(expected, _, written, _) {
    written == (old document).text().bytes
      and (may_replace or expected.bytes == (old document).on_disk.map(text => copy text.bytes))
  }

  // It counts as saved only once it has been written.
  claim if succeeds {
    Snapshot.replace_if_unchanged returned _ and document.on_disk == document.text()
  }

  claim if fails { identical(document, old document) }

  expected = if may_replace {
    file_changes.snapshot(path)
  } else {
    Snapshot { bytes: document.on_disk.map(text => copy text.bytes) }
  }

  expected.replace_if_unchanged(path, document.text()) catch io.Error { reason: :changed, .. } {
    fail ChangedElsewhere { paper }
  }

  document.mark_saved()
}

// What would be lost if the program ended now, with a heading for each document.
pub fn unsaved_work(app: App) -> Text {
  var work = ""
  for paper in Paper.all {
    document = app.document(paper)
    if document.is_changed() { work.add("=== {document.name} ===\n{document.text()}\n") }
  }

  work
}
