// Reads and saves the offer and the office's file, both of which are plain text.
import io
import ./app { App }
import ./document { Document }
import ./office_file
import ./schedule { Trial }

pub data Paths { offer: Path, office: Path }

// A file that doesn't exist yet starts out blank, or from the office's template.
pub fn open(paths: Paths, trial: Trial) -> App {
  App {
    offer: Document(paths.offer.display(), contents(paths.offer)),
    office: Document(paths.office.display(), contents(paths.office), office_file.template),
    trial,
  }
}

fn contents(path: Path) -> Text? {
  io.read_text(path) catch io.Error { reason: :missing, .. } { return none }
}
