// The program's state.
import ./days { Day }
import ./document { Document }
import ./schedule { Trial }

// One of the two documents.
pub type Paper = offer | office

pub type Dialog = help | confirm_quit | confirm_replace(Paper) | not_saved(Text)

pub data App {
  offer: Document,
  office: Document,
  trial: Trial,
  editing: Paper = :offer,
  // The calendar is on the screen while a day is selected in it.
  selected_day: Day? = none,
  dialog: Dialog? = none,
}

pub fn App.document(self, paper: Paper) -> edit Document {
  match paper {
    :offer => @offer
    :office => @office
  }
}

pub fn App.has_changes(self) -> Bool {
  // The claims on saving and quitting go by this, so it mustn't leave out a document.
  claim result == any paper: Paper { @document(paper).is_changed() }

  @offer.is_changed() or @office.is_changed()
}
