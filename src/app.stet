// The program's state.
import ./document { Document }
import ./schedule { Trial }

pub type Screen = offer | office

pub data App { offer: Document, office: Document, trial: Trial, screen: Screen = :offer }
