// All that the editor shows about a text. It's worked out afresh for each frame, so it's never
// stale.
import ./days { Day }
import ./margin { Note }
import ./offer { acceptance }
import ./office_file
import ./schedule { Trial }
import ./timeline { Timeline }
import ./wording
import ./words { Span }

pub data Review {
  notes: List<Note> = [],
  name_spans: List<Span> = [],
  phrase_spans: List<Span> = [],
  accepted: Day? = none,
  warning: Text = "",
  // Some task has a date, but closing has none.
  lacks_closing: Bool = false,
}

pub const office_mistake = "No dates until the office's rules are mended (Ctrl-O)."

pub fn of_office(office_text: Str) -> Review {
  Review { notes: margin.for_office(office_file.read(office_text)) }
}

pub fn of_offer(text: Str, office_text: Str, trial: Trial) -> Review {
  // A mistake in the office's file leaves no dates at all.
  claim if office_file.read(office_text).office is none {
    result.notes.is_empty() and result.accepted is none
  }

  // Otherwise the notes go by this wording, these conventions and this acceptance day.
  claim if office_file.read(office_text).office is some(office)
      and wording.read(text, office.aliases) returns reading
      and Timeline(reading.offer, office, trial) returns timeline {
    result.accepted == timeline.dates[acceptance]
      and result.notes.size == reading.mentions.size
      and every at, mention in reading.mentions {
        margin.reports(result.notes[at], mention, timeline)
          and margin.owns_up(result.notes[at], mention, reading.offer, timeline)
      }
  }

  // No date in the margin is taken to have been compared with a closing that has none.
  claim if office_file.read(office_text).office is some(office)
      and wording.read(text, office.aliases) returns reading
      and Timeline(reading.offer, office, trial) returns timeline {
    result.lacks_closing
      == (timeline.dates[offer.closing] is none and any mention in reading.mentions {
        mention.topic is :deadline(event)
          and timeline.dates.get(event) is some(some(_))
          and reading.offer.events.get(event)?.is_task == true
      })
  }

  office = office_file.read(office_text).office else return Review { warning: office_mistake }
  reading = wording.read(text, office.aliases)
  timeline = Timeline(reading.offer, office, trial)
  Review {
    notes: margin.for_offer(reading, office, timeline, trial.tried is not none),
    name_spans: reading.name_spans,
    phrase_spans: reading.mentions.map(mention => mention.span),
    accepted: timeline.dates[acceptance],
    warning: holiday_warning(timeline.years_without_holidays(reading.offer, office)),
    lacks_closing: timeline.dates[offer.closing] is none and reading.mentions.any(mention => {
      mention.topic is :deadline(event)
        and timeline.dates[event] is not none
        and reading.offer.events[event].is_task
    }),
  }
}

pub fn holiday_warning(years: [Int]) -> Text {
  if years.is_empty() { return "" }
  "No holidays are listed for {years.map(year => "{year}").join(" or ")}."
}

// Where the first problem after the cursor is, going back to the top after the last.
pub fn Review.next_problem(self, cursor: Size) -> Size? {
  places = @notes.filter(note => note.status is not :fine).map(note => note.at)
  places.first_where(at => at > cursor) else places.first()
}
