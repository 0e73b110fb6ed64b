// Turns an offer's wording into its events, and notes where each is mentioned.
import ./days
import ./names { Name }
import ./offer { Event, EventId, Offer, Rule, acceptance, closing }
import ./sentences { sentences_of }
import ./statements { Statement, Timing, statements_of }
import ./words { Span }

// A phrase that gives an event its deadline.
pub data Mention { span: Span, event: EventId }

// `mentions` is in the order of the wording, and `name_spans` has each name that was recognized.
pub data Reading { offer: Offer, mentions: List<Mention>, name_spans: List<Span> }

pub fn read(wording: Str) -> Reading {
  var reader = Reader {}
  for sentence in sentences_of(wording) {
    for statement in statements_of(sentence) { reader.add_deadline(statement) }
  }

  if reader.events[acceptance].rule is :unnamed { reader.events[acceptance].rule = :today }
  Reading {
    offer: Offer { events: reader.events },
    mentions: reader.mentions,
    name_spans: reader.name_spans,
  }
}

type Reader {
  events: List<Event> = [
    Event { name: "Acceptance", rule: :unnamed },
    Event { name: "Closing", rule: :unnamed },
  ],
  ids: Map<Text, EventId> = Map.of_pairs([("acceptance", acceptance), ("closing", closing)]),
  mentions: List<Mention> = [],
  name_spans: List<Span> = [],
}

fn Reader.add_deadline(edit self, statement: Statement) {
  rule = @rule_for(statement.timing)
  if statement.subjects.is_empty() {
    name = if statement.is_history { "Date" } else { "Deadline" }
    event = @add(Event { name, rule, is_history: statement.is_history })
    @mentions.push(Mention { span: statement.span, event })
  }

  for subject in statement.subjects {
    event = @id_of(subject)
    @mentions.push(Mention { span: statement.span, event })
    edit known = @events[event]
    if known.rule is :unnamed {
      (known.rule, known.is_history) = (rule, statement.is_history)
    } else {
      known.is_history = known.is_history and statement.is_history
      if known.rule != rule { known.rule = :unclear(:two_deadlines) }
    }
  }
}

fn Reader.rule_for(edit self, timing: Timing) -> Rule {
  match timing {
    :on(day) => :on(day)
    :unclear(flaw) => :unclear(flaw)
    :from_event(period, name) => :counted(period, @id_of(name))
    :from_date(period, day) => {
      :counted(period, @add(Event { name: days.full(day), rule: :on(day), is_history: true }))
    }
  }
}

// An event is unnamed until some statement says when it is.
fn Reader.id_of(edit self, name: Name) -> EventId {
  @name_spans.push(name.span)
  if @ids.get(name.key) is some(id) { return id }
  id = @add(Event { name: name.text, rule: :unnamed })
  @ids[name.key] = id
  id
}

fn Reader.add(edit self, take event: Event) -> EventId {
  @events.push(event)
  @events.size - 1
}
