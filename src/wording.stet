// Turns an offer's wording into its events, and notes where each is mentioned.
import ./aliases { Alias }
import ./counting { DayKind, same_day }
import ./days
import ./definitions
import ./limits { Limit, Limits }
import ./names { Name }
import ./offer { Event, EventId, Offer, Order, Rule, acceptance, closing }
import ./redefinitions
import ./relations { Relation }
import ./sayings
import ./sentences { sentences_of }
import ./several { Several }
import ./statements { Statement, Timing }
import ./words { Span }

// A phrase that gives an event its deadline, or that puts two events in order.
pub data Mention { span: Span, topic: Topic }
pub type Topic = deadline(EventId) | order(Order)

// `mentions` is in the order of the wording, and `name_spans` has each name that was recognized.
pub data Reading { offer: Offer, mentions: List<Mention>, name_spans: List<Span> }

// `known` has the office's names for acceptance and closing.
pub fn read(wording: Str, known: [Alias] = []) -> Reading {
  var reader = Reader {}, ties = List<Relation>(), vague = List<(Name, Span)>()
  var defined_days = List<DayKind>(), statements = List<Statement>()
  var sentences = sentences_of(wording, known)
  redefinitions.mark(edit sentences)
  for written in sentences {
    for unit in definitions.defined_days(written) { defined_days.push_unique(unit) }
  }

  for said in sayings.of_each(sentences) {
    statements += said.statements
    ties += said.relations
    vague += said.vague
  }

  reader.is_accepted = statements.any(statement => statement.bearing is :accepted)
  for statement in statements { reader.add_deadline(statement) }
  reader.add_relations(ties)

  // A task that's due at a time we can't read would otherwise go unchecked without a word.
  for (subject, span) in vague {
    if not reader.knows(subject) {
      reader.add_deadline(Statement { subjects: [subject], timing: :unclear(:no_timing), span })
    }
  }

  if reader.events[acceptance].rule is :unnamed { reader.events[acceptance].rule = :today }
  if reader.last_day is none { reader.last_day = reader.add_cap_as_last_day() }
  reader.mentions.sort_by_int(mention => mention.span.start)
  Reading {
    offer: Offer {
      events: reader.events,
      orders: reader.orders,
      defined_days,
      last_day: reader.last_day,
    },
    mentions: reader.mentions,
    name_spans: reader.name_spans,
  }
}

type Reader {
  events: List<Event> = [
    Event { name: "Acceptance", rule: :unnamed },
    Event { name: "Closing", rule: :unnamed },
  ],
  ids: Map<Text, EventId> =
    Map.of_pairs([(names.key_for(:acceptance), acceptance), (names.key_for(:closing), closing)]),
  orders: List<Order> = [],
  mentions: List<Mention> = [],
  name_spans: List<Span> = [],
  // The offer says on which date it was accepted.
  is_accepted: Bool = false,
  last_day: EventId? = none,
}

fn Reader.add_deadline(edit self, statement: Statement) {
  rule = @rule_for(statement.timing)
  if statement.subjects.is_empty() {
    name = if statement.is_task { "Deadline" } else { "Date" }
    event = @add(Event { name, rule, is_task: statement.is_task })
    @mentions.push(Mention { span: statement.span, topic: :deadline(event) })
  }

  for subject in statement.subjects {
    var event = @id_of(subject), is_task = statement.is_task
    if event == acceptance and statement.bearing is :last_day {
      if @is_accepted {
        (event, is_task) = (@last_day else @add_last_day(:unnamed), false)
      }

      @last_day = event
    }

    @mentions.push(Mention { span: statement.span, topic: :deadline(event) })
    edit known = @events[event]
    if known.rule is :unnamed {
      (known.rule, known.is_task) = (rule, is_task)
    } else if not subject.is_redefined {
      known.is_task = known.is_task or is_task
      known.rule = if restates(rule, known.rule) { rule } else { :unclear(:two_deadlines) }
    }
  }
}

// It's only a limit on acceptance, and not a task.
fn Reader.add_last_day(edit self, take rule: Rule) -> EventId {
  @add(Event { name: "Last day to accept", rule, is_task: false })
}

// As in "acceptance is 45 days before closing, but no later than January 20, 2027".
fn Reader.add_cap_as_last_day(edit self) -> EventId? {
  :limited(limits) = @events[acceptance].rule else return none
  caps = limits.list.filter(limit => limit.role is :cap).map(cap => Limit { ..cap, role: :option })
  if caps.is_empty() {
    none
  } else {
    @add_last_day(:limited(Limits { list: caps, pick: :earlier }))
  }
}

// "At closing" gives the same deadline as an earlier "by closing", and says more.
fn restates(rule: Rule, earlier: Rule) -> Bool {
  rule == earlier or earlier is :counted(:by, from) and rule == :counted(:period(same_day), from)
}

fn Reader.add_relations(edit self, take ties: List<Relation>) {
  // "Possession is at closing" makes an event that an earlier "keys are due at possession" needs.
  var waiting = ties
  loop {
    count = waiting.size
    for relation in replace(edit waiting, []) {
      if @gives_deadline(relation) {
        @add_deadline(relation.deadline())
      } else {
        waiting.push(relation)
      }
    }

    if waiting.size == count { break }
  }

  for relation in waiting {
    for order in relation.orders() {
      if order.is_direct and @knows(order.subject) { @add_order(order) }
    }
  }
}

fn Reader.gives_deadline(self, relation: Relation) -> Bool {
  if relation.limited is not none { return not @has_rule(relation.subject) }
  if relation.side is :before | :after or not @knows(relation.other) { return false }
  if @knows(relation.subject) { return relation.is_direct and relation.side is :same_day }
  relation.is_direct or relation.other.is_landmark()
}

fn Reader.knows(self, name: Name) -> Bool {
  name.is_landmark() or name.is_redefined or @has_rule(name)
}

fn Reader.has_rule(self, name: Name) -> Bool {
  @ids.get(name.key) is some(id) and @events[id].rule is not :unnamed
}

// An order with an unknown event is kept, so that the margin can say that it wasn't checked.
fn Reader.add_order(edit self, relation: Relation) {
  if relation.is_choice { return }
  if relation.side is :same_day or relation.side is :by and not @knows(relation.other) { return }
  (subject, other) = (@id_of(relation.subject), @id_of(relation.other))
  (earlier, later) = if relation.side is :after { (other, subject) } else { (subject, other) }
  @orders.push(Order { earlier, later })
  @mentions.push(Mention { span: relation.span, topic: :order(Order { earlier, later }) })
}

fn Reader.rule_for(edit self, timing: Timing) -> Rule {
  match timing {
    :on(day) => :on(day)
    :unclear(flaw) => :unclear(flaw)
    :limited(worded) => :limited(@limits_for(worded))
    :from_event(offset, name) => :counted(offset, @id_of(name))
    :from_date(offset, day) => {
      :counted(offset, @add(Event { name: days.full(day), rule: :on(day), is_task: false }))
    }
  }
}

fn Reader.limits_for(edit self, worded: Several) -> Limits {
  list = worded.parts.map(part => match @rule_for(part.timing) {
    :on(day) => Limit { role: part.role, basis: :on(day) }
    :counted(offset, from) => Limit {
      role: part.role,
      basis: :counted(worded.meaning(part.role, offset), from),
    }
    else => panic("limits that have a flaw were read as unclear")
  })

  Limits { list, pick: worded.pick, picks_event: worded.picks_event }
}

// An event is unnamed until some statement says when it is.
fn Reader.id_of(edit self, name: Name) -> EventId {
  @name_spans.push(name.span)
  if @ids.get(name.key) is some(id) { return id }
  rule: Rule = if name.is_redefined { :unclear(:redefined) } else { :unnamed }
  id = @add(Event { name: name.text, rule })
  @ids[name.key] = id
  id
}

fn Reader.add(edit self, take event: Event) -> EventId {
  @events.push(event)
  @events.size - 1
}
