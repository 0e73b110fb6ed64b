// Reads a list of limits, as in "A, B or C, whichever is earliest", without judging what it means.
import ./bounds
import ./clauses { Joint }
import ./items
import ./lexicon { is_preposition, leads_to_own_day }
import ./limits { Pick }
import ./names
import ./statements { Timing }
import ./verbs { has_verb, is_modal }
import ./words { Span, Token, literal_at, text_at }

pub data Entry {
  joint: Joint,
  follows_comma: Bool,
  timing: Timing,
  span: Span,
  // It isn't led by a word such as "at", so it could be counted from by an earlier period.
  is_bare: Bool,
  // Words such as "at the office" follow it, which the next entry could belong to.
  has_tail: Bool,
}

// `end` is the position after the list.
pub data Listing {
  entries: List<Entry> = [],
  // What a "whichever" after it picks.
  whichever: Pick? = none,
  is_nested: Bool = false,
  end: Size,
}

// Reads as many limits as are listed from this position on. `is_open` says that they follow words
// such as "the later of".
pub fn read(tokens: [Token], start: Size, is_open: Bool) -> Listing {
  var list = Listing { end: start }, joint = Joint.start, follows_comma = false, at = start
  loop {
    inner = if joint is not :start or is_open { opening_size(tokens[at..]) } else { 0 }
    at += inner
    item = items.read(tokens[at..]) else return list
    end = at + item.size
    tail = items.phrase_at_start(tokens[end..])
    if list.entries.last()?.has_tail == true and item.timing is :from_event(:by, _) { return list }

    // Any words can follow the option that "the later of" is waiting for. A fronted list may run
    // straight on, as in "five days after inspection and appraisal Seller shall".
    is_awaited = is_open and joint is :and_also | :or_else and list.conjunctions().is_empty()
    is_last = not is_remark(tail)
    if is_last and not is_awaited and not starts_with_duty(tail) { return list }

    list.entries.push(Entry {
      joint,
      follows_comma,
      timing: item.timing,
      span: tokens[at].span.through(tokens[end - 1].span),
      is_bare: not leads_to_own_day(tokens[at].text),
      has_tail: not tail.is_empty() and not only_says_who(tail),
    })

    list.is_nested = list.is_nested or inner > 0 or list.whichever is not none
    list.end = end
    if is_last { return list }

    at = end + tail.size
    if whichever_at_start(tokens[at..]) is some((pick, size)) {
      at += size
      (list.whichever, list.end) = (pick, at)
    }

    (joint, follows_comma, at) = joint_at(tokens, at) else return list
    if not list.goes_on(joint, follows_comma, is_open) { return list }

    // "And no later than" starts a cap, unless "the later of" is still waiting for an option.
    is_complete = not is_open or not list.conjunctions().is_empty()
    if is_complete and bounds.starts_with_and_cap(tokens[at - 1..]) { return list }
  }
}

// Whether another option follows that couldn't be read, as in "or when Seller is ready". What
// happens otherwise, as in "or Buyer may cancel", isn't one.
pub fn goes_on_unread(tokens: [Token], list: Listing) -> Bool {
  some((:or_else, _, at)) = joint_at(tokens, list.end) else return false
  next = items.phrase_at_start(tokens[at..])
  text_at(next, 0) is "when" | "once" or not has_verb(next) and next.any(token => token.is_timing())
}

// Whether more names follow, so that the last entries may be the subjects of another clause, as in
// "ten days after acceptance and inspection, appraisal and survey are due".
pub fn goes_on_with_name(tokens: [Token], list: Listing) -> Bool {
  (joint, has_comma, at) = joint_at(tokens, list.end) else return false
  next = items.phrase_at_start(tokens[at..])
  (name, size) = names.read(next) else return false
  not name.is_party() and (joint is :comma and size == next.size or not has_comma)
}

// What a token such as "later of" picks.
pub fn opening_pick(token: Token) -> Pick? {
  if token.sense is :opens(pick) { pick } else { none }
}

// How many tokens start another choice, as "on the later of" and "five days after the later of" do.
fn opening_size(tokens: [Token]) -> Size {
  lead = items.phrase_at_start(tokens)
  is_opening = tokens.get(lead.size) is some(next)
    and opening_pick(next) is not none
    and lead.all(token => {
      items.is_lead(token) or token.is_timing() or token.text[..] is "after" | "before" | "from"
    })

  if is_opening { lead.size + 1 } else { 0 }
}

pub fn Listing.conjunctions(self) -> List<Entry> {
  @entries.filter(entry => entry.joint is :and_also | :or_else)
}

// A comma after the last item, or ", and" after the first, starts another clause.
fn Listing.goes_on(self, joint: Joint, follows_comma: Bool, is_open: Bool) -> Bool {
  last = @entries[@entries.size - 1].joint
  match joint {
    :or_else => true
    _ if @whichever is not none => false
    :and_also => not follows_comma or last is :comma or last is :start and is_open
    else => last is :start | :comma
  }
}

// What joins two entries, whether it has a comma, and the position after it.
fn joint_at(tokens: [Token], at: Size) -> (Joint, Bool, Size)? {
  has_comma = text_at(tokens, at) is "," | ";"
  next = if has_comma { at + 1 } else { at }
  match text_at(tokens, next) {
    "or" => (:or_else, has_comma, next + 1)
    "and" | "&" => (:and_also, has_comma, next + 1)
    else => if has_comma { (:comma, true, next) } else { none }
  }
}

// Whether the words after a limit say nothing more of when, as "from Seller" doesn't.
fn is_remark(tail: [Token]) -> Bool {
  first = tail.first() else return true
  is_preposition(first.text) and not has_verb(tail) and every at, token in tail {
    not token.is_timing()
      and token.text[..] is not "before" | "after"
      and not (leads_to_own_day(token.text) and items.read(tail[at..]) is not none)
  }
}

fn starts_with_duty(tail: [Token]) -> Bool {
  names.read(tail) is some((name, size)) and name.is_party() and is_modal(text_at(tail, size))
}

fn only_says_who(tail: [Token]) -> Bool {
  tail[0].text[..] is "by" | "from"
    and names.read(tail[1..]) is some((name, size))
    and name.is_party()
    and size + 1 == tail.size
}

// If the tokens start as ", whichever comes first" does, returns what it picks and their number.
fn whichever_at_start(tokens: [Token]) -> (Pick, Size)? {
  start = if text_at(tokens, 0) is "," | "(" { 1 } else { 0 }
  if literal_at(tokens, start) != "whichever" { return none }
  words = items.phrase_at_start(tokens[start + 1..])
  [word] = words.filter(token => not only_links(token.text)) else return none
  end = start + 1 + words.size
  is_bracketed = text_at(tokens, 0) == "(" and text_at(tokens, end) == ")"
  (try pick_of(word.text), if is_bracketed { end + 1 } else { end })
}

fn only_links(word: Str) -> Bool {
  word is "date" | "day" | "event" | "is" | "comes" | "occurs" | "shall" | "be" | "occur" | "the"
}

fn pick_of(word: Str) -> Pick? {
  match word {
    "earlier" | "earliest" | "sooner" | "soonest" | "first" => :earlier
    "later" | "latest" | "last" => :later
    else => none
  }
}
