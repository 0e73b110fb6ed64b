// Whether a sentence demands a timing such as "before closing", forbids it, or only mentions it.
import ./clauses { Clause }
import ./names { Name }
import ./subjects { naming_clause }
import ./verbs { has_verb, is_modal, means_done }
import ./words { Token, text_at }

// "Need not be done before closing" and "if it's done before closing" only mention the timing.
pub type Stance = demands | forbids | mentions

// The timing starts at `at`, in the clause at `position`.
pub fn stance_of(sentence: [Clause], position: Size, at: Size, subject: Name) -> Stance {
  clause = sentence[position]
  source = naming_clause(sentence, position) else position
  lead = clause.tokens[..at]
  if clause.is_condition
      or sentence[source].is_condition and not lead.any(token => is_modal(token.text)) {
    return :mentions
  }

  if fronted_words(sentence, position, at, subject) is some(words) {
    return stance_in(words, subject)
  }

  // As in "Repairs shall not be billed or done after closing".
  if clause.joint is :or_else
      and not has_verb(lead)
      and sentence[..position].last_where(earlier => has_verb(earlier.tokens)) is some(main) {
    return stance_in(main.tokens, subject)
  }

  if source < position and not has_verb(lead) and interrupted_ban(sentence, position) is some(ban) {
    return stance_in(ban, subject)
  }

  stance_in(lead, subject)
}

// The words before the commas in "repairs shall not, for any reason, be after closing".
fn interrupted_ban(sentence: [Clause], position: Size) -> [Token]? {
  for at in reverse 0..position {
    if sentence[at + 1].joint is not :comma or sentence[at].is_condition { return none }
    words = sentence[at].tokens[..]
    last = words[words.size - 1].text[..]
    is_denied = words.any(token => token.text[..] is "not" | "cannot")
    if is_denied and (last is "not" | "cannot" | "be" or means_done(last)) { return words }
    if has_verb(words) { return none }
  }

  none
}

// The words that a timing goes with if it comes first, as in "After closing, Seller shall not make
// repairs". Any that follow both the verb and the subject are left out.
pub fn fronted_words(sentence: [Clause], position: Size, at: Size, subject: Name) -> [Token]? {
  if at > 0 or naming_clause(sentence, position) != position + 1 { return none }
  words = sentence[position + 1].tokens[..]
  through_subject = words.first_items(words.count(token => token.span.end <= subject.span.end))
  if has_verb(through_subject) { through_subject } else { words }
}

// After "no" or "neither", as in "and no work is done after closing", it isn't about the subject.
fn stance_in(words: [Token], subject: Name) -> Stance {
  if text_at(words, 0) is "no" | "neither" or has_no_duty(words) { return :mentions }
  at = words.find_last_where(token => token.text[..] is "not" | "cannot") else return :demands
  rest = words[at + 1..]
  if rest.is_empty() { return :forbids }

  // As in "repairs not covered by insurance must be done".
  if at > 0 and not has_verb(words[..at + 1]) and has_verb(rest) { return :demands }

  is_ban = words[at].text == "cannot"
    or is_modal(text_at(words, at - 1))
    or rest[0].text[..] is "to" | "due"

  // As in "shall not be required to be done".
  is_waiver = rest[1..].any(token => {
    token.text == "to" and not (subject.span.start <= token.span.start < subject.span.end)
  })

  if is_ban and not is_waiver { :forbids } else { :mentions }
}

fn has_no_duty(words: [Token]) -> Bool {
  any at, token in words {
    token.text == "no" and text_at(words, at + 1) is "duty" | "obligation" | "need" | "right"
  }
}
