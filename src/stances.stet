// Whether a sentence demands a timing such as "before closing", forbids it, or only mentions it.
import ./clauses { Clause }
import ./denials { Stance, interrupted_ban, stance_in }
import ./names { Name }
import ./subjects { naming_clause }
import ./verbs { has_verb, is_modal }
import ./words { Token }

// The timing starts at `at`, in the clause at `position`.
pub fn stance_of(sentence: [Clause], position: Size, at: Size, subject: Name) -> Stance {
  clause = sentence[position]
  source = naming_clause(sentence, position) else position
  lead = clause.tokens[..at]
  if clause.is_condition
      or sentence[source].is_condition and not lead.any(token => is_modal(token.text)) {
    return :mentions
  }

  if fronted_words(sentence, position, at, subject) is some(words) {
    return stance_in(words, subject)
  }

  // As in "Repairs shall not be billed or done after closing".
  if clause.joint is :or_else
      and not has_verb(lead)
      and sentence[..position].last_where(earlier => has_verb(earlier.tokens)) is some(main) {
    return stance_in(main.tokens, subject)
  }

  if source < position and not has_verb(lead) and interrupted_ban(sentence, position) is some(ban) {
    return stance_in(ban, subject)
  }

  stance_in(lead, subject)
}

// The words that a timing goes with if it comes first, as in "After closing, Seller shall not make
// repairs". Any that follow both the verb and the subject are left out.
pub fn fronted_words(sentence: [Clause], position: Size, at: Size, subject: Name) -> [Token]? {
  if at > 0 or naming_clause(sentence, position) != position + 1 { return none }
  words = sentence[position + 1].tokens[..]
  through_subject = words.first_items(words.count(token => token.span.end <= subject.span.end))
  if has_verb(through_subject) { through_subject } else { words }
}
