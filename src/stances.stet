// Whether a sentence demands a timing such as "before closing", forbids it, or only mentions it.
import ./clauses { Clause }
import ./denials { Stance, interrupted_ban, stance_in }
import ./names { Name }
import ./subjects { named_by, naming_clause }
import ./verbs { has_verb, is_modal }
import ./words { Span, Token }

// A phrase such as "after closing", as it bears on one subject. It runs from `start` to `end` in
// the clause at `position`.
pub data Phrase {
  sentence: [Clause],
  position: Size,
  start: Size,
  end: Size,
  subject: Name,
  // The position of the clause that names the subject.
  source: Size,
  // The words that it goes with if it comes first, as in "After closing, Seller shall not make
  // repairs".
  fronted_words: [Token]?,
}

// The phrase, once for each of its clause's subjects.
pub fn for_each_subject(
  sentence: [Clause],
  position: Size,
  start: Size,
  end: Size,
) -> List<Phrase> {
  source = naming_clause(sentence, position) else return []
  is_fronted = start == 0 and source == position + 1
  var found = List<Phrase>()
  for subject in named_by(sentence, source) {
    fronted_words: [Token]? = if is_fronted {
      through_subject(sentence[source].tokens, subject.span)
    } else {
      none
    }

    found.push(Phrase { sentence, position, start, end, subject, source, fronted_words })
  }

  found
}

// Leaves out any words that follow both the verb and the subject.
fn through_subject(words: [Token], subject: Span) -> [Token] {
  kept = words.first_items(words.count(token => token.span.end <= subject.end))
  if has_verb(kept) { kept } else { words }
}

// The words before it and after it, in its own clause.
pub fn Phrase.before(self) -> [Token] { @sentence[@position].tokens[..@start] }
pub fn Phrase.after(self) -> [Token] { @sentence[@position].tokens[@end..] }

pub fn Phrase.stance(self) -> Stance {
  if @is_in_condition() {
    :mentions
  } else {
    stance_in(@fronted_words else @verb_words(), @subject)
  }
}

// It isn't in "if repairs are needed, must be done before closing", which has a demand of its own.
fn Phrase.is_in_condition(self) -> Bool {
  @sentence[@position].is_condition
    or @sentence[@source].is_condition and not @before().any(token => is_modal(token.text))
}

// The earlier words that hold its verb.
fn Phrase.verb_words(self) -> [Token] {
  if has_verb(@before()) { return @before() }

  // As in "Repairs shall not be billed or done after closing".
  if @sentence[@position].joint is :or_else
      and @sentence[..@position].last_where(earlier => has_verb(earlier.tokens)) is some(main) {
    return main.tokens
  }

  if @source < @position and interrupted_ban(@sentence, @position) is some(ban) {
    ban
  } else {
    @before()
  }
}
