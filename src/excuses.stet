// An order that puts a task after closing, or before acceptance, keeps it from being marked there.
// Such an order is read only from wording that's known to demand it, so a doubt leaves the mark.
import ./clauses { Clause }
import ./denials { Stance }
import ./lexicon { is_article, is_preposition }
import ./names { Name }
import ./stances { Phrase }
import ./verbs {
  has_verb, is_light_verb, is_modal, is_part_of_happen, is_verb, means_done, precedes_action,
}
import ./words { Token, text_at }

// Of several subjects, the phrase has the last. `tokens` is its whole sentence, with the words that
// join its clauses.
pub fn is_plain(phrase: Phrase, stance: Stance, tokens: [Token]) -> Bool {
  clauses_so_far = phrase.sentence[..phrase.position + 1]
  offset = clauses_so_far[phrase.position].tokens[phrase.start].span.start
  not is_supposed(phrase.sentence, tokens, phrase.position)
    and ends_plainly(phrase)
    and not (stance is :demands and denials.has_any_before(clauses_so_far, tokens, offset))
    and goes_with_demand(phrase, stance)
}

// Whether the words that the phrase goes with demand its subject.
fn goes_with_demand(phrase: Phrase, stance: Stance) -> Bool {
  if phrase.fronted_words is some(words) {
    return has_verb(words) and is_demand(words, phrase.subject, stance)
  }

  lead = phrase.before()
  main = phrase.sentence[..phrase.position].last_where(
    other => has_verb(other.tokens) or other.has_timing()
  )
  if lead.all(token => token.text == "not") {
    // As in "repairs are due in ten days, and after closing", with no more to come.
    return phrase.after().is_empty()
      and phrase.sentence.get(phrase.position + 1)?.joint is not some(:comma)
      and main is some(stated)
      and (stated.has_timing() or is_demand(stated.tokens, phrase.subject, stance))
  }

  // "Repairs Made After Closing" may be only a heading.
  is_stated = has_verb(lead)
    or main is not none
    or lead.any(token => token.text[..] is ":" | "due" | "be" or is_part_of_happen(token.text))
  is_stated and is_demand(lead, phrase.subject, stance)
}

// Whether the clause may only be supposed, as in "to the extent that repairs are made after
// closing" and "if Seller is late, and repairs are made after closing, Seller shall pay".
fn is_supposed(sentence: [Clause], tokens: [Token], position: Size) -> Bool {
  at = tokens.partition_point(token => token.span.start < sentence[position].tokens[0].span.start)
  if text_at(tokens, at - 1) == "that" and not is_assertion(text_at(tokens, at - 2)) { return true }
  start = sentence[..position].find_last_where(clause => supposes(clause)) else return false
  start > 0 and not has_verb(sentence[start].tokens) or sentence[position + 1..].any(later => {
    later.joint is :comma | :other and not is_preposition(later.tokens[0].text)
  })
}

fn is_assertion(word: Str) -> Bool {
  word.trim_suffix("s") is "agree" | "agreed" | "understand" | "understood" | "acknowledge" | "say"
}

fn supposes(clause: Clause) -> Bool {
  clause.is_condition
    or clause.tokens.map(token => token.text[..]) is ["when" | "where" | "whether" | "should", ..]
      | ["in", "case", ..]
      | ["in", "the", "event", ..]
}

// Whether the words after the phrase leave it a demand. They don't in "repairs that are made after
// closing are a breach" or "after closing only if Buyer agrees".
fn ends_plainly(phrase: Phrase) -> Bool {
  rest = phrase.after()
  is_about_event = rest.size <= 3 and rest.last() is some(last) and is_doing(last.text)
  (is_about_event or not has_verb(rest))
    and text_at(rest, 0) is not "only" | ":"
    and not phrase.sentence[phrase.position + 1..].any(later => {
      later.joint is :comma and is_verb(later.tokens[0])
    })
}

// Whether the words say no more than that the subject is to be done, as in "repairs shall be made"
// and "Seller must complete the repairs". "May" only allows it.
fn is_demand(words: [Token], subject: Name, stance: Stance) -> Bool {
  name = subject.span
  verb_at = words.find_where(token => is_verb(token)) else words.size
  has_subject = words.any(token => name.holds(token.span.start))
  every at, token in words {
    word = token.text[..]
    if token.span.start < name.end and at < verb_at or name.holds(token.span.start) {
      true
    } else if has_subject and at < verb_at < words.size {
      // As in "repairs at Seller's cost shall", but not "repairs not made by then shall".
      word is not "not" | "which" and not means_done(word)
    } else if word is "may" | "can" {
      stance is :forbids
    } else {
      precedes_action(word)
        or is_modal(word)
        or is_doing(word)
        or is_light_verb(word)
        or is_article(word)
        or word is ":" | "required" | "scheduled" | "close" | "begin" | "start" | "commence"
    }
  }
}

fn is_doing(word: Str) -> Bool { means_done(word) or is_part_of_happen(word) }
