// Reads each idiom as one word, so that "prior to" and "ahead of" are both "before". Where it
// matters which was used, the token's `sense` says so.
import ./names
import ./verbs
import ./words { Sense, Token, joined, text_at }

data Idiom { words: List<Text>, read_as: Text, sense: Sense }

const all: List<Idiom> = [
  group("by", :synonym, "on or before, at or before, on or prior to, at or prior to"),
  group("by", :synonym, "before or on, before or at, prior to or on, prior to or at"),
  group("by", :by_when, "by or on, by or at"),
  group("by", :no_later_than, "no later than, not later than"),
  group("after", :on_or_after, "on or after"),
  group("after", :synonym, "at or after, upon or after, subsequent to, following"),
  group("after", :no_earlier_than, "no earlier than, not earlier than"),
  group("after", :no_earlier_than, "no sooner than, not sooner than"),
  group("after", :later_than, "later than"),
  group("before", :prior_to, "prior to"),  // The first match wins, so "prior to or on" is above.
  group("before", :earlier_than, "earlier than, sooner than"),
  group("before", :synonym, "ahead of, in advance of, preceding"),
  group("until", :synonym, "till"),
  group("about", :synonym, "on or about, on or around, the week of"),
  group("at", :synonym, "the same day as"),
  group("whichever", :opens(:later), "later of, latest of"),
  group("whichever", :opens(:earlier), "earlier of, earliest of, sooner of"),
  group("whichever", :synonym, "to occur of"),
  group("if", :synonym, "in the event that"),
  group("not", :synonym, "never, in no event, in no case, at no time, under no circumstances"),
  group("not", :contraction, "isn't, aren't, don't, doesn't, needn't"),
  group("cannot", :synonym, "can't, won't, mustn't, shouldn't"),
].flat_map(idioms => idioms)

fn group(read_as: Str, sense: Sense, list: Str) -> List<Idiom> {
  list.split(',').map(idiom => Idiom { words: idiom.words().map(word => "{word}"), read_as, sense })
}

// Adds the first word or idiom of `rest` to the tokens, and returns what's left.
pub fn read_next(edit tokens: List<Token>, rest: [Token]) -> [Token] {
  (token, size) = at_start(rest)
  is_emphatic_denial = token.text == "not" and size > 1
  tokens.push(token)
  if is_emphatic_denial { return drop_commas_around(edit tokens, rest[size..]) }
  if text_at(rest, size) is not "least" | "most" { join_by_and_at(edit tokens) }
  rest[size..]
}

// The first word or idiom, and the number of tokens that it takes.
fn at_start(tokens: [Token]) -> (Token, Size) {
  if all.first_where(known => known.starts(tokens)) is some(idiom) {
    (joined(tokens[..idiom.words.size], :word, idiom.read_as, idiom.sense), idiom.words.size)
  } else if starts_with_closing_agent(tokens) {
    (joined(tokens[..2], :word, names.closing_agent, :synonym), 2)
  } else {
    (tokens[0], 1)
  }
}

fn Idiom.starts(self, tokens: [Token]) -> Bool {
  every at, word in @words { text_at(tokens, at) == word }
}

// "No later than at closing" and "by the same day as closing" both mean by closing.
fn join_by_and_at(edit tokens: List<Token>) {
  [.., first, last] = tokens else return
  if first.text != "by" or last.text != "at" { return }
  sense: Sense = match first.sense {
    :literal => :by_when
    :no_later_than => :no_later_than_at
    else => first.sense
  }

  pair = tokens.split_off(tokens.size - 2)
  tokens.push(joined(pair, :word, "by", sense))
}

// It's a person, but in "two days after closing Agent shall" there's an event and then a person.
fn starts_with_closing_agent(tokens: [Token]) -> Bool {
  tokens is [event, person, ..]
    and event.is_word_for(:closing)
    and person.text == "agent"
    and (event.is_capitalized() or not person.is_capitalized())
}

// "But, in no event, later than" reads as it does with no commas. The tokens end with that denial.
// Returns what's left of the rest.
fn drop_commas_around(edit tokens: List<Token>, rest: [Token]) -> [Token] {
  if text_at(tokens, tokens.size - 2) == "," and awaits_denial(text_at(tokens, tokens.size - 3)) {
    _ = tokens.remove(tokens.size - 2)
  }

  previous = text_at(tokens, tokens.size - 2)
  is_set_off = text_at(rest, 0) == "," and (previous is "" | "," | ";" or awaits_denial(previous))
  if is_set_off { rest[1..] } else { rest }
}

fn awaits_denial(word: Str) -> Bool {
  word is "but" | "and" | "is" | "are" | "be" or verbs.is_modal(word)
}
