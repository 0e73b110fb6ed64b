// An office's own names for acceptance and closing, such as "Effective Date" and "Settlement".
import ./lexicon { is_article, leads_to_event }
import ./names
import ./phrases
import ./verbs
import ./words { Landmark, Token, as_written, text_at }
import ./written_dates

// One way to write such a name. `spelling` has no capitals, spaces, hyphens or articles.
pub data Alias {
  spelling: Text,
  landmark: Landmark,
  // It's also ordinary wording, as in "this contract" and "insurance, effective May 3, 2027".
  is_ordinary: Bool,
}

// The ways to write a name that an office lists, or none if it couldn't be one event's name.
pub fn of(listed: Str, landmark: Landmark) -> List<Alias>? {
  tokens = words.tokens_of(listed)
  if not is_one_name(tokens) { return none }
  (whole, name) = (names.spelling(tokens), names.of(tokens))

  // "Under Contract Date" is a name, but "under this contract" isn't.
  is_ordinary = name.is_document()
    or name.key == "effective"
    or name.key != whole and names.read(tokens)?.1 != tokens.size
  [
    Alias { spelling: whole, landmark, is_ordinary: is_ordinary and name.key == whole },
    Alias { spelling: name.key, landmark, is_ordinary },
  ]
}

fn is_one_name(tokens: [Token]) -> Bool {
  tokens.all(token => token.kind is :word and token.text[..] is not "and" | "or")
    and tokens.any(token => names.read([token]) is not none)
    and phrases.join(tokens).size == tokens.size
    and not names.of(tokens).is_party()
    and names.of(tokens).key[..] is not "date" | "day" | "deadline" | "none"
}

// Whether its spelling already means the other event, by itself or as one of the `known`.
pub fn Alias.clashes(self, known: [Alias]) -> Bool {
  Landmark.from_name(@spelling) is some(usual) and usual != @landmark
    or known.any(other => other.spelling == @spelling and other.landmark != @landmark)
}

// Makes one token of each listed name in a sentence. It keeps its own text, since it may turn out
// to be only a part of a name, as in "the settlement statement". The module `names` decides that.
pub fn join(take tokens: List<Token>, known: [Alias]) -> List<Token> {
  if known.is_empty() { return tokens }
  var joined = List<Token>(), at = 0
  while at < tokens.size {
    (landmark, end) = longest_at(tokens, at, known) else {
      joined.push(tokens[at])
      at += 1
      continue
    }

    name = tokens[at..end]
    joined.push(Token {
      kind: :word,
      text: names.without_articles(name),
      written: as_written(name),
      span: tokens[at].span.through(tokens[end - 1].span),
      stands_for: landmark,
    })

    at = end
  }

  joined
}

// What the longest listed name that starts here stands for, and the position after it.
fn longest_at(tokens: [Token], start: Size, known: [Alias]) -> (Landmark, Size)? {
  var spelled = "", found: (Alias, Size)? = none, follows_name = false
  for at in start..tokens.size {
    letters = names.spelling(tokens[at..at + 1])

    // A name can go on past an article, unless it could also end there.
    if at > start and letters.is_empty() and not follows_name { continue }
    spelled.add(letters)
    if tokens[at].kind is not :word
        or letters.is_empty()
        or not known.any(alias => alias.spelling.starts_with(spelled)) {
      break
    }

    (before, after) = (tokens[..start], tokens[at + 1..])
    spelled_out = known.first_where(alias => {
      alias.spelling == spelled
        and (not alias.is_ordinary or is_used_as_day(before, text_at(after, 0)))
    })

    follows_name = spelled_out is not none
    if spelled_out is some(alias) { found = (alias, at + 1) }
  }

  (alias, end) = try found
  date_end = if text_at(tokens, end) == "date" { end + 1 } else { end }
  others_have_one =
    alias.landmark is :acceptance and (alias.is_ordinary or tokens[date_end - 1].text == "date")
  if others_have_one and is_anothers(tokens[..start], tokens[date_end..]) { return none }
  (alias.landmark, end)
}

// As in "the effective day" and "ten days after the contract", given the words on either side. It
// isn't in "ten days after the contract expires".
fn is_used_as_day(before: [Token], next: Str) -> Bool {
  (earlier, last) = last_words(before)
  is_counted_from = last is "after" | "before" | "from" | "following"
    or (earlier, last) is ("days", "of") | ("prior", "to")
  next is "date" | "day" | "deadline"
    or (earlier, last) is ("date" | "day", "of")
    or is_counted_from and not verbs.ends_name(next)
}

// The last two, apart from articles.
fn last_words(tokens: [Token]) -> (Str, Str) {
  words = tokens.last_items(4)
  last = words.find_last_where(token => not is_article(token.text)) else -1
  earlier = words[..max(last, 0)].find_last_where(token => not is_article(token.text)) else -1
  (text_at(words, earlier), text_at(words, last))
}

// As in "the effective date for the lease" and "its effective date was", given the words on either
// side of the name.
fn is_anothers(before: [Token], after: [Token]) -> Bool {
  // "No later than its effective date" and "until its effective date" go by acceptance too.
  (_, lead) = last_words(before)
  is_subject = not leads_to_event(lead) and lead is not "than" | "until"
  if is_subject and text_at(before, before.size - 1) is "its" | "their" { return true }
  if text_at(after, 0) is not "for" | "on" | "under" { return false }
  owner = after[1..]
  (_, size) = names.read(owner) else return false
  if written_dates.read(owner) is not none or owner[..size].all(token => means_this_sale(token)) {
    return false
  }

  // The words go with the verb in "has ten days after the Effective Date for the inspection" and
  // "shall apply within ten days after the Effective Date for a loan".
  is_subject
    or (owner[0].text == "the" or owner[0].text.ends_with("'s"))
      and not before.last_items(10).any(token => token.text[..] is "has" | "have")
}

fn means_this_sale(token: Token) -> Bool {
  name = names.of([token])
  is_article(token.text)
    or name.is_document()
    or name.is_principal()
    or token.text[..] is "sale" | "purchase" | "transaction" | "property" | "purposes" | "of"
      | "terms" | "below" | "above"
}
