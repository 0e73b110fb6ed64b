// An office's own names for acceptance and closing, such as "Effective Date" and "Settlement".
import ./names
import ./phrases
import ./words { Landmark, Token, as_written, text_at }

// One way to write such a name. `spelling` has no capitals, spaces, hyphens or articles.
pub data Alias {
  spelling: Text,
  landmark: Landmark,
  // It's also ordinary wording, as in "this contract" and "insurance, effective May 3, 2027".
  is_ordinary: Bool,
}

// The ways to write a name that an office lists, or none if it couldn't be one event's name.
pub fn of(listed: Str, landmark: Landmark) -> List<Alias>? {
  tokens = words.tokens_of(listed)
  if not is_one_name(tokens) { return none }
  (whole, name) = (names.spelling(tokens), names.of(tokens))

  // "Under Contract Date" is a name, but "under this contract" isn't.
  is_ordinary = name.is_document()
    or name.key == "effective"
    or name.key != whole and names.read(tokens)?.1 != tokens.size
  [
    Alias { spelling: whole, landmark, is_ordinary: is_ordinary and name.key == whole },
    Alias { spelling: name.key, landmark, is_ordinary },
  ]
}

fn is_one_name(tokens: [Token]) -> Bool {
  tokens.all(token => token.kind is :word and token.text[..] is not "and" | "or")
    and tokens.any(token => names.read([token]) is not none)
    and phrases.join(tokens).size == tokens.size
    and not names.of(tokens).is_party()
    and names.of(tokens).key[..] is not "date" | "day" | "deadline" | "none"
}

// Whether its spelling already means the other event, by itself or as one of the `known`.
pub fn Alias.clashes(self, known: [Alias]) -> Bool {
  Landmark.from_name(@spelling) is some(usual) and usual != @landmark
    or known.any(other => other.spelling == @spelling and other.landmark != @landmark)
}

// Makes one token of each listed name in a sentence. It keeps its own text, since it may turn out
// to be only a part of a name, as in "the settlement statement". The module `names` decides that.
pub fn join(take tokens: List<Token>, known: [Alias]) -> List<Token> {
  if known.is_empty() { return tokens }
  var joined = List<Token>(), at = 0
  while at < tokens.size {
    (landmark, end) = longest_at(tokens, at, known) else {
      joined.push(tokens[at])
      at += 1
      continue
    }

    name = tokens[at..end]
    joined.push(Token {
      kind: :word,
      text: names.without_articles(name),
      written: as_written(name),
      span: tokens[at].span.through(tokens[end - 1].span),
      stands_for: landmark,
    })

    at = end
  }

  joined
}

// What the longest listed name that starts here stands for, and the position after it.
fn longest_at(tokens: [Token], start: Size, known: [Alias]) -> (Landmark, Size)? {
  var spelled = "", found: (Landmark, Size)? = none, follows_name = false
  for at in start..tokens.size {
    letters = names.spelling(tokens[at..at + 1])

    // A name can go on past an article, unless it could also end there.
    if at > start and letters.is_empty() and not follows_name { continue }
    spelled.add(letters)
    if tokens[at].kind is not :word
        or letters.is_empty()
        or not known.any(alias => alias.spelling.starts_with(spelled)) {
      break
    }

    spelled_out = known.first_where(alias => {
      alias.spelling == spelled
        and (not alias.is_ordinary or is_used_as_day(tokens[..start], text_at(tokens, at + 1)))
    })

    follows_name = spelled_out is not none
    if spelled_out is some(alias) { found = (alias.landmark, at + 1) }
  }

  found
}

// As in "the effective day" and "ten days after the contract", given the words on either side.
fn is_used_as_day(before: [Token], next: Str) -> Bool {
  lead = before.last_items(4).filter(token => not names.is_article(token.text))
  (earlier, last) = (text_at(lead, lead.size - 2), text_at(lead, lead.size - 1))
  next is "date" | "day" | "deadline"
    or last is "after" | "before" | "from" | "following"
    or (earlier, last) is ("date" | "day" | "days", "of") | ("prior", "to")
}
