// Reads who accepts. Acceptance by anyone but Buyer, Seller or the parties is an event of its own.
import ./lexicon { is_article }
import ./names { Name }
import ./times_of_day { is_time_zone }
import ./words { Token, as_written, literal_at, text_at }

// If the name is acceptance and the tokens after it give an outsider, returns that event. Otherwise
// it returns the same name. The number is how many of the tokens it takes.
pub fn with_outsider(name: Name, rest: [Token], ends_at_to: Bool = false) -> (Name, Size) {
  if not name.means(:acceptance) { return (name, 0) }
  start = after_by(rest) else return (name, 0)
  size = outsider_size(rest[start..], ends_at_to) else return (name, 0)
  who = rest[start..start + size]
  event = Name {
    text: "Acceptance by {as_written(who).replace(" '", "'").replace(" ’", "’")}",
    key: "acceptanceby{names.of(who).key}",
    span: name.span.through(who[size - 1].span),
  }

  (event, start + size)
}

// Where the acceptor starts. Only "by" itself can lead one, and not "no later than".
pub fn after_by(tokens: [Token]) -> Size? {
  at = if (text_at(tokens, 0), text_at(tokens, 1)) is ("in", "writing") { 2 } else { 0 }
  if literal_at(tokens, at) == "by" { at + 1 } else { none }
}

// Whether the tokens start as "Seller" or "both parties" do, and not as "Seller's lender" does.
pub fn is_principal(tokens: [Token]) -> Bool {
  at = tokens.find_where(token => not is_quantifier(token.text)) else return not tokens.is_empty()
  is_named = tokens[at].text[..] is "party" | "purchasers" | "sides" | "them"
    or names.of(tokens[at..at + 1]).is_principal()
  is_named and text_at(tokens, at + 1) != "'"
}

fn is_quantifier(word: Str) -> Bool {
  is_article(word) or word is "both" | "either" | "each" | "of" | "other" | "last" | "undersigned"
}

// If the tokens start with someone else, returns how many of them that takes.
pub fn outsider_size(tokens: [Token], ends_at_to: Bool = false) -> Size? {
  if is_principal(tokens) { return none }
  (name, size) = try names.read_words(tokens, ends_at_to)

  // A name stops short of the last word in "Seller's lender" and "the Sellers' bank".
  at = if text_at(tokens, size) == "'" { size + 1 } else { size }
  end = match names.read_words(tokens[at..], ends_at_to) {
    some((next, more)) if at > size or more == 1 and next.is_party() and not next.is_principal() =>
      at + more
    else => size
  }

  is_gerund = tokens[0].written.ends_with("ing") and tokens[0].written == tokens[0].text
  if is_gerund or name.is_landmark() or tokens[..end].any(token => says_how_or_when(token.text)) {
    return none
  }

  end
}

// As in "by certified mail" and "by close of business", which name nobody.
fn says_how_or_when(word: Str) -> Bool {
  word is "mail" | "email" | "e-mail" | "fax" | "courier" | "hand" | "delivery" | "notice"
      | "letter"
    or word is "signature" | "check" | "wire" | "transfer" | "cash" | "money"
    or word is "close" | "end" | "day" | "date" | "deadline" | "eod" | "o'clock" | "time"
    or is_time_zone(word)
}
