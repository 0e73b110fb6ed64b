// Reads the name of an event, and decides when two names mean the same event.
import ./acceptors
import ./lexicon { is_article }
import ./verbs
import ./words { Landmark, Span, Token, as_written, text_at, word_set }

// Names of the same event have the same key.
pub data Name {
  text: Text,
  key: Text,
  span: Span,
  // The office lists it for acceptance or closing, but the offer defines it as something else.
  is_redefined: Bool = false,
}

// The parties to the offer itself.
const principals = word_set("buyer buyers seller sellers purchaser parties")

// These two words are one token, so that the first isn't taken for closing.
pub const closing_agent = "closing agent"

// Those who act for them, and may be named after an event, as "the escrow agent" is.
const go_betweens = Set<Text>.of(["agent", "broker", "lender", closing_agent])

// Anyone who can be given a duty.
const parties = principals.union(go_betweens).union(word_set("landlord tenant she he we they"))
const party_keys = Set.of(parties.map(party => run_together(party)))

// A name ends at a verb, or at any of these.
const stop_words = word_set("""
  not no within after before by on at upon in into from until about as with under per via of to for
  and or but that which if unless when then thereafter later earlier whichever plus minus
  it there also only promptly exactly noon midnight am pm p m
  """)

// The names that the offer calls itself by.
const documents = word_set("offer agreement contract date")

pub fn is_go_between(word: Str) -> Bool { go_betweens.has(word) }
pub fn Name.is_party(self) -> Bool { party_keys.has(@key) }
pub fn Name.is_principal(self) -> Bool { principals.has(@key) }
pub fn Name.is_document(self) -> Bool { documents.has(@key) }

// Acceptance and closing have keys as any event does, but only this module knows how they're
// spelled.
pub fn key_for(landmark: Landmark) -> Text { landmark.name }
pub fn Name.landmark(self) -> Landmark? { Landmark.from_name(@key) }
pub fn Name.is_landmark(self) -> Bool { @landmark() is not none }
pub fn Name.means(self, landmark: Landmark) -> Bool { @landmark() == landmark }

// If the tokens start with a name, returns it with the number of tokens that it takes. A name can
// go on after "to", as "repairs to the roof" does, unless `ends_at_to` is set.
pub fn read(tokens: [Token], ends_at_to: Bool = false) -> (Name, Size)? {
  (name, size) = try read_words(tokens, ends_at_to)
  (event, more) = acceptors.with_outsider(name, tokens[size..], ends_at_to)
  (event, size + more)
}

// The same, without any "by the lender".
pub fn read_words(tokens: [Token], ends_at_to: Bool = false) -> (Name, Size)? {
  start = try first_word(tokens, 0)
  var end = start + 1
  while not parties.has(tokens[start].text)
      and next_word(tokens, start, end, ends_at_to) is some(at) {
    end = at + 1
  }

  (of(tokens[start..end]), end)
}

// Takes all of the tokens as one name.
pub fn of(tokens: [Token]) -> Name {
  require not tokens.is_empty()

  in_usual_words(tokens) else as_worded(tokens)
}

// The name with "acceptance" or "closing" in place of the office's word, if that makes it the event
// itself. Any other name keeps its words, so a settlement statement isn't a closing statement.
fn in_usual_words(tokens: [Token]) -> Name? {
  first = try tokens.find_where(token => token.stands_for is not none)
  last = try tokens.find_last_where(token => token.stands_for is not none)

  // With "Completion" listed too, it's the last of two in "completion of settlement".
  for at in [first, last] {
    usual = (try tokens[at].stands_for).name
    var reworded = copy tokens
    (reworded[at].text, reworded[at].written) = (usual, usual)
    name = as_worded(reworded)
    if not is_about_landmark(name.key) { continue }
    if not tokens[at].is_redefined { return name }
    return Name { ..as_worded(tokens), key: "\"{own_key(tokens[at])}\"", is_redefined: true }
  }

  none
}

// The key that a listed name would have if the office didn't list it.
pub fn own_key(listed: Token) -> Text { key_of([listed]) }

// These are the keys that come from the event's own name, as for "closing shall begin".
fn is_about_landmark(key: Str) -> Bool {
  stem = key.trim_suffix("begins").trim_suffix("starts").trim_suffix("commences")
  Landmark.from_name(stem) is not none or stem == "acceptancedeadline"
}

fn as_worded(tokens: [Token]) -> Name {
  written = as_written(tokens)
  Name {
    text: written.first_bytes(1).upper_ascii() + written[written.first_bytes(1).size..],
    key: key_of(tokens),
    span: tokens[0].span.through(tokens[tokens.size - 1].span),
  }
}

// Passes over articles and amounts, as in "the $5,000 deposit".
fn first_word(tokens: [Token], from: Size) -> Size? {
  at = from + (try tokens[from..].find_where(token => {
    token.kind is not :word
      or token.stands_for is not none
      or not (is_article(token.text) or is_amount(token.text))
  }))

  if is_name_word(tokens, at) { at } else { none }
}

// The "2nd" of "2nd deposit" isn't one, since it says which event is meant.
fn is_amount(word: Str) -> Bool {
  word[0] is '$' | '#' | '0'..='9' and word.last_bytes(2) is not "st" | "nd" | "rd" | "th"
}

// The position of the next word of the name that runs from `start` to `end`.
fn next_word(tokens: [Token], start: Size, end: Size, ends_at_to: Bool) -> Size? {
  link = text_at(tokens, end)
  if link == "no" and text_at(tokens, end + 1).parse_digits(10) is not none { return end + 1 }
  if link == "on" and names_buyers_home(tokens[end + 1..]) { return first_word(tokens, end + 1) }
  if link is not "of" | "to" | "for" {
    // The "A" of "Addendum A" isn't an article.
    is_letter = link == "a" and tokens[end].written == "A"
    return if is_letter or is_name_word(tokens, end) and not parties.has(link) { end } else { none }
  }

  at = try first_word(tokens, end + 1)
  if link == "of" { return at }
  is_over = link == "to" and ends_at_to
    or parties.has(tokens[at].text)
    or of(tokens[start..end]).is_landmark()
  if is_over { none } else { at }
}

// As in "closing on the sale of Buyer's current home", given the words after "on".
fn names_buyers_home(tokens: [Token]) -> Bool {
  start = tokens.find_where(token => token.text[..] is not "the" | "sale" | "of") else return false
  tokens[start].text == "buyer's" and tokens[start + 1..].first_items(2).any(token => {
    token.text[..] is "home" | "house" | "residence" | "property"
  })
}

fn is_name_word(tokens: [Token], at: Size) -> Bool {
  token = tokens.get(at) else return false
  if (token.text[..], text_at(tokens, at + 1)) is ("due", "diligence") | ("end", "of") {
    return true
  }

  if token.text == "during" and tokens.get(at + 1)?.kind is some(:length(..)) { return false }
  token.kind is :word
    and token.text[0] != '$'
    and not is_article(token.text)
    and not verbs.ends_name(token.text)
    and not stop_words.has(token.text)
}

// The words with no capitals, spaces, hyphens or articles.
pub fn spelling(tokens: [Token]) -> Text { run_together(without_articles(tokens)) }

pub fn without_articles(tokens: [Token]) -> Text {
  tokens
    .filter(token => not is_article(token.text) or token.written == "A")
    .map(token => token.text)
    .join(" ")
}

fn run_together(name: Str) -> Text { name.replace(" ", "").replace("-", "").replace("#", "") }

fn key_of(tokens: [Token]) -> Text {
  whole = without_articles(tokens)
  var name = whole[..]
  for prefix in ["date of ", "day of ", "end of ", "completion of "] {
    name = name.trim_prefix(prefix)
  }

  name = name.trim_suffix(" date").trim_suffix(" day")

  // The time allowed for accepting isn't the day on which the offer is accepted.
  if name != "acceptance deadline" { name = name.trim_suffix(" deadline") }
  run_together(usual_name(name))
}

fn usual_name(name: Str) -> Str {
  match name {
    "mutual acceptance" | "offer acceptance" | "seller's acceptance" => "acceptance"
    "acceptance of offer" | "acceptance of agreement" | "acceptance of contract" => "acceptance"
    "offer is accepted" => "acceptance"
    "close of escrow" | "closing of sale" | "sale closes" | "escrow closes" => "closing"
    else => name
  }
}
