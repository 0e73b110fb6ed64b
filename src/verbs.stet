// What counts as a verb. Many words can be a verb or a part of a name, as "deposit" and "ends" can,
// so each question has its own list. Add a word to the one whose question it answers wrongly.
import ./words { Token, text_at, word_set }

// Whether the words have a verb that says what is or shall be. This is the usual test for a clause.
// It leaves out "was" and "were", which only tell of the past.
pub fn has_verb(tokens: [Token]) -> Bool { tokens.any(token => is_verb(token)) }

pub fn is_verb(token: Token) -> Bool {
  is_modal(token.text)
    or token.sense is :contraction
    or token.text[..] is "is" | "are" | "has" | "agrees" | "occurs" | "happens" | "takes" | "falls"
}

// Fewer verbs bind anyone. "The deed shall be recorded" has one, and "may be payable" doesn't.
pub fn has_binding_verb(tokens: [Token]) -> Bool {
  tokens.any(token => token.text[..] is "is" | "are" | "shall" | "must" | "will")
}

// More verbs tell a sentence from a heading, since it may be a record or a definition.
pub fn has_sentence_verb(tokens: [Token]) -> Bool { tokens.any(token => is_sentence_verb(token)) }

pub fn is_sentence_verb(token: Token) -> Bool {
  is_verb(token)
    or is_past(token.text)
    or token.text[..] is "have" | "agree" | "means" | "expires" | "ends" | "begins"
}

// These are never in a name. "Begins" isn't one, since "the period begins" is an event of its own.
const name_enders = word_set("""
  is are was were be been has have had do does shall must will may should can cannot due dated
  occur occurs happen happens take takes fall falls come comes follow follows end ends expire expires
  run runs last lasts need needs agree agrees remains scheduled completed done
  """)

pub fn ends_name(word: Str) -> Bool { name_enders.has(word) }

pub fn is_past(word: Str) -> Bool { word is "was" | "were" }

pub fn is_modal(word: Str) -> Bool {
  word is "may" | "shall" | "must" | "can" | "cannot" | "will" | "should"
}

// What can stand between a subject and its action, as in "Buyer also agrees to promptly pay". "Can"
// and "cannot" are left out, so "Buyer can cancel" names no task.
pub fn precedes_action(word: Str) -> Bool {
  word is "shall" | "must" | "will" | "may" | "should" | "agrees" | "agree" | "has" | "have" | "to"
    or word is "is" | "are" | "was" | "be" | "does" | "not" | "also" | "promptly"
}

// If the tokens start as "is waived" or "has been delivered" does, returns that last word's
// position.
pub fn state_position(tokens: [Token]) -> Size? {
  match (text_at(tokens, 0), text_at(tokens, 1)) {
    ("has" | "have", "been") => 2
    ("is" | "are" | "was" | "were", _) => 1
    else => none
  }
}

pub fn means_done(word: Str) -> Bool {
  word is "complete" | "completed" | "done" | "finished" | "due" | "made" | "paid" | "delivered"
}

// The last word of "occurs" or "takes place". A lone "take" says nothing of when.
pub fn means_happen(word: Str) -> Bool {
  word == "place" or word.trim_suffix("s") is "occur" | "happen" | "come" | "fall"
}

// Any word of those, for where each word is looked at by itself.
pub fn is_part_of_happen(word: Str) -> Bool {
  means_happen(word) or word.trim_suffix("s") is "take" | "place"
}

// Such a verb adds nothing to its object: to deliver the deposit is the event "deposit".
pub fn is_light_verb(word: Str) -> Bool {
  word is "complete" | "finish" | "perform" | "conduct" | "make" | "obtain" | "pay" | "deposit"
    or word is "deliver" | "provide" | "give" | "send" | "submit"
}

pub fn is_light_gerund(word: Str) -> Bool {
  stem = word.strip_suffix("ing") else return false
  is_light_verb(stem) or is_light_verb("{stem}e") or stem == "submitt"
}

// As in "before the visit or pay damages", which would otherwise pass for an event's name.
pub fn is_remedy(word: Str) -> Bool {
  word is "pay" | "forfeit" | "cancel" | "terminate" | "waive" | "waived"
}
