// The kinds of word that several modules ask about, apart from `verbs` and `times_of_day`. A list
// that only one pattern uses stays beside that pattern.
import ./times_of_day { is_time_of_day }
import ./words { word_set }

const articles = word_set("the a an this any all its their his her")

pub fn is_article(word: Str) -> Bool { articles.has(word) }

// Whether a word can start a remark on the name before it, as in "notice from Seller".
pub fn is_preposition(word: Str) -> Bool {
  word is "after" | "before" | "at" | "on" | "upon" | "by" | "from" | "to" | "in" | "under" | "with"
}

// Whether a word gives an event's own day as a timing, as in "at closing".
pub fn leads_to_own_day(word: Str) -> Bool { word is "at" | "on" | "upon" | "by" }

// Whether the name after this word is what a timing goes by, and so no subject. It's asked before
// idioms are joined, so it has "following" and the "to" of "prior to".
pub fn leads_to_event(word: Str) -> Bool {
  leads_to_own_day(word) or word is "after" | "before" | "from" | "following" | "of" | "to"
}

// What can stand between a verb and its date, as in "shall not be at noon on".
pub fn pads_date(word: Str) -> Bool { word is "on" | "at" or is_time_of_day(word) }

// What can stand between the one word that sets a last day and its timing, as in "by noon on the"
// and "no more than".
pub fn pads_last_day(word: Str) -> Bool { pads_date(word) or word is "," | "the" | "than" }

// What can stand between a lead and its length, as in "within a period of five days" or "no earlier
// than noon on the date that is five days". "At" and "than" don't, since they're parts of leads.
pub fn pads_length(word: Str) -> Bool {
  word is "the" | "a" | "last" | "final" | "period" | "of" | "on" | "date" | "that" | "which" | "is"
    or is_time_of_day(word)
}

// As in "5 or 9 February" and "a week and two days".
pub fn joins_amounts(word: Str) -> Bool {
  word is "and" | "or" | "to" | "through" | "thru" | "plus" | "less" | "of" | "/" | "-" | "–" | "—"
}
