// The words of a time of day. It changes no date, so the reader only has to see past it.

// Whether a word could be part of "5:00 p.m. Pacific Time" or "noon".
pub fn is_time_of_day(word: Str) -> Bool {
  word is "a" | "p" | "m" | "am" | "pm" | "noon" | "midnight"
    or word.get(0) is some('0'..='9')
    or word is "local" | "standard" | "daylight" | "time"
    or is_time_zone(word)
}

pub fn is_time_zone(word: Str) -> Bool {
  word is "eastern" | "central" | "mountain" | "pacific"
    or word is "et" | "est" | "edt" | "ct" | "cst" | "cdt" | "mt" | "mst" | "mdt" | "pt" | "pst"
      | "pdt"
}
