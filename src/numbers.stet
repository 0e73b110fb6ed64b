// Reads a whole number as a contract writes it: "10", "ten", "ten (10)", "tenth" or "10th".
import unicode

const cardinals: [Str; 20] = [
  "zero", "one", "two", "three", "four", "five", "six", "seven", "eight", "nine", "ten", "eleven",
  "twelve", "thirteen", "fourteen", "fifteen", "sixteen", "seventeen", "eighteen", "nineteen",
]

const ordinals: [Str; 20] = [
  "zeroth", "first", "second", "third", "fourth", "fifth", "sixth", "seventh", "eighth", "ninth",
  "tenth", "eleventh", "twelfth", "thirteenth", "fourteenth", "fifteenth", "sixteenth",
  "seventeenth", "eighteenth", "nineteenth",
]

// These take "y", or "ieth" for an ordinal.
const tens_stems: [Str; 8] = ["twent", "thirt", "fort", "fift", "sixt", "sevent", "eight", "ninet"]

// Whether a word is part of some number, including one that `value` refuses. Otherwise "one
// thousand five days" would be read as five days.
pub fn is_numeric(word: Str) -> Bool {
  (first, _) = word.trim_prefix(".").bytes.decode_char(0) else return false
  if unicode.category(first).label is "Nd" | "No" { return not word.has(':') }
  (part, _) = word.cut('-')
  below_hundred([part]) is not none
    or part is "hundred" | "hundredth" | "thousand" | "million" | "half"
}

// Whether a word is one slip away from a word that a number goes on from, as "fourty" is.
pub fn is_misspelled(word: Str) -> Bool {
  tens_stems.any(stem => is_typo(word, "{stem}y"))
    or is_typo(word, "hundred")
    or is_typo(word, "thousand")
}

// Whether just one letter was dropped, added or changed, or two were swapped.
pub fn is_typo(word: Str, meant: Str) -> Bool {
  var typed = word.bytes, wanted = meant.bytes
  while not typed.is_empty() and typed.first() == wanted.first() {
    (typed, wanted) = (typed[1..], wanted[1..])
  }

  while not typed.is_empty() and typed.last() == wanted.last() {
    (typed, wanted) = (typed[..typed.size - 1], wanted[..wanted.size - 1])
  }

  max(typed.size, wanted.size) == 1 or typed is [first, second] and wanted == [second, first]
}

// Returns none unless the words give exactly one whole number, so "ten (12)" has none.
pub fn value(words: [Str]) -> Size? {
  open = words.find("(") else return single_value(words)
  if words.last() != ")" { return none }
  number = try single_value(words[..open])
  if single_value(words[open + 1..words.size - 1]) == number { number } else { none }
}

// Reads "21" or "21st".
pub fn digits_value(word: Str) -> Size? {
  digits = if word.last_bytes(2) is "st" | "nd" | "rd" | "th" {
    word[..word.size - 2]
  } else {
    word
  }

  Size.of(try digits.parse_digits(10))
}

fn single_value(words: [Str]) -> Size? {
  if words is [word] and digits_value(word) is some(number) { return number }
  joined = words.join("-")
  parts = joined.split('-').list()
  if parts is [first, "hundredth"] { return 100 * (try digit(first)) }
  if parts.get(1) != "hundred" { return below_hundred(parts) }

  hundreds = if parts[0] == "a" { 1 } else { try digit(parts[0]) }
  if parts.size == 2 { return 100 * hundreds }
  100 * hundreds + (try below_hundred(parts[(if parts[2] == "and" { 3 } else { 2 })..]))
}

fn below_hundred(parts: [Str]) -> Size? {
  match parts {
    [word] => below_twenty(word) else tens(word)
    [first, second] => (try tens(first)) + (try digit(second))
    else => none
  }
}

fn below_twenty(word: Str) -> Size? { cardinals.find(word) else ordinals.find(word) }

fn digit(word: Str) -> Size? {
  if below_twenty(word) is some(number) and 1 <= number <= 9 { number } else { none }
}

fn tens(word: Str) -> Size? {
  stem = try (word.strip_suffix("y") else word.strip_suffix("ieth"))
  20 + 10 * (try tens_stems.find(stem))
}
