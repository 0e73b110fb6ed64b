// Takes out the labels of a list, as in "the later of (a) February 26, 2027 or (b) closing".
import ./words { Token, text_at }

// `starts` has the offset of each token that had a label.
pub data Unlabeled { tokens: List<Token>, starts: Set<Size> }

// The sentence's phrases aren't joined, since a label such as "(1)" would join a length.
pub fn remove(sentence: [Token]) -> Unlabeled {
  var places = List.filled_by(sentence.size, at => at).filter(at => is_label(sentence, at))

  // A lone number is more likely part of a length, as in "within (10) ten days".
  if not ["1", "2"].all(number => places.any(at => sentence[at + 1].text == number)) {
    places.retain(at => not sentence[at + 1].text[0].is_digit())
  }

  Unlabeled {
    tokens: words.without(
      sentence,
      places.map(at => sentence[at].span.through(sentence[at + 2].span)),
    ),
    starts: Set.of(places.map(at => sentence[at + 3].span.start)),
  }
}

fn is_label(sentence: [Token], at: Size) -> Bool {
  [open, label, close, _, ..] = sentence[at..] else return false
  open.text == "("
    and close.text == ")"
    and (label.kind is :word and label.text.size == 1
      or label.text[..] is "ii" | "iii" | "iv" | "vi")
    and text_at(sentence, at - 1) is "of" | "or" | "and" | "," | ";" | ":" | "but" | "on" | "by"
      | "at" | "upon" | "due" | "is" | "be" | "within" | "after" | "before" | "than"
}
