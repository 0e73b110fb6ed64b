// An office's own names for acceptance and closing, such as "Effective Date" and "Settlement".
import ./names
import ./phrases
import ./words { Landmark, Token }

// One way to write such a name. `spelling` has no capitals, spaces, hyphens or articles.
pub data Alias { spelling: Text, landmark: Landmark }

// The ways to write a name that an office lists, or none if it couldn't be one event's name.
pub fn of(listed: Str, landmark: Landmark) -> List<Alias>? {
  tokens = words.tokens_of(listed)
  if not is_one_name(tokens) { return none }
  [names.spelling(tokens), names.of(tokens).key].map(spelling => Alias { spelling, landmark })
}

fn is_one_name(tokens: [Token]) -> Bool {
  tokens.all(token => token.kind is :word and token.text[..] is not "and" | "or")
    and tokens.any(token => names.read([token]) is not none)
    and phrases.join(tokens).size == tokens.size
    and not names.of(tokens).is_party()
    and names.of(tokens).key[..] is not "date" | "day" | "deadline" | "none"
}

// Whether its spelling already means the other event, by itself or as one of the `known`.
pub fn Alias.clashes(self, known: [Alias]) -> Bool {
  Landmark.from_name(@spelling) is some(usual) and usual != @landmark
    or known.any(other => other.spelling == @spelling and other.landmark != @landmark)
}
