// Finds each period that's a span of days before an event, as in "within five days before closing".
import ./leads { Lead }
import ./lengths
import ./words { Token, joined, literal_at, text_at }

// Makes one token of each such length and its lead.
pub fn join(sentence: [Token]) -> List<Token> {
  var tokens = List<Token>()
  for at, token in sentence {
    tokens.push(token)
    if counts_back(sentence, at) and window_at_end(tokens) is some((window, start)) {
      tokens.truncate(start)
      tokens.push(window)
    }
  }

  tokens
}

// "During the day before closing" is just that day, though it's led as a window is.
pub fn is_window(token: Token) -> Bool { token.kind is :window(..) and token.sense is not :the_day }

// Whether the length at this position is led as in "more than five days before".
pub fn is_outside(tokens: [Token], at: Size) -> Bool {
  counts_back(tokens, at) and leads.at_end(tokens[..at]) is some((lead, _)) and points_outside(lead)
}

// Whether the length at this position may mean a window, or only its first day, or a window that's
// a day shorter, as in "up to five days before". `is_banned` says whether its clause forbids it.
pub fn is_doubtful(tokens: [Token], at: Size, is_banned: Bool) -> Bool {
  counts_back(tokens, at) and match leads.at_end(tokens[..at]) {
    some((:up_to, _)) => true
    some((:greater_than, start)) => follows_no(tokens, start)
    // "No less than five days before" is the one day.
    some((:less_than | :after, start)) =>
      not is_banned and text_at(tokens, start - 1) is not "no" | "not"
    else => follows_in_the(tokens, at)
  }
}

// As in "in the five days before" and "over the last five days before".
fn follows_in_the(tokens: [Token], at: Size) -> Bool {
  article = if text_at(tokens, at - 1) is "last" | "final" { at - 2 } else { at - 1 }
  text_at(tokens, article) == "the"
    and text_at(tokens, article - 1) is "in" | "over" | "for" | "throughout"
}

// If the tokens end with a window's lead and a length, returns those as one token, with the
// position where they start.
fn window_at_end(tokens: [Token]) -> (Token, Size)? {
  length = tokens[tokens.size - 1]
  :length(count, unit) = length.kind else return none
  (lead, lead_at) = try leads.at_end(tokens[..tokens.size - 1])
  is_no_more_than = lead is :more_than and follows_no(tokens, lead_at)
  start = if is_no_more_than { lead_at - 1 } else { lead_at }
  points_inside = is_no_more_than or lead is :within | :during | :at_most | :no_earlier_than

  // The token keeps its lead's sense, which may start a floor, or else that of "during the day".
  is_just_during = lead is :during and start == tokens.size - 2
  sense = if is_just_during { length.sense } else { tokens[start].sense }
  if (points_inside or points_outside(lead)) and ends_with_near_limit(tokens[..start]) {
    (joined(tokens[start..], :unclear_length(:unclear_number), sense: sense), start)
  } else if points_inside {
    (joined(tokens[start..], :window(count, unit), sense: sense), start)
  } else {
    none
  }
}

fn points_outside(lead: Lead) -> Bool { lead is :more_than | :earlier_than | :before }

// "Never" and "in no event" aren't a part of the lead, as these are. They make the clause a ban.
fn follows_no(tokens: [Token], at: Size) -> Bool { literal_at(tokens, at - 1) is "no" | "not" }

fn counts_back(tokens: [Token], at: Size) -> Bool {
  tokens[at].kind is :length(..) and text_at(tokens, lengths.side_position(tokens, at)) == "before"
}

// "At least two but no more than five days before closing" doesn't allow the day of closing.
fn ends_with_near_limit(tokens: [Token]) -> Bool {
  last = tokens.find_last_where(token => token.text[..] is not "," | "and" | "but" | "or" | "nor")
    else return false
  start = lengths.number_start(tokens[..last + 1])
  start <= last
    and leads.at_end(tokens[..start])
      is some((:at_least | :less_than | :later_than | :no_later_than, _))
}
