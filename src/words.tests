fn split(wording: Str) -> Text { tokens_of(wording).map(token => token.text).join("|") }

expect split("Buyer’s walk-through: $5,000.") == "buyer's|walk-through|:|$5,000|."
expect split("1.5 5–10 2027-01-08, 1/8/2027 2½") == "1.5|5–10|2027-01-08|,|1/8/2027|2½"
expect split("a ten-day\u{a0}wait\r\n") == "a|ten|-|day|wait|\n"
expect split("\u{feff}“CAFE\u{301}”") == "\"|café|\""

test "each token is the wording at its span, in order" (wording: Text) {
  var end = 0
  for token in tokens_of(wording) {
    expect end <= token.span.start and wording[token.span.start..token.span.end] == token.written
    end = token.span.end
  }
}
