import ./helpers { notes_for }

fn split(wording: Str) -> Text {
  sentences_of(wording).map(tokens => tokens.map(token => token.written).join(" ")).join("|")
}

test "an abbreviation doesn't end a sentence" {
  expect split("Pay by 5 p.m. on Feb. 3. Move at 9 a.m. Rest.")
    == "Pay by 5 p m on Feb 3|Move at 9 a m|Rest"
}

test "each line of a list is a sentence" {
  expect split("Closing: May 3, 2027\nVisit: soon\n- keys: later")
    == "Closing : May 3 , 2027|Visit : soon|- keys : later"
  expect split("visit before closing\nkeys at closing") == "visit before closing|keys at closing"
}

test "a sentence can be wrapped over several lines, but not over a blank one" {
  expect split("The final\nvisit is twenty\n(20)\ndays after\nAcceptance")
    == "The final visit is twenty ( 20 ) days after Acceptance"
  expect split("Ten days after\n\nclosing") == "Ten days after|closing"
}

const closes = "Closing is on February 26, 2027."

test "a task past closing isn't taken for a date that stands alone" {
  wording = each(
    "Repairs shall be made by 5 p.m. March 3, 2027.",
    "Repairs:\nMarch 3, 2027",
    "Repairs shall be completed\nMarch 3, 2027.",
    "The contract is to be signed on March 3, 2027.",
  )
  expect notes_for("{closes} {wording}")[1].problems == ["5 days past Closing"]
}
