import ./helpers { expect_no_date, notes_for }

fn name(wording: Str) -> Name? { (try read(words.tokens_of(wording))).0 }
fn key(wording: Str) -> Text { name(wording)?.key else panic("{wording} has no name") }

test "a name ends where the rest of the sentence begins" {
  expect name("a final visit is due")?.text == "Final visit"
  expect name("the $5,000 deposit to the Seller")?.text == "Deposit"
  expect name("repairs to the roof shall be")?.text == "Repairs to the roof"
  expect name("due diligence period ends")?.text == "Due diligence period"
  expect name("acceptance to inspect")?.text == "Acceptance"
  expect name("HOA review Buyer shall")?.text == "HOA review"
  expect name(each("it is due", "the", "", "5 p m")) is none
}

test "one event can be spelled in several ways" {
  expect key(each("the Walk-Through", "walkthrough date", "the day of the walk through"))
    == "walkthrough"
  expect key(each("Mutual Acceptance", "acceptance of this offer")) == "acceptance"
  expect key(each("Close of Escrow", "the Closing Date")) == "closing"
}

test "a longer name is another event" {
  expect key("inspection report") != key("inspection")
  expect key(each("acceptance of the repairs", "acceptance deadline")) != key("acceptance")
  expect key("closing of Buyer's home") != key("closing")
  expect key("Addendum A") != key("addendum")
}

test "an event that the offer never dates isn't taken for one with a like name" {
  event = each("the 2nd inspection", "closing on Buyer's current home", "the inspection was waived")
  expect_no_date("two days after {event}")
}
