import ./sentences { sentences_of }

test "a heading, a label or a whole statement is parted from the sentence below it" {
  text = each(
    "OFFER TO PURCHASE\nKeys are due May 3, 2027.",
    "Deadlines:\nKeys are due May 3, 2027.",
    "Important dates\nKeys are due May 3, 2027.",
    "Buyer: Jane Doe\nKeys are due May 3, 2027.",
    "Buyer's Duties\nKeys are due May 3, 2027.",
    "After Closing\nKeys are due May 3, 2027.",
    "Deed at closing\nKeys are due May 3, 2027.",
    "The Title\nClosing is on May 3, 2027.",
    "The Title\nTitle is due May 3, 2027.",
  )
  expect sentences_of(text).size == 2
}

test "a line that awaits more, or ends inside a name, goes on into the one below it" {
  text = each(
    "Seller agrees\nBuyer may make a visit on May 3, 2027.",
    "Buyer shall deliver\nEarnest Money on May 3, 2027.",
    "Earnest\nmoney is due May 3, 2027.",
    "After Closing\nSeller shall make repairs.",
    "The Title\nObjection is due May 3, 2027.",
  )
  expect sentences_of(text).size == 1
}

test "after another sentence on its line, a short word in capitals is no heading" {
  expect sentences_of("It's agreed. HOA\nDocuments are due May 3, 2027.").size == 2
  expect sentences_of("It's agreed. DEADLINES\nDocuments are due May 3, 2027.").size == 3
}
