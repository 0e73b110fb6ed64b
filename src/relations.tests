import ./helpers { notes_for }

const late_repairs = "Repairs are due March 3, 2027. Closing is on February 26, 2027."

test "a task past closing isn't excused by words that don't put it there" {
  words = each(
    "If repairs are not completed before closing, Buyer may cancel.",
    "Repairs shall never be done after closing.",
    "After closing, Seller shall not make repairs.",
    "After closing, repairs are Buyer's responsibility.",
  )
  expect notes_for("{late_repairs} {words}")[0].problems.has("5 days past Closing")
}

test "a task that's said not to come before closing is written to follow it" {
  expect notes_for("{late_repairs} Repairs are not before closing.")[0].status is :fine
}
