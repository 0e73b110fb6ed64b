import ./helpers { shown_for }

test "a choice of events gets no date" {
  timing = each(
    "at inspection or closing, whichever is later",
    "two days after inspection or receipt of the report from Seller",
  )
  expect shown_for("Survey is due {timing}.") == "no date"
}
