import ./helpers { expect_no_date, shown_for }

test "a lead is read even with an aside between its words" {
  expect_no_date("{each("earlier", "sooner", "later")} (if at all) than four days after acceptance")
  expect shown_for("The visit shall not be prior (if at all) to five days before closing.")
    == "Fri Feb 26, 2027"
}
