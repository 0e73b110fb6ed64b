fn number(written: Str) -> Size? { value(written.words().list()) }

test "a number can be in digits, in words or in both" {
  expect number(each("10", "ten", "ten ( 10 )", "10 ( ten )", "tenth", "10th")) == 10
  expect number(each("twenty-one", "twenty one", "twenty-first", "21st")) == 21
  expect number(each("one hundred twenty", "a hundred and twenty")) == 120
  expect number("one hundredth") == 100
}

test "every number word has its value" {
  written = "zero one two three four five six seven eight nine ten eleven twelve thirteen fourteen"
    + " fifteen sixteen seventeen eighteen nineteen"
  for expected, word in written.words().list() { expect number(word) == expected }
  for at, word in "ten twenty thirty forty fifty sixty seventy eighty ninety".words().list() {
    expect number(word) == 10 + 10 * at
  }
}

test "anything but one whole number is refused" {
  expect number(each("ten ( 12 )", "ten ( 10", "( )", "1.5", "5-10", "five to ten", "five six", ""))
    is none
  expect number(each("one thousand five", "one hundred and", "99999999999999999999")) is none
}
