fn drawn(text: Str, notes: [Note]) -> Text {
  lines = rows_of(text, notes, 10, 16).map(row => {
    shown = if row.text is some(span) { text[span.start..span.end] } else { "~" }
    "{shown.pad_end(10)}|{row.margin.map(run => run.text).join("")}"
  })

  lines.join("\n")
}

test "notes stand beside their phrases, and the next line waits for them" {
  notes = [
    Note { at: 8, title: "Three", value: "May 3", details: ["← A May 2 ← B May 1"] },
    Note { at: 9, status: :undated, title: "A long name", value: "no date" },
  ]
  expect drawn("one two three\r\nfour", notes) == """
    one two   |
    three     |✓ Three    May 3
    ~         |  ← A May 2
    ~         |  ← B May 1
    ~         |? A long name
    ~         |         no date
    four      |
    """
}

test "a column is found by its width on the screen" {
  text = "日本語 wraps here"
  rows = rows_of(text, [], 8, 16)
  expect offset_at(text, rows, 0, 2) == 3 and offset_at(text, rows, 0, 3) == 3
  expect offset_at(text, rows, 0, 99) == 9
  expect offset_at(text, rows, 2, 99) == text.size
}

test "the offset under any cell is on that cell's row" (text: Text, width: u8, column: u8) {
  rows = rows_of(text, [], Int(width) + 1, 16)
  for row in 0..rows.size {
    expect row_at(rows, offset_at(text, rows, row, column)) == row
  }
}

test "a row that's wrapped at a lone CR ends before it" {
  expect offset_at("\r\ra", rows_of("\r\ra", [], 1, 16), 0, 1) == 0
}
