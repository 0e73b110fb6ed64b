import extra/tui { Key }
import ./margin { Note }

// The first line has a note that's three rows long, and the screen has four rows.
fn Document.send(edit self, event: Event) {
  notes = [Note { at: 0, details: ["a", "b", "c"] }]
  _ = @handle(event, page.rows_of(@text(), notes, 20, 20), 4)
  @settle_scroll(page.rows_of(@text(), notes, 20, 20), 4)
}

fn Document.press(edit self, keys: [Key]) {
  for key in keys { @send(:key(key, :plain)) }
}

test "Up and Down pass over notes, and keep their column past a short line" {
  var document = Document("offer", "abc\nd\nefg")
  document.press([:right, :right, :down, :down, :char('1'), :up, :up, :char('2')])
  expect document.text() == "abc2\nd\nef1g"
}

test "undoing a change leaves nothing to save" {
  var document = Document("offer", "a\r\n\tb")
  document.press([:enter])
  expect document.is_changed()
  document.send(:key(:char('z'), :ctrl))
  expect document.text() == "a\r\n\tb" and not document.is_changed()
  document.send(:key(:char('r'), :ctrl))
  expect document.text() == "\na\r\n\tb"
}

test "the page follows the cursor, and a click lands on what's shown" {
  var document = Document("offer", "a\nb\nc\nd\ne")
  document.send(:key(:end, :ctrl))
  expect document.top == 3
  document.send(:mouse(tui.MouseEvent { act: :press(:left), column: 9, row: 1, mods: :plain }))
  document.press([:char('!'), :page_up])
  expect document.text() == "a\nb\nc!\nd\ne" and document.top == 0
}

test "after any keys, what's typed is on the screen" (text: Text, keys: List<Key>) {
  var document = Document("offer", text)
  document.press(keys + [:char('x')])
  (_, row) = document.cursor_cell(
    page.rows_of(document.text(), [Note { at: 0, details: ["a", "b", "c"] }], 20, 20)
  )
  expect document.top <= row < document.top + 4
}
