// Lays out a text and its margin as rows of the screen.
import unicode
import extra/tui { Run, Style }
import ./margin { Note, Status }
import ./words { Span }

// A row has no `text` where a line's notes are longer than the line itself.
pub data Row { text: Span?, margin: List<Run> = [] }

pub table style_of(status: Status) -> Style {
  :fine       => Style { color: :green, bold: true }
  :undated    => Style { color: :yellow, bold: true }
  :impossible => Style { color: :red, bold: true }
}

// So that nothing depends on color alone.
pub table mark_of(status: Status) -> Str {
  :fine       => "✓"
  :undated    => "?"
  :impossible => "✗"
}

// Each note starts beside its phrase, or as soon after it as there's room. `notes` is in the order
// of the text.
pub fn rows_of(text: Str, notes: [Note], text_width: Size, margin_width: Size) -> List<Row> {
  var rows = List<Row>(), line_start = 0, waiting = notes
  for line in text.split('\n') {
    var block = wrapped_rows(line.trim_suffix("\r"), line_start, text_width), free = 0
    line_start += line.size + 1
    while waiting.first() is some(note) and note.at < line_start {
      free = max(free, row_at(block, note.at))
      for runs in note_rows(note, margin_width) {
        if free == block.size { block.push(Row { text: none }) }
        block[free].margin = runs
        free += 1
      }

      waiting = waiting[1..]
    }

    rows.append(block)
  }

  rows
}

// The row that shows this offset of the text.
pub fn row_at(rows: [Row], offset: Size) -> Size {
  rows.find_last_where(row => row.text is some(span) and span.start <= offset)
    else panic("the offset is before the first row")
}

// The offset of the text that's under a column of a row, or the nearest one before that.
pub fn offset_at(text: Str, rows: [Row], row: Size, column: Int) -> Size {
  span = rows[..row + 1].last_where(found => found.text is not none)?.text
    else panic("the first row has text")

  // The end of a wrapped row is the start of the next, so it isn't on this one.
  next_start = rows.get(row + 1)?.text?.start
  var offset = span.start
  for grapheme in unicode.graphemes(text[span.start..span.end]) {
    end = offset + grapheme.size
    if next_start == end or tui.display_width(text[span.start..end]) > column { break }
    offset = end
  }

  offset
}

fn wrapped_rows(line: Str, line_start: Size, width: Size) -> List<Row> {
  if line.is_empty() {
    return [Row { text: Span { start: line_start, end: line_start } }]
  }

  var rows = List<Row>(), start = line_start
  for runs in tui.wrap([Run { text: line }], width) {
    end = start + runs.sum(run => run.text.size)
    rows.push(Row { text: Span { start, end } })
    start = end
  }

  rows
}

fn note_rows(note: Note, margin_width: Size) -> List<List<Run>> {
  width = max(margin_width - 2, 1)
  style = style_of(note.status)
  var rows = heading_rows(note, width)
  for problem in note.problems {
    rows += prose_rows(problem, Style { ..style, bold: false }, width)
  }

  if not note.caveat.is_empty() {
    rows += prose_rows(note.caveat, Style { color: :yellow }, width)
  }

  for detail in note.details { rows += prose_rows(detail, Style { dim: true }, width) }
  for at, edit row in rows {
    row.insert(0, Run { text: if at == 0 { "{mark_of(note.status)} " } else { "  " }, style })
  }

  rows
}

// The title is on the left and the value on the right, on a row of its own if need be.
fn heading_rows(note: Note, width: Size) -> List<List<Run>> {
  if note.title.is_empty() { return [] }
  var rows = prose_rows(note.title, Style { bold: true }, width)
  if tui.row_width(rows[rows.size - 1]) + 1 + note.value.size > width { rows.push([]) }
  edit last = rows[rows.size - 1]
  last.push(Run {
    text: unicode.pad_start(note.value, width - tui.row_width(last)),
    style: style_of(note.status),
  })

  rows
}

// A chain is broken between its links, where it can be.
fn prose_rows(text: Str, style: Style, width: Size) -> List<List<Run>> {
  var lines = List<Text>()
  for link in text.split_text(" ← ") {
    if lines.last() is some(last) and tui.display_width("{last} ← {link}") <= width {
      lines[lines.size - 1].add(" ← {link}")
    } else {
      lines.push(if lines.is_empty() { link } else { "← {link}" })
    }
  }

  lines.flat_map(line => tui.wrap([Run { text: line, style }], width))
}
