// The editor: a document on the left, its margin on the right, and a count of its problems below.
import extra/term_ui as ui
import extra/tui { Frame, Run, Style, StyledRange }
import ./document { Document }
import ./margin { Status }
import ./page { Row }
import ./review { Review }
import ./words { Span }

const max_margin_width = 56

// A space on the left, and room for the cursor, a rule and a space before the margin.
const gutters = 4

pub fn show(edit document: Document, review: Review, placeholder: Str = "") {
  ui.with_size((columns, height) => {
    margin_width = min(columns * 9 / 20, max_margin_width)
    text_width = max(columns - margin_width - gutters, 1)
    rows = page.rows_of(document.text(), review.notes, text_width, max(margin_width - 1, 0))
    document.settle_scroll(rows, height)
    ui.control("editor", width: :fill, height: :fill, has_focus => {
      ui.canvas((edit frame) => {
        draw(edit frame, document, review, rows, text_width)
        if document.text().is_empty() { draw_placeholder(edit frame, placeholder, text_width) }
        (column, row) = document.cursor_cell(rows)
        if has_focus and 0 <= row - document.top < height {
          frame.cursor = (1 + min(column, text_width), row - document.top)
        }
      })

      ui.on_event(event => document.handle(from_text_edge(event), rows, height))
    })
  })
}

fn from_text_edge(event: tui.Event) -> tui.Event {
  if event is :mouse(mouse) {
    :mouse(tui.MouseEvent { ..mouse, column: mouse.column - 1 })
  } else {
    event
  }
}

fn draw(edit frame: Frame, document: Document, review: Review, rows: [Row], text_width: Size) {
  text = document.text()
  styles = styled(review.phrase_spans, Style { color: :cyan })
    + styled(review.name_spans, Style { color: :cyan, bold: true, underline: true })
  for line, row in rows[document.top..].first_items(frame.rows) {
    if row.text is some(span) {
      frame.put_row(1, line, tui.styled_runs(text[span.start..span.end], styles, span.start))
    }

    frame.put_row(text_width + gutters, line, row.margin)
  }

  for line in 0..frame.rows { frame.put(text_width + 2, line, "│", Style { dim: true }) }
}

fn styled(spans: [Span], style: Style) -> List<StyledRange> {
  spans.map(span => StyledRange { start: span.start, end: span.end, style })
}

fn draw_placeholder(edit frame: Frame, placeholder: Str, width: Size) {
  for line, runs in tui.wrap([Run { text: placeholder, style: Style { dim: true } }], width) {
    frame.put_row(1, line, runs)
  }
}

// `undated_label` says what the notes with a question mark are.
pub fn status_line(review: Review, undated_label: Str) {
  // It has a row of its own, so that the counts can't crowd it out.
  if review.lacks_closing {
    message = " Nothing was checked against closing, which has no date."
    ui.styled_text([Run { text: message, style: Style { color: :yellow, bold: true } }])
  }

  var runs: List<Run> = [Run { text: " " }]
  for (status, label) in [
    (Status.impossible, "out of order"),
    (Status.undated, undated_label),
    (:fine, "fine"),
  ] {
    count = review.notes.count(note => note.status == status)
    if count > 0 {
      runs.push(Run {
        text: "{page.mark_of(status)} {count} {label}  ",
        style: page.style_of(status),
      })
    }
  }

  ui.styled_text(runs + [Run { text: review.warning, style: Style { color: :yellow } }])
}
