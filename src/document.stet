// A text that's being edited, with its cursor and how far it's scrolled.
import extra/tui { Editor, Event }
import ./page { Row }

const rows_per_wheel_turn = 3

pub type Document {
  pub readonly name: Text,
  // What the file held when it was last read or saved, or none if there's no file yet.
  pub readonly on_disk: Text?,
  // The first row on the screen.
  pub readonly top: Size = 0,
  editor: Editor,
  unchanged_text: Text,
  // Scrolling turns this off, so that notes far below their line can be read.
  follows_cursor: Bool = true,
  // The column that Up and Down return to after a short row.
  goal_column: Int? = none,
}
  claim if @on_disk is some(saved) { @unchanged_text == saved }

pub fn Document.new(name: Str, on_disk: Text?, if_missing: Str = "") -> Document {
  text = on_disk else if_missing
  var editor = Editor.with_text(text, [])
  editor.set_cursor(0)
  Document { name, on_disk, editor, unchanged_text: text }
}

pub fn Document.text(self) -> Text { @editor.text() }
pub fn Document.cursor(self) -> Size { @editor.before_cursor.size }

pub fn Document.is_changed(self) -> Bool {
  claim if @on_disk is some(saved) { result == (@text() != saved) }

  @text() != @unchanged_text
}

pub fn Document.mark_saved(edit self) {
  @unchanged_text = @text()
  @on_disk = @unchanged_text
}

pub fn Document.go_to(edit self, offset: Size) {
  @editor.set_cursor(offset)
  (@follows_cursor, @goal_column) = (true, none)
}

// The cursor's column and row.
pub fn Document.cursor_cell(self, rows: [Row]) -> (Int, Int) {
  row = page.row_at(rows, @cursor())
  span = rows[row].text else panic("the cursor's row has text")
  (tui.display_width(@editor.before_cursor[span.start..]), row)
}

// `rows` is the text as it's laid out now, of which `height` fit on the screen. Returns false for
// an event that isn't an editor's.
pub fn Document.handle(edit self, event: Event, rows: [Row], height: Size) -> Bool {
  match event {
    :key(:up, :plain) => @move_by(rows, -1)
    :key(:down, :plain) => @move_by(rows, 1)
    :key(:page_up, :plain) => @turn_page(rows, -height)
    :key(:page_down, :plain) => @turn_page(rows, height)
    :key(:home, :ctrl) => @go_to(0)
    :key(:end, :ctrl) => @go_to(@text().size)
    :mouse(mouse) if mouse.act is :scroll_up => @scroll_by(-rows_per_wheel_turn)
    :mouse(mouse) if mouse.act is :scroll_down => @scroll_by(rows_per_wheel_turn)
    :mouse(mouse) if mouse.act is :press(:left) => {
      @go_to(page.offset_at(@text(), rows, min(@top + mouse.row, rows.size - 1), mouse.column))
    }
    else => return @edit_text(event)
  }

  true
}

fn Document.edit_text(edit self, event: Event) -> Bool {
  match event {
    :key(:enter, :plain) => _ = @editor.handle_event(:key(:enter, :alt))
    :key(:char('z'), :ctrl) => _ = @editor.undo()
    :key(:char('r'), :ctrl) => _ = @editor.redo()
    else => if not @editor.handle_event(event) { return false }
  }

  (@follows_cursor, @goal_column) = (true, none)
  true
}

// Rows that have only notes are passed over.
fn Document.move_by(edit self, rows: [Row], count: Int) {
  (column, row) = @cursor_cell(rows)
  goal = @goal_column else column
  var target = (row + count).clamp(0, rows.size - 1)
  if count > 0 and rows[target..].find_where(below => below.text is not none) is some(skipped) {
    target += skipped
  }

  @go_to(page.offset_at(@text(), rows, target, goal))
  @goal_column = goal
}

fn Document.turn_page(edit self, rows: [Row], count: Int) {
  @move_by(rows, count)
  @scroll_by(count)
}

fn Document.scroll_by(edit self, count: Int) {
  @top = max(@top + count, 0)
  @follows_cursor = false
}

// Brings the cursor into view, with as much as half a screen of the notes below it.
pub fn Document.settle_scroll(edit self, rows: [Row], height: Size) {
  if @follows_cursor {
    row = page.row_at(rows, @cursor())
    below = rows[row + 1..].first_items(height / 2)
    last = row + (below.find_where(next => next.margin.is_empty()) else below.size)
    @top = min(max(@top, last + 1 - height), row)
  }

  @top = min(@top, max(rows.size - height, 0))
}
