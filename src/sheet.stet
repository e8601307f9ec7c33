// A table with a cursor on one cell. Its cells scroll both ways, between a label and remarks on
// each line, and between a head and a foot.
import unicode
import extra/term_ui as ui
import extra/tui { Frame, Run, Style }

pub data Line {
  label: Run,
  remarks: List<Run> = [],
  // If the remarks would be cut off, the first of these that fits takes their place.
  shorter: List<Run> = [],
}

pub data Sheet {
  head: List<Line>,
  body: List<Line>,
  foot: List<Line> = [],
  columns: Size,
  cell_width: Size,
  // The labels give up as many columns as this, if one cell and the remarks don't fit otherwise.
  label_slack: Size = 0,
}

// A line, by its position in its own part of the sheet.
pub type Row = head(Size) | body(Size) | foot(Size)

// The cursor's row is in the body. The arrows, Home, End, Page Up and Page Down move it.
pub fn show(sheet: Sheet, edit row: Size, edit column: Size, cell: fn(Row, Size) -> Run) {
  if ui.is_pressed(:up) { row = stepped(row, -1, sheet.body.size) }
  if ui.is_pressed(:down) { row = stepped(row, 1, sheet.body.size) }
  if ui.is_pressed(:page_up) { row = stepped(row, -10, sheet.body.size) }
  if ui.is_pressed(:page_down) { row = stepped(row, 10, sheet.body.size) }
  if ui.is_pressed(:left) { column = stepped(column, -1, sheet.columns) }
  if ui.is_pressed(:right) { column = stepped(column, 1, sheet.columns) }
  if ui.is_pressed(:home) { column = 0 }
  if ui.is_pressed(:end) { column = stepped(0, sheet.columns, sheet.columns) }

  ui.canvas((edit frame) => draw(edit frame, sheet, row, column, cell))
}

// Moves a position among `count` items, and stops at the first or the last.
pub fn stepped(position: Size, distance: Int, count: Size) -> Size {
  max(min(position + distance, count - 1), 0)
}

// The items from `first` up to `end` are on the screen.
data Window { first: Size, end: Size }

// Keeps the cursor in the middle while there's more on both sides.
fn Window.around(cursor: Size, count: Size, room: Int) -> Window {
  shown = min(max(room, 1), count)
  first = (cursor - shown / 2).clamp(0, count - shown)
  Window { first, end: first + shown }
}

fn draw(edit frame: Frame, sheet: Sheet, row: Size, column: Size, cell: fn(Row, Size) -> Run) {
  longest_label = sheet.widest(line => width_of(line.label))
  remarks_width = sheet.widest(line => line.remarks.sum(width_of))

  // There's a column on each side of the cells, for the arrows that say that there are more.
  shared = frame.columns - remarks_width - 2
  usual_width = min(longest_label, frame.columns / 4)
  label_width =
    (shared - sheet.cell_width).clamp(max(usual_width - sheet.label_slack, 0), usual_width)
  room = shared - label_width
  across = Window.around(column, sheet.columns, room / sheet.cell_width)
  down = Window.around(row, sheet.body.size, frame.rows - sheet.head.size - sheet.foot.size)
  right_edge = label_width + 1 + (across.end - across.first) * sheet.cell_width

  var shown = List<(Row, Line)>()
  for at, line in sheet.head { shown.push((:head(at), line)) }
  for at in down.first..down.end { shown.push((:body(at), sheet.body[at])) }
  for at, line in sheet.foot { shown.push((:foot(at), line)) }

  for y, (which, line) in shown {
    is_selected = which == :body(row)
    label = unicode.truncate(line.label.text, label_width)
    frame.put(0, y, label, Style { ..line.label.style, bold: is_selected or line.label.style.bold })
    for at in across.first..across.end {
      run = cell(which, at)
      x = label_width + 1 + (at - across.first) * sheet.cell_width
      style = Style { ..run.style, reverse: is_selected and at == column }
      frame.put(x, y, unicode.center(run.text, sheet.cell_width), style)
    }

    frame.put_row(right_edge + 1, y, line.remarks_within(frame.columns - right_edge - 1))
  }

  arrow = Style { bold: true }
  if across.first > 0 { frame.put(label_width, 0, "‹", arrow) }
  if across.end < sheet.columns { frame.put(right_edge, 0, "›", arrow) }
  if down.first > 0 { frame.put(label_width, sheet.head.size, "↑", arrow) }
  if down.end < sheet.body.size {
    frame.put(label_width, sheet.head.size + down.end - down.first - 1, "↓", arrow)
  }
}

fn Sheet.widest(self, width: fn(Line) -> Int) -> Int {
  (@head.map(width) + @body.map(width) + @foot.map(width)).max() else 0
}

fn Line.remarks_within(self, columns: Int) -> List<Run> {
  if @remarks.sum(width_of) <= columns { return @remarks }
  fitting = @shorter.first_where(run => width_of(run) <= columns) else return @remarks
  [fitting]
}

fn width_of(run: Run) -> Int { unicode.display_width(run.text) }
