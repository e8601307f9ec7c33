// The format of the simulator's file.
import csv
import ./movement { Movement }
import ./schedule { Schedule, stage_label }

// The first row names the movements, from its third cell on. Each second then has a row, with its
// number first and each movement's light under its name.
pub spec fn is_written_in(schedule: Schedule, rows: [List<Text>]) -> Bool {
  rows.size == schedule.timing.cycle + 1
    and is_heading(schedule, rows[0])
    and every second in 0..schedule.timing.cycle { is_row_of(schedule, second, rows[second + 1]) }
}

spec fn is_heading(schedule: Schedule, row: [Text]) -> Bool {
  row.size == schedule.signals.size + 2
    and every at, signal in schedule.signals { row[at + 2] == signal.movement.name }
}

spec fn is_row_of(schedule: Schedule, second: Int, row: [Text]) -> Bool {
  row.size == schedule.signals.size + 2
    and row[0] == signed_decimal(second)
    and every at, signal in schedule.signals {
      0 <= second < signal.lights.size and row[at + 2] == signal.lights[second].name
    }
}

// A reader can find each column by its name.
pub spec fn has_distinct_columns(rows: [List<Text>]) -> Bool {
  rows.size > 0 and are_distinct(rows[0])
}

spec fn are_distinct(names: [Text]) -> Bool {
  every at, name in names {
    every earlier in 0..at { names[earlier] != name }
  }
}

pub fn column_names(movements: [Movement]) -> List<Text> {
  claim result.size == movements.size + 2
  claim every at, movement in movements { result[at + 2] == movement.name }

  var row: List<Text> = ["second", "stage"]
  for movement in movements { row.push(movement.name) }
  row
}

// A name that two of the file's columns would have.
pub fn repeated_column(movements: [Movement]) -> Text? {
  claim (result is none) == are_distinct(column_names(movements))

  names = column_names(movements)
  for at, name in names {
    if names[..at].has(name) { return name }
  }

  none
}

fn movements_of(schedule: Schedule) -> List<Movement> {
  schedule.signals.map(signal => signal.movement)
}

pub fn csv_writer() -> csv.Writer { csv.Writer.for_programs(',', line_ending: :lf) }

pub fn to_csv(schedule: Schedule) -> Text {
  claim is_written_in(schedule, csv.rows(result, ','))
  claim if repeated_column(movements_of(schedule)) is none {
    has_distinct_columns(csv.rows(result, ','))
  }

  var out = csv_writer()
  row = column_names(movements_of(schedule))
  spec var written: [List<Text>] = [row]
  spec blank = out
  out.write_row(row)
  proof csv.written_table_grows(out.pending_text(), "", written, 0, blank)

  for second in 0..schedule.timing.cycle {
    invariant out.separator_byte() == ',' and not out.escapes_formulas()
    invariant written.size == second + 1 and written[0] == row
    invariant every done in 0..second { is_row_of(schedule, done, written[done + 1]) }
    invariant csv.has_valid_row_sizes(written)
    invariant csv.is_written_table(out.pending_text(), written, ',', false)

    cells = row_of(schedule, second)
    spec before = out
    spec written += [cells]
    out.write_row(cells)
    proof csv.written_table_grows(
      out.pending_text(),
      before.pending_text(),
      written,
      second + 1,
      out,
    )
  }

  proof csv.written_table_reads_back(out.pending_text(), written, ',', false)
  out.take_text()
}

fn row_of(schedule: Schedule, second: Int) -> List<Text> {
  claim is_row_of(schedule, second, result)

  var row: List<Text> = ["{second}", stage_label(schedule.timing, schedule.timing.place(second))]
  for signal in schedule.signals { row.push(signal.lights[second].name) }
  row
}
