// A simulator's file in short, with its repeated rows counted. A plan and a file have the same
// outline exactly when the file contains that plan's CSV. A long cycle's CSV takes far longer to
// write than a key may take, but its outline doesn't grow with the seconds.
import ./junction { Junction, Stages }
import ./marks { extras_of }
import ./plan_csv { column_names, csv_writer }
import ./schedule { light_at, stage_label }
import ./timing { Place, Timing }

// Consecutive rows that differ only in the second's number. `rest` is all that follows its comma.
data Stretch { rest: List<u8>, seconds: Int }

pub type Outline { heading: List<u8>, stretches: List<Stretch> = [] }

pub fn Outline.of_plan(junction: Junction, stages: Stages) -> Outline {
  timing = Timing(junction, stages)
  extras = extras_of(junction, stages, timing)
  var outline = Outline { heading: csv_row(column_names(junction.movements)) }
  for stage, step in timing.steps {
    // The rows only change as the stage ends, and as a green starts or ends, or an amber ends.
    var ends: List<Size> = [step.seconds, step.length()], offset: Size = 0
    for at, movement in junction.movements {
      ends.push(step.length() - extras[at][(stage + 1) % stages.size].early)
      if not stages[stage].green.has(movement.id) { continue }
      green_end = step.seconds + extras[at][stage].late
      ends += [green_end, min(green_end + movement.amber_seconds(), step.length())]
    }

    for end in ends.sorted() {
      if end == offset { continue }
      place = Place { stage, offset }
      var cells: List<Text> = [stage_label(timing, place)]
      for at, movement in junction.movements {
        cells.push(light_at(movement, extras[at], stages, timing, place).name)
      }

      outline.add(csv_row(cells), end - offset)
      offset = end
    }
  }

  outline
}

// Returns none unless it's a heading and then whole rows that are numbered from 0.
pub fn Outline.of_file(contents: [u8]) -> Outline? {
  var at = try end_of_heading(contents), second = 0
  var outline = Outline { heading: copy contents[..at] }
  while at < contents.size {
    line_end = try contents[at..].find('\n')
    row = contents[at..=at + line_end]
    outline.add(try row.strip_prefix("{second},"), 1)
    at += row.size
    second += 1
  }

  outline
}

// A name in quotes may have a line break in it.
fn end_of_heading(contents: [u8]) -> Size? {
  var is_quoted = false
  for at, byte in contents {
    if byte == '"' { is_quoted = not is_quoted }
    if byte == '\n' and not is_quoted { return at + 1 }
  }

  none
}

fn Outline.add(edit self, rest: [u8], seconds: Int) {
  if edit @stretches.last() is some(last) and last.rest == rest {
    last.seconds += seconds
  } else {
    @stretches.push(Stretch { rest, seconds })
  }
}

fn csv_row(cells: [Text]) -> List<u8> {
  var out = csv_writer()
  out.write_row(cells)
  out.take_text().into_bytes()
}
