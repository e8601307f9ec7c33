// Divides green time so that runs of stages each get what they need, however they overlap.
import ./timing { Extra, Step }

// Stages that follow one another, and the seconds that they need between them.
pub data Span { stages: List<Size>, seconds: Int }

// The spans that make each of a movement's greens last this long, if the changes and what its marks
// give it stay as they are.
pub fn spans_of_greens(
  is_in_stage: [Bool],
  extras: [Extra],
  steps: [Step],
  seconds: Int,
) -> List<Span> {
  count = steps.size
  var spans = List<Span>()
  for first, is_in in is_in_stage {
    if not is_in or is_in_stage[(first - 1).floor_mod(count)] { continue }

    var span = Span { stages: [first], seconds }, last = first
    while is_in_stage[(last + 1) % count] {
      span.seconds -= steps[last].change()
      last = (last + 1) % count
      span.stages.push(last)
    }

    span.seconds -= extras[first].early + extras[last].late
    spans.push(span)
  }

  spans
}

// The span that keeps a stage from lasting longer than this, since the others need all the rest.
pub fn span_around(stage: Size, seconds: Int, lengths: [Int]) -> Span {
  require lengths.size > 1

  others: List<Size> = List.filled_by(lengths.size - 1, on => (stage + 1 + on) % lengths.size)
  Span { stages: others, seconds: lengths.sum() - seconds }
}

// Ends each span that's too short later, at the cost of the stage after it. If any division of the
// same total meets every span, this leaves one. It's the Bellman-Ford algorithm on the stages'
// ends, so a round for each stage is enough.
pub fn meet_spans(edit lengths: List<Int>, spans: [Span]) {
  for _ in 0..lengths.size {
    for span in spans {
      missing = max(span.seconds - span.stages.sum(at => lengths[at]), 0)
      last = span.stages[span.stages.size - 1]
      lengths[last] += missing
      lengths[(last + 1) % lengths.size] -= missing
    }
  }
}
