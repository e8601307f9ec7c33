// How the screens show the things that they have in common. Color never carries a meaning alone.
import extra/tui { Color, Run, Style }
import ./movement { Movement }
import ./queue { Queue }

pub fn plain(text: Str) -> Run { Run { text } }
pub fn heading(text: Str) -> Run { Run { text, style: Style { bold: true } } }
pub fn muted(text: Str) -> Run { Run { text, style: Style { dim: true } } }
pub fn colored(text: Str, color: Color) -> Run { Run { text, style: Style { color } } }

pub fn movement_label(movement: Movement) -> Run {
  colored(movement.name, if movement.kind is :pedestrian { :cyan } else { :usual })
}

// Above this load, a queue that doesn't grow still often takes more than one green to clear.
const busy_percent = 90

fn is_busy(queue: Queue) -> Bool {
  queue.service is some(service) and service.load_percent > busy_percent
}

// What's wrong for a movement, in a few words, or nothing.
pub fn verdict(queue: Queue) -> Text {
  var words = List<Text>()
  if queue.service is none { words.push("no green") }
  if queue.grows() { words.push("grows {queue.growth_per_hour}/h") }
  if queue.too_short_to_cross is not none { words.push("too short") }
  if words.is_empty() and is_busy(queue) { words.push("busy") }
  words.join(", ")
}

pub fn queue_color(queue: Queue) -> Color {
  if queue.grows() or queue.too_short_to_cross is not none { return :red }
  if queue.service is none or is_busy(queue) { :yellow } else { :usual }
}
