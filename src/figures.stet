// How every screen words a queue. Each lays the figures out in its own way.
import extra/tui { Color, Run }
import ./queue { Queue, Service }
import ./styles { colored }

pub fn load_text(service: Service) -> Text { "{service.load_percent}%" }
pub fn length_text(service: Service) -> Text { service.length.to_fixed(0) }
pub fn wait_text(service: Service) -> Text { "{service.wait_seconds.to_fixed(0)} s" }

// The figures and then the queue's warnings, all in the color of the worst.
pub fn with_warnings(queue: Queue, figures: Str = "") -> Run {
  colored(figures + warnings(queue), color_of(queue))
}

// Above this load, a queue that doesn't grow still often takes more than one green to clear.
const busy_percent = 90

fn is_busy(queue: Queue) -> Bool {
  queue.service is some(service) and service.load_percent > busy_percent
}

// What's wrong for a movement, in a few words, or nothing.
fn warnings(queue: Queue) -> Text {
  var words = List<Text>()
  if queue.service is none { words.push("no green") }
  if queue.grows() { words.push("grows {queue.growth_per_hour}/h") }
  if queue.too_short_to_cross is not none { words.push("too short") }
  if words.is_empty() and is_busy(queue) { words.push("busy") }
  words.join(", ")
}

fn color_of(queue: Queue) -> Color {
  if queue.grows() or queue.too_short_to_cross is not none { return :red }
  if queue.service is none or is_busy(queue) { :yellow } else { :usual }
}
