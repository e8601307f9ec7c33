// How the screens show the things that they have in common. Color never carries a meaning alone.
import extra/tui { Color, Run, Style }
import ./movement { Movement }

pub fn plain(text: Str) -> Run { Run { text } }
pub fn heading(text: Str) -> Run { Run { text, style: Style { bold: true } } }
pub fn muted(text: Str) -> Run { Run { text, style: Style { dim: true } } }
pub fn colored(text: Str, color: Color) -> Run { Run { text, style: Style { color } } }

pub fn movement_label(movement: Movement) -> Run {
  colored(movement.name, if movement.kind is :pedestrian { :cyan } else { :usual })
}
