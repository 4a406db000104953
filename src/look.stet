// The styles that the parts of the screen share. They use the terminal's own colors, and nothing is
// told by color alone.
import extra/tui { Style }
import ./stacks { Stack }

pub const plain = Style {}
pub const strong = Style { bold: true }
pub const banner = Style { bold: true, reverse: true }
pub const faint = Style { dim: true }
pub const good = Style { color: :green }
pub const caution = Style { color: :yellow }
pub const danger = Style { color: :red, bold: true }

pub table stack_style(stack: Stack) -> Style {
  :alder => Style { color: :cyan }
  :birch => Style { color: :magenta }
  :cedar => Style { color: :numbered(12) }
}

pub fn fuel_style(spare_minutes: Int) -> Style {
  if spare_minutes < 10 { danger } else if spare_minutes < 20 { caution } else { plain }
}

pub fn dollars(amount: Int) -> Text { "${amount.with_commas()}" }
