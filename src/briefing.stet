// The page that opens the game, and that ? brings back.
import extra/term_ui as ui
import ./clock { time_text }
import ./day { curfew, delay_minutes }
import ./look

const topics: List<(Text, Text)> = [
  (
    "Stacks",
    "a, b or c picks one, and the arrows move it. Keep them near the approach in use. "
      + "A storm in a stack doubles its fuel burn, and one on its way down cuts it off. "
      + "The board shows each plane's weight (L, M, H) and its minutes left before it diverts.",
  ),
  (
    "Runway",
    "r turns it around, at the cost of a six-minute gap. "
      + "A storm on the approach closes it, and so does a strong tailwind.",
  ),
  (
    "At home",
    "g stops all departures, and - and + set their flow. j and k pick a flight, "
      + "d delays it {delay_minutes} minutes and u undoes its delays. "
      + "A ! marks one that would arrive while both ends are closed. "
      + "Any still at home at {time_text(curfew)} are canceled.",
  ),
  (
    "Forecast",
    "── open   ~~ slowed by tailwind   ×× too windy   ██ storm\n"
      + "It's less sure further ahead. Below are the flights due: + is over 9.",
  ),
  ("Radar", "░ rain, which is harmless   ▒▓ storm   → plane   ● holding plane"),
  ("Clock", "Space pauses, and every key still works. f changes the speed."),
]

pub fn show() {
  ui.label(" HOLDING ABOVE THE STORM", style: look.banner)
  ui.column(height: :fill, gap: 1, padding: (1, 1), () => {
    ui.text(
      "Storms will close your airport this afternoon. A controller lands the planes, and you set "
        + "the policy. Hold too many in the air and they waste fuel, or divert. Keep too many at "
        + "home and the runway stands idle when the sky clears. The evening report prices both. "
        + "An overdue inbound plane counts as holding."
    )
    ui.column(
      () => for (title, text) in topics {
        ui.row(() => {
          ui.label(title, style: look.strong, width: :fixed(10))
          ui.text(text, width: :fill)
        })
      }
    )
  })
}
