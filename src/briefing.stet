// The pages that open the game, and that ? brings back.
import extra/term_ui as ui
import ./aircraft { Weight }
import ./clock { time_text }
import ./day { curfew, delay_minutes }
import ./look { dollars }
import ./report { cancellation_price, diversion_price, fuel_kg_price, idle_minute_price }

pub type Page = airport | orders

pub table Page.next(self) -> Page? {
  :airport => :orders
  :orders  => none
}

const introduction =
  "Storms will close your airport this afternoon. A controller lands the planes, and you set "
    + "the policy. Hold too many in the air and they waste fuel, or divert. Keep too many at "
    + "home and the runway stands idle when the sky clears. The evening report prices both. "
    + "An overdue inbound plane counts as holding."

const airport_topics: List<(Text, Text)> = [
  (
    "Stacks",
    "a, b or c picks one, and the arrows move it. Keep them near the approach in use. "
      + "The board shows each plane's weight (L, M, H) and its spare minutes of fuel, "
      + "which go twice as fast in a storm. A storm on a stack's way down cuts it off.",
  ),
  (
    "Runway",
    "r turns it around, at the cost of a six-minute gap. "
      + "A storm on the approach closes it, and so does a strong tailwind.",
  ),
  (
    "At home",
    "g stops all departures, and - and + set their flow. j and k pick a flight, "
      + "d delays it {delay_minutes} minutes and u undoes its delays. "
      + "A ! marks one that would arrive while both ends are closed. "
      + "Any still at home at {time_text(curfew)} are canceled.",
  ),
  (
    "Forecast",
    "── open   ~~ slowed by tailwind   ×× too windy   ██ storm\n"
      + "It's less sure further ahead. Below are the flights due: + is over 9.",
  ),
  ("Radar", "░ rain, which is harmless   ▒▓ storm   → plane   ● holding plane"),
  ("Clock", "Space pauses, and every key still works. f changes the speed."),
]

const order_topics: List<(Text, Text)> = [
  (
    "Boards",
    "v switches between AT HOME and IN THE AIR, where j and k pick a plane. "
      + "Each row has a plane's place and its spare minutes of fuel. A ! marks a holding plane "
      + "that's forecast to run out of them before either end opens, "
      + "allowing for storms where it is now.",
  ),
  (
    "Send",
    "s sends the picked plane to the picked stack, whatever the weather, "
      + "and u withdraws the order. It gives up if the stack is full, or too far for its fuel. "
      + "A holding plane loses its level, but not its place in the queue. "
      + "It's charged as holding until it joins a stack again.",
  ),
  ("Divert", "x diverts it to its alternate, once you answer y. You can't undo it."),
  (
    "Home",
    "h sends it back where it came from, which is a cheaper diversion. "
      + "It needs the fuel to get there with its reserve, and won't set out again.",
  ),
  (
    "Prices",
    "Holding fuel  {dollars(fuel_kg_price).pad_start(7)} a kg, at {Weight.light.kg_a_minute} (L), "
      + "{Weight.medium.kg_a_minute} (M) or {Weight.heavy.kg_a_minute} (H) a minute\n"
      + "Idle runway   {dollars(idle_minute_price).pad_start(7)} a minute\n"
      + "Diversion     {dollars(diversion_price(:alternate)).pad_start(7)} a flight, "
      + "on your order or not\n"
      + "Sent back     {dollars(diversion_price(:home)).pad_start(7)} a flight, in place of that\n"
      + "Cancellation  {dollars(cancellation_price).pad_start(7)} a flight",
  ),
]

pub fn show(page: Page) {
  ui.label(" HOLDING ABOVE THE STORM", style: look.banner)
  match page {
    :airport => show_topics(introduction, airport_topics)
    :orders => show_topics(
      "You can give orders to a plane in the air, until it's cleared to land.",
      order_topics,
    )
  }
}

fn show_topics(opening: Str, topics: [(Text, Text)]) {
  ui.column(height: :fill, gap: 1, padding: (1, 1), () => {
    ui.text(opening)
    ui.column(
      () => for (title, text) in topics {
        ui.row(() => {
          ui.label(title, style: look.strong, width: :fixed(10))
          ui.text(text, width: :fill)
        })
      }
    )
  })
}
