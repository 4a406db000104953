// What the screen shows, and what each key does.
import extra/term_ui as ui
import extra/tui { Run, Style }
import ./advice
import ./app { App, Board, Diversion, Notice }
import ./boards
import ./briefing { Page }
import ./clock { time_text }
import ./costs
import ./day { Day }
import ./evening
import ./look
import ./map { Point }
import ./news
import ./outlook
import ./radar
import ./report { diversion_price }
import ./stacks { Stack }
import ./weather { Approach }

const min_columns = 80
const min_rows = 24
const notice_time = 3s

const airport_keys: List<(Str, Str)> = [
  ("a b c", "stack"),
  ("←↑↓→", "move it"),
  ("r", "runway"),
  ("g", "ground stop"),
  ("- +", "flow"),
]

const game_keys: List<(Str, Str)> = [
  ("space", "pause"),
  ("f", "speed"),
  ("?", "help"),
  ("q", "quit"),
]

// This runs again after every key or timer, so the state changes only inside a handler.
pub fn show(edit app: App) {
  ui.with_size((columns, rows) => {
    if columns < min_columns or rows < min_rows {
      ui.text("The game waits until the window is {min_columns} by {min_rows}. Press q to quit.")
    } else if app.briefing_page is some(page) {
      briefing_page(edit app, page)
    } else if app.day.is_over() {
      evening_report(edit app)
    } else {
      tower(edit app)
    }
  })

  expire_notice(edit app)
  if ui.is_pressed(:char('q')) { ui.quit() }
}

// This runs on every screen, or the timer would start again after the briefing.
fn expire_notice(edit app: App) {
  serial = app.notice?.serial else return
  if ui.after("notice {serial}", notice_time) { app.notice = none }
}

fn briefing_page(edit app: App, page: Page) {
  briefing.show(page)
  if page.next() is none {
    key_line([("space", "to the tower"), ("q", "quit")])
  } else {
    key_line([("space", "next page"), ("esc", "to the tower"), ("q", "quit")])
  }

  if ui.is_pressed(:char(' ')) or ui.is_pressed(:enter) { app.briefing_page = page.next() }
  if ui.is_pressed(:escape) or ui.is_pressed(:char('?')) { app.briefing_page = none }
}

// The report appears by itself, so its keys are ones that the player wasn't just using.
fn evening_report(edit app: App) {
  ui.label(" Evening report, day {app.day_number}", style: look.banner)
  if app.is_listing_flights {
    evening.flight_list(app.day.traffic.flights)
  } else {
    evening.summary(app.day, app.left_alone)
  }

  other_page = if app.is_listing_flights {
    "back to the totals (↑↓ scroll)"
  } else {
    "list every flight"
  }

  key_line([("l", other_page), ("p", "play it again"), ("n", "next day"), ("q", "quit")])
  if ui.is_pressed(:char('l')) { app.is_listing_flights = not app.is_listing_flights }
  if ui.is_pressed(:char('p')) { app.replay_day() }
  if ui.is_pressed(:char('n')) { app.start_next_day() }
}

fn tower(edit app: App) {
  header(app)
  ui.row(() => {
    ui.canvas((edit frame) => radar.draw(edit frame, app.day, app.picked_stack))
    ui.column(width: :fixed(boards.width), () => side_boards(app))
  })

  ui.row(height: :fixed(outlook.height), () => {
    ui.canvas((edit frame) => outlook.draw(edit frame, app.day))
    ui.canvas(width: :fixed(boards.width), (edit frame) => costs.draw(edit frame, app.day.report()))
  })

  if app.pending_diversion is some(diversion) {
    diversion_question(edit app, diversion)
  } else {
    controls(edit app)
  }
}

// This takes the place of the controls, so their keys and the clock wait for the answer.
fn diversion_question(edit app: App, diversion: Diversion) {
  plan = app.day.flight(diversion.plane).plan
  airport = plan.name_of(diversion.refuge)
  (order, answer): (Text, Str) = match diversion.refuge {
    :alternate => ("Divert {plan.callsign} to {airport}", "divert it")
    :home => ("Send {plan.callsign} back to {airport}", "send it back")
  }

  price = look.dollars(diversion_price(diversion.refuge))
  ui.label(" {order} for {price}? y or n", style: look.caution)
  ui.label("")
  key_line([("y", answer), ("n", "keep it"), ("q", "quit")])

  if ui.is_pressed(:char('y')) { app.confirm_diversion() }
  if ui.is_pressed(:char('n')) or ui.is_pressed(:escape) { app.pending_diversion = none }
}

fn controls(edit app: App) {
  news_line(app.day)
  key_lines(app.board, app.notice)

  policy_keys(edit app)
  board_keys(edit app)
  if ui.is_pressed(:char(' ')) { app.is_paused = not app.is_paused }
  if ui.is_pressed(:char('?')) { app.briefing_page = :airport }
  if ui.is_pressed(:char('f')) { app.next_speed() }
  if app.is_clock_running() and ui.every("minute", app.speed.period) { app.advance() }
}

fn side_boards(app: App) {
  ui.canvas(
    height: :fixed(boards.stacks_height),
    (edit frame) => boards.draw_stacks(edit frame, app.day, app.picked_stack),
  )
  ui.canvas(
    (edit frame) => boards.draw_flights(edit frame, app.day, app.board, app.picked_flight())
  )
}

fn policy_keys(edit app: App) {
  for stack in Stack.all {
    if ui.is_pressed(:char(stack.letter)) { app.picked_stack = stack }
  }

  if ui.is_pressed(:left) { app.move_stack(Point { x: -1, y: 0 }) }
  if ui.is_pressed(:right) { app.move_stack(Point { x: 1, y: 0 }) }
  if ui.is_pressed(:up) { app.move_stack(Point { x: 0, y: -1 }) }
  if ui.is_pressed(:down) { app.move_stack(Point { x: 0, y: 1 }) }
  if ui.is_pressed(:char('r')) { app.turn_runway() }
  if ui.is_pressed(:char('g')) { app.toggle_ground_stop() }
  if ui.is_pressed(:char('-')) { app.tighten_flow() }
  if ui.is_pressed(:char('+')) or ui.is_pressed(:char('=')) { app.loosen_flow() }
}

fn board_keys(edit app: App) {
  if ui.is_pressed(:char('v')) { app.switch_board() }
  if ui.is_pressed(:char('j')) { app.move_pick(1) }
  if ui.is_pressed(:char('k')) { app.move_pick(-1) }
  match app.board {
    :at_home => {
      if ui.is_pressed(:char('d')) { app.delay_picked() }
      if ui.is_pressed(:char('u')) { app.release_picked() }
    }
    :in_the_air => {
      if ui.is_pressed(:char('s')) { app.send_picked() }
      if ui.is_pressed(:char('u')) { app.withdraw_picked() }
      if ui.is_pressed(:char('x')) { app.ask_to_divert(:alternate) }
      if ui.is_pressed(:char('h')) { app.ask_to_divert(:home) }
    }
  }
}

table approach_label(approach: Approach) -> (Str, Style) {
  :open      => ("open", look.good)
  :tailwind  => ("slowed by tailwind", look.caution)
  :too_windy => ("CLOSED by tailwind", look.danger)
  :stormy    => ("CLOSED by storm", look.danger)
}

fn header(app: App) {
  sky = app.day.sky()
  direction = app.day.policy.direction
  (state, state_style) = approach_label(sky.approach(direction))
  pace = if app.is_clock_running() { app.speed.mark } else { "PAUSED" }
  ui.row(() => {
    ui.label(" {time_text(app.day.now)} {pace.pad_end(6)} ", style: Style {
      bold: true,
      reverse: true,
    })

    ui.label("  Runway {direction.number} ", style: look.strong)
    ui.label(state, style: state_style)
    ui.spacer()
    ui.label("{wind_text(sky.wind)}   Day {app.day_number} ")
  })
}

fn wind_text(knots: Int) -> Text {
  if knots == 0 { return "No wind" }
  "Wind {if knots > 0 { "→" } else { "←" }} {knots.abs()} kt"
}

// Shows fresh news, or else any advice.
fn news_line(day: Day) {
  if news.headline(day) is some((text, style)) {
    ui.label(" {text}", style: style)
  } else {
    ui.label(" {advice.for_now(day) else ""}", style: look.caution)
  }
}

// A notice takes the place of the upper line.
fn key_lines(board: Board, notice: Notice?) {
  (other_board, flight_keys): (Str, List<(Str, Str)>) = match board {
    :at_home => ("in the air", [("j k", "flight"), ("d", "delay it"), ("u", "undo")])
    :in_the_air =>
      ("at home", [("j k", "row"), ("s", "send"), ("u", "undo"), ("x", "divert"), ("h", "home")])
  }

  if notice is some(shown) {
    ui.label(" {shown.text}", style: look.caution)
  } else {
    key_line(airport_keys + [("v", other_board)])
  }

  key_line(flight_keys + game_keys)
}

fn key_line(keys: [(Str, Str)]) {
  runs = keys.flat_map(((key, action)) => [
    Run { text: " {key} ", style: look.strong },
    Run { text: "{action} ", style: look.faint },
  ])
  ui.styled_text(runs, wraps: false)
}
