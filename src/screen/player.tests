// A player for the tests of the screen, who presses keys, lets time pass and reads what's shown.
import extra/term_ui as ui
import extra/tui
import /src/app { App }
import /src/clock { Minute, time_text }
import /src/day { Day }
import /src/flight { Phase }
import /src/samples { flight_named, id_named }
import /src/timetable { noon }
import /src/view

// What a terminal sends for these keys. Escape has to come last in a `press`.
pub const up = "\x1b[A"
pub const down = "\x1b[B"
pub const right = "\x1b[C"
pub const left = "\x1b[D"
pub const end_key = "\x1b[F"
pub const escape = "\x1b"
pub const enter = "\r"

// A Session runs the view with no terminal. Tests can only read the app, so they change it as a
// player would.
pub type Player { pub readonly app: App, pub session: ui.Session }

// Returns a player of a day that the test has made up.
pub fn Player.new(take day: Day, number: u32 = 1) -> Player {
  Player { app: App.for_day(number, day), session: ui.Session.new((80, 24)) }
}

// Returns a player who has left one of the game's own days alone until `time`.
pub fn Player.on_day(number: u32, time: Minute = noon) -> Player {
  var player = Player.new(Day.generate(number), number)
  player.run_until(time)
  player
}

// Pressing keys

// Returns the text on the screen after these keys are typed.
pub fn Player.press(edit self, keys: Str) -> Text {
  @session.send_keys(keys)
  @screen()
}

// Picks a flight on the board that's showing.
pub fn Player.pick(edit self, callsign: Str) {
  listed = @app.board.flights(@app.day)
  row = listed.find(id_named(@app.day, callsign)) else panic("{callsign} isn't on the board")
  _ = @press("k".repeat(listed.size) + "j".repeat(row))
  expect @picked_row().starts_with(callsign)
}

pub fn Player.press_on(edit self, callsign: Str, keys: Str) {
  @pick(callsign)
  _ = @press(keys)
}

// Pauses the clock, switches to IN THE AIR and picks a plane there.
pub fn Player.pause_and_pick(edit self, callsign: Str) {
  _ = @press(" v")
  @pick(callsign)
}

// Letting time pass

// Returns the text on the screen after this much real time.
pub fn Player.wait(edit self, time: Duration) -> Text {
  for _ in 0..time.ms() / 50 {
    @session.advance(50ms)
    _ = @screen()
  }

  @screen()
}

// Passes one of the game's minutes as its clock does, but at once, and even if it's paused.
pub fn Player.advance(edit self) { @app.advance() }

pub fn Player.run_until(edit self, time: Minute) {
  while @app.day.now < time { @advance() }
}

// Runs the day until a flight's phase passes a test, and returns the time.
pub fn Player.time_when(edit self, callsign: Str, passes: fn(Phase) -> Bool) -> Text {
  while not passes(flight_named(@app.day, callsign).phase) {
    expect not @app.day.is_over()
    @advance()
  }

  time_text(@app.day.now)
}

// Leaves the rest of the day alone, and returns the text of the report.
pub fn Player.evening(edit self) -> Text {
  while not @app.day.is_over() { @advance() }
  @screen()
}

// Reading the screen

pub fn Player.frame(edit self) -> tui.Frame {
  edit app = @app
  @session.render((edit provider) => with ui.View = edit provider { view.show(edit app) })
}

pub fn Player.screen(edit self) -> Text { @frame().text() }

pub fn Player.news(edit self) -> Text { @screen().lines()[21].trim() }

pub fn Player.upper_key_line(edit self) -> Text { @screen().lines()[22].trim() }

// Returns what's written under Alder, Birch and Cedar.
pub fn Player.stack_notes(edit self) -> List<Text> {
  screen = @screen()
  [48, 59, 70].map(start => text_at(screen.lines()[8], start, 10))
}

// Returns the rows of the lower board, with single spaces.
pub fn Player.rows(edit self) -> List<Text> {
  rows = @screen().lines()[11..17].map(line => text_at(line, 48, 32))
  rows.filter(row => not row.is_empty())
}

// Returns the one that's highlighted. The radar highlights only single cells.
pub fn Player.picked_row(edit self) -> Text {
  row = @frame()
    .runs()[11..17]
    .find_where(runs => runs.any(run => run.style.reverse and run.text.contains(" ")))

  @rows()[row else panic("no row is highlighted")]
}

// Returns the leaving times that AT HOME shows for these flights, which it scrolls to in turn.
pub fn Player.leaving(edit self, callsigns: Str) -> Text {
  var times = List<Text>()
  for callsign in callsigns.words() {
    @pick(callsign)
    row = @picked_row()
    cells = row.words().list()
    times.push(if row.ends_with("past curfew") { "past curfew" } else { cells[cells.size - 2] })
  }

  times.join(" ")
}

// Returns the screen's line that has this text, from that text on.
pub fn line_from(screen: Str, text: Str) -> Text {
  (_, some(rest)) = screen.cut_text(text) else panic("the screen doesn't show {text}")
  text + rest.cut('\n').0
}

pub fn shows_cost(screen: Str, title: Str, dollars: Int) -> Bool {
  line_from(screen, title).ends_with(" ${dollars.with_commas()}")
}

// Returns the words in these columns of a line, with single spaces.
fn text_at(line: Str, start: Int, width: Int) -> Text {
  var text = ""
  for char in line.pad_end(80).char_list()[start..][..width] { text.push_char(char) }
  text.words().list().join(" ")
}
