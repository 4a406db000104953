// A Session runs the view with no terminal.

type Player { app: App = App.new(1), session: ui.Session = ui.Session.new((80, 24)) }

fn Player.screen(edit self) -> Text {
  edit app = @app
  @session.render((edit provider) => with ui.View = edit provider { show(edit app) }).text()
}

// Returns the text on the screen after these keys are typed.
fn Player.press(edit self, keys: Str) -> Text {
  @session.send_keys(keys)
  @screen()
}

// Returns the text on the screen after this much real time.
fn Player.wait(edit self, time: Duration) -> Text {
  for _ in 0..time.ms() / 50 {
    @session.advance(50ms)
    _ = @screen()
  }

  @screen()
}

test "the clock runs until it's paused" {
  var player = Player {}
  expect player.screen().contains("12:00")
  expect player.wait(2s).contains("12:04")
  _ = player.press(" ")
  expect player.wait(2s).contains("12:04")
}

test "f changes the speed" {
  var player = Player {}
  _ = player.press("f")
  expect player.wait(3s).contains("12:20 >>> ")
  _ = player.press("f")
  expect player.wait(3s).contains("12:23 > ")
}

test "r turns the runway around" {
  var player = Player {}
  expect player.screen().contains("Runway 09") and player.screen().contains(">>═══")
  expect player.press("r").contains("Runway 27") and player.screen().contains("═══<<")
}

test "the arrows move the chosen stack, and the screen says when they can't" {
  var player = Player {}
  expect player.press("b\x1b[A\x1b[C\x1b[C").contains("┃ B ┃")
  expect player.app.day.policy.fix(:birch) == Point { x: 9, y: 2 }
  expect player.press("\x1b[C".repeat(3)).contains("has to stay on the radar")
  expect not player.wait(4s).contains("has to stay on the radar")
}

test "the radar shows a storm that closes the runway" {
  var player = Player {}
  while player.app.day.sky().is_flyable() { player.app.day.advance() }
  expect player.screen().contains("CLOSED") and player.screen().contains("▓▓")
}

test "the game waits while the window is too small" {
  var player = Player {}
  player.session.resize(each((79, 24), (80, 23), (1, 1), (0, 0)))
  _ = player.wait(2s)
  player.session.resize((200, 60))
  expect player.screen().contains("12:00")
}
