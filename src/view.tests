// A Session runs the view with no terminal.

type Player { app: App = App.new(), session: ui.Session = ui.Session.new((80, 24)) }

fn Player.screen(edit self) -> Text {
  edit app = @app
  @session.render((edit provider) => with ui.View = edit provider { show(edit app) }).text()
}

// Returns the text on the screen after these keys are typed.
fn Player.press(edit self, keys: Str) -> Text {
  @session.send_keys(keys)
  @screen()
}

// Returns the text on the screen after this much real time.
fn Player.wait(edit self, time: Duration) -> Text {
  for _ in 0..time.ms() / 50 {
    @session.advance(50ms)
    _ = @screen()
  }

  @screen()
}

test "the clock runs until it's paused" {
  var player = Player {}
  expect player.screen().contains("12:00")
  expect player.wait(2s).contains("12:04")
  _ = player.press(" ")
  expect player.wait(2s).contains("12:04")
}
