// The radar: its storms, and the way that its planes point.
import /src/samples { closed_day, sample_plan }
import ./player { Player }

test "the radar shows a storm that closes the runway" {
  var player = Player.on_day(1)
  while player.app.day.sky().is_flyable() { player.advance() }
  expect player.screen().contains("CLOSED") and player.screen().contains("▓▓")
}

test "the radar points a plane at the stack that it's sent to" {
  var player = Player.new(closed_day([sample_plan()]))
  player.run_until(680)
  _ = player.press("vcs")
  player.run_until(684)
  expect player.screen().contains("↓KS100") and player.press("u").contains("↖KS100")
}

test "on day 1, the radar points BR260 at Brindle once it's sent back" {
  var player = Player.on_day(1, 13 * 60 + 13)
  player.pause_and_pick("BR260")
  expect player.screen().contains("↓BR260") and player.press("hy").contains("↗BR260")
}
