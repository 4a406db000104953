// The tower as a whole: its clock, its top line, its key lines and its window.
import /src/day { Day }
import /src/map { Point }
import /src/samples { sample_plan }
import /src/weather { Weather }
import ./player { Player, right, up }

test "the clock runs until it's paused" {
  var player = Player.on_day(1)
  expect player.screen().contains("12:00")
  expect player.wait(2s).contains("12:04")
  _ = player.press(" ")
  expect player.wait(2s).contains("12:04")
}

test "f changes the speed" {
  var player = Player.on_day(1)
  _ = player.press("f")
  expect player.wait(3s).contains("12:20 >>> ")
  _ = player.press("f")
  expect player.wait(3s).contains("12:23 > ")
}

test "the top line has the state of the runway in use, and the wind" {
  (number, keys, runway, wind) = each(
    (u32(7), "", "Runway 09 slowed by tailwind", "Wind → 8 kt"),
    (u32(14), "", "Runway 09 open", "No wind"),
    (u32(24), "", "Runway 09 open", "Wind ← 13 kt"),
    (u32(24), "r", "Runway 27 CLOSED by tailwind", "Wind ← 13 kt"),
  )
  var player = Player.on_day(number)
  screen = player.press(" {keys}")
  expect screen.lines()[0].contains(runway) and screen.lines()[0].contains(wind)
}

test "r turns the runway around" {
  // This day has no plane on the final to hide its chevrons.
  var player = Player.new(Day.new([sample_plan()], Weather {}))
  expect player.screen().contains("Runway 09") and player.screen().contains(">>═══")
  expect player.press("r").contains("Runway 27") and player.screen().contains("═══<<")
}

test "the arrows move the chosen stack, and the screen says when they can't" {
  var player = Player.on_day(1)
  expect player.press("b{up}{right}{right}").contains("┃ B ┃")
  expect player.app.day.policy.fix(:birch) == Point { x: 9, y: 2 }
  expect player.press(right.repeat(3)).contains("has to stay on the radar")
  expect not player.wait(4s).contains("has to stay on the radar")
}

test "the key lines follow the board" {
  var player = Player.on_day(1)
  expect player.screen().lines()[22..].map(line => line.trim()) == [
    "a b c stack  ←↑↓→ move it  r runway  g ground stop  - + flow  v in the air",
    "j k flight  d delay it  u undo  space pause  f speed  ? help  q quit",
  ]
  expect player.press("v").lines()[22..].map(line => line.trim()) == [
    "a b c stack  ←↑↓→ move it  r runway  g ground stop  - + flow  v at home",
    "j k row  s send  u undo  x divert  h home  space pause  f speed  ? help  q quit",
  ]
}

test "the game waits while the window is too small" {
  var player = Player.on_day(1)
  player.session.resize(each((79, 24), (80, 23), (1, 1), (0, 0)))
  _ = player.wait(2s)
  player.session.resize((200, 60))
  expect player.screen().contains("12:00")
}

test "any keys leave a screen that can be drawn, at any size and hour" (
  choices: List<u8>,
  columns: u8,
  rows: u8,
  hour: u8,
) {
  var player = Player.on_day(1)
  player.session.resize((80 + columns % 60, 24 + rows % 20))
  player.run_until((12 + hour % 10) * 60)
  _ = player.screen()
  for choice in choices.first_items(20) {
    events = player.session.active_events()
    player.session.send_event(events[choice % events.size])
    player.session.advance(500ms)
    expect player.screen().contains("q quit")
  }
}
