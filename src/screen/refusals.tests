// What the screen says when a key is refused, and for how long.
import ./player { Player, escape, left, right }

const off_radar = "A stack has to stay on the radar."

type Action = be_refused | move_stack | pause | switch_board | toggle_briefing | wait(u8)

test "on day 7, an order that's refused says why, and changes nothing" {
  (minute, callsign, keys, refusal) = each(
    (22, "WE512", "as", "WE512 is already in Alder."),
    (22, "WE512", "bs", "WE512 hasn't the fuel to go by Birch."),
    (22, "NV538", "as", "Alder is full."),
    (33, "WE512", "s", "WE512 is cleared to land."),
    (33, "WE512", "x", "WE512 is cleared to land."),
    (33, "WE512", "xy", "WE512 is cleared to land."),
    (33, "WE512", "h", "WE512 is cleared to land."),
    (33, "WE512", "hy", "WE512 is cleared to land."),
  )
  var player = Player.on_day(7, 16 * 60 + minute)
  player.pause_and_pick(callsign)
  (before, news) = (copy player.app.day, player.news())
  _ = player.press(keys)
  expect player.upper_key_line() == refusal and player.news() == news and player.app.day == before
  _ = player.evening()
  expect player.app.day.report().total_cost() == 293_380
}

test "on day 1, a refusal covers the upper key line for three seconds, and the news goes on" {
  var player = Player.on_day(1, 13 * 60 + 36), news = List<Text>()
  keys = player.upper_key_line()
  _ = player.press("f {left.repeat(5)} ")
  for _ in 0..60 {
    news.push_unique(player.news())
    expect player.upper_key_line() == off_radar
    _ = player.wait(50ms)
  }

  expect player.upper_key_line() == keys
  expect news[1..3] == [
    "13:38 NV215 diverts to Saltings: short of fuel.",
    "13:42 NV186 diverts to Saltings: short of fuel.",
  ]
}

test "a refusal that's repeated in the same words gets its own three seconds" {
  (key, refusal) = each((left, off_radar), ("h", "NV186 hasn't the fuel"))
  var player = Player.on_day(1, 13 * 60 + 36)
  player.pause_and_pick("NV186")
  keys = player.upper_key_line()
  _ = player.press(key.repeat(5))
  _ = player.wait(2800ms)
  _ = player.press(key)
  expect player.wait(2s).contains(refusal)
  expect not player.wait(2s).contains(refusal) and player.upper_key_line() == keys
}

test "a refusal gets its own three seconds if it comes just as another goes" {
  // The first is cleared by a move among the same keys, or runs out in the same instant.
  (time, keys): (Duration, Text) = each((2s, "{right}{left}{left}"), (3s, "{left}"))
  var player = Player.on_day(1)
  _ = player.press(" {left.repeat(5)}")
  player.session.advance(time)
  _ = player.press(keys)
  expect player.wait(2950ms).contains(off_radar) and not player.wait(50ms).contains(off_radar)
}

test "a refused key changes only the upper key line, and for just three seconds" (
  actions: [Action; 24],
) {
  set_time_limit(120s)

  // Alder is at the radar's edge, and the twin presses only the keys that aren't refused.
  var player = Player.on_day(1, 13 * 60 + 36), twin = Player.on_day(1, 13 * 60 + 36)
  _ = player.press("f{left.repeat(5)}")
  _ = twin.press("f{left.repeat(4)}")
  var time_left = 3s
  for action in actions {
    keys: Str = match action {
      :be_refused | :wait(_) => ""
      :move_stack => "{right}{left}"
      :pause => " "
      :switch_board => "v"
      :toggle_briefing => "?"
    }

    _ = player.press(if action is :be_refused { left } else { keys })
    _ = twin.press(keys)
    is_in_tower = twin.app.briefing_page is none and not twin.app.day.is_over()
    if is_in_tower and action is :be_refused { time_left = 3s }
    if is_in_tower and action is :move_stack { time_left = 0s }
    if action is :wait(count) {
      time = 500ms * (1 + count % 6)
      player.session.advance(time)
      twin.session.advance(time)
      time_left -= time
    }

    var expected = twin.screen().lines().map(line => "{line}")
    if is_in_tower and time_left > 0s { expected[22] = " {off_radar}" }
    expect player.screen().lines().map(line => "{line}") == expected
  }
}

test "a refusal's time runs on behind the briefing, or a window that's too small" {
  var player = Player.on_day(1)
  _ = player.press(left.repeat(5))
  if each(false, true) { player.session.resize((79, 24)) } else { _ = player.press("?") }
  _ = player.wait(2s)
  player.session.resize((80, 24))
  expect player.press(escape).contains(off_radar) and not player.wait(1s).contains(off_radar)
}

test "an order that's taken clears an earlier refusal" {
  var player = Player.on_day(1, 13 * 60 + 13)
  player.pause_and_pick("BR195")
  expect player.press("cs").contains("is already in")
  expect not player.press("bs").contains("is already in")
}
