// The briefing.
import ./player { Player, enter, escape }

test "? shows all of the briefing, and the clock waits for it" {
  var player = Player.on_day(1)
  expect player.screen().contains("? help  q quit")
  screen = player.press("?")
  expect screen.contains("f changes the speed.") and not screen.contains("…")
  expect screen.words()
    .list()
    .join(" ")
    .contains("spare minutes of fuel, which go twice as fast in a storm")
  _ = player.wait(2s)
  second = player.press(each(" ", enter))
  expect not second.contains("…")
  for text in [
    "v switches",
    "s sends",
    "u withdraws",
    "x diverts",
    "$1 a kg",
    "$1,000",
    "$8,000",
    "$12,000",
    "h sends it back",
    "Sent back      $5,000",
  ] {
    expect second.contains(text)
  }

  _ = player.wait(2s)
  expect player.press(each(" ", enter, "?")).contains("12:00 >>")
}

test "Escape or ? leaves the briefing from its first page" {
  var player = Player.on_day(1)
  _ = player.press("?")
  expect player.press(each(escape, "?")).contains("12:00 >>")
}
