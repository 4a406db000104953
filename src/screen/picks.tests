// Which board is showing, and which flight is picked on each.
import /src/day { Day }
import /src/flight { Plan }
import /src/samples { sample_plan }
import /src/weather { Weather }
import ./player { Player }

test "each day starts with the flights at home" {
  var player = Player.on_day(1)
  _ = player.press("v")
  _ = player.evening()
  expect player.press(each("p", "n")).contains("AT HOME")
}

test "each board keeps its own pick" {
  var player = Player.on_day(1, 13 * 60 + 13)
  _ = player.press("jvjjjv")
  expect player.picked_row() == player.rows()[1]
  _ = player.press("v")
  expect player.picked_row() == "BR195 M Cedar 1 10!"

  // BR195 diverts, and the pick passes to the next.
  player.run_until(13 * 60 + 24)
  expect player.picked_row().starts_with("NV215")
}

test "a plane that takes off doesn't take the pick from the one that has it" {
  (before, after) = each(("v", ""), ("vv", "v"))
  plans = [sample_plan(), Plan { ..sample_plan(), callsign: "KS200" }]
  var player = Player.new(Day.new(plans, Weather {}))
  _ = player.press("d")
  player.run_until(669)
  _ = player.press(before)
  _ = player.wait(1s)
  _ = player.press(after)
  expect player.rows().size == 2 and player.picked_row().starts_with("KS200")
}

test "on day 1, NV186's pick passes to WE223 whether or not IN THE AIR is showing" {
  var player = Player.on_day(1)
  _ = player.press("d".repeat(10))
  expect player.leaving("TQ173") == "13:46"
  _ = player.press("v")
  switch = each("", "v")
  player.press_on("NV186", switch)
  player.run_until(13 * 60 + 48)
  _ = player.press(switch)
  expect player.picked_row().starts_with("WE223")
}
