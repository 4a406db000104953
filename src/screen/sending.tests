// Sending a plane to a stack with s, and withdrawing the order with u.
import /src/samples { flight_named }
import /src/stacks { Hold }
import ./player { Player, right }

test "on day 1, s sends WE734 from Birch to Alder, and it lands" {
  var player = Player.on_day(1, 18 * 60 + 8)
  player.pause_and_pick("WE734")
  expect player.picked_row().contains("Birch 1") and player.screen().lines()[7].contains("WE734 M")
  expect not player.press("as").lines()[7].contains("WE734 M")
  expect player.app.day.traffic.occupant(Hold { stack: :birch, level: 1 }) is none
  expect player.picked_row() == "WE734 M sent to Alder 37"

  expect player.time_when("WE734", phase => phase is :holding(_)) == "18:22"
  expect player.picked_row().starts_with("WE734 M Alder 1 ")
  expect player.time_when("WE734", phase => phase is :cleared(_)) == "18:25"
  expect player.time_when("WE734", phase => phase is :landed(_)) == "18:32"
  expect flight_named(player.app.day, "WE734").minutes_waited == 43

  _ = player.evening()
  report = player.app.day.report()
  expect (report.landed, report.diverted) == (55, 25)
  expect (report.fuel_kg, report.minutes_waited, report.total_cost()) == (77_290, 1595, 315_290)
}

test "on day 1, KS500 gives up on Alder when it fills, and lands from Cedar" {
  var player = Player.on_day(1, 15 * 60 + 58)
  player.pause_and_pick("KS500")
  expect player.picked_row().starts_with("KS500 M Birch")
  _ = player.press("as")
  player.run_until(16 * 60)
  expect player.news() == "16:00 KS500 gives up on Alder, which is full."

  expect player.time_when("KS500", phase => phase is not :inbound) == "16:07"
  expect flight_named(player.app.day, "KS500").position == player.app.day.policy.fix(:cedar)
  expect player.picked_row() == "KS500 M lands 16:16"
  expect player.time_when("KS500", phase => phase is :landed(_)) == "16:16"
  expect flight_named(player.app.day, "KS500").minutes_waited == 35
  _ = player.evening()
  expect player.app.day.report().total_cost() == 315_770
}

test "on day 1, BR195 gives up on Birch when it's moved two squares away" {
  var player = Player.on_day(1, 13 * 60 + 13)
  player.pause_and_pick("BR195")
  _ = player.press("bs{right}{right}")
  player.advance()
  expect player.news() == "13:14 BR195 gives up on Birch, which is too far."
  expect player.picked_row() == "BR195 M Cedar 3 9!"
}

test "on day 1, BR195 follows Birch when it's moved one square away" {
  var player = Player.on_day(1, 13 * 60 + 13)
  player.pause_and_pick("BR195")
  _ = player.press("bs{right}")
  expect player.time_when("BR195", phase => phase is :holding(_)) == "13:23"
  expect flight_named(player.app.day, "BR195").phase == :holding(Hold { stack: :birch, level: 5 })
  expect flight_named(player.app.day, "BR195").spare_fuel() == 1
}

test "on day 1, u withdraws NV215's order, and it rejoins Birch at the top" {
  var player = Player.on_day(1, 13 * 60 + 13)
  player.pause_and_pick("NV215")
  _ = player.press("asu")
  expect player.picked_row() == "NV215 M to Birch 24"
  player.advance()
  expect player.picked_row().starts_with("NV215 M Birch 4 ")
}
