// The board AT HOME, and the keys that keep flights there.
import /src/clock { time_text }
import /src/day { Day }
import /src/samples { sample_plan, storm_over }
import ./player { Player, line_from, shows_cost }

test "d delays the picked flight, and u takes that back" {
  var player = Player.on_day(1)
  second = player.app.day.departure_queue()[1]
  plan = copy player.app.day.flight(second).plan
  expect line_from(player.press("jjkdd"), plan.callsign)
    .contains("+20 {time_text(plan.departs + 20)}")
  expect line_from(player.press("u"), plan.callsign).contains("    {time_text(plan.departs)}")
  expect player.app.day.traffic.flights.all(flight => flight.leaves == flight.plan.departs)
}

test "the departures scroll as far as the last, which can be delayed past the curfew" {
  var player = Player.on_day(1)
  last = copy player.app.day.flight(79).plan.callsign
  expect player.press("j".repeat(100)).contains(last)
  expect line_from(player.press("d".repeat(20)), last).contains("past curfew")
}

test "g stops departures, and - and + set their flow" {
  var player = Player.on_day(1)
  at_home = player.app.day.report().at_home
  expect player.press("g---+").contains("flow 15 an hour STOPPED")
  _ = player.wait(10s)
  expect player.app.day.report().at_home == at_home
  expect not player.press("g").contains("STOPPED")
  _ = player.wait(4s)
  expect player.app.day.report().at_home == at_home - 2
}

test "= loosens the flow, as + does" {
  var player = Player.on_day(1)
  looser = each("=", "+")
  expect player.press(" --").contains("AT HOME flow 15 an hour")
  expect player.press(looser).contains("AT HOME flow 20 an hour")
  expect player.press(looser.repeat(2)).contains("AT HOME flow no limit")
}

test "the flight keys do nothing once every flight has left" {
  var player = Player.on_day(1)
  player.run_until(18 * 60 + 30)
  expect player.press("jkdu").contains("No flights are left.")
}

test "a ! marks the flight that would arrive in a storm, and not the one that would leave in it" {
  var player =
    Player.new(Day.new([sample_plan(), sample_plan(departs: 690)], storm_over(0, 0, 675, 705)))
  screen = player.screen()
  expect screen.contains("11:00 11:29!")
  expect screen.contains("11:30 11:59") and not screen.contains("11:59!")
}

test "on day 1 at 6 an hour, each d moves NV401 back one turn, and u undoes them" {
  var player = Player.on_day(1)
  _ = player.press("---- ")
  player.run_until(16 * 60)
  expect player.leaving("NV401 BR419 BR411") == "16:09 16:19 16:29"
  player.press_on("NV401", "d")
  expect player.leaving("NV401 BR419 BR411") == "16:19 16:09 16:29"
  player.press_on("NV401", "d")
  expect player.leaving("NV401 BR419 BR411") == "16:29 16:09 16:19"
  player.press_on("NV401", "u")
  expect player.leaving("NV401 BR419 BR411") == "16:09 16:19 16:29"

  (keys, leaves, cost) = each(("d", "16:19", 648_370), ("", "16:09", 647_250))
  player.press_on("NV401", keys)
  expect player.time_when("NV401", phase => phase is :inbound) == leaves
  expect shows_cost(player.evening(), "Total", cost)
}

test "on day 1, WE427's delay outlasts the flow, and d does nothing past the curfew" {
  var player = Player.on_day(1)
  _ = player.press("---- ")
  player.run_until(16 * 60)
  expect player.leaving("WE427 WE444 TQ612") == "16:39 16:49 past curfew"
  player.press_on("WE427", "d")
  expect player.leaving("WE427 WE444 TQ612") == "16:49 16:39 past curfew"
  before = copy player.app.day
  player.press_on("TQ612", "d")
  expect player.app.day == before

  _ = player.press("++++")
  expect player.leaving("WE427 WE444 TQ612") == "16:49 16:01 16:12"
  player.press_on("WE427", "u")
  expect player.leaving("WE427") == "16:01"
}

test "on day 1 at 10 an hour, KS520 takes the first turn after its delay" {
  var player = Player.on_day(1)
  _ = player.press("--- ")
  player.run_until(16 * 60)
  expect player.leaving("KS520 TQ524 WE534 WE579") == "16:02 16:08 16:14 16:20"
  player.press_on("KS520", "d")
  expect player.leaving("KS520 TQ524 WE534 WE579") == "16:14 16:02 16:08 16:20"
}

test "on day 1 in a ground stop, d adds 10 minutes to the time that TQ173 shows" {
  var player = Player.on_day(1)
  _ = player.press("g ")
  player.run_until(13 * 60)
  expect player.leaving("TQ173 WE223") == "13:01 13:01"
  player.press_on("TQ173", "d")
  expect player.leaving("TQ173 WE223") == "13:11 13:01"
}
