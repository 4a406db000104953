// The board of the three stacks.
import /src/clock { time_text }
import /src/look
import /src/samples { closed_day, flight_named, sample_plan }
import ./player { Player }

test "the stack board shows each holding plane at its level, with its spare fuel" {
  var player = Player.on_day(1)
  while player.app.day.traffic.flights.count(flight => flight.phase is :holding(_)) < 7 {
    player.advance()
  }

  lines = player.screen().lines().map(line => line.char_list())
  for flight in player.app.day.traffic.flights {
    :holding(hold) = flight.phase else continue
    shown = lines[8 - hold.level][48 + 11 * Int(hold.stack)..][..10]
    spare = "{flight.spare_fuel()}".pad_start(2)
    expect shown == "{flight.plan.callsign} {flight.plan.weight.mark} {spare}".char_list()
  }
}

test "on day 1, the board counts BR195 down to the last minute that it could land" {
  var player = Player.on_day(1, 13 * 60 + 13)
  expect player.screen().contains("BR195 M 10")
  player.run_until(13 * 60 + 23)
  expect player.screen().contains("BR195 M  0")
  player.advance()
  expect flight_named(player.app.day, "BR195").phase == :diverting(:short_of_fuel)

  while flight_named(player.app.day, "BR195").phase.is_airborne() { player.advance() }
  flight = flight_named(player.app.day, "BR195")
  expect time_text(player.app.day.now) == "13:43"
  expect flight.plan.alternate == :westmoor and flight.fuel == 41
}

test "a plane's color on the board and the radar goes by the minutes until it can't land" {
  // Its last minute in the stack is 707.
  (spare, style) = each((20, look.plain), (19, look.caution), (10, look.caution), (9, look.danger))
  var player = Player.new(closed_day([sample_plan()]))
  player.run_until(707 - spare)
  runs = player.frame().runs().flat_map(row => row)
  for mark in ["KS100 M", "●"] {
    expect runs.filter(run => run.text.contains(mark)).map(run => run.style) == [style]
  }
}
