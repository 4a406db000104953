// The board of the three stacks: their planes, and their ways to the runway.
import /src/clock { time_text }
import /src/look
import /src/samples { closed_day, flight_named, sample_plan }
import ./player { Player, down, right, up }

test "the stack board shows each holding plane at its level, with its spare fuel" {
  var player = Player.on_day(1)
  while player.app.day.traffic.flights.count(flight => flight.phase is :holding(_)) < 7 {
    player.advance()
  }

  lines = player.screen().lines().map(line => line.char_list())
  for flight in player.app.day.traffic.flights {
    :holding(hold) = flight.phase else continue
    shown = lines[8 - hold.level][48 + 11 * Int(hold.stack)..][..10]
    spare = "{flight.spare_fuel()}".pad_start(2)
    expect shown == "{flight.plan.callsign} {flight.plan.weight.mark} {spare}".char_list()
  }
}

test "on day 1, the board counts BR195 down to the last minute that it could land" {
  var player = Player.on_day(1, 13 * 60 + 13)
  expect player.screen().contains("BR195 M 10")
  player.run_until(13 * 60 + 23)
  expect player.screen().contains("BR195 M  0")
  player.advance()
  expect flight_named(player.app.day, "BR195").phase == :diverting(:short_of_fuel)

  while flight_named(player.app.day, "BR195").phase.is_airborne() { player.advance() }
  flight = flight_named(player.app.day, "BR195")
  expect time_text(player.app.day.now) == "13:43"
  expect flight.plan.alternate == :westmoor and flight.fuel == 41
}

test "a plane's color on the board and the radar goes by the minutes until it can't land" {
  // Its last minute in the stack is 707.
  (spare, style) = each((20, look.plain), (19, look.caution), (10, look.caution), (9, look.danger))
  var player = Player.new(closed_day([sample_plan()]))
  player.run_until(707 - spare)
  runs = player.frame().runs().flat_map(row => row)
  for mark in ["KS100 M", "●"] {
    expect runs.filter(run => run.text.contains(mark)).map(run => run.style) == [style]
  }
}

test "on day 24, each stack's time is to the end of the runway that's in use" {
  var player = Player.on_day(24)
  _ = player.press(" ")
  expect player.stack_notes() == ["7 min out", "15 min out", "9 min out"]
  _ = player.press("r")
  expect player.stack_notes() == ["15 min out", "7 min out", "10 min out"]
}

test "on day 7, a storm cuts Birch off at 13:12" {
  var player = Player.on_day(7, 13 * 60 + 12)
  _ = player.press(" ")
  expect player.stack_notes() == ["7 min out", "cut off", "9 min out"]
}

test "a stack that can't jump clear says what's in its way, and its time follows its moves" {
  var player = Player.on_day(1)
  _ = player.press(" ")
  keys = player.upper_key_line()
  moves = [("b", 1), (up, 3), ("c", 1), (right, 13), (up, 5), ("a", 1), (down, 3), (right, 1)]
  for (key, count) in moves {
    for _ in 0..count {
      _ = player.press(key)
      expect player.upper_key_line() == keys
    }
  }

  _ = player.press(right)
  expect player.upper_key_line() == "A stack has to keep clear of the final approaches."
  _ = player.press("b{right}")
  expect player.upper_key_line() == keys
  _ = player.press(right)
  expect player.upper_key_line() == "A stack has to keep clear of the other stacks."
  expect player.stack_notes() == ["6 min out", "16 min out", "19 min out"]
}
