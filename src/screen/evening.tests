// The evening's chart, its list of flights and its keys.
import /src/day { Day }
import /src/samples { sample_plan, storm_in_the_west }
import ./player { Player, end_key, left, line_from }

test "on day 7, the evening's chart marks 20:00 only where it fits" {
  (size, marks) = each(
    ((80, 24), "╵12:00 ╵14:00 ╵16:00 ╵18:00"),
    ((100, 30), "╵12:00 ╵14:00 ╵16:00 ╵18:00 ╵20:00"),
  )
  var player = Player.on_day(7)
  _ = player.press("g")
  player.session.resize(size)
  expect line_from(player.evening(), "╵").words().list().join(" ") == marks
}

test "the evening's list has every flight once" {
  var player = Player.on_day(1)
  _ = player.press("----")
  _ = player.evening()
  player.session.resize((80, 90))
  screen = player.press("l")
  for flight in player.app.day.traffic.flights { expect screen.count(flight.plan.callsign) == 1 }

  report = player.app.day.report()
  expect screen.count("landed on") == report.landed
  expect screen.count("diverted to") == report.diverted
  expect screen.count("canceled") == report.canceled > 0

  player.session.resize((80, 24))
  last = copy player.app.day.flight(79).plan.callsign
  expect not player.screen().contains(last) and player.press(end_key).contains(last)
}

test "the evening's list says when each flight left, how long it held and where it ended" {
  var player = Player.new(Day.new([sample_plan()], storm_in_the_west()))
  _ = player.press("d")
  _ = player.evening()
  expect line_from(player.press("l"), "KS100").trim()
    == "KS100 M  Ashford  11:10     10    {player.app.day.report().minutes_waited}  diverted to Northby: short of fuel"
}

test "the list's Held column counts the minutes that a plane was late and inbound" {
  (number, callsign, line) = each(
    (u32(2), "BR442", " 4  landed"),
    (u32(1), "BR195", " 36  diverted to Westmoor"),
    (u32(1), "TQ651", " 34  diverted"),
  )
  var player = Player.on_day(number, 24 * 60)
  player.session.resize((80, 90))
  expect line_from(player.press("l"), callsign).contains(line)
}

test "in the evening, p plays the same day again and n the next" {
  (key, title) = each(("p", "Day 1"), ("n", "Day 2"))
  var player = Player.on_day(1)
  expect player.evening().contains("just as well without you")
  screen = player.press(key)
  expect screen.contains(title) and screen.contains("12:00")
}

test "p keeps nothing of the last play's speed, policy or picked stack" {
  var player = Player.on_day(1)
  at_first = player.screen()
  _ = player.press("{each("", " ")}fr-gb{left}")
  _ = player.evening()
  screen = player.press("p")
  expect screen.contains("12:00 >> ") and screen.contains("Runway 09")
  expect screen.contains("flow no limit") and not screen.contains("STOPPED")
  expect screen.contains("┃ A ┃") and player.stack_notes()[1] == "15 min out"
  expect screen == at_first and player.wait(2s).contains("12:04 >> ")
}

test "after the last day, n starts day 0" {
  var player = Player.on_day(4_294_967_295)
  expect player.evening().contains("Evening report, day 4294967295")
  screen = player.press("n")
  expect screen.starts_with(" 12:00 ") and screen.lines()[0].ends_with("Day 0")
}
