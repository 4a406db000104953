// The forecast strip, and its count of the flights that are due.
import /src/day { Day }
import /src/forecast
import /src/samples { sample_plan, storm_in_the_west }
import /src/weather { Weather }
import ./player { Player, line_from }

test "the forecast shows each direction, and when the flight is due" {
  var player = Player.new(Day.new([sample_plan()], storm_in_the_west()))
  screen = player.screen()
  expect line_from(screen, ">rwy 09").starts_with(">rwy 09" + "██".repeat(20))
  expect line_from(screen, " rwy 27").starts_with(" rwy 27" + "──".repeat(20))

  // It's 10:59, and the flight is due six steps later, at 11:29.
  expect line_from(screen, " due").starts_with(" due   " + "  ".repeat(6) + "1 ")
}

test "on day 24, r moves the > to the other direction, and changes neither forecast" {
  eastward = "rwy 09" + "─".repeat(24) + "█".repeat(16)
  westward = "rwy 27" + "×".repeat(24) + "~".repeat(6) + "█".repeat(10)
  var player = Player.on_day(24)
  before = player.press(" ")
  expect before.lines()[18].starts_with(">{eastward} ")
  expect before.lines()[19].starts_with(" {westward} ")
  after = player.press("r")
  expect after.lines()[18].starts_with(" {eastward} ")
  expect after.lines()[19].starts_with(">{westward} ")
}

test "ten flights that are due together don't run into the next count" {
  plans = List.filled(10, sample_plan()) + List.filled(3, sample_plan(departs: 665))
  var player = Player.new(Day.new(plans, Weather {}))
  expect line_from(player.screen(), " due").starts_with(" due   " + "  ".repeat(6) + "+ 3 ")
}

test "each count of flights due can be read by itself, however long the ground stop" (
  number: u32,
  minutes: u8,
) {
  var player = Player.on_day(number)
  _ = player.press("g")
  player.run_until(12 * 60 + minutes)
  (now, arrivals) = (player.app.day.now, forecast.arrivals(player.app.day))
  counts = List.filled_by(20, step => arrivals.count(time => (time - now) / 5 == step))
  shown = line_from(player.screen(), " due")[7..47].words().map(word => "{word}")
  expect shown
    == counts.filter(count => count > 0).map(count => if count > 9 { "+" } else { "{count}" })
}
