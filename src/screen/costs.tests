// The running costs, and the totals in the evening report.
import /src/day { Day }
import /src/samples { sample_plan, storm_over }
import ./player { Player, line_from, shows_cost }

// Returns a player at the curfew of a day that has run up every kind of cost, with a plane still
// up.
fn after_every_mistake() -> Player {
  var player = Player.on_day(1)
  player.run_until(16 * 60)
  _ = player.press("g")
  player.run_until(20 * 60 - 2)
  _ = player.press("g----")
  player.run_until(20 * 60)

  report = player.app.day.report()
  counts = [
    report.fuel_kg,
    report.too_few_minutes,
    report.out_of_position_minutes,
    report.diverted,
    report.canceled,
  ]
  expect counts.all(count => count > 0) and Set.of(counts).size == 5
  player
}

test "the evening report totals both mistakes" {
  // One plane circles for 23 minutes, and the other is kept at home until long after the storm.
  var player =
    Player.new(Day.new([sample_plan(), sample_plan(departs: 670)], storm_over(0, 0, 600, 700)))
  player.run_until(665)
  _ = player.press("g")
  player.run_until(720)
  _ = player.press("g")

  screen = player.wait(15s)
  expect screen.contains("2 flights were scheduled: 2 landed, 0 diverted and 0 canceled.")
  expect line_from(screen, "Holding too many").contains("920 kg of fuel in 23 min of waiting")
  expect line_from(screen, "Holding too many").ends_with(" $920")
  expect line_from(screen, "Holding too few").ends_with(" $35,000")
  expect line_from(screen, "Out of position").ends_with(" $7,000")
  expect line_from(screen, "Total").ends_with(" $42,920")
}

test "the running costs show every kind of cost, and a cancellation is announced" {
  var player = after_every_mistake()
  (screen, report) = (player.screen(), player.app.day.report())
  idle = report.too_few_minutes + report.out_of_position_minutes
  lost = 8000 * report.diverted + 12000 * report.canceled
  expect shows_cost(screen, "Holding fuel", report.fuel_kg)
  expect shows_cost(screen, "Idle runway, {idle} min", 1000 * idle)
  expect shows_cost(screen, "Flights lost, {report.diverted + report.canceled} ", lost)
  expect shows_cost(screen, "Total, {report.landed} landed", report.fuel_kg + 1000 * idle + lost)
  expect screen.contains(
    "20:00 {player.app.day.flight(79).plan.callsign} is canceled at the curfew."
  )
}

test "each line of the evening report shows its own count and cost" {
  var player = after_every_mistake()
  (screen, report) = (player.evening(), player.app.day.report())
  lines: List<(Text, Text, Int)> = [
    (
      "Holding too many",
      "{report.fuel_kg.with_commas()} kg of fuel in {report.minutes_waited.with_commas()} min",
      report.fuel_kg,
    ),
    ("Holding too few", "{report.too_few_minutes} min", 1000 * report.too_few_minutes),
    (
      "Out of position",
      "{report.out_of_position_minutes} min",
      1000 * report.out_of_position_minutes,
    ),
    ("Diversions", "{report.diverted} flight", 8000 * report.diverted),
    ("Cancellations", "{report.canceled} flight", 12000 * report.canceled),
  ]
  for (title, detail, cost) in lines {
    expect line_from(screen, title).contains(" {detail}") and shows_cost(screen, title, cost)
  }

  expect shows_cost(screen, "Total", lines.sum(line => line.2))

  var left_alone = Day.generate(1)
  left_alone.run_to_end()
  expect screen.contains("against ${left_alone.report().total_cost().with_commas()} if left alone")
  expect screen.contains(
    "80 flights were scheduled: {report.landed} landed, {report.diverted} diverted and {report.canceled} canceled."
  )
}

test "on day 1, three ground stops save 24%" {
  var player = Player.on_day(1)
  for (hour, minute) in [(12, 25), (13, 30), (14, 40), (15, 30), (16, 40), (17, 30)] {
    player.run_until(hour * 60 + minute)
    _ = player.press("g")
  }

  screen = player.evening()
  expect screen.contains("64 landed, 16 diverted and 0 canceled.")
  expect line_from(screen, "Holding too many")
    .contains(" 67,150 kg of fuel in 1,241 min of waiting")
  expect line_from(screen, "Holding too few").contains(" 0 min of idle runway")
  expect line_from(screen, "Out of position").contains(" 50 min of idle runway")
  expect shows_cost(screen, "against $324,050 if left alone", 245_150)
  expect screen.contains("You saved 24%. A fair day, with room to do better.")
}

test "the report mentions orders only if a plane diverted on one" {
  var player = Player.on_day(1, 24 * 60)
  expect line_from(player.screen(), "Diversions").contains(" 26 flights  ")
}
