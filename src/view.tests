import ./flight { Plan }
import ./forecast
import ./player { Player, end_key, enter, escape, line_from, right, shows_cost, up }
import ./samples { closed_day, flight_named, sample_plan, storm_in_the_west, storm_over, together }
import ./weather { Weather }

test "the clock runs until it's paused" {
  var player = Player.on_day(1)
  expect player.screen().contains("12:00")
  expect player.wait(2s).contains("12:04")
  _ = player.press(" ")
  expect player.wait(2s).contains("12:04")
}

test "f changes the speed" {
  var player = Player.on_day(1)
  _ = player.press("f")
  expect player.wait(3s).contains("12:20 >>> ")
  _ = player.press("f")
  expect player.wait(3s).contains("12:23 > ")
}

test "r turns the runway around" {
  // This day has no plane on the final to hide its chevrons.
  var player = Player.new(Day.new([sample_plan()], Weather {}))
  expect player.screen().contains("Runway 09") and player.screen().contains(">>═══")
  expect player.press("r").contains("Runway 27") and player.screen().contains("═══<<")
}

test "the arrows move the chosen stack, and the screen says when they can't" {
  var player = Player.on_day(1)
  expect player.press("b{up}{right}{right}").contains("┃ B ┃")
  expect player.app.day.policy.fix(:birch) == Point { x: 9, y: 2 }
  expect player.press(right.repeat(3)).contains("has to stay on the radar")
  expect not player.wait(4s).contains("has to stay on the radar")
}

test "the game waits while the window is too small" {
  var player = Player.on_day(1)
  player.session.resize(each((79, 24), (80, 23), (1, 1), (0, 0)))
  _ = player.wait(2s)
  player.session.resize((200, 60))
  expect player.screen().contains("12:00")
}

test "the key lines follow the board" {
  var player = Player.on_day(1)
  expect player.screen().lines()[22..].map(line => line.trim()) == [
    "a b c stack  ←↑↓→ move it  r runway  g ground stop  - + flow  v in the air",
    "j k flight  d delay it  u undo  space pause  f speed  ? help  q quit",
  ]
  expect player.press("v").lines()[22..].map(line => line.trim()) == [
    "a b c stack  ←↑↓→ move it  r runway  g ground stop  - + flow  v at home",
    "j k row  s send  u undo  x divert  h home  space pause  f speed  ? help  q quit",
  ]
}

test "the report mentions orders only if a plane diverted on one" {
  var player = Player.on_day(1, 24 * 60)
  expect line_from(player.screen(), "Diversions").contains(" 26 flights  ")
}

test "on day 7, a diversion on order is counted with the others of its minute" {
  var player = Player.on_day(7, 16 * 60 + 23)
  player.pause_and_pick("WE512")

  // The s is refused, and that mustn't hide the news.
  _ = player.press(each("asxy", "ashy"))
  expect player.news() == "16:23 3 planes divert: TQ501, WE512, BR525."
}

test "the forecast shows each direction, and when the flight is due" {
  var player = Player.new(Day.new([sample_plan()], storm_in_the_west()))
  screen = player.screen()
  expect line_from(screen, ">rwy 09").starts_with(">rwy 09" + "██".repeat(20))
  expect line_from(screen, " rwy 27").starts_with(" rwy 27" + "──".repeat(20))

  // It's 10:59, and the flight is due six steps later, at 11:29.
  expect line_from(screen, " due").starts_with(" due   " + "  ".repeat(6) + "1 ")
}

test "ten flights that are due together don't run into the next count" {
  plans = List.filled(10, sample_plan()) + List.filled(3, sample_plan(departs: 665))
  var player = Player.new(Day.new(plans, Weather {}))
  expect line_from(player.screen(), " due").starts_with(" due   " + "  ".repeat(6) + "+ 3 ")
}

test "each count of flights due can be read by itself, however long the ground stop" (
  number: u32,
  minutes: u8,
) {
  var player = Player.on_day(number)
  _ = player.press("g")
  player.run_until(12 * 60 + minutes)
  (now, arrivals) = (player.app.day.now, forecast.arrivals(player.app.day))
  counts = List.filled_by(20, step => arrivals.count(time => (time - now) / 5 == step))
  shown = line_from(player.screen(), " due")[7..47].words().map(word => "{word}")
  expect shown
    == counts.filter(count => count > 0).map(count => if count > 9 { "+" } else { "{count}" })
}

test "the screen advises turning the runway, until that's done" {
  var player = Player.new(Day.new([sample_plan()], storm_in_the_west()))
  expect player.screen().contains("Press r")
  expect not player.press("r").contains("Press r")
}

test "the screen warns of planes in a storm, and of a runway that's starved" {
  var player = Player.new(Day.new([sample_plan()], storm_over(0, 0, 600, 700)))
  _ = player.press("g")
  player.run_until(705)
  expect player.screen().contains("standing idle")

  stormy = together([storm_over(0, 0, 600, 800), storm_over(-7, -3, 680, 800)])
  player = Player.new(Day.new([sample_plan()], stormy))
  player.run_until(685)
  expect player.screen().contains("burning double") and player.screen().contains("IN STORM")
}

test "planes aren't said to burn double until they've followed their stack into the storm" {
  stormy = together([storm_over(0, 0, 600, 800), storm_over(-7, -7, 600, 800)])
  var player = Player.new(Day.new([sample_plan()], stormy))
  player.run_until(685)
  screen = player.press(up.repeat(4))
  expect screen.contains("IN STORM") and not screen.contains("burning double")
  expect player.wait(2s).contains("burning double")
}

test "on day 2, BR442 goes around when a storm drifts into its way to the gate" {
  var player = Player.on_day(2, 15 * 60 + 6)
  for _ in 7..=9 {
    player.advance()
    expect flight_named(player.app.day, "BR442").phase is :cleared(_)
  }

  player.advance()
  expect flight_named(player.app.day, "BR442").phase == :inbound
  expect player.screen().contains("15:10 BR442 goes around, as a storm is in its way.")
}

test "the news blames the approach if it has closed, even with the storm in the plane's way" {
  // The plane would fly into this storm at 683, a square before the runway.
  var player = Player.new(Day.new([sample_plan()], storm_over(-1, 0, 682, 684)))
  player.run_until(683)
  expect player.screen().contains("11:23 KS100 goes around, as its approach has closed.")
}

test "a diversion is announced and charged at once" {
  var player = Player.new(Day.new([sample_plan()], storm_in_the_west()))
  while player.app.day.events.is_empty() { player.advance() }
  screen = player.screen()
  expect screen.contains("KS100 diverts to Northby: short of fuel.")
  expect line_from(screen, "Flights lost, 1").ends_with(" $8,000")
}

test "on day 7, the news names both planes that divert at 16:23" {
  var player = Player.on_day(7, 16 * 60 + 23)
  expect player.news() == "16:23 2 planes divert: TQ501, BR525."
}

test "any number of diversions outranks the other news of its minute, for five minutes" {
  (count, news) = each(
    (0, "KS999 is canceled at the curfew."),
    (1, "KS118 diverts to Northby: stacks full."),
    (2, "2 planes divert: KS118, KS119."),
    (6, "6 planes divert: KS118, KS119, KS120, KS121, KS122, KS123."),
    (7, "7 planes divert: KS118, KS119, KS120, KS121, KS122, KS123 and 1 more."),
    (61, "61 planes divert: KS118, KS119, KS120, KS121, KS122, KS123 and 55 more."),
  )

  // All but the first 18 find the stacks full at 20:00, just before the last flight is canceled.
  plans = List.filled_by(18 + count, id => Plan {
    ..sample_plan(departs: 19 * 60 + 26, extra_fuel: 90),
    callsign: "KS{100 + id}",
  })

  too_late = Plan { ..sample_plan(departs: 20 * 60), callsign: "KS999" }
  var player = Player.new(closed_day(plans + [too_late]))
  for minute in 0..=5 {
    player.run_until(20 * 60 + minute)
    expect player.news() == if minute < 5 { "20:00 {news}" } else { "" }
  }
}

test "the evening report totals both mistakes" {
  // One plane circles for 23 minutes, and the other is kept at home until long after the storm.
  var player =
    Player.new(Day.new([sample_plan(), sample_plan(departs: 670)], storm_over(0, 0, 600, 700)))
  player.run_until(665)
  _ = player.press("g")
  player.run_until(720)
  _ = player.press("g")

  screen = player.wait(15s)
  expect screen.contains("2 flights were scheduled: 2 landed, 0 diverted and 0 canceled.")
  expect line_from(screen, "Holding too many").contains("920 kg of fuel in 23 min of waiting")
  expect line_from(screen, "Holding too many").ends_with(" $920")
  expect line_from(screen, "Holding too few").ends_with(" $35,000")
  expect line_from(screen, "Out of position").ends_with(" $7,000")
  expect line_from(screen, "Total").ends_with(" $42,920")
}

// Returns a player at the curfew of a day that has run up every kind of cost, with a plane still
// up.
fn after_every_mistake() -> Player {
  var player = Player.on_day(1)
  player.run_until(16 * 60)
  _ = player.press("g")
  player.run_until(20 * 60 - 2)
  _ = player.press("g----")
  player.run_until(20 * 60)

  report = player.app.day.report()
  counts = [
    report.fuel_kg,
    report.starved_minutes,
    report.out_of_reach_minutes,
    report.diverted,
    report.canceled,
  ]
  expect counts.all(count => count > 0) and Set.of(counts).size == 5
  player
}

test "the running costs show every kind of cost, and a cancellation is announced" {
  var player = after_every_mistake()
  (screen, report) = (player.screen(), player.app.day.report())
  idle = report.starved_minutes + report.out_of_reach_minutes
  lost = 8000 * report.diverted + 12000 * report.canceled
  expect shows_cost(screen, "Holding fuel", report.fuel_kg)
  expect shows_cost(screen, "Idle runway, {idle} min", 1000 * idle)
  expect shows_cost(screen, "Flights lost, {report.diverted + report.canceled} ", lost)
  expect shows_cost(screen, "Total, {report.landed} landed", report.fuel_kg + 1000 * idle + lost)
  expect screen.contains(
    "20:00 {player.app.day.flight(79).plan.callsign} is canceled at the curfew."
  )
}

test "each line of the evening report shows its own count and cost" {
  var player = after_every_mistake()
  (screen, report) = (player.evening(), player.app.day.report())
  lines: List<(Text, Text, Int)> = [
    (
      "Holding too many",
      "{report.fuel_kg.with_commas()} kg of fuel in {report.minutes_held.with_commas()} min",
      report.fuel_kg,
    ),
    ("Holding too few", "{report.starved_minutes} min", 1000 * report.starved_minutes),
    ("Out of position", "{report.out_of_reach_minutes} min", 1000 * report.out_of_reach_minutes),
    ("Diversions", "{report.diverted} flight", 8000 * report.diverted),
    ("Cancellations", "{report.canceled} flight", 12000 * report.canceled),
  ]
  for (title, detail, cost) in lines {
    expect line_from(screen, title).contains(" {detail}") and shows_cost(screen, title, cost)
  }

  expect shows_cost(screen, "Total", lines.sum(line => line.2))

  var left_alone = Day.generate(1)
  left_alone.run_to_end()
  expect screen.contains("against ${left_alone.report().total_cost().with_commas()} if left alone")
  expect screen.contains(
    "80 flights were scheduled: {report.landed} landed, {report.diverted} diverted and {report.canceled} canceled."
  )
}

test "on day 7, the evening's chart marks 20:00 only where it fits" {
  (size, marks) = each(
    ((80, 24), "╵12:00 ╵14:00 ╵16:00 ╵18:00"),
    ((100, 30), "╵12:00 ╵14:00 ╵16:00 ╵18:00 ╵20:00"),
  )
  var player = Player.on_day(7)
  _ = player.press("g")
  player.session.resize(size)
  expect line_from(player.evening(), "╵").words().list().join(" ") == marks
}

test "the evening's list has every flight once" {
  var player = Player.on_day(1)
  _ = player.press("----")
  _ = player.evening()
  player.session.resize((80, 90))
  screen = player.press("l")
  for flight in player.app.day.traffic.flights { expect screen.count(flight.plan.callsign) == 1 }

  report = player.app.day.report()
  expect screen.count("landed on") == report.landed
  expect screen.count("diverted to") == report.diverted
  expect screen.count("canceled") == report.canceled > 0

  player.session.resize((80, 24))
  last = copy player.app.day.flight(79).plan.callsign
  expect not player.screen().contains(last) and player.press(end_key).contains(last)
}

test "the evening's list says when each flight left, how long it held and where it ended" {
  var player = Player.new(Day.new([sample_plan()], storm_in_the_west()))
  _ = player.press("d")
  _ = player.evening()
  expect line_from(player.press("l"), "KS100").trim()
    == "KS100 M  Ashford  11:10     10    {player.app.day.report().minutes_held}  diverted to Northby: short of fuel"
}

test "the list's Held column counts the minutes that a plane was late and inbound" {
  (number, callsign, line) = each(
    (u32(2), "BR442", " 4  landed"),
    (u32(1), "BR195", " 36  diverted to Westmoor"),
    (u32(1), "TQ651", " 34  diverted"),
  )
  var player = Player.on_day(number, 24 * 60)
  player.session.resize((80, 90))
  expect line_from(player.press("l"), callsign).contains(line)
}

test "in the evening, p plays the same day again and n the next" {
  (key, title) = each(("p", "Day 1"), ("n", "Day 2"))
  var player = Player.on_day(1)
  expect player.evening().contains("just as well without you")
  screen = player.press(key)
  expect screen.contains(title) and screen.contains("12:00")
}

test "? shows all of the briefing, and the clock waits for it" {
  var player = Player.on_day(1)
  expect player.screen().contains("? help  q quit")
  screen = player.press("?")
  expect screen.contains("f changes the speed.") and not screen.contains("…")
  expect screen.words()
    .list()
    .join(" ")
    .contains("spare minutes of fuel, which go twice as fast in a storm")
  _ = player.wait(2s)
  second = player.press(each(" ", enter))
  expect not second.contains("…")
  for text in [
    "v switches",
    "s sends",
    "u withdraws",
    "x diverts",
    "$1 a kg",
    "$1,000",
    "$8,000",
    "$12,000",
    "h sends it back",
    "Sent back      $5,000",
  ] {
    expect second.contains(text)
  }

  _ = player.wait(2s)
  expect player.press(each(" ", enter, "?")).contains("12:00 >>")
}

test "Escape or ? leaves the briefing from its first page" {
  var player = Player.on_day(1)
  _ = player.press("?")
  expect player.press(each(escape, "?")).contains("12:00 >>")
}

test "any keys leave a screen that can be drawn, at any size and hour" (
  choices: List<u8>,
  columns: u8,
  rows: u8,
  hour: u8,
) {
  var player = Player.on_day(1)
  player.session.resize((80 + columns % 60, 24 + rows % 20))
  player.run_until((12 + hour % 10) * 60)
  _ = player.screen()
  for choice in choices.first_items(20) {
    events = player.session.active_events()
    player.session.send_event(events[choice % events.size])
    player.session.advance(500ms)
    expect player.screen().contains("q quit")
  }
}
