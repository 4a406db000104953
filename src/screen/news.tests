// The news line.
import /src/day { Day }
import /src/flight { Plan }
import /src/samples { closed_day, flight_named, sample_plan, storm_in_the_west, storm_over }
import ./player { Player, line_from }

test "on day 2, BR442 goes around when a storm drifts into its way to the gate" {
  var player = Player.on_day(2, 15 * 60 + 6)
  for _ in 7..=9 {
    player.advance()
    expect flight_named(player.app.day, "BR442").phase is :cleared(_)
  }

  player.advance()
  expect flight_named(player.app.day, "BR442").phase == :inbound
  expect player.screen().contains("15:10 BR442 goes around, as a storm is in its way.")
}

test "the news blames the approach if it has closed, even with the storm in the plane's way" {
  // The plane would fly into this storm at 683, a square before the runway.
  var player = Player.new(Day.new([sample_plan()], storm_over(-1, 0, 682, 684)))
  player.run_until(683)
  expect player.screen().contains("11:23 KS100 goes around, as its approach has closed.")
}

test "a diversion is announced and charged at once" {
  var player = Player.new(Day.new([sample_plan()], storm_in_the_west()))
  while player.app.day.events.is_empty() { player.advance() }
  screen = player.screen()
  expect screen.contains("KS100 diverts to Northby: short of fuel.")
  expect line_from(screen, "Flights lost, 1").ends_with(" $8,000")
}

test "on day 7, the news names both planes that divert at 16:23" {
  var player = Player.on_day(7, 16 * 60 + 23)
  expect player.news() == "16:23 2 planes divert: TQ501, BR525."
}

test "on day 7, a diversion on order is counted with the others of its minute" {
  var player = Player.on_day(7, 16 * 60 + 23)
  player.pause_and_pick("WE512")

  // The s is refused, and that mustn't hide the news.
  _ = player.press(each("asxy", "ashy"))
  expect player.news() == "16:23 3 planes divert: TQ501, WE512, BR525."
}

test "any number of diversions outranks the other news of its minute, for five minutes" {
  (count, news) = each(
    (0, "KS999 is canceled at the curfew."),
    (1, "KS118 diverts to Northby: stacks full."),
    (2, "2 planes divert: KS118, KS119."),
    (6, "6 planes divert: KS118, KS119, KS120, KS121, KS122, KS123."),
    (7, "7 planes divert: KS118, KS119, KS120, KS121, KS122, KS123 and 1 more."),
    (61, "61 planes divert: KS118, KS119, KS120, KS121, KS122, KS123 and 55 more."),
  )

  // All but the first 18 find the stacks full at 20:00, just before the last flight is canceled.
  plans = List.filled_by(18 + count, id => Plan {
    ..sample_plan(departs: 19 * 60 + 26, extra_fuel: 90),
    callsign: "KS{100 + id}",
  })

  too_late = Plan { ..sample_plan(departs: 20 * 60), callsign: "KS999" }
  var player = Player.new(closed_day(plans + [too_late]))
  for minute in 0..=5 {
    player.run_until(20 * 60 + minute)
    expect player.news() == if minute < 5 { "20:00 {news}" } else { "" }
  }
}
