// The board IN THE AIR, and its ! for a plane that will run out of fuel.
import math { tau }
import /src/clock { Minute }
import /src/day { Day }
import /src/samples { closed_day, sample_plan, storm_over, together }
import /src/weather { Weather, Wind }
import ./player { Player, shows_cost }

test "on day 1, v lists the 13 planes in the air, and j and k scroll through them" {
  var player = Player.on_day(1, 13 * 60 + 13)
  screen = player.press("v")
  expect screen.contains("IN THE AIR") and not screen.contains("AT HOME")
  first_six: List<Text> = [
    "NV186 H Cedar 2 28!",
    "WE223 H Birch 2 39",
    "BR207 M Alder 1 43",
    "BR195 M Cedar 1 10!",
    "NV215 M Birch 1 24!",
    "BR250 M to Alder 45",
  ]
  expect player.rows() == first_six and player.picked_row() == first_six[0]

  _ = player.press("j".repeat(11))
  expect player.rows()[4..] == [player.picked_row(), "KS323 H to Alder 54"]
  _ = player.press("jj")
  expect player.picked_row() == "KS323 H to Alder 54"
  _ = player.press("k".repeat(12))
  expect player.rows() == first_six and player.picked_row() == first_six[0]
}

test "on day 7, a cleared plane's row says when it lands" {
  var player = Player.on_day(7, 16 * 60 + 33)
  _ = player.press("v")
  expect player.rows()[0] == "WE512 M lands 16:38"
}

test "a ! marks a holding plane only if no end opens from now to its last spare minute" {
  // Its last minute in the stack is 707. The forecast is exact for three minutes ahead.
  (closures, row): (List<(Int, Minute, Minute)>, Str) = each(
    ([(0, 600, 708)], "KS100 M Alder 1 3!"),
    ([(0, 601, 707)], "KS100 M Alder 1 3"),
    ([(0, 601, 705), (0, 705, 801)], "KS100 M Alder 1 3"),
    ([(-4, 600, 800), (0, 704, 800)], "KS100 M Alder 1 3"),
  )
  weather = together(closures.map(((x, start, end)) => storm_over(x, 0, start, end)))
  var player = Player.new(Day.new([sample_plan()], weather))
  player.run_until(704)
  _ = player.press("v")
  expect player.rows() == [row]
}

test "on day 3, a ! marks the planes that a storm will drain before either end opens" {
  var player = Player.on_day(3, 15 * 60 + 46)
  player.pause_and_pick("WE492")
  for row in [
    "WE492 H Cedar 1 35!",
    "TQ508 M Cedar 2 43!",
    "WE481 M Alder 3 29!",
    "KS499 L Alder 1 52",
  ] {
    player.pick(row[..5])
    expect player.picked_row() == row
  }

  expect shows_cost(player.evening(), "Total", 510_250)
}

test "if the forecast is right, a ! marks exactly a plane that diverts before either end opens" {
  // The plane joins Alder at 676, with 31 minutes to spare. The storm there is past, passing or
  // still to come.
  (now, start) = (each(683, 684), each(677, 683, 690))
  over_alder = storm_over(-7, -3, start, start + each(2, 8, 60))

  // At this phase, the forecast has no error.
  wind = Wind { phase: -F64(now) / 200.0 * tau }
  for opens in 688..=710 {
    weather = Weather { ..together([over_alder, storm_over(0, 0, opens - 100, opens)]), wind }
    var player = Player.new(Day.new([sample_plan()], weather))
    _ = player.press("v")
    player.run_until(now)

    var future = copy player.app.day
    while future.flight(0).phase is :holding(_) and not future.sky().is_flyable() {
      future.advance()
    }

    expect player.rows()[0].ends_with("!") == (future.flight(0).phase is :diverting(_))
  }
}

test "an inbound plane has no !, and one that's diverting isn't listed" {
  var player = Player.new(closed_day([sample_plan()]))
  player.run_until(670)
  _ = player.press("v")
  expect player.rows() == ["KS100 M to Alder 30"]
  player.run_until(708)
  expect player.screen().contains("No planes are on their way.")
}

test "d and u leave the flights at home alone while the planes in the air are showing" {
  var player = Player.on_day(1)
  _ = player.press("d")
  before = copy player.app.day.traffic
  _ = player.press(each("vd", "vu"))
  expect player.app.day.traffic == before
}

test "the flow and a ground stop can be set and seen with the planes in the air" {
  var player = Player.on_day(1)
  expect player.press("v-").contains("IN THE AIR flow 20 an hour")
  expect player.press("g").contains("IN THE AIR departures STOPPED")
}
