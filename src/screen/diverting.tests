// Diverting a plane with x, and sending it back with h.
import /src/app { Board }
import /src/day { Day }
import /src/samples { flight_named, id_named, sample_plan }
import /src/weather { Weather }
import ./player { Player, enter, escape, line_from, right, shows_cost, up }

test "on day 1, x and h ask before they divert BR195, and n or Escape changes nothing" {
  (key, question, keys) = each(
    ("x", "Divert BR195 to Westmoor for $8,000? y or n", "y divert it  n keep it  q quit"),
    ("h", "Send BR195 back to Ashford for $5,000? y or n", "y send it back  n keep it  q quit"),
  )
  var player = Player.on_day(1, 13 * 60 + 13)
  player.pause_and_pick("BR195")
  (screen, day) = (player.screen(), copy player.app.day)
  expect player.press(key).contains(keys) and player.news() == question
  expect player.press(each("n", escape)) == screen and player.app.day == day
  expect shows_cost(player.evening(), "Total", 324_050)
}

test "the clock and the other keys wait for the answer, and then the clock is as it was" {
  (pause, clock) = each(("", "13:17 >> "), (" ", "13:13 PAUSED"))
  var player = Player.on_day(1, 13 * 60 + 13)
  screen = player.press("{pause}v{each("x", "h")}")
  before = copy player.app
  for key in "abcrg-+=vjkdsuxh f?lp{enter}\t".chars {
    expect player.press("{key}") == screen and player.app == before
  }

  expect player.press("{up}{right}") == screen and player.wait(2s) == screen
  _ = player.press(each("y", "n", escape))
  expect player.wait(2s).contains(clock)
}

test "on day 1, BR195 and NV186 are diverted on the player's order" {
  var player = Player.on_day(1, 13 * 60 + 13)
  player.pause_and_pick("BR195")
  expect shows_cost(player.screen(), "Total", 13_160)
  _ = player.press("xy")
  expect player.news() == "13:13 BR195 diverts to Westmoor: on your order."
  player.pick("NV186")
  expect shows_cost(player.press("xy"), "Total", 29_160)
  expect player.news() == "13:13 2 planes divert: NV186, BR195."

  screen = player.evening()
  expect screen.contains("54 landed") and shows_cost(screen, "Total", 320_570)
  expect screen.contains("74,570 kg of fuel in 1,558 min of waiting")
  expect line_from(screen, "Diversions").contains(" 26 flights, 2 on your order ")
  expect line_from(player.press("l"), "BR195").contains(" 26  diverted to Westmoor: on your order")
}

test "on day 1, h sends BR195 back to Ashford" {
  var player = Player.on_day(1, 13 * 60 + 13)
  player.pause_and_pick("BR195")
  expect shows_cost(player.screen(), "Total", 13_160)
  expect player.screen().lines()[7].ends_with("BR195 M 10")
  tower = player.press("hy")
  expect tower.lines()[7].ends_with("·  1  ·") and not tower.contains("BR195 M")
  expect player.news() == "13:13 BR195 turns back to Ashford: on your order."
  expect shows_cost(tower, "Total", 18_160)
  expect player.time_when("BR195", phase => phase is :diverted(_)) == "13:35"

  screen = player.evening()
  expect screen.contains("54 landed, 26 diverted") and shows_cost(screen, "Total", 320_650)
  expect shows_cost(screen, " 26 flights, 1 on your order ", 205_000)
  expect line_from(player.press("l"), "BR195")
    .contains(" 26  turned back to Ashford: on your order")
}

test "on day 1, BR195 is sent back and NV186 diverted, each at its own price" {
  var player = Player.on_day(1, 13 * 60 + 13)
  player.pause_and_pick("BR195")
  _ = player.press("hy")
  player.pick("NV186")
  expect shows_cost(player.press("xy"), "Flights lost, 2 ", 13_000)
  expect player.news() == "13:13 2 planes divert: NV186, BR195."

  screen = player.evening()
  expect shows_cost(screen, " 26 flights, 2 on your order ", 205_000)
  expect shows_cost(screen, "Total", 317_570)
  expect line_from(player.press("l"), "NV186").contains("diverted to Saltings: on your order")
}

test "on day 1, KS323 is sent back as it takes off, and doesn't set out again" {
  var player = Player.on_day(1, 13 * 60 + 12)
  player.pause_and_pick("KS323")
  _ = player.press("hy")
  expect player.time_when("KS323", phase => phase is :diverted(_)) == "13:13"
  id = id_named(player.app.day, "KS323")
  while not player.app.day.is_over() {
    for board in Board.all { expect not board.flights(player.app.day).has(id) }
    player.advance()
  }

  expect shows_cost(player.screen(), "Total", 315_840)
  player.session.resize((80, 90))
  expect line_from(player.press("l"), "KS323").trim()
    == "KS323 H  Garnet   13:12      0     0  turned back to Garnet: on your order"
}

test "on day 1, BR236 is sent back from between stacks, and its waiting stops there" {
  var player = Player.on_day(1, 13 * 60 + 13)
  player.pause_and_pick("BR236")
  _ = player.press("as")
  player.run_until(13 * 60 + 17)
  expect player.picked_row() == "BR236 M sent to Alder 50"
  _ = player.press("hy")
  expect player.time_when("BR236", phase => phase is :diverted(_)) == "13:36"
  expect shows_cost(player.evening(), "Total", 319_090)
  expect line_from(player.press("l"), "BR236").contains(" 7  turned back to Brindle: on your order")
}

test "a plane that can't get home with its reserve isn't asked about, but can be diverted" {
  // NV186 would get there with 29 minutes of fuel, and TQ703 with none.
  (number, time, callsign) = each((u32(1), 13 * 60 + 21, "NV186"), (u32(6), 18 * 60 + 10, "TQ703"))
  var player = Player.on_day(number, time)
  player.pause_and_pick(callsign)
  before = copy player.app.day
  _ = player.press(each("h", "hy"))
  expect player.upper_key_line() == "{callsign} hasn't the fuel to go back to Halcyon."
  expect player.app.day == before
  _ = player.press("xy")
  expect flight_named(player.app.day, callsign).phase == :diverting(:on_order(:alternate))
}

test "orders do nothing from the board at home, or with no plane in the air" {
  var player = Player.on_day(1, 13 * 60 + 13)
  if each(false, true) {
    player = Player.new(Day.new([sample_plan()], Weather {}))
    _ = player.press("v")
  }

  (screen, day) = (player.screen(), copy player.app.day)
  expect player.press(each("s", "u", "x", "xy", "h", "hy")) == screen and player.app.day == day
}
