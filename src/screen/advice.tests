// The advice that shows when there's no news.
import /src/day { Day }
import /src/samples { sample_plan, storm_in_the_west, storm_over, together }
import ./player { Player, up }

test "the screen advises turning the runway, until that's done" {
  var player = Player.new(Day.new([sample_plan()], storm_in_the_west()))
  expect player.screen().contains("Press r")
  expect not player.press("r").contains("Press r")
}

test "the screen warns of planes in a storm, and of holding too few" {
  var player = Player.new(Day.new([sample_plan()], storm_over(0, 0, 600, 700)))
  _ = player.press("g")
  player.run_until(705)
  expect player.screen().contains("standing idle")

  stormy = together([storm_over(0, 0, 600, 800), storm_over(-7, -3, 680, 800)])
  player = Player.new(Day.new([sample_plan()], stormy))
  player.run_until(685)
  expect player.screen().contains("burning double") and player.screen().contains("IN STORM")
}

test "planes aren't said to burn double until they've followed their stack into the storm" {
  stormy = together([storm_over(0, 0, 600, 800), storm_over(-7, -7, 600, 800)])
  var player = Player.new(Day.new([sample_plan()], stormy))
  player.run_until(685)
  screen = player.press(up.repeat(4))
  expect screen.contains("IN STORM") and not screen.contains("burning double")
  expect player.wait(2s).contains("burning double")
}
