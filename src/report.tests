import ./aircraft { Weight }
import ./day { Day }
import ./samples { sample_plan, storm_in_alder, storm_over }
import ./weather { Weather }

fn evening(take day: Day) -> Report {
  day.run_to_end()
  day.report()
}

test "a flight that lands on time costs nothing" {
  report = evening(Day.new([sample_plan()], Weather {}))
  expect report.landed == 1 and report.total_cost() == 0
}

test "holding is charged by the fuel that each kind of plane burns" {
  (weight, kg) = each((Weight.light, 10), (Weight.medium, 40), (Weight.heavy, 110))

  // It reaches its stack at 677, and is cleared at 685.
  report = evening(Day.new([sample_plan(weight: weight)], storm_over(0, 0, 600, 685)))
  expect report.minutes_held == 8 and report.fuel_kg == 8 * kg
  expect report.total_cost() == 8 * kg
}

test "a storm's extra burn is charged too" {
  // It holds from 677 until 720, and nine of those minutes count double.
  report = evening(Day.new([sample_plan(extra_fuel: 90)], storm_in_alder()))
  expect report.minutes_held == 43 and report.fuel_kg == (43 + 9) * 40
  expect report.fuel_cost() == (43 + 9) * 40
}

test "holding too few leaves the runway idle when the sky clears" {
  var day = Day.new([sample_plan()], storm_over(0, 0, 600, 720))
  day.policy.is_ground_stopped = true
  day.run_until(720)
  day.policy.is_ground_stopped = false

  // The sky is clear from 720, and the flight lands at 745.
  report = evening(day)
  expect report.starved_minutes == 25 and report.out_of_reach_minutes == 0
  expect report.fuel_kg == 0 and report.total_cost() == 25 * 1000
}

test "a delay that's timed to the end of the storm burns no fuel" {
  var day = Day.new([sample_plan()], storm_over(0, 0, 600, 697))
  for _ in 0..2 { day.delay(0) }

  // It was due at 689, so it's late from 700, and it lands at 704.
  report = evening(day)
  expect report.fuel_kg == 0 and report.total_cost() == 4 * 1000
}

test "choosing the closed end doesn't hide an idle runway" {
  // It's late from 700, and diverts at 708.
  report = evening(Day.new([sample_plan()], storm_over(-4, 0, 0, 1440)))
  expect report.starved_minutes == 0 and report.out_of_reach_minutes == 8
  expect report.diverted == 1
  expect report.total_cost() == report.fuel_kg + report.out_of_reach_minutes * 1000 + 8000
}

test "a runway that the weather has closed isn't idle" {
  var day = Day.new([sample_plan()], storm_over(0, 0, 0, 1440))
  day.policy.is_ground_stopped = true
  report = evening(day)
  expect report.idle_minutes() == 0 and report.canceled == 1 and report.total_cost() == 12000
}

test "the gaps in a full stream of landings aren't idle" {
  plans = List.filled(6, sample_plan(weight: :heavy, extra_fuel: 60))
  report = evening(Day.new(plans, Weather {}))
  expect report.landed == 6 and report.idle_minutes() == 0 and report.minutes_held == 60
}
