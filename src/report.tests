import ./aircraft { Weight }
import ./clock { time_text }
import ./day { Day }
import ./samples { closed_day, east, flight_named, sample_plan, storm_in_alder, storm_over, west }
import ./stacks { Stack }
import ./weather { Weather }

fn evening(take day: Day) -> Report {
  day.run_to_end()
  day.report()
}

test "a flight that lands on time costs nothing" {
  report = evening(Day.new([sample_plan()], Weather {}))
  expect report.landed == 1 and report.total_cost() == 0
}

test "holding is charged by the fuel that each kind of plane burns" {
  (weight, kg) = each((Weight.light, 10), (Weight.medium, 40), (Weight.heavy, 110))

  // It reaches its stack at 677, and is cleared at 685.
  report = evening(Day.new([sample_plan(weight: weight)], storm_over(0, 0, 600, 685)))
  expect report.minutes_waited == 8 and report.fuel_kg == 8 * kg
  expect report.total_cost() == 8 * kg
}

test "a storm's extra burn is charged too" {
  // It holds from 677 until 720, and nine of those minutes count double.
  report = evening(Day.new([sample_plan(extra_fuel: 90)], storm_in_alder()))
  expect report.minutes_waited == 43 and report.fuel_kg == (43 + 9) * 40
  expect report.fuel_cost() == (43 + 9) * 40
}

test "a plane that's kept from the stacks is charged from when it was due, and never double" {
  // One storm covers the whole radar. The flight is delayed until 670, so it's due at 699.
  var day = Day.new([sample_plan(extra_fuel: 90)], storm_over(0, 0, radius: 20.0))
  day.delay(0)
  while day.now < 730 {
    away = if day.flight(0).position.x < 0 { east } else { west }
    for stack in Stack.all {
      loop {
        day.policy.nudge_stack(stack, away) catch _ { break }
      }
    }

    day.advance()
  }

  expect day.flight(0).queued_at is none and day.sky().has_storm_at(day.flight(0).position)
  expect day.report().minutes_waited == 31 and day.report().fuel_kg == 31 * 40
}

// Returns the kg that a flight adds to the bill in each of the next `minutes`.
fn charges(edit day: Day, callsign: Str, minutes: Size) -> List<Int> {
  List.filled_by(minutes, _ => {
    before = Report.of([flight_named(day, callsign)], []).fuel_kg
    day.advance()
    Report.of([flight_named(day, callsign)], []).fuel_kg - before
  })
}

test "on day 2, BR442's way back from a go-around is charged once its trip should have ended" {
  var day = Day.generate(2)
  day.run_until(15 * 60 + 9)
  expect time_text(flight_named(day, "BR442").expected()) == "15:17"
  expect charges(edit day, "BR442", 12) == List.filled(8, 0) + List.filled(4, 40)
  day.run_to_end()
  expect Report.of([flight_named(day, "BR442")], []).fuel_kg == 160
}

test "on day 1, TQ651 is charged from the minute after it was due until it diverts" {
  var day = Day.generate(1)
  day.run_until(17 * 60 + 10)
  expect flight_named(day, "TQ651").phase is :cleared(_)
  expect time_text(flight_named(day, "TQ651").expected()) == "17:11"
  expect charges(edit day, "TQ651", 1) == [0] and flight_named(day, "TQ651").phase is :inbound
  expect charges(edit day, "TQ651", 4) == List.filled(4, 40)
  expect flight_named(day, "TQ651").phase is :holding(_)
  expect charges(edit day, "TQ651", 31) == List.filled(30, 40) + [0]
  expect time_text(day.now) == "17:46" and flight_named(day, "TQ651").phase is :diverting(_)
  day.run_to_end()
  expect Report.of([flight_named(day, "TQ651")], []).fuel_kg == 1360
}

test "holding too few leaves the runway idle when the sky clears" {
  var day = Day.new([sample_plan()], storm_over(0, 0, 600, 720))
  day.policy.is_ground_stopped = true
  day.run_until(720)
  day.policy.is_ground_stopped = false

  // The sky is clear from 720, and the flight lands at 745.
  report = evening(day)
  expect report.too_few_minutes == 25 and report.out_of_position_minutes == 0
  expect report.fuel_kg == 0 and report.total_cost() == 25 * 1000
}

test "a delay that's timed to the end of the storm burns no fuel" {
  var day = Day.new([sample_plan()], storm_over(0, 0, 600, 697))
  for _ in 0..2 { day.delay(0) }

  // It was due at 689, so it's late from 700, and it lands at 704.
  report = evening(day)
  expect report.fuel_kg == 0 and report.total_cost() == 4 * 1000
}

test "choosing the closed end doesn't hide an idle runway" {
  // It's late from 700, and diverts at 708.
  report = evening(Day.new([sample_plan()], storm_over(-4, 0)))
  expect report.too_few_minutes == 0 and report.out_of_position_minutes == 8
  expect report.diverted == 1
  expect report.total_cost() == report.fuel_kg + report.out_of_position_minutes * 1000 + 8000
}

test "on day 11, planes that only the runway's direction keeps holding are out of position" {
  var day = Day.generate(11)
  day.policy.is_ground_stopped = true
  day.run_until(14 * 60)
  day.policy.is_ground_stopped = false
  day.run_until(14 * 60 + 30)
  expect day.history.last_items(13).all(sample => sample.runway is :out_of_position)

  // Then a plane is cleared, and none has yet been in the air too long.
  day.run_until(14 * 60 + 38)
  expect day.history.last_items(8)
    .all(sample => sample.runway is :holding_too_few and 11 <= sample.holding <= 13)

  report = evening(day)
  expect report.too_few_minutes == 40 and report.out_of_position_minutes == 58
}

test "a runway that the weather has closed isn't idle" {
  var day = closed_day([sample_plan()])
  day.policy.is_ground_stopped = true
  report = evening(day)
  expect report.idle_minutes() == 0 and report.canceled == 1 and report.total_cost() == 12000
}

test "a plane that's sent back costs $5,000 at once, and nothing more whatever is ordered next" {
  var day = Day.new([sample_plan()], Weather {})
  day.run_until(each(660, 670))
  day.divert(0, :home)
  report = day.report()
  expect (report.diverted, report.diverted_on_order, report.total_cost()) == (1, 1, 5000)
  while day.now <= 20 * 60 {
    for refuge in Refuge.all { day.divert(0, refuge) }
    day.release(0)
    day.advance()
    expect day.report() == report
  }
}

test "the gaps in a full stream of landings aren't idle" {
  plans = List.filled(6, sample_plan(weight: :heavy, extra_fuel: 60))
  report = evening(Day.new(plans, Weather {}))
  expect report.landed == 6 and report.idle_minutes() == 0 and report.minutes_waited == 60
}

test "days 1 and 2, left alone, have these reports" {
  (number, outcomes, waiting, idle, total) = each(
    (u32(1), (54, 26, 0), (78_050, 1596), 38, 324_050),
    (u32(2), (53, 27, 0), (98_570, 2061), 94, 408_570),
  )
  report = evening(Day.generate(number))
  expect (report.landed, report.diverted, report.canceled) == outcomes
  expect (report.fuel_kg, report.minutes_waited) == waiting
  expect report.too_few_minutes == 0 and report.out_of_position_minutes == idle
  expect report.total_cost() == total
}
