import ./map { Point }
import ./policy { Flow }
import ./samples { closed_day, north, sample_plan, storm_in_alder, storm_over }
import ./stacks { Hold }

fn departure_times(take day: Day) -> List<Minute> {
  day.run_to_end()
  day.traffic.flights.map(flight => flight.leaves)
}

test "a flight leaves on time, joins the stack on its way and diverts when its fuel is low" {
  var day = closed_day([sample_plan()])
  day.run_until(676)
  expect day.flight(0).phase == :inbound and day.flight(0).leaves == 660
  day.advance()
  expect day.flight(0).phase == :holding(Hold { stack: :alder, level: 1 })
  day.run_to_end()

  // It leaves with the fuel for 7 minutes to the runway and 18 from there, and flies for only 15.
  expect day.flight(0).phase == :diverted(:short_of_fuel) and day.flight(0).fuel == 40
  expect day.events == [Event { time: 708, news: :diverted(0, :short_of_fuel) }]
}

test "planes overflow into the other stacks, and are turned away when all are full" {
  var day = closed_day(List.filled(19, sample_plan(extra_fuel: 90)))
  day.run_until(720)
  expect day.traffic.flights.count(flight => flight.phase is :holding(_)) == 18
  expect day.events.map(event => event.news) == [:diverted(18, :stacks_full)]
}

// Returns the planes in a stack, from the lowest level to the highest.
fn occupants(day: Day, stack: Stack) -> List<FlightId?> {
  List.filled_by(6, index => day.traffic.occupant(Hold { stack, level: index + 1 }))
}

test "the planes in every stack step down when the lowest leaves" {
  // The stacks fill in turn, and only the first plane in each runs short of fuel.
  plans = List.filled_by(18, id => sample_plan(extra_fuel: if id % 6 == 0 { 40 } else { 200 }))
  var day = closed_day(plans)
  day.run_until(700)
  stack = each(Stack.all)
  full = occupants(day, stack)
  expect not full.has(none)
  day.run_until(770)
  expect occupants(day, stack) == full[1..] + [none]
}

test "planes avoid a stack that's in a storm" {
  var day = Day.new([sample_plan()], storm_over(-7, -3))
  while day.flight(0).queued_at is none { day.advance() }
  expect day.flight(0).position == day.policy.fix(:cedar)
}

test "a plane burns double for as long as a storm is over its stack" {
  var day = Day.new([sample_plan(extra_fuel: 90)], storm_in_alder()), burns = List<Int>()
  day.run_until(678)
  while day.now < 692 {
    fuel = day.flight(0).fuel
    day.advance()
    burns.push(fuel - day.flight(0).fuel)
  }

  expect burns == [1, 1, 2, 2, 2, 2, 2, 2, 2, 2, 2, 1, 1, 1]
}

test "planes follow a stack that's moved, and keep their levels" {
  var day = closed_day(List.filled(2, sample_plan()))
  day.run_until(680)
  for _ in 0..3 { day.policy.nudge_stack(:alder, north) }
  day.run_until(682)
  expect day.flight(1).position == Point { x: -7, y: -5 }
  day.run_until(685)
  expect day.flight(1).position == Point { x: -7, y: -6 }
  expect day.flight(1).phase == :holding(Hold { stack: :alder, level: 2 })
}

test "a delay keeps one flight at home, until it's taken back" {
  var day = closed_day(List.filled(3, sample_plan(departs: 700)))
  for id in [0, 0, 1] { day.delay(id) }
  day.release(1)
  expect day.departure_queue() == [0, 1, 2]
  expect departure_times(day) == [720, 700, 700]
}

test "a delay counts from the next minute if a ground stop has kept the flight past its time" {
  var day = closed_day([sample_plan()])
  day.policy.is_ground_stopped = true
  day.run_until(700)
  day.delay(0)
  day.policy.is_ground_stopped = false
  expect departure_times(day) == [711]
}

test "a flight that has left can't be delayed or released" {
  var day = closed_day([sample_plan()])
  day.delay(0)
  day.run_until(675)
  day.delay(0)
  day.release(0)
  expect departure_times(day) == [670]
}

test "a ground stop holds every flight, and the flow then lets them go one by one" {
  var day = closed_day(List.filled(3, sample_plan()))
  day.policy.is_ground_stopped = true
  day.run_until(700)
  day.policy.is_ground_stopped = false
  day.policy.flow = :ten_an_hour
  expect departure_times(day) == [701, 707, 713]
}

test "each flow lets as many flights go in an hour as it says" {
  var day = closed_day(List.filled(30, sample_plan()))
  day.policy.flow = each(Flow.all.filter(flow => flow is not :unlimited))
  gone = departure_times(day).count(time => time < 660 + 60)
  expect day.policy.flow.title == "{gone} an hour"
  expect departure_times(day)[gone] == 660 + 60
}

test "a flight that's never let go is canceled at the curfew" {
  var day = closed_day([sample_plan()])
  day.policy.is_ground_stopped = true
  day.run_to_end()
  expect day.now == 20 * 60 and day.flight(0).phase == :canceled
}

test "the last minute to leave is 19:59" {
  var day = closed_day([sample_plan(departs: 20 * 60 - 1), sample_plan(departs: 20 * 60)])
  day.run_until(20 * 60)
  expect day.traffic.flights.map(flight => flight.phase) == [:inbound, :canceled]
}

expect closed_day([]).is_over()
