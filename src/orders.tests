// Orders are tested by what becomes of the flights in a day.
import ./clock { Minute, time_text }
import ./day { Day, Event }
import ./flight { Plan, Refuge }
import ./map { Point }
import ./report { Report }
import ./samples {
  closed_day, east, id_named, north, sample_plan, south, storm_in_alder, storm_over, west,
}
import ./stacks { Hold }

test "on day 1, BR236 is charged once for each minute from Birch to Alder, through a storm" {
  var day = Day.generate(1), stormy_minutes = 0
  day.run_until(13 * 60 + 13)
  id = id_named(day, "BR236")
  expect day.flight(id).minutes_waited == 3 and time_text(day.flight(id).expected()) == "13:20"
  queued_at = day.flight(id).queued_at
  day.send(id, :alder)
  while day.flight(id).phase is :inbound {
    if day.sky().has_storm_at(day.flight(id).position) { stormy_minutes += 1 }
    day.advance()
  }

  flight = day.flight(id)
  expect time_text(day.now) == "13:27" and stormy_minutes > 0
  expect flight.phase == :holding(Hold { stack: :alder, level: 6 })
  expect flight.minutes_waited == 17 and Report.of([flight], []).fuel_kg == 680
  expect flight.order is none and flight.queued_at == queued_at
}

test "a plane that's sent out of a storm is charged the usual burn, even once the order has gone" {
  var day = Day.new([sample_plan(extra_fuel: 90)], storm_in_alder())
  day.run_until(682)
  before = copy day.flight(0)
  day.send(0, :cedar)
  if each(false, true) { day.withdraw_order(0) }
  day.run_until(686)
  expect day.flight(0).phase is :inbound and day.now < before.expected()
  expect day.flight(0).fuel == before.fuel - 4
  expect day.flight(0).minutes_waited == before.minutes_waited + 4
  expect day.flight(0).fuel_burned_waiting == before.fuel_burned_waiting + 4
}

test "a plane that's sent before it has held is charged only once it's overdue" {
  var day = closed_day([sample_plan()], 661)
  day.send(0, :birch)
  while day.flight(0).phase is :inbound { day.advance() }
  expect day.now == 691 and day.flight(0).minutes_waited == 691 - 689
}

test "a plane between stacks counts as holding in the blame for an idle minute" {
  // It's kept at home until it's late, and reaches Alder at 717 with that approach closed.
  var day = Day.new([sample_plan()], storm_over(-4, 0))
  for _ in 0..4 { day.delay(0) }
  day.run_until(716)
  expect day.history.last()?.runway == :holding_too_few
  day.advance()
  day.send(0, :birch)
  day.run_until(722)
  day.withdraw_order(0)
  day.advance()
  expect day.history.last_items(6)
    .all(sample => sample.runway is :out_of_position and sample.holding == 0)
}

test "a new order replaces an old one, and the plane follows a stack that's moved" {
  var day = closed_day([sample_plan(extra_fuel: 90)], 680)
  day.send(0, :birch)
  day.advance()
  day.send(0, :cedar)
  day.advance()
  for _ in 0..2 { day.policy.nudge_stack(:cedar, south) }
  while day.flight(0).phase is :inbound { day.advance() }
  expect day.flight(0).phase == :holding(Hold { stack: :cedar, level: 1 })
  expect day.flight(0).position == Point { x: -2, y: 7 }
}

test "a plane can be sent with just the fuel to get there and land, but not a minute later" {
  // Birch is 14 minutes from Alder, and as far from the runway.
  var day = closed_day([sample_plan()], 707 - 14)
  day.send(0, :birch)
  day.run_until(707)
  expect day.flight(0).phase == :holding(Hold { stack: :birch, level: 1 })
  expect day.flight(0).spare_fuel() == 0 and day.events.is_empty()

  day = closed_day([sample_plan()], 707 - 13)
  expect day.send(0, :birch) fails :hindered(:birch, :too_far)
}

test "it takes a minute to go by a stack, even from overhead" {
  var day = closed_day([sample_plan()], 707)
  for _ in 0..4 { day.policy.nudge_stack(:alder, north) }
  for _ in 0..5 { day.policy.nudge_stack(:cedar, west) }
  for _ in 0..8 { day.policy.nudge_stack(:cedar, north) }
  expect day.policy.fix(:cedar) == day.flight(0).position and day.flight(0).spare_fuel() == 0
  expect day.send(0, :cedar) fails :hindered(:cedar, :too_far)
}

test "a refused order leaves the old one standing" {
  var day = closed_day(List.filled(7, sample_plan(extra_fuel: 90)), 678)
  day.send(6, :birch)
  expect day.send(6, :alder) fails :hindered(:alder, :full)
  expect day.flight(6).order == :birch
}

test "an order lapses if earlier planes fill the stack in that very minute" {
  var day = closed_day(List.filled(7, sample_plan(extra_fuel: 90)), 676)
  for id in [5, 6] { day.send(id, :alder) }
  day.advance()
  expect day.events == [Event { time: 677, news: :gave_up(6, :alder, :full) }]
  expect day.flight(5).phase == :holding(Hold { stack: :alder, level: 6 })
  expect day.flight(6).phase is :inbound and day.flight(6).order is none
}

test "a stack that's both full and too far is said to be full" {
  // The last plane is 10 minutes behind the six that fill Alder at 677.
  plans = List.filled(6, sample_plan()) + [sample_plan(departs: 670, extra_fuel: 0)]
  var day = closed_day(plans, 676)
  for _ in 0..10 { day.policy.nudge_stack(:alder, east) }
  expect day.send(6, :alder) fails :hindered(:alder, :too_far)

  day = closed_day(plans, 677)
  for _ in 0..10 { day.policy.nudge_stack(:alder, east) }
  expect day.send(6, :alder) fails :hindered(:alder, :full)
}

test "a plane that's diverted gives up its level or its order, and flies from the next minute" {
  // Northby is 15 minutes from Alder, and Ashford is 17.
  (refuge, minutes, position) = each(
    (Refuge.alternate, 15, Point { x: -6, y: -18 }),
    (Refuge.home, 17, Point { x: -24, y: -9 }),
  )
  var day = closed_day([sample_plan()], 680)
  if each(false, true) { day.send(0, :cedar) }
  before = copy day.flight(0)
  day.divert(0, refuge)
  expect day.flight(0).phase == :diverting(:on_order(refuge)) and day.flight(0).order is none
  expect day.flight(0).position == before.position and day.flight(0).fuel == before.fuel

  // Those minutes are free.
  day.run_to_end()
  expect day.now == 680 + minutes and day.flight(0).minutes_waited == before.minutes_waited
  expect day.flight(0).position == position and day.flight(0).fuel == before.fuel - minutes
  expect day.events == [Event { time: 680, news: :diverted(0, :on_order(refuge)) }]
}

test "a plane can be sent back with just the fuel to get home with its reserve, but no later" {
  var day = Day.generate(1)
  day.run_until(13 * 60 + 20)
  id = id_named(day, "NV186")
  var later = copy day
  day.divert(id, :home)
  day.run_to_end()
  expect day.flight(id).phase == :diverted(:on_order(:home)) and day.flight(id).fuel == 30

  later.advance()
  before = copy later
  expect later.divert(id, :home) fails :too_far_from(:halcyon)
  expect later == before
  later.divert(id, :alternate)
  expect later.flight(id).phase == :diverting(:on_order(:alternate))
}

test "a plane that's sent back out of a storm flies above it" {
  var day = Day.new([sample_plan()], storm_in_alder())
  day.run_until(682)
  before = copy day.flight(0)
  day.divert(0, :home)
  day.run_to_end()
  expect day.flight(0).fuel == before.fuel - 17
  expect day.flight(0).fuel_burned_waiting == before.fuel_burned_waiting
}

test "a flight that's at home, diverting or down takes no order" {
  var day = closed_day([sample_plan()], each(659, 708, 800))
  before = copy day
  day.send(0, :birch)
  day.withdraw_order(0)
  day.divert(0, each(Refuge.all))
  expect day == before
}
