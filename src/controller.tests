// The controller is tested by what becomes of the flights in a day.
import math { tau }
import random
import ./aircraft { Weight }
import ./day { Day, Event }
import ./places { Home }
import ./samples { compass, sample_plan, south, storm_over, together, west }
import ./weather { Weather, Wind }

// Returns when each flight lands, or 0 if it doesn't.
fn landing_times(take day: Day) -> List<Minute> {
  day.run_to_end()
  day.traffic.flights.map(flight => if flight.phase is :landed(slot) { slot.time } else { 0 })
}

test "a lone flight in clear weather lands without holding" {
  var day = Day.new([sample_plan()], Weather {})
  day.run_to_end()
  expect day.flight(0).phase == :landed(Slot { time: 684, weight: :medium, direction: :eastward })
  expect day.flight(0).minutes_waited == 0
}

test "planes land in order, with a longer gap behind a heavy" {
  plans = [sample_plan(), sample_plan(weight: :heavy), sample_plan(), sample_plan(weight: :light)]
  expect landing_times(Day.new(plans, Weather {})) == [684, 686, 690, 693]
}

test "a tailwind spreads the landings out, and a strong one stops them" {
  plans = List.filled(2, sample_plan())
  expect landing_times(Day.new(plans, Weather { wind: Wind { mean: 7.0 } })) == [684, 687]
  expect landing_times(Day.new(plans, Weather { wind: Wind { mean: 12.0 } })) == [0, 0]
}

test "when the storm clears, a plane that's short of fuel goes first" {
  plans = [
    sample_plan(extra_fuel: 60),
    sample_plan(extra_fuel: 60),
    sample_plan(departs: 665, extra_fuel: 15),
  ]
  expect landing_times(Day.new(plans, storm_over(0, 0, 600, 700))) == [709, 711, 707]
}

test "a plane is short of fuel if it would land with 10 minutes to spare, but not 11" {
  // When the sky clears, the second plane would land with 13 minutes less than its extra fuel.
  (spare, times) = each((0, [709, 707]), (10, [709, 707]), (11, [707, 709]))
  plans = [sample_plan(extra_fuel: 60), sample_plan(departs: 665, extra_fuel: 13 + spare)]
  expect landing_times(Day.new(plans, storm_over(0, 0, 600, 700))) == times
}

test "of two planes that are short of fuel, the shorter goes first" {
  plans = [sample_plan(extra_fuel: 27), sample_plan(departs: 665, extra_fuel: 17)]
  expect landing_times(Day.new(plans, storm_over(0, 0, 600, 700))) == [709, 707]
}

test "a later plane fits into a gap that's no use to the one ahead, but only from another stack" {
  (stack, is_cleared) = each((Stack.alder, false), (Stack.birch, true))
  weights: List<Weight> = [:heavy, :medium, :light, :medium]
  var traffic = Traffic.new(weights.map(weight => sample_plan(weight: weight, extra_fuel: 60)))

  // Each is put seven minutes from the runway, in order, and the last goes in `stack`.
  for id in 0..4 {
    traffic.take_off(id, 660)
    for _ in 0..17 { traffic.fly_toward(id, Point { x: -7, y: -3 }, false, 660) }
    traffic.join_stack(id, if id == 3 { stack } else { :alder }, 680 + id)
  }

  // Between these two, a medium plane can land at 707, but a light one can't land at all.
  traffic.clear_to_land(0, Slot { time: 703, weight: :heavy, direction: :eastward })
  traffic.clear_to_land(1, Slot { time: 709, weight: :medium, direction: :eastward })
  clear_planes(edit traffic, Policy.new(), Weather {}.at(700), 700)
  expect traffic.flights[2].phase is :holding(_)
  expect (traffic.flights[3].phase.slot()?.time == 707) == is_cleared
}

test "a plane isn't cleared for an approach that it can't afford" {
  // When the sky clears, it could land by the near gate, but is a minute short for the far one.
  var day = Day.new([sample_plan(extra_fuel: 25)], storm_over(0, 0, 600, 700))
  day.run_until(680)
  day.policy.direction = :westward
  while not day.is_over() {
    day.advance()
    expect day.flight(0).phase is not :cleared(_)
  }

  expect day.events[0].time > 700
}

test "a plane goes around if a storm reaches its approach, and lands once it has passed" {
  var day = Day.new([sample_plan()], storm_over(0, 0, 683, 695))
  day.run_until(684)
  expect day.events.map(event => event.news) == [:went_around(0, :approach_closed)]
  expect landing_times(day) == [702]
}

test "a plane that's cleared with nothing to spare lands, or diverts as soon as it goes around" {
  weather = storm_over(0, 0, 600, 700)
  plans = [sample_plan(extra_fuel: 18)]
  expect landing_times(Day.new(plans, weather)) == [707]

  var day = Day.new(plans, together([weather, storm_over(0, 0, 705, 707)]))
  day.run_until(706)
  expect day.flight(0).phase == :diverting(:short_of_fuel)
}

test "a storm on any square of the final sends a plane around, even in its last minute" {
  // The storm covers one square for one minute, and the plane would land at 684.
  (x, time) = (each(-4..=0), each(678..=684))
  var day = Day.new([sample_plan()], storm_over(x, 0, time - 1, time + 1, radius: 0.5))
  day.run_until(684)
  expect day.events == [Event { time, news: :went_around(0, :approach_closed) }]
  expect day.flight(0).phase is not :landed(_)
}

test "a plane goes around if the wind behind it rises above 10 knots" {
  // The wind rises by half a knot a minute, and is 9 knots when the plane is cleared at 677.
  wind = Wind { mean: 9.0, swing: 30.0, phase: -677.0 / 360.0 * tau }
  var day = Day.new([sample_plan()], Weather { wind })
  day.run_until(684)
  expect day.events == [Event { time: 680, news: :went_around(0, :approach_closed) }]
  expect [679, 680].map(time => day.weather.at(time).wind) == [10, 11]
}

test "a storm short of the gate sends a plane around only as it would fly into it" {
  // The storm covers one square for one minute. The plane is cleared from Alder at 677, and would
  // enter that square at `entry`.
  ((x, y, entry), time) = (each((-6, -2, 678), (-5, -1, 679)), each(678..=680))
  var day = Day.new([sample_plan()], storm_over(x, y, time - 1, time + 1, radius: 0.5))
  day.run_to_end()
  if time == entry {
    expect day.events == [Event { time, news: :went_around(0, :storm_in_the_way) }]
    expect day.flight(0).queued_at == 677 and day.flight(0).phase is :landed(_)
  } else {
    expect day.events.is_empty() and landing_times(day) == [684]
  }
}

test "the other direction gets around a storm on one approach" {
  var day = Day.new([sample_plan()], storm_over(-4, 0))
  expect landing_times(day) == [0]
  day.policy.direction = :westward

  // It's 22 minutes to Cedar, 6 to the far gate and 4 down the final.
  expect landing_times(day) == [660 + 22 + 6 + 4]
}

test "planes that are cleared finish their approach when the runway is turned around" {
  var day = Day.new(List.filled(2, sample_plan()), Weather {})
  day.run_until(677)
  day.policy.direction = :westward
  day.run_to_end()
  expect day.traffic.flights.map(flight => flight.phase.slot()?.direction) == [:eastward, :westward]
  expect landing_times(day) == [684, 693]
}

test "a stack that's cut off from the gate waits until it's moved" {
  var day = Day.new([sample_plan(extra_fuel: 90)], storm_over(0, 0, 600, 700))
  day.run_until(680)
  for _ in 0..4 { day.policy.nudge_stack(:alder, west) }
  day.run_until(690)

  sky = storm_over(-8, -2).at(100)
  expect exposure(:alder, day.policy, sky) == :cut_off
  expect landing_queue(day.traffic, :eastward, sky).is_empty()

  for _ in 0..7 { day.policy.nudge_stack(:alder, south) }
  day.run_until(699)
  expect exposure(:alder, day.policy, sky) == :clear
  expect landing_queue(day.traffic, :eastward, sky) == [0]
}

test "a plane in a far stack doesn't take the slot of one that came before it" {
  from_south = flight.Plan { ..sample_plan(departs: 657, extra_fuel: 90), home: :calder }
  plans = [sample_plan(extra_fuel: 90), sample_plan(extra_fuel: 90), from_south]
  expect landing_times(Day.new(plans, storm_over(0, 0, 600, 700))) == [707, 709, 711]
}

test "a plane that waits behind another in its stack isn't passed by one that came later" {
  // The second and third are in Alder, where the third could land first but has to let the second
  // go.
  arrivals: List<(Weight, Home)> = [
    (:medium, :calder),
    (:heavy, :ashford),
    (:medium, :ashford),
    (:heavy, :brindle),
  ]
  plans = List.filled_by(4, id => flight.Plan {
    ..sample_plan(departs: 600 + id * 12, weight: arrivals[id].0, extra_fuel: 200),
    home: arrivals[id].1,
  })

  expect landing_times(Day.new(plans, storm_over(0, 0, 500, 700))) == [709, 711, 715, 717]
}

// Returns when each plane lands, if they came in this order and all have fuel to wait.
fn times_for_queue(planes: [(Weight, Stack)], policy: Policy) -> List<Minute> {
  var traffic =
    Traffic.new(planes.map(((weight, _)) => sample_plan(weight: weight, extra_fuel: 200)))
  for id, (_, stack) in planes {
    traffic.take_off(id, 660)
    for _ in 0..40 { traffic.fly_toward(id, policy.fix(stack), false, 660) }
    traffic.join_stack(id, stack, 680 + id)
  }

  var now = 700
  while traffic.flights.any(flight => flight.phase is :holding(_)) {
    clear_planes(edit traffic, policy, Weather {}.at(now), now)
    now += 1
  }

  traffic.flights.map(flight => flight.phase.slot()?.time else panic("they're all cleared"))
}

test "a plane lands just when it would have if none had come after it" (seed: u32) {
  var rng = random.new(seed), policy = Policy.new()
  policy.direction = Direction.all[rng.below(2)]
  for _ in 0..60 {
    policy.nudge_stack(Stack.all[rng.below(3)], compass[rng.below(4)]) catch _ {}
  }

  // The gaps that a later plane could use are mostly near the front, so most queues are short.
  for size in List.filled(20, 6) + [18] {
    var stacks = List.filled_by(18, id => Stack.all[id % 3])
    rng.shuffle(edit stacks)
    planes = stacks[..size].map(stack => (Weight.all[rng.below(3)], stack))
    times = times_for_queue(planes, policy)
    for count in 1..size {
      expect times_for_queue(planes[..count], policy) == times[..count]
    }
  }
}

test "planes avoid a stack that's cut off from the gate" {
  // The storm lies between Alder and the gate, and covers neither.
  var day = Day.new([sample_plan()], storm_over(-5, -1, radius: 0.5))
  expect exposure(:alder, day.policy, day.sky()) == :cut_off
  while day.flight(0).queued_at is none { day.advance() }
  expect day.flight(0).position == day.policy.fix(:cedar)
}

// A holding plane, as the plain controller sees it. It could land at `soonest`, with `spare` fuel.
data Candidate { id: FlightId, stack: Stack, soonest: Minute, spare: Int, arrival: (Minute, Int) }

// Returns the planes that could make an approach, in the order that NOTES.md gives.
fn plain_queue(day: Day, sky: Sky, now: Minute) -> List<Candidate> {
  gate = day.policy.direction.gate
  var able = List<Candidate>()
  for id, flight in day.traffic.flights {
    (:holding(hold), some(queued_at)) = (flight.phase, flight.queued_at) else continue
    minutes = flight.position.minutes_to(gate) + 4
    spare = flight.fuel - minutes - airport.minutes_to(flight.plan.alternate.position) - 30
    if spare < 0 or sky.has_storm_between(flight.position, gate) { continue }
    able.push(Candidate {
      id,
      stack: hold.stack,
      soonest: now + minutes,
      spare,
      arrival: (queued_at, hold.level),
    })
  }

  by_arrival = able.sorted_by(plane => plane.arrival)
  by_arrival.filter(plane => plane.spare <= 10).sorted_by(plane => plane.spare)
    + by_arrival.filter(plane => plane.spare > 10)
}

// Returns each flight's slot once a slow, plain controller has had its turn. Every plane in the
// queue books the first slot that delays none ahead of it, and that doesn't have it leave before
// one of those in its own stack. It's cleared if it has to leave now.
fn plain_slots(day: Day, sky: Sky, now: Minute) -> List<Slot?> {
  direction = day.policy.direction
  var slots = day.traffic.flights.map(flight => flight.phase.slot())
  if not sky.approach(direction).is_usable() { return slots }

  has_tailwind = sky.approach(direction) is :tailwind
  var booked = slots.filter_map(slot => slot), leaving = List<(Stack, Minute)>()
  for plane in plain_queue(day, sky, now) {
    weight = day.flight(plane.id).plan.weight
    choices = List.filled_by(200, wait => Slot {
      time: plane.soonest + wait,
      weight,
      direction,
      has_tailwind,
    })

    flying_time = plane.soonest - now
    slot = choices.first_where(
      choice => booked.all(other => choice.is_clear_of(other))
        and leaving.all(
          ((stack, time)) => stack != plane.stack or time <= choice.time - flying_time
        )
    ) else panic("18 planes can land in 200 minutes")
    booked.push(slot)
    leaving.push((plane.stack, slot.time - flying_time))
    if slot.time == plane.soonest { slots[plane.id] = slot }
  }

  slots
}

test "the controller clears the same planes as a plain one, all through busy days" {
  set_time_limit(120s)
  var day = Day.generate(u32(each(1..=8))), clearances = 0
  while not day.is_over() {
    // Turning the runway now and then makes for long queues, at all sorts of distances.
    if day.now % 45 == 0 { day.policy.direction = day.policy.direction.opposite() }
    (now, sky) = (day.now + 1, day.weather.at(day.now + 1))
    var traffic = copy day.traffic
    clear_planes(edit traffic, day.policy, sky, now)
    expect traffic.flights.map(flight => flight.phase.slot()) == plain_slots(day, sky, now)
    if traffic != day.traffic { clearances += 1 }
    day.advance()
  }

  expect clearances >= 10
}
