// Whole days, played at random to check the rules, and by simple strategies to check the balance.
import random { Rng }
import ./advice
import ./controller
import ./day { Day }
import ./flight { Flight, Refuge }
import ./map { Point }
import ./news
import ./policy { Flow, Policy }
import ./report { Report }
import ./samples { compass }
import ./stacks { Stack }
import ./traffic { FlightId }

// Each minute, this player meddles with the policy and the delays, and gives orders. `meddling` and
// `ordering` are the chances of doing so once more.
data RandomPlayer { seed: u32, meddling: F64, ordering: F64? = none, sends_back: Bool = false }

const little_meddling = 0.05
const much_meddling = 0.9
const few_orders = 0.2
const many_orders = 0.7

fn meddle(edit day: Day, edit rng: Rng) {
  match rng.below(7) {
    0 => day.policy.direction = day.policy.direction.opposite()
    1 => day.policy.flow = Flow.all[rng.below(Flow.all.size)]
    2 => day.policy.is_ground_stopped = rng.chance(0.3)
    3 => day.delay(rng.below(day.traffic.flights.size))
    4 => day.release(rng.below(day.traffic.flights.size))
    else => day.policy.nudge_stack(Stack.all[rng.below(3)], compass[rng.below(4)]) catch _ {}
  }
}

// Gives an order to any plane in the air, and checks that it changes only what it may.
fn give_order(edit day: Day, edit rng: Rng, sends_back: Bool) {
  planes = day.traffic.ids_where(flight => flight.phase.is_arriving())
  id = rng.choice(planes) else return
  before = copy day.traffic.flights
  match rng.below(20) {
    0 => divert(edit day, id, if sends_back and rng.chance(0.7) { :home } else { :alternate })
    1..=4 => day.withdraw_order(id)
    else => day.send(id, Stack.all[rng.below(3)]) catch _ { expect day.traffic.flights == before }
  }

  for other, after in day.traffic.flights {
    expect after.position == before[other].position and after.fuel == before[other].fuel
    if other != id or before[id].phase is :cleared(_) { expect after == before[other] }
  }
}

// Checks that the plane goes on the bill at once, unless the order is refused.
fn divert(edit day: Day, id: FlightId, refuge: Refuge) {
  (before, cost) = (copy day.traffic.flights, day.report().total_cost())
  day.divert(id, refuge) catch _ {
    expect day.traffic.flights == before
    return
  }

  expect day.report().total_cost() - cost == if refuge is :home { 5000 } else { 8000 }
}

// Checks that a plane has flown this minute by its order, unless the news says that it gave up.
fn check_order(id: FlightId, before: Flight, day: Day) {
  after = day.flight(id)
  if before.is_between_stacks and after.phase.is_arriving() {
    expect after.minutes_waited == before.minutes_waited + 1
    expect after.fuel_burned_waiting == before.fuel_burned_waiting + 1
  }

  stack = before.order else return
  fix = day.policy.fix(stack)
  has_given_up = day.events.any(
    event => event.time == day.now and event.news is :gave_up(who, _, _) and who == id
  )
  expect (after.order is none) == (has_given_up or after.position == fix)
  if not has_given_up {
    expect after.phase.is_arriving() and after.position == before.position.step_toward(fix)
  }
}

fn is_sent_back(flight: Flight) -> Bool {
  flight.phase is :diverting(:on_order(:home)) | :diverted(:on_order(:home))
}

// Checks what one minute has done to one flight.
fn check_minute(before: Flight, after: Flight, day: Day) {
  expect before.position.minutes_to(after.position) <= 1
  if before.phase.is_airborne() { expect after.fuel < before.fuel }
  goal = if is_sent_back(after) { after.plan.home.position } else { after.plan.alternate.position }
  expect after.fuel >= after.position.minutes_to(goal) + 30
  if is_sent_back(before) {
    expect is_sent_back(after) and after.position == before.position.step_toward(goal)
    expect after.fuel_burned_waiting == before.fuel_burned_waiting
  }

  match (before.phase, after.phase) {
    (:at_home, :inbound) => expect day.now >= before.leaves and not day.policy.is_ground_stopped
    (:holding(was), :holding(now)) =>
      expect now.stack == was.stack and 0 <= was.level - now.level <= 1
    (:cleared(_), :landed(slot)) => {
      expect slot.time == day.now and slot.weight == after.plan.weight
      for x in 0..=4 {
        expect not day.sky()
          .has_storm_at(Point { x: if slot.direction is :eastward { -x } else { x }, y: 0 })
      }

      expect (if slot.direction is :eastward { day.sky().wind } else { -day.sky().wind }) <= 10
    }
    else => {}
  }
}

// Checks that whatever the player is advised is true just now.
fn check_advice(day: Day) {
  text = advice.for_now(day) else return
  (sky, flights) = (day.sky(), day.traffic.flights)
  if text.contains("Press r") {
    expect sky.is_flyable() and not sky.approach(day.policy.direction).is_usable()
  } else if text.contains("burning double") {
    expect flights.any(flight => flight.phase is :holding(_) and sky.has_storm_at(flight.position))
  } else {
    expect text.contains("late flights were kept at home") and sky.is_flyable()
    expect flights.any(flight => flight.phase is :at_home or flight.leaves > flight.plan.departs)
  }
}

// Checks that the news counts the planes that have just turned away, and names the first six in the
// order of the evening's list.
fn check_news(before: [Flight], day: Day) {
  var lost = List<Flight>()
  for id, after in day.traffic.flights {
    had_turned = before[id].phase is :diverting(_) | :diverted(_)
    if not had_turned and after.phase is :diverting(_) | :diverted(_) { lost.push(after) }
  }

  if lost.is_empty() { return }
  (text, _) = news.headline(day) else panic("a diversion is news")
  expect text.contains(lost.first_items(6).map(flight => flight.plan.callsign).join(", "))
  action = if is_sent_back(lost[0]) { " turns back to " } else { " diverts to " }
  expect text.contains(if lost.size == 1 { action } else { " {lost.size} planes divert: " })
}

fn check_evening(day: Day) {
  report = day.report()
  expect report.landed + report.diverted + report.canceled == 80
  expect day.events.count(event => event.news is :diverted(_, _)) == report.diverted
  expect day.events.count(event => event.news is :canceled(_)) == report.canceled
  expect report.diversion_cost() == day.events.sum(event => match event.news {
    :diverted(_, :on_order(:home)) => 5000
    :diverted(_, _) => 8000
    else => 0
  })

  landings =
    day.traffic.flights.filter_map(flight => flight.phase.slot()).sorted_by(slot => slot.time)
  for index in 1..landings.size {
    leader = landings[index - 1]
    expect landings[index].time - leader.time >= if leader.weight is :heavy { 4 } else { 2 }
  }
}

// Plays a day at random, and checks each minute.
fn check_day(day_number: u32, player: RandomPlayer) {
  var day = Day.generate(day_number), rng = random.new(player.seed)
  while not day.is_over() {
    while rng.chance(player.meddling) { meddle(edit day, edit rng) }
    check_advice(day)
    before = copy day.traffic.flights
    day.advance()
    for id, after in day.traffic.flights {
      check_minute(before[id], after, day)
      check_order(id, before[id], day)
    }

    while player.ordering is some(chance) and rng.chance(chance) {
      give_order(edit day, edit rng, player.sends_back)
    }

    check_news(before, day)

    holds = day.traffic.flights.filter_map(flight => if flight.phase is :holding(hold) {
      hold
    } else {
      none
    })

    expect Set.of(holds).size == holds.size
    expect day.now < 24 * 60
  }

  check_evening(day)
}

test "the rules hold all day whatever the player does, and the day ends before midnight" {
  set_time_limit(120s)
  number = u32(each(1..=20))
  check_day(number, RandomPlayer { seed: number, meddling: each(little_meddling, much_meddling) })
}

// Unlike the test above, this one plays new days under `stet test --for`.
test "the rules hold on any day" (number: u32, seed: u32, is_busy: Bool) {
  set_time_limit(120s)
  meddling = if is_busy { much_meddling } else { little_meddling }
  check_day(number, RandomPlayer { seed, meddling })
}

test "the rules hold on any day, whatever orders are given" (
  number: u32,
  seed: u32,
  is_busy: Bool,
  gives_many: Bool,
  sends_back: Bool,
) {
  set_time_limit(120s)
  check_day(number, RandomPlayer {
    seed,
    meddling: if is_busy { much_meddling } else { little_meddling },
    ordering: if gives_many { many_orders } else { few_orders },
    sends_back,
  })
}

test "the news counts a plane that's diverted in the minute that it takes off" {
  // That's WE219, at 12:58 on day 0.
  check_day(0, RandomPlayer { seed: 70, meddling: much_meddling, ordering: many_orders })
}

test "days with no delay cost what they always have, under any flow or ground stop" {
  costs = List.filled_by(6, number => {
    var day = Day.generate(u32(number)), rng = random.new(u32(number))
    while not day.is_over() {
      day.policy.flow = Flow.all[rng.below(Flow.all.size)]
      day.policy.is_ground_stopped = rng.chance(0.3)
      day.run_until(day.now + rng.between(1, 30))
    }

    day.report().total_cost()
  })

  expect costs == [413_490, 362_240, 419_120, 498_150, 472_560, 303_630]
}

// All but `hands_off` look after the runway and the stacks. They differ in what they keep at home.
type Strategy = hands_off | never_delay | stop_for_every_storm | delay_just_enough

fn play(strategy: Strategy, number: u32) -> Report {
  var day = Day.generate(number)
  while not day.is_over() {
    if strategy is not :hands_off and day.now % 3 == 0 {
      mind_the_runway(edit day)
      mind_the_stacks(edit day)
    }

    match strategy {
      :hands_off | :never_delay => {}
      :stop_for_every_storm =>
        day.policy.is_ground_stopped = [0, 15, 30, 45].any(minutes => is_closed(day, minutes))
      :delay_just_enough => delay_for_storms(edit day)
    }

    day.advance()
  }

  day.report()
}

fn is_closed(day: Day, minutes_ahead: Int) -> Bool {
  not day.weather.at(day.now + minutes_ahead).is_flyable()
}

fn mind_the_runway(edit day: Day) {
  other = day.policy.direction.opposite()
  match (day.sky().approach(day.policy.direction), day.sky().approach(other)) {
    (:stormy | :too_windy, :open | :tailwind) | (:tailwind, :open) => day.policy.direction = other
    else => {}
  }
}

// Moves each stack a few squares, if that brings it nearer the gate or out of the weather.
fn mind_the_stacks(edit day: Day) {
  sky = day.sky()
  for stack in Stack.all {
    var choices: List<Policy> = [day.policy]
    for step in compass {
      var moved = day.policy
      for _ in 0..4 {
        moved.nudge_stack(stack, step) catch _ { break }
        choices.push(moved)
      }
    }

    best = choices.min_by(policy => {
      minutes = policy.fix(stack).minutes_to(policy.direction.gate)
      minutes + controller.exposure(stack, policy, sky).detour
    })

    day.policy = best else panic("it can stay put")
  }
}

fn delay_for_storms(edit day: Day) {
  day.policy.flow = :twenty_an_hour
  for id in day.departure_queue() {
    trip = day.flight(id).plan.trip_minutes()
    if day.flight(id).leaves <= day.now + 1 and is_closed(day, trip) { day.delay(id) }
  }
}

test "holding too many and holding too few both cost more than judging it well" {
  set_time_limit(120s)
  days: List<u32> = [1, 2, 3, 4, 5, 6]
  [hands_off, too_many, too_few, just_enough] =
    Strategy.all.map(strategy => days.map(number => play(strategy, number))) else panic("four")

  expect too_many.sum(Report.fuel_cost) > too_few.sum(Report.fuel_cost)
  expect too_few.sum(Report.idle_cost) > too_many.sum(Report.idle_cost)

  best = just_enough.sum(Report.total_cost)
  expect best * 3 < too_many.sum(Report.total_cost) * 2
  expect best * 3 < too_few.sum(Report.total_cost) * 2
  expect best * 2 < hands_off.sum(Report.total_cost)
}
