// One day at the airport, which moves on a minute at a time.
import random
import ./clock { Minute }
import ./controller { GoAroundReason }
import ./flight { DiversionReason, Flight, Plan, Refuge }
import ./minute
import ./orders { Hindrance }
import ./policy { Policy }
import ./report { Report, Sample }
import ./stacks { Stack }
import ./timetable { noon }
import ./traffic { FlightId, Traffic }
import ./weather { Sky, Weather }

// A flight that's still at home at this time is canceled.
pub const curfew = 20 * 60

// What each delay adds to one flight.
pub const delay_minutes = 10

const storm_crossings = [13 * 60 + 30, 15 * 60 + 45, 18 * 60]

// What the player should hear about.
pub type News =
  | went_around(FlightId, GoAroundReason)
  | gave_up(FlightId, Stack, Hindrance)
  | diverted(FlightId, DiversionReason)
  | canceled(FlightId)

pub data Event { time: Minute, news: News }

pub type Day {
  pub policy: Policy = Policy.new(),
  pub readonly weather: Weather,
  pub readonly traffic: Traffic,
  pub readonly now: Minute,
  pub readonly last_departure: Minute? = none,
  pub readonly events: List<Event> = [],
  pub readonly history: List<Sample> = [],
}
  // **Accounts.** Nothing that happens in a day adds, drops or swaps a flight, or changes one that
  // has finished.
  claim every method { @traffic.follows(old @traffic) }
  // The claims about storms and wind are judged by this weather, so nothing may change it.
  claim every method { identical(@weather, old @weather) }
  // No news is taken back.
  claim every method {
    every event in old @events { @events.has(event) }
  }
  claim if @last_departure is some(time) { time <= @now }

// The day begins just before its first departure.
pub fn Day.new(plans: [Plan], take weather: Weather) -> Day {
  // **Accounts.** It has one flight for each line of the timetable, and nothing on the bill.
  claim result.traffic.flights.size == plans.size and result.history.is_empty()
  claim every id, flight in result.traffic.flights {
    flight.plan == plans[id]
      and flight.phase is :at_home
      and flight.minutes_waited == 0
      and flight.fuel_burned_waiting == 0
  }

  first_departure = plans.map(plan => plan.departs).min() else noon
  Day { weather, traffic: Traffic.new(plans), now: first_departure - 1 }
}

// Returns the day with this number as it stands at noon, when the first flights are on the radar.
pub fn Day.generate(number: u32) -> Day {
  var rng = random.new(number)
  plans = timetable.generate(edit rng)
  var day = Day.new(plans, Weather.generate(edit rng, storm_crossings))
  day.run_until(noon)
  day
}

pub fn Day.sky(self) -> Sky { @weather.at(@now) }

pub fn Day.flight(self, id: FlightId) -> read Flight { @traffic.flights[id] }

// Returns the stack that an inbound plane is heading for.
pub fn Day.destination(self, flight: Flight, sky: Sky) -> Stack {
  flight.order else controller.choose_stack(flight.position, @traffic, @policy, sky)
}

pub fn Day.is_over(self) -> Bool {
  // **Accounts.** The evening comes exactly when every flight has an outcome.
  claim result
    == every flight in @traffic.flights { flight.phase is :landed(_) | :diverted(_) | :canceled }

  @traffic.flights.all(flight => flight.phase.is_finished())
}

pub fn Day.report(self) -> Report { Report.of(@traffic.flights, @history) }

// Keeps a flight at home until 10 minutes after it would have left. That does nothing to one that
// has left, or that would miss the curfew anyway.
pub fn Day.delay(edit self, id: FlightId) {
  spec shown = (old self).leaving_times()[id]

  claim identical(self, Day { ..old self, traffic: @traffic })
  claim if shown < 20 * 60 {
    is_only_rescheduled(old @traffic, @traffic, id, shown + 10)
  } else {
    identical(self, old self)
  }

  // Whatever the flow, the player's delay is never lost in one that the flight already had.
  claim if @flight(id).phase is :at_home and shown < 20 * 60 { @leaving_times()[id] >= shown + 10 }

  if @flight(id).phase is not :at_home { return }
  leaves = @leaving_times()[id]
  if leaves < curfew { @traffic.reschedule(id, leaves + delay_minutes) }
}

// Takes back all of a flight's delays. It's still subject to the flow and to a ground stop.
pub fn Day.release(edit self, id: FlightId) {
  claim identical(self, Day { ..old self, traffic: @traffic })
  claim is_only_rescheduled(old @traffic, @traffic, id, @flight(id).plan.departs)

  if @flight(id).phase is :at_home { @traffic.reschedule(id, @flight(id).plan.departs) }
}

// **Delays.** Only the chosen flight changes, only if it's at home, and only in when it leaves.
spec fn is_only_rescheduled(before: Traffic, after: Traffic, id: FlightId, leaves: Int) -> Bool {
  before.flights.size == after.flights.size and every i, flight in after.flights {
    if i == id and before.flights[i].phase is :at_home {
      flight.phase is :at_home
        and flight.leaves == leaves
        and flight.is_unflown_since(before.flights[i])
    } else {
      flight == before.flights[i]
    }
  }
}

// Orders an inbound or holding plane to a stack, or fails with the reason that it can't go.
pub fn Day.send(edit self, id: FlightId, stack: Stack) {
  spec before = (old @traffic).flights[id]
  spec is_waiting = before.phase is :inbound | :holding(_)
  spec is_there = before.phase is :holding(hold) and hold.stack == stack

  claim identical(self, Day { ..old self, traffic: @traffic })
  claim is_only_ordered(old @traffic, @traffic, id)
  claim fails
    == (before.phase is :cleared(_)
      or (is_waiting and (is_there or (old self).is_hindered(before, stack))))
  claim if succeeds and is_waiting {
    @flight(id).order == stack
      and @flight(id).is_between_stacks == (before.is_between_stacks or before.phase is :holding(_))
  } else {
    @flight(id) == before
  }

  if not @flight(id).phase.is_arriving() { return }
  if orders.refusal_to_send(@flight(id), stack, @traffic, @policy) is some(refusal) { fail refusal }
  @traffic.send_to(id, stack)
}

pub fn Day.withdraw_order(edit self, id: FlightId) {
  spec before = (old @traffic).flights[id]

  claim identical(self, Day { ..old self, traffic: @traffic })
  claim is_only_ordered(old @traffic, @traffic, id)
  claim @flight(id).order is none
  claim @flight(id).phase == before.phase
    and @flight(id).is_between_stacks == before.is_between_stacks

  @traffic.drop_order(id)
}

// Turns an inbound or holding plane for its alternate or its home, or fails with the reason that
// it can't go.
pub fn Day.divert(edit self, id: FlightId, refuge: Refuge) {
  spec before = (old @traffic).flights[id]
  spec is_waiting = before.phase is :inbound | :holding(_)

  claim identical(self, Day { ..old self, traffic: @traffic, events: @events })
  claim is_only_ordered(old @traffic, @traffic, id)
  claim fails
    == (before.phase is :cleared(_)
      or (is_waiting and refuge is :home and not before.can_get_home()))
  claim if succeeds and is_waiting {
    @flight(id).phase == :diverting(:on_order(refuge))
  } else {
    identical(self, old self)
  }

  if not @flight(id).phase.is_arriving() { return }
  if orders.refusal_to_divert(@flight(id), refuge) is some(refusal) { fail refusal }
  @traffic.divert_on_order(id, refuge)
  @announce(:diverted(id, :on_order(refuge)))
}

// **Orders.** Only the picked plane changes, and only if it's inbound or holding. It doesn't move
// or burn anything, and keeps its place in the queue.
spec fn is_only_ordered(before: Traffic, after: Traffic, id: FlightId) -> Bool {
  before.flights.size == after.flights.size and every i, flight in after.flights {
    if i == id and before.flights[i].phase is :inbound | :holding(_) {
      flight.is_unflown_since(before.flights[i]) and flight.queued_at == before.flights[i].queued_at
    } else {
      flight == before.flights[i]
    }
  }
}

// The stack's top level is taken, or the plane couldn't land here after going there.
spec fn Day.is_hindered(self, flight: Flight, stack: Stack) -> Bool {
  @traffic.is_taken(stack, 6) or not flight.can_land_by_way_of(@policy.fix(stack))
}

// Returns the flights that are at home, in the timetable's order. A delay doesn't change a flight's
// place, though others can pass it until the delay is over.
pub fn Day.departure_queue(self) -> List<FlightId> {
  claim every id in result { id < @traffic.flights.size }
  claim every id, flight in @traffic.flights { result.has(id) == (flight.phase is :at_home) }
  claim every i in 0..result.size {
    every j in 0..i { result[j] < result[i] }
  }

  @traffic.ids_where(flight => flight.phase is :at_home)
}

// Returns when each flight left, or will leave under the present flow if there's no curfew. A
// ground stop is taken to end now, since that's what the player needs to weigh.
pub fn Day.leaving_times(self) -> List<Minute> {
  claim result.size == @traffic.flights.size
  claim every id, flight in @traffic.flights { result[id] >= flight.leaves }

  gap = @policy.flow.gap
  var times = @traffic.flights.map(flight => flight.leaves), waiting = @departure_queue()
  var next_turn = if @last_departure is some(last) { max(last + gap, @now + 1) } else { @now + 1 }

  // Of the flights that can go soonest, this finds the first in the queue.
  while waiting.find_min_by(id => max(times[id], next_turn)) is some(place) {
    id = waiting.remove(place)
    times[id] = max(times[id], next_turn)
    next_turn = times[id] + gap
  }

  times
}

pub fn Day.advance(edit self) {
  spec before = (old @traffic).flights

  // Only the player changes the policy, so the one that's used below is theirs.
  claim @policy == old @policy

  // **Fuel.** Each plane in the air is flown exactly once, and pays for it.
  claim every id, after in @traffic.flights { minute.is_flown_once(before[id], after, @sky()) }

  // No plane stays inbound or holding once it hasn't the fuel to land here.
  claim every after in @traffic.flights { not minute.waits_in_vain(after) }

  // No plane diverts needlessly, and none that has diverted comes back.
  claim every id, after in @traffic.flights {
    minute.diverts_when_it_must(before[id], after, @policy, @sky(), @now)
  }

  // **Levels.** In every stack, a plane comes down a level if the one below it was empty.
  claim every id, after in @traffic.flights { minute.steps_down(before[id], after, old @traffic) }

  // **Delays.** No flight leaves before its time, and only the player keeps one at home.
  claim every id, after in @traffic.flights {
    minute.leaves_on_time(before[id], after, @policy, @now)
  }

  // Once a flight is ready, none that's later in the timetable leaves before it.
  claim minute.leave_in_turn(before, @traffic.flights, @now)

  // **Weather.** No plane lands through a storm, or with too much wind behind it.
  claim every id, after in @traffic.flights { minute.lands_safely(before[id], after, @sky(), @now) }

  // No plane is inside a storm while it's cleared to land.
  claim every after in @traffic.flights {
    if after.phase is :cleared(_) { not @sky().has_storm_at(after.position) }
  }

  // Only a closed approach, or a storm in the very next square, sends a plane around.
  claim every id, after in @traffic.flights {
    minute.goes_around_only_if_it_must(before[id], after, @sky(), @now)
  }

  // A new clearance is for the player's runway and this minute's wind, by a way that has no storm.
  claim every id, after in @traffic.flights {
    minute.is_cleared_for_now(before[id], after, @policy, @sky())
  }

  // A cleared plane starts on course and stays so, which means that it lands by way of that final.
  claim every id, after in @traffic.flights {
    if minute.is_on_course(before[id], old @now) { minute.is_on_course(after, @now) }
  }

  // **Mistakes.** Every minute of waiting is charged exactly once, in a stack or out of one.
  claim every id, after in @traffic.flights {
    minute.is_charged_once(before[id], after, @sky(), @now)
  }

  // **Orders.** A plane that has an order flies by it, and so doesn't divert, unless this minute's
  // news has it give up first.
  claim every id, after in @traffic.flights { @obeys_or_gives_up(id, before[id], after) }
  claim every id, after in @traffic.flights { minute.gains_no_order(before[id], after) }

  // Each minute is recorded once for the report, as it stood at its end.
  claim @now == old @now + 1
  claim @history == old @history + [Sample.take_at(@now, @traffic, @sky())]

  @now += 1
  sky = @sky()
  @break_off_approaches(sky)
  @fly_planes(sky)
  @step_down_stacks()
  controller.clear_planes(edit @traffic, @policy, sky, @now)
  @send_departures()
  @history.push(Sample.take_at(@now, @traffic, sky))
}

spec fn Day.obeys_or_gives_up(self, id: Int, before: Flight, after: Flight) -> Bool {
  stack = before.order else return true
  minute.flies_as_ordered(before, after, stack, @policy) or any event in @events {
    event.time == @now and event.news is :gave_up(plane, _, _) and plane == id
  }
}

// This comes before anything flies, so that no cleared plane enters a storm, or lands in a minute
// when its approach is closed.
fn Day.break_off_approaches(edit self, sky: Sky) {
  spec before = (old @traffic).flights
  claim every id, after in @traffic.flights {
    minute.is_only_sent_around(before[id], after, sky, @now)
  }

  for id in 0..@traffic.flights.size {
    invariant every i, after in @traffic.flights {
      if i < id {
        minute.is_only_sent_around(before[i], after, sky, @now)
      } else {
        after == before[i]
      }
    }

    if controller.reason_to_go_around(@flight(id), sky, @now) is some(reason) {
      @traffic.go_around(id)
      @announce(:went_around(id, reason))
    }
  }
}

fn Day.fly_planes(edit self, sky: Sky) {
  spec before = (old @traffic).flights
  claim every id, after in @traffic.flights {
    minute.is_only_flown(before[id], after, @policy, sky, @now)
  }

  claim minute.are_newcomers_on_top(before, @traffic.flights)
  claim every id, after in @traffic.flights { @obeys_or_gives_up(id, before[id], after) }

  for id in 0..@traffic.flights.size {
    invariant every i, after in @traffic.flights {
      if i < id {
        minute.is_only_flown(before[i], after, @policy, sky, @now)
      } else {
        after == before[i]
      }
    }

    if @flight(id).phase.is_airborne() { @fly(id, sky) }
  }
}

fn Day.fly(edit self, id: FlightId, sky: Sky) {
  spec before = (old @traffic).flights
  claim minute.is_only_flown(before[id], @traffic.flights[id], @policy, sky, @now)
  claim every other, after in @traffic.flights { other == id or after == before[other] }
  claim minute.are_newcomers_on_top(before, @traffic.flights)
  claim @obeys_or_gives_up(id, before[id], @traffic.flights[id])

  // **Orders.** It flies by its order unless the stack is full or too far, and then the order
  // lapses.
  claim if before[id].order is some(stack) {
    if (old self).is_hindered(before[id], stack) {
      @traffic.flights[id].order is none
    } else {
      minute.flies_as_ordered(before[id], @traffic.flights[id], stack, @policy)
    }
  }

  position = @flight(id).position
  match @flight(id).phase {
    :inbound => @fly_inbound(id, sky)
    :holding(hold) =>
      @traffic.fly_toward(id, @policy.fix(hold.stack), sky.has_storm_at(position), @now)
    :cleared(slot) => @traffic.fly_toward(id, controller.waypoint(slot, @now), false, @now)
    :diverting(_) => return @traffic.fly_to_refuge(id)
    :at_home | :landed(_) | :diverted(_) | :canceled => panic("it isn't flying")
  }

  if @flight(id).phase is :diverting(reason) | :diverted(reason) {
    @announce(:diverted(id, reason))
  }
}

// Without an order, the stack is chosen afresh each minute. The plane gets a level only when it's
// there.
fn Day.fly_inbound(edit self, id: FlightId, sky: Sky) {
  // A plane is turned away only if the top level of every stack is taken.
  claim if @traffic.flights[id].phase is :diverting(:stacks_full) {
    every stack: Stack { (old @traffic).is_taken(stack, 6) }
  }

  @review_order(id)
  stack = @destination(@flight(id), sky)
  fix = @policy.fix(stack)
  @traffic.fly_toward(id, fix, false, @now)
  if @flight(id).phase is not :inbound or @flight(id).position != fix { return }

  if @traffic.entry_level(stack) is none {
    @traffic.turn_away(id)
  } else {
    @traffic.join_stack(id, stack, @now)
  }
}

// This comes just before the plane flies, since an earlier one may have filled the stack.
fn Day.review_order(edit self, id: FlightId) {
  stack = @flight(id).order else return
  hindrance = orders.hindrance(@flight(id), stack, @traffic, @policy) else return
  @traffic.drop_order(id)
  @announce(:gave_up(id, stack, hindrance))
}

fn Day.step_down_stacks(edit self) {
  spec before = (old @traffic).flights
  claim every id, after in @traffic.flights {
    minute.is_only_stepped_down(before[id], after, old @traffic)
  }

  for done, stack in Stack.all {
    invariant every id, after in @traffic.flights {
      if before[id].phase is :holding(hold) and Int(hold.stack) < done {
        minute.is_only_stepped_down(before[id], after, old @traffic)
      } else {
        after == before[id]
      }
    }

    @traffic.step_down(stack, @now)
  }
}

fn Day.send_departures(edit self) {
  spec before = (old @traffic).flights
  claim every id, after in @traffic.flights {
    minute.is_only_sent_off(before[id], after, @policy, @now)
  }

  claim minute.leave_in_turn(before, @traffic.flights, @now)

  queue = @departure_queue()
  for done, id in queue {
    invariant every i, after in @traffic.flights {
      before[i].phase is :at_home or after == before[i]
    }

    invariant every place in done..queue.size {
      @traffic.flights[queue[place]] == before[queue[place]]
    }

    invariant every place in 0..done {
      minute.is_only_sent_off(before[queue[place]], @traffic.flights[queue[place]], @policy, @now)
    }

    // Once the policy has kept one flight that's ready, it keeps all the rest.
    invariant not @policy.allows_departure(@now, @last_departure) or every place in 0..done {
      @traffic.flights[queue[place]].phase is not :at_home or before[queue[place]].leaves > @now
    }

    invariant minute.leave_in_turn(before, @traffic.flights, @now)

    if @now >= curfew {
      @traffic.cancel(id)
      @announce(:canceled(id))
    } else if @flight(id).leaves <= @now and @policy.allows_departure(@now, @last_departure) {
      @traffic.take_off(id, @now)
      @last_departure = @now
    }
  }
}

fn Day.announce(edit self, news: News) { @events.push(Event { time: @now, news }) }

pub fn Day.run_until(edit self, time: Minute) {
  while @now < time { @advance() }
}

pub fn Day.run_to_end(edit self) {
  while not @is_over() { @advance() }
}
