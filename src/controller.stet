// The automatic controller, which sends planes to stacks and orders their landings. It only
// proposes: a Traffic keeps the levels apart and the landings spaced whatever is decided here.
import ./clock { Minute }
import ./flight { Flight }
import ./map { Point, airport }
import ./policy { Policy }
import ./runway { Direction, Slot, final_minutes }
import ./stacks { Stack }
import ./traffic { FlightId, Traffic }
import ./weather { Sky }

// A plane that would land with no more spare fuel than this goes to the front of the queue.
const urgent_fuel = 10

// How the weather affects a stack. One that's `cut_off` has a storm between it and the gate.
// `detour` is how many minutes further the controller will send a plane to avoid it.
pub table Exposure | detour: Int {
  clear            | 0
  cut_off          | 10
  in_storm         | 30
}

pub fn exposure(stack: Stack, policy: Policy, sky: Sky) -> Exposure {
  fix = policy.fix(stack)
  if sky.has_storm_at(fix) {
    :in_storm
  } else if sky.has_storm_between(fix, policy.direction.gate) {
    :cut_off
  } else {
    :clear
  }
}

// Returns the stack with the best route from `position` to the gate. It's a full one only if they
// all are.
pub fn choose_stack(position: Point, traffic: Traffic, policy: Policy, sky: Sky) -> Stack {
  claim if traffic.is_taken(result, 6) {
    every stack: Stack { traffic.is_taken(stack, 6) }
  }

  best = Stack.all.min_by(stack => {
    fix = policy.fix(stack)
    minutes = position.minutes_to(fix) + fix.minutes_to(policy.direction.gate)
    (traffic.entry_level(stack) is none, minutes + exposure(stack, policy, sky).detour)
  })

  best else panic("there are three stacks")
}

// Clears each holding plane that has to leave its stack now to make its turn on the runway.
//
// Stacks are at different distances from the gate, so the whole queue is planned every minute. A
// plane that has to wait has its slot pencilled in, which stops those behind it from taking it.
pub fn clear_planes(edit traffic: Traffic, policy: Policy, sky: Sky, now: Minute) {
  spec before = (old traffic).flights

  claim traffic.follows(old traffic)

  // **Weather** and **Fuel.** A plane is only cleared for an approach that it can safely make.
  claim every id, after in traffic.flights {
    after == before[id] or is_safely_cleared(before[id], after, policy.direction, sky, now)
  }

  // **Order.** No plane is cleared past one that's ahead of it in its own stack.
  claim keeps_stacks_in_order(before, traffic.flights, policy.direction, sky)

  direction = policy.direction
  approach = sky.approach(direction)
  if not approach.is_usable() { return }

  // A plane can't leave before one that's ahead of it in its stack. So `waits` has, for each stack,
  // how many more minutes the last plane that was planned there will hold.
  var pencilled = List<Slot>(), waits: [Size; 3] = [0; 3]
  queue = landing_queue(traffic, direction, sky)
  for done, id in queue {
    invariant traffic.follows(old traffic)
    invariant every i, after in traffic.flights {
      after == before[i]
        or (queue[..done].has(i) and is_safely_cleared(before[i], after, direction, sky, now))
    }

    invariant every place in 0..done { is_gone_or_waiting(traffic.flights[queue[place]], waits) }

    invariant keeps_stacks_in_order(before, traffic.flights, direction, sky)

    flight = traffic.flights[id]
    :holding(hold) = flight.phase else panic("only holding planes are in the queue")
    soonest = now + approach_minutes(flight, direction)
    var slot = Slot {
      time: soonest + waits[Int(hold.stack)],
      weight: flight.plan.weight,
      direction,
      has_tailwind: approach is :tailwind,
    }

    while not traffic.is_free(slot) or pencilled.any(other => not slot.is_clear_of(other)) {
      slot.time += 1
    }

    if slot.time == soonest {
      prove every i in 0..before.size {
        if has_to_wait_for(before[id], before[i], direction, sky) {
          queue[..done].has(i) and share_a_stack(before[i], before[id])
        }
      }

      prove every i in 0..before.size {
        if has_to_wait_for(before[id], before[i], direction, sky) {
          traffic.flights[i].phase is :cleared(_)
        }
      }

      traffic.clear_to_land(id, slot)
    } else {
      pencilled.push(slot)
      waits[Int(hold.stack)] = slot.time - soonest
    }
  }
}

// Returns the holding planes that could make an approach now. Those that are short of fuel come
// first, and then the rest in the order that they arrived.
fn landing_queue(traffic: Traffic, direction: Direction, sky: Sky) -> List<FlightId> {
  claim every id in result { id < traffic.flights.size }
  claim every id in result { not sky.has_storm_at(traffic.flights[id].position) }
  claim every id, flight in traffic.flights {
    result.has(id) == can_approach(flight, direction, sky)
  }

  claim every i in 0..result.size {
    every j in 0..i {
      not is_ahead(traffic.flights[result[i]], traffic.flights[result[j]], direction)
    }
  }

  able = traffic.ids_where(
    flight => flight.phase is :holding(_)
      and spare_fuel_on_landing(flight, direction) >= 0
      and not sky.has_storm_between(flight.position, direction.gate)
  )

  able.sorted_by(id => queue_rank(traffic.flights[id], direction))
}

fn queue_rank(flight: Flight, direction: Direction) -> (Int, Minute, Int) {
  :holding(hold) = flight.phase else panic("it was found holding")
  queued_at = flight.queued_at else panic("it has joined a stack")
  (min(spare_fuel_on_landing(flight, direction), urgent_fuel + 1), queued_at, hold.level)
}

fn approach_minutes(flight: Flight, direction: Direction) -> Int {
  flight.position.minutes_to(direction.gate) + final_minutes
}

// A plane may have to go around at the last moment, so it needs its diversion fuel at the runway.
fn spare_fuel_on_landing(flight: Flight, direction: Direction) -> Int {
  flight.fuel - approach_minutes(flight, direction) - flight.plan.fuel_to_divert(airport)
}

// Returns where a cleared plane flies in the minute that ends at `now`: the gate, and then the
// runway.
pub fn waypoint(slot: Slot, now: Minute) -> Point {
  if slot.time - now >= final_minutes { slot.direction.gate } else { airport }
}

pub table GoAroundReason | text: Str {
  approach_closed        | "its approach has closed"
  storm_in_the_way       | "a storm is in its way"
}

// Returns why a cleared plane can't carry on in the minute that ends at `now`.
pub fn reason_to_go_around(flight: Flight, sky: Sky, now: Minute) -> GoAroundReason? {
  :cleared(slot) = flight.phase else return none
  if not sky.approach(slot.direction).is_usable() {
    :approach_closed
  } else if sky.has_storm_at(flight.position.step_toward(waypoint(slot, now))) {
    :storm_in_the_way
  } else {
    none
  }
}

// The terms of the claims above. They spell out their own numbers, so that a slip in the code can't
// change them too.

// The time that it takes to fly to the gate, and then four squares down the final.
spec fn minutes_to_land(flight: Flight, direction: Direction) -> Int {
  flight.position.minutes_to(direction.gate) + 4
}

// What it would have at the runway, over the fuel to its alternate and the reserve.
spec fn margin(flight: Flight, direction: Direction) -> Int {
  flight.fuel
    - minutes_to_land(flight, direction)
    - airport.minutes_to(flight.plan.alternate.position)
    - 30
}

spec fn can_approach(flight: Flight, direction: Direction, sky: Sky) -> Bool {
  flight.phase is :holding(_)
    and margin(flight, direction) >= 0
    and not sky.has_storm_between(flight.position, direction.gate)
}

// Its slot is for the minute that it will reach the runway, and allows for a tailwind.
spec fn is_safely_cleared(
  before: Flight,
  after: Flight,
  direction: Direction,
  sky: Sky,
  now: Minute,
) -> Bool {
  :cleared(slot) = after.phase else return false
  tailwind = if direction is :eastward { sky.wind } else { -sky.wind }
  can_approach(before, direction, sky)
    and not sky.has_storm_at(after.position)
    and sky.is_safe_to_land(direction)
    and slot.direction == direction
    and slot.time == now + minutes_to_land(before, direction)
    and slot.has_tailwind == (tailwind >= 5)
    and after.is_unflown_since(before)
}

// Planes with 10 minutes or less to spare come first, and the shortest of fuel before the others.
// The rest go by when they first reached a stack, and then by level.
spec fn is_ahead(a: Flight, b: Flight, direction: Direction) -> Bool {
  (:holding(a_hold), :holding(b_hold)) = (a.phase, b.phase) else return false
  (some(a_came), some(b_came)) = (a.queued_at, b.queued_at) else return false
  (a_margin, b_margin) = (margin(a, direction), margin(b, direction))
  if a_margin != b_margin and (a_margin <= 10 or b_margin <= 10) {
    a_margin < b_margin
  } else {
    a_came < b_came or (a_came == b_came and a_hold.level < b_hold.level)
  }
}

// A plane waits for each one that's ahead of it in its stack, and could make an approach.
spec fn has_to_wait_for(flight: Flight, other: Flight, direction: Direction, sky: Sky) -> Bool {
  opaque
  share_a_stack(flight, other)
    and is_ahead(other, flight, direction)
    and can_approach(other, direction, sky)
}

spec fn keeps_stacks_in_order(
  before: [Flight],
  after: [Flight],
  direction: Direction,
  sky: Sky,
) -> Bool {
  before.size == after.size and every i in 0..before.size {
    every j in 0..before.size {
      not (after[i].phase is :cleared(_) and has_to_wait_for(before[i], before[j], direction, sky))
        or after[j].phase is :cleared(_)
    }
  }
}

spec fn is_gone_or_waiting(flight: Flight, waits: [Size; 3]) -> Bool {
  if flight.phase is :holding(hold) { waits[Int(hold.stack)] > 0 } else { true }
}

spec fn share_a_stack(a: Flight, b: Flight) -> Bool {
  a.phase is :holding(first) and b.phase is :holding(second) and first.stack == second.stack
}
