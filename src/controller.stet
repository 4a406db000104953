// The automatic controller, which sends planes to stacks and orders their landings. It only
// proposes: a Traffic keeps the levels apart and the landings spaced whatever is decided here.
import ./clock { Minute }
import ./flight { Flight }
import ./map { Point, airport }
import ./policy { Policy }
import ./runway { Direction, Slot, final_minutes }
import ./stacks { Stack }
import ./traffic { FlightId, Traffic }
import ./weather { Sky }

// A plane that would land with no more spare fuel than this goes to the front of the queue.
const urgent_fuel = 10

// How the weather affects a stack. One that's `cut_off` has a storm between it and the gate.
// `detour` is how many minutes further the controller will send a plane to avoid it.
pub table Exposure | detour: Int {
  clear            | 0
  cut_off          | 10
  in_storm         | 30
}

pub fn exposure(stack: Stack, policy: Policy, sky: Sky) -> Exposure {
  fix = policy.fix(stack)
  if sky.has_storm_at(fix) {
    :in_storm
  } else if sky.has_storm_between(fix, policy.direction.gate) {
    :cut_off
  } else {
    :clear
  }
}

// Returns the stack with the best route from `position` to the gate. It's a full one only if they
// all are.
pub fn choose_stack(position: Point, traffic: Traffic, policy: Policy, sky: Sky) -> Stack {
  best = Stack.all.min_by(stack => {
    fix = policy.fix(stack)
    minutes = position.minutes_to(fix) + fix.minutes_to(policy.direction.gate)
    (traffic.entry_level(stack) is none, minutes + exposure(stack, policy, sky).detour)
  })

  best else panic("there are three stacks")
}

// Clears each holding plane that has to leave its stack now to make its turn on the runway.
//
// Stacks are at different distances from the gate, so the whole queue is planned every minute. A
// plane that has to wait has its slot pencilled in, which stops those behind it from taking it.
pub fn clear_planes(edit traffic: Traffic, policy: Policy, sky: Sky, now: Minute) {
  claim traffic.follows(old traffic)
  claim every id, flight in traffic.flights {
    is_only_cleared((old traffic).flights[id], flight, sky)
  }

  direction = policy.direction
  approach = sky.approach(direction)
  if not approach.is_usable() { return }

  var pencilled = List<Slot>(), waiting_stacks = Set<Stack>()
  for id in landing_queue(traffic, direction, sky) {
    invariant traffic.follows(old traffic)
    invariant every i, flight in traffic.flights {
      is_only_cleared((old traffic).flights[i], flight, sky)
    }

    flight = traffic.flights[id]
    :holding(hold) = flight.phase else panic("only holding planes are in the queue")
    soonest = now + approach_minutes(flight, direction)
    var slot = Slot {
      time: soonest,
      weight: flight.plan.weight,
      direction,
      has_tailwind: approach is :tailwind,
    }

    while not traffic.is_free(slot) or pencilled.any(other => not slot.is_clear_of(other)) {
      slot.time += 1
    }

    if slot.time == soonest and not waiting_stacks.has(hold.stack) {
      traffic.clear_to_land(id, slot)
    } else {
      pencilled.push(slot)
      waiting_stacks.add(hold.stack)
    }
  }
}

spec fn is_only_cleared(before: Flight, after: Flight, sky: Sky) -> Bool {
  after.is_unflown_since(before)
    and (after.phase == before.phase
      or (before.phase is :holding(_)
        and after.phase is :cleared(slot)
        and sky.is_safe_to_land(slot.direction)))
}

// Returns the holding planes that could make an approach now. Those that are short of fuel come
// first, and then the rest in the order that they arrived.
fn landing_queue(traffic: Traffic, direction: Direction, sky: Sky) -> List<FlightId> {
  able = traffic.ids_where(
    flight => flight.phase is :holding(_)
      and spare_fuel_on_landing(flight, direction) >= 0
      and not sky.has_storm_between(flight.position, direction.gate)
  )

  able.sorted_by(id => {
    flight = traffic.flights[id]
    :holding(hold) = flight.phase else panic("it was found holding")
    queued_at = flight.queued_at else panic("it has joined a stack")
    (min(spare_fuel_on_landing(flight, direction), urgent_fuel + 1), queued_at, hold.level)
  })
}

fn approach_minutes(flight: Flight, direction: Direction) -> Int {
  flight.position.minutes_to(direction.gate) + final_minutes
}

// A plane may have to go around at the last moment, so it needs its diversion fuel at the runway.
fn spare_fuel_on_landing(flight: Flight, direction: Direction) -> Int {
  flight.fuel - approach_minutes(flight, direction) - flight.plan.fuel_to_divert(airport)
}

// Returns where a cleared plane flies in the minute that ends at `now`: the gate, and then the
// runway.
pub fn waypoint(slot: Slot, now: Minute) -> Point {
  if slot.time - now >= final_minutes { slot.direction.gate } else { airport }
}
