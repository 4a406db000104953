// What one minute of a day does to a flight, in the terms that the claims on `Day.advance` use.
// Only proofs use these. They spell out their own phases and numbers, so that a slip in the code
// can't change them too.
import ./clock { Minute }
import ./flight { Flight }
import ./map { Point, airport }
import ./policy { Policy }
import ./runway { Slot }
import ./stacks { Stack }
import ./traffic { Traffic }
import ./weather { Sky }

// A plane in the air moves a square at most and burns one minute's fuel, or two if it holds in a
// storm. A plane on the ground burns nothing.
pub spec fn is_flown_once(before: Flight, after: Flight, sky: Sky) -> Bool {
  was_airborne = before.phase is :inbound | :holding(_) | :cleared(_) | :diverting(_)
  flown = if was_airborne { 1 } else { 0 }
  has_held = before.phase is :holding(_) and after.phase is not :diverting(_) | :diverted(_)
  storm_burn = if has_held and sky.has_storm_at(before.position) { 1 } else { 0 }

  (after.position.x - before.position.x).abs() <= flown
    and (after.position.y - before.position.y).abs() <= flown
    and after.fuel == before.fuel - flown - storm_burn
}

// A plane waits if it spends the minute in a stack, between stacks, or inbound after its trip
// should have ended. That minute goes on its bill, with all the fuel that it burned, and no other
// minute does. One that goes around flies the minute inbound, and so does one that finds the stacks
// full.
pub spec fn is_charged_once(before: Flight, after: Flight, sky: Sky, now: Minute) -> Bool {
  is_inbound = before.phase is :inbound or must_go_around(before, sky, now)
  is_past_trip_end = now - before.leaves > before.plan.trip_minutes()
  has_waited = (before.phase is :holding(_)
      or before.is_between_stacks
      or (is_inbound and is_past_trip_end))
    and after.phase is not :diverting(:short_of_fuel) | :diverted(:short_of_fuel)
  (minutes, fuel) = if has_waited { (1, before.fuel - after.fuel) } else { (0, 0) }

  after.minutes_waited == before.minutes_waited + minutes
    and after.fuel_burned_waiting == before.fuel_burned_waiting + fuel
}

// Only the player gives orders. A plane that's between stacks stays so for as long as it's inbound,
// whatever becomes of its order.
pub spec fn gains_no_order(before: Flight, after: Flight) -> Bool {
  (after.order is none or after.order == before.order)
    and after.is_between_stacks == (before.is_between_stacks and after.phase is :inbound)
}

// The plane flies straight toward the stack, and doesn't divert. It keeps its order until it gets
// there, and then it joins, though it may be cleared at once.
pub spec fn flies_as_ordered(before: Flight, after: Flight, stack: Stack, policy: Policy) -> Bool {
  if after.position != before.position.step_toward(policy.fix(stack)) { return false }
  if after.position != policy.fix(stack) { return after.phase is :inbound and after.order == stack }
  after.phase is :cleared(_) or (after.phase is :holding(hold) and hold.stack == stack)
}

pub spec fn waits_in_vain(flight: Flight) -> Bool {
  flight.phase is :inbound | :holding(_)
    and not flight.plan.can_land_from(flight.position, flight.fuel)
}

// Returns whether this minute's flying would leave a plane unable to land here. That never happens
// to one that keeps its clearance, since it's always on course.
spec fn would_run_short(flight: Flight, policy: Policy, sky: Sky, now: Minute) -> Bool {
  if flight.phase is :holding(hold) {
    burn = if sky.has_storm_at(flight.position) { 2 } else { 1 }
    not can_afford_step(flight, policy.fix(hold.stack), burn)
  } else if flight.phase is :inbound or must_go_around(flight, sky, now) {
    any stack: Stack { not can_afford_step(flight, policy.fix(stack), 1) }
  } else {
    not is_on_course(flight, now - 1)
  }
}

spec fn can_afford_step(flight: Flight, target: Point, burn: Int) -> Bool {
  flight.plan.can_land_from(flight.position.step_toward(target), flight.fuel - burn)
}

// A plane diverts for fuel only if it would otherwise run short. One that has turned away flies
// straight to its alternate, or home if it was sent back, and lands there.
pub spec fn diverts_when_it_must(
  before: Flight,
  after: Flight,
  policy: Policy,
  sky: Sky,
  now: Minute,
) -> Bool {
  goal = before.plan.diversion_airport(before.phase)
  minutes_left = before.position.minutes_to(goal)
  if before.phase is :diverting(reason) {
    if minutes_left <= 1 { return after.phase == :diverted(reason) }
    after.phase == before.phase and after.position.minutes_to(goal) == minutes_left - 1
  } else if after.phase != before.phase and after.phase is :diverting(reason) | :diverted(reason) {
    match reason {
      :short_of_fuel => would_run_short(before, policy, sky, now)
      :stacks_full => before.phase is :inbound | :cleared(_)
      :on_order(_) => false
    }
  } else {
    true
  }
}

// A plane lands only at the time of the slot that it was cleared for. It can't land, or even stay
// cleared, unless its final approach is safe.
pub spec fn lands_safely(before: Flight, after: Flight, sky: Sky, now: Minute) -> Bool {
  match after.phase {
    :cleared(slot) => sky.is_safe_to_land(slot.direction)
    :landed(slot) => before.phase is :landed(_)
      or (before.phase == :cleared(slot)
        and slot.time == now
        and sky.is_safe_to_land(slot.direction))
    else => true
  }
}

// A cleared plane flies to the gate, and in its last four minutes to the runway.
spec fn next_square(flight: Flight, slot: Slot, now: Minute) -> Point {
  flight.position.step_toward(if slot.time - now >= 4 { slot.direction.gate } else { airport })
}

spec fn must_go_around(flight: Flight, sky: Sky, now: Minute) -> Bool {
  :cleared(slot) = flight.phase else return false
  not sky.is_safe_to_land(slot.direction) or sky.has_storm_at(next_square(flight, slot, now))
}

// Any other cleared plane keeps its slot, for as long as its fuel allows.
pub spec fn goes_around_only_if_it_must(
  before: Flight,
  after: Flight,
  sky: Sky,
  now: Minute,
) -> Bool {
  before.phase is not :cleared(_)
    or must_go_around(before, sky, now)
    or after.phase == before.phase
    or after.phase is :landed(_) | :diverting(:short_of_fuel) | :diverted(:short_of_fuel)
}

// A plane that has just been cleared is to land the way that the runway faces, with the longer gap
// for a tailwind of 5 knots or more, and has no storm between it and the gate.
pub spec fn is_cleared_for_now(before: Flight, after: Flight, policy: Policy, sky: Sky) -> Bool {
  :cleared(slot) = after.phase else return true
  tailwind = if slot.direction is :eastward { sky.wind } else { -sky.wind }
  after.phase == before.phase
    or (slot.direction == policy.direction
      and slot.has_tailwind == (tailwind >= 5)
      and not sky.has_storm_between(after.position, slot.direction.gate))
}

// A cleared plane is as far from the runway as its slot is from `now`, by way of the gate, and it
// spends its last four minutes on the final approach. It will get there with its diversion fuel.
pub spec fn is_on_course(flight: Flight, now: Int) -> Bool {
  :cleared(slot) = flight.phase else return true
  minutes_left = slot.time - now
  if flight.fuel - minutes_left - airport.minutes_to(flight.plan.alternate.position) < 30 {
    return false
  }

  if minutes_left >= 4 {
    return flight.position.minutes_to(slot.direction.gate) == minutes_left - 4
  }

  heading = if slot.direction is :eastward { 1 } else { -1 }
  minutes_left >= 1 and flight.position.x == -heading * minutes_left and flight.position.y == 0
}

// A plane that goes on holding keeps to its stack, and comes down one level at most. It does come
// down if the level below it was empty in the `earlier` traffic.
pub spec fn steps_down(before: Flight, after: Flight, earlier: Traffic) -> Bool {
  :holding(was) = before.phase else return true
  :holding(hold) = after.phase else return true
  has_room = was.level > 1 and not earlier.is_taken(was.stack, was.level - 1)
  hold.stack == was.stack
    and (hold.level == was.level - 1 or (hold.level == was.level and not has_room))
}

// A flight leaves only once its delay is over, and never in a ground stop. It's kept any longer
// only by the player's policy, and it's canceled exactly if it's still at home at 20:00.
pub spec fn leaves_on_time(before: Flight, after: Flight, policy: Policy, now: Minute) -> Bool {
  if before.phase is not :at_home { return after.leaves == before.leaves }
  if now >= 20 * 60 { return after.phase is :canceled }
  may_leave = now >= before.leaves and not policy.is_ground_stopped
  if after.phase is :inbound {
    may_leave and after.leaves == now
  } else {
    after == before and not (may_leave and policy.flow is :unlimited)
  }
}

// When a flight leaves, each one ahead of it in the timetable has gone too, or isn't ready.
pub spec fn leave_in_turn(before: [Flight], after: [Flight], now: Minute) -> Bool {
  before.size == after.size and every id in 0..after.size {
    every ahead in 0..id {
      has_left = before[id].phase is :at_home and after[id].phase is :inbound
      not (has_left and after[ahead].phase is :at_home and after[ahead].leaves <= now)
    }
  }
}

// The rest say what the other stages of a minute leave alone.

pub spec fn is_only_sent_around(before: Flight, after: Flight, sky: Sky, now: Minute) -> Bool {
  if must_go_around(before, sky, now) {
    after.phase is :inbound and after.is_unflown_since(before) and gains_no_order(before, after)
  } else {
    after == before
  }
}

pub spec fn is_only_flown(
  before: Flight,
  after: Flight,
  policy: Policy,
  sky: Sky,
  now: Minute,
) -> Bool {
  if before.phase is :at_home | :landed(_) | :diverted(_) | :canceled { return after == before }
  is_next_phase = match after.phase {
    :holding(_) => before.phase is :inbound
    :landed(slot) => before.phase == :cleared(slot) and slot.time == now
    :diverting(:stacks_full) | :diverted(:stacks_full) => before.phase is not :cleared(_)
    :diverting(_) | :diverted(_) => true
    :at_home | :inbound | :cleared(_) | :canceled => false
  }

  has_strayed = after.phase is :cleared(slot) and after.position != next_square(before, slot, now)
  is_flown_once(before, after, sky)
    and (must_go_around(before, sky, now) or is_charged_once(before, after, sky, now))
    and not has_strayed
    and gains_no_order(before, after)
    and not waits_in_vain(after)
    and diverts_when_it_must(before, after, policy, sky, now)
    and (after.phase == before.phase or is_next_phase)
    and (is_on_course(after, now) or not is_on_course(before, now - 1))
}

pub spec fn are_newcomers_on_top(before: [Flight], after: [Flight]) -> Bool {
  before.size == after.size and every i in 0..after.size {
    every j in 0..after.size {
      if after[i].phase is :holding(first)
          and after[j].phase is :holding(second)
          and first.stack == second.stack
          and before[i].phase is :holding(_)
          and before[j].phase is not :holding(_) {
        first.level < second.level
      } else {
        true
      }
    }
  }
}

pub spec fn is_only_stepped_down(before: Flight, after: Flight, earlier: Traffic) -> Bool {
  :holding(was) = before.phase else return after == before
  has_room = was.level > 1 and not earlier.is_taken(was.stack, was.level - 1)
  after.is_unflown_since(before)
    and after.phase is :holding(hold)
    and hold.stack == was.stack
    and hold.level == if has_room { was.level - 1 } else { was.level }
}

pub spec fn is_only_sent_off(before: Flight, after: Flight, policy: Policy, now: Minute) -> Bool {
  if before.phase is not :at_home { return after == before }
  after.is_unflown_since(before)
    and gains_no_order(before, after)
    and leaves_on_time(before, after, policy, now)
}
