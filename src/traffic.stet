// All of a day's flights, and the rules that hold between them. A flight's phase is the only record
// of its level or its landing slot, so there's no second list to fall out of step.
import ./clock { Minute }
import ./flight { Flight, Plan, Refuge }
import ./map { Point }
import ./runway { Slot }
import ./stacks { Hold, Level, Stack, top_level }

// A flight's position in the timetable.
pub type FlightId = Size

pub type Traffic { pub readonly flights: List<Flight> }
  // **Levels.** No two planes are assigned the same level of one stack.
  claim every i in 0..@flights.size {
    every j in 0..@flights.size { i == j or not share_a_level(@flights[i], @flights[j]) }
  }
  // **Gaps.** Any two landings, made or promised, are far enough apart.
  claim every i in 0..@flights.size {
    every j in 0..@flights.size { i == j or are_spaced(@flights[i], @flights[j]) }
  }
  // **Accounts.** No flight is added, dropped or swapped, and each can end only once. Only one
  // that's at home can be canceled, and a diversion never changes its reason, and so its price.
  claim every method { @follows(old self) }

pub spec fn Traffic.follows(self, earlier: Traffic) -> Bool {
  @flights.size == earlier.flights.size
    and every i in 0..@flights.size { can_follow(earlier.flights[i], @flights[i]) }
}

spec fn share_a_level(a: Flight, b: Flight) -> Bool {
  a.phase is :holding(first) and b.phase is :holding(second) and first == second
}

spec fn are_spaced(a: Flight, b: Flight) -> Bool {
  if a.phase.slot() is some(first) and b.phase.slot() is some(second) {
    first.is_spaced_from(second)
  } else {
    true
  }
}

spec fn can_follow(before: Flight, after: Flight) -> Bool {
  after.plan == before.plan
    and (before.phase is not :landed(_) | :diverted(_) | :canceled or after == before)
    and (before.phase is :at_home
      or (after.phase is not :at_home and after.leaves == before.leaves))
    and (after.phase is not :canceled or before.phase is :at_home | :canceled)
    and keeps_its_diversion(before, after)
}

spec fn keeps_its_diversion(before: Flight, after: Flight) -> Bool {
  :diverting(reason) = before.phase else return true
  after.phase == :diverting(reason) or after.phase == :diverted(reason)
}

pub fn Traffic.new(timetable: [Plan]) -> Traffic {
  claim result.flights.size == timetable.size
  claim every i in 0..timetable.size {
    result.flights[i].plan == timetable[i]
      and result.flights[i].phase is :at_home
      and result.flights[i].minutes_waited == 0
      and result.flights[i].fuel_burned_waiting == 0
  }

  Traffic { flights: timetable.map(plan => Flight.new(plan)) }
}

// Returns the flights that pass a test, in the timetable's order.
pub fn Traffic.ids_where(self, passes: fn(Flight) -> Bool) -> List<FlightId> {
  claim every id in result { id < @flights.size }
  claim every id, flight in @flights { result.has(id) == passes(flight) }
  claim every i in 0..result.size {
    every j in 0..i { result[j] < result[i] }
  }

  var ids = List<FlightId>()
  for id, flight in @flights {
    invariant every found in ids { found < id }
    invariant every i in 0..id { ids.has(i) == passes(@flights[i]) }
    invariant every i in 0..ids.size {
      every j in 0..i { ids[j] < ids[i] }
    }

    if passes(flight) { ids.push(id) }
  }

  ids
}

pub fn Traffic.reschedule(edit self, id: FlightId, leaves: Minute) {
  @flights[id].reschedule(leaves)
}

pub fn Traffic.take_off(edit self, id: FlightId, now: Minute) { @flights[id].take_off(now) }

pub fn Traffic.cancel(edit self, id: FlightId) { @flights[id].cancel() }

pub fn Traffic.turn_away(edit self, id: FlightId) {
  // A plane is turned away only if the top level of every stack is taken.
  proved require every stack: Stack { @is_taken(stack, 6) }

  @flights[id].divert(:stacks_full)
}

pub fn Traffic.go_around(edit self, id: FlightId) { @flights[id].go_around() }

pub fn Traffic.send_to(edit self, id: FlightId, stack: Stack) { @flights[id].send_to(stack) }

pub fn Traffic.drop_order(edit self, id: FlightId) { @flights[id].drop_order() }

pub fn Traffic.divert_on_order(edit self, id: FlightId, refuge: Refuge) {
  proved require refuge is not :home or @flights[id].can_get_home()

  @flights[id].divert(:on_order(refuge))
}

// Flies a plane for a minute toward `target`, and lands it if its slot has come.
pub fn Traffic.fly_toward(edit self, id: FlightId, target: Point, is_in_storm: Bool, now: Minute) {
  edit flight = @flights[id]
  flight.fly_toward(target, is_in_storm, now)
  if flight.phase is :cleared(slot) and slot.time == now { flight.land(now) }
}

pub fn Traffic.fly_to_refuge(edit self, id: FlightId) { @flights[id].fly_to_refuge() }

pub fn Traffic.occupant(self, hold: Hold) -> FlightId? {
  @flights.find_where(flight => flight.phase == :holding(hold))
}

// Returns the level above the highest plane in a stack, so that a newcomer never cuts in below
// another. It's none if the top level is taken.
pub fn Traffic.entry_level(self, stack: Stack) -> Level? {
  claim (result is none) == @is_taken(stack, 6)
  claim if result is some(level) {
    every flight in @flights { is_below(flight, stack, level) }
  }

  var highest = 0
  for id, flight in @flights {
    invariant every i in 0..id { is_below(@flights[i], stack, highest + 1) }

    if flight.phase is :holding(hold) and hold.stack == stack { highest = max(highest, hold.level) }
  }

  Level.of(highest + 1)
}

spec fn is_below(flight: Flight, stack: Stack, level: Int) -> Bool {
  if flight.phase is :holding(hold) and hold.stack == stack { hold.level < level } else { true }
}

pub fn Traffic.join_stack(edit self, id: FlightId, stack: Stack, now: Minute) {
  level = @entry_level(stack) else panic("the stack is full")
  @flights[id].hold_at(Hold { stack, level }, now)
}

// Lowers each plane that has an empty level below it. Working from the top means that a level is
// only given away a minute after it was left, so a gap ripples up the stack.
pub fn Traffic.step_down(edit self, stack: Stack, now: Minute) {
  claim every id, flight in @flights { (old self).is_stepped_down(id, flight, stack, 1) }

  var level = top_level
  while level > 1 {
    invariant every id, flight in @flights { (old self).is_stepped_down(id, flight, stack, level) }

    // No plane has just come down into this level.
    invariant not (old self).is_taken(stack, level + 1) or (old self).is_taken(stack, level)

    below = Hold { stack, level: level - 1 }
    if @occupant(Hold { stack, level }) is some(id) and @occupant(below) is none {
      @flights[id].hold_at(below, now)
      level -= 1  // It has had its step for this minute.
    }

    level -= 1
  }
}

pub spec fn Traffic.is_taken(self, stack: Stack, level: Int) -> Bool {
  any flight in @flights {
    flight.phase is :holding(hold) and hold.stack == stack and hold.level == level
  }
}

// Returns whether `after` is what a flight becomes when the planes above `floor` in a stack have
// had their step.
pub spec fn Traffic.is_stepped_down(
  self,
  id: Int,
  after: Flight,
  stack: Stack,
  floor: Int,
) -> Bool {
  before = @flights.get(id) else return false
  if before.phase is :holding(was)
      and was.stack == stack
      and was.level > max(floor, 1)
      and not @is_taken(stack, was.level - 1) {
    after.is_unflown_since(before)
      and after.phase is :holding(hold)
      and hold.stack == stack
      and hold.level == was.level - 1
  } else {
    after == before
  }
}

pub fn Traffic.is_free(self, slot: Slot) -> Bool {
  @flights.all(flight => if flight.phase.slot() is some(taken) {
    slot.is_clear_of(taken)
  } else {
    true
  })
}

pub fn Traffic.clear_to_land(edit self, id: FlightId, slot: Slot) {
  // The first of these stops a test that sets up a clash, since tests aren't proved. The second
  // never runs, and makes the controller prove that it can't fail the first.
  require @is_free(slot)
  proved require @is_free(slot)
  claim @flights[id].phase == :cleared(slot) and @flights[id].is_unflown_since((old @flights)[id])
  claim every other, flight in @flights { other == id or flight == (old @flights)[other] }

  @flights[id].clear_to_land(slot)
}
