// The evening report, which is also the running score. It accounts for every flight, and puts a
// price on each mistake.
import ./clock { Minute }
import ./flight { Flight, Refuge }
import ./traffic { Traffic }
import ./weather { Sky }

// The prices, in dollars.
pub const fuel_kg_price = 1
pub const idle_minute_price = 1000
pub const cancellation_price = 12000

pub table diversion_price(refuge: Refuge) -> Int {
  :alternate => 8000
  :home      => 5000
}

// A flight is late when it's more than this many minutes behind.
const grace_minutes = 10

// What the runway did for one minute. It's idle if the weather would let a late flight land at one
// end or the other, and none does.
pub type RunwayUse =
  | closed
  // A plane is landing, or the gap behind it hasn't passed.
  | busy
  // Nothing is late, so an empty runway costs nothing.
  | quiet
  // Idle, because the late flights were kept at home and too few were holding.
  | holding_too_few
  // Idle with planes overhead, because of the runway's direction or where the stacks are.
  | out_of_position

// One minute of the day. `holding` is how many planes were in the stacks.
pub data Sample { time: Minute, runway: RunwayUse, holding: Size }

pub fn Sample.take_at(now: Minute, traffic: Traffic, sky: Sky) -> Sample {
  spec flights = traffic.flights
  spec is_unused = sky.is_flyable() and not flights.any(flight => has_just_landed(flight, now))
  spec is_idle = is_unused and flights.any(flight => is_late(flight, now))
  spec is_stalled = flights.any(flight => flight.phase is :holding(_) or flight.is_between_stacks)
    and not flights.any(flight => flight.phase is :cleared(_))

  claim result.time == now
  claim result.holding == flights.count(flight => flight.phase is :holding(_))

  // **Mistakes.** The runway is idle exactly when it could be used, isn't, and a flight is late.
  claim (result.runway is :holding_too_few | :out_of_position) == is_idle

  // Planes are out of position if some are holding and none is cleared, or if one has been in the
  // air too long. Otherwise too few are holding. A plane between stacks counts as holding.
  claim (result.runway is :out_of_position)
    == (is_idle and (is_stalled or flights.any(flight => is_late_overhead(flight, now))))

  holding = traffic.flights.count(flight => flight.phase is :holding(_))
  Sample { time: now, runway: runway_use(traffic.flights, sky, now), holding }
}

spec fn has_just_landed(flight: Flight, now: Minute) -> Bool {
  :landed(slot) = flight.phase else return false
  longest_gap = match slot.weight {
    :heavy => 5
    :medium => 3
    :light => 2
  }

  now - slot.time < longest_gap + if slot.has_tailwind { 1 } else { 0 }
}

spec fn is_late(flight: Flight, now: Minute) -> Bool {
  flight.phase is :at_home | :inbound | :holding(_) | :cleared(_)
    and now - flight.plan.departs - flight.plan.trip_minutes() > 10
}

spec fn is_late_overhead(flight: Flight, now: Minute) -> Bool {
  flight.phase is :inbound | :holding(_) | :cleared(_)
    and now - flight.leaves - flight.plan.trip_minutes() > 10
}

fn runway_use(flights: [Flight], sky: Sky, now: Minute) -> RunwayUse {
  if not sky.is_flyable() {
    :closed
  } else if flights.any(flight => occupies_runway(flight, now)) {
    :busy
  } else if not flights.any(flight => is_behind_timetable(flight, now)) {
    :quiet
  } else if are_out_of_position(flights, now) {
    :out_of_position
  } else {
    :holding_too_few
  }
}

fn are_out_of_position(flights: [Flight], now: Minute) -> Bool {
  is_any_holding = flights.any(flight => flight.phase is :holding(_) or flight.is_between_stacks)
  is_any_cleared = flights.any(flight => flight.phase is :cleared(_))
  (is_any_holding and not is_any_cleared)
    or flights.any(flight => flight.phase.is_arriving() and now > flight.expected() + grace_minutes)
}

// This allows for the longest gap that the plane can need, so that no wake counts as idle time.
fn occupies_runway(flight: Flight, now: Minute) -> Bool {
  flight.phase is :landed(slot) and now < slot.time + slot.gap_for(:light)
}

fn is_behind_timetable(flight: Flight, now: Minute) -> Bool {
  is_awaited = flight.phase is :at_home or flight.phase.is_arriving()
  is_awaited and now > flight.plan.departs + flight.plan.trip_minutes() + grace_minutes
}

// A plane that has turned for its alternate or its home counts as diverted at once.
pub data Report {
  at_home: Size,
  arriving: Size,
  landed: Size,
  diverted: Size,
  // How many of those the player diverted.
  diverted_on_order: Size,
  // And how many of those went back home.
  sent_back: Size,
  canceled: Size,
  minutes_waited: Int,
  fuel_kg: Int,
  too_few_minutes: Size,
  out_of_position_minutes: Size,
}

pub fn Report.of(flights: [Flight], history: [Sample]) -> Report {
  // **Accounts.** Each flight is counted exactly once, and none is still on its way when all have
  // finished.
  claim result.at_home + result.arriving + result.landed + result.diverted + result.canceled
    == flights.size
  claim if flights.all(flight => flight.phase.is_finished()) {
    result.landed + result.diverted + result.canceled == flights.size
  }

  // Each flight is in the count that its phase names.
  claim result.at_home == flights.count(flight => flight.phase is :at_home)
  claim result.arriving
    == flights.count(flight => flight.phase is :inbound | :holding(_) | :cleared(_))
  claim result.landed == flights.count(flight => flight.phase is :landed(_))
  claim result.diverted == flights.count(flight => flight.phase is :diverting(_) | :diverted(_))
  claim result.diverted_on_order
    == flights.count(flight => flight.phase is :diverting(:on_order(_)) | :diverted(:on_order(_)))
  claim result.sent_back == flights.count(
    flight => flight.phase is :diverting(:on_order(:home)) | :diverted(:on_order(:home))
  )
  claim result.canceled == flights.count(flight => flight.phase is :canceled)

  // **Sending back.** Each plane that has diverted is on the bill once, at one price.
  claim result.diversion_cost() == flights.sum(flight => charge_for_diverting(flight))

  // **Mistakes.** It totals all the fuel that was burned waiting, and every idle minute.
  claim result.minutes_waited == flights.sum(flight => flight.minutes_waited)
  claim result.fuel_kg == flights.sum(flight => kg_burned_waiting(flight))
  claim result.too_few_minutes == history.count(sample => sample.runway is :holding_too_few)
  claim result.out_of_position_minutes == history.count(sample => sample.runway is :out_of_position)

  Report {
    at_home: flights.count(flight => flight.phase is :at_home),
    arriving: flights.count(flight => flight.phase.is_arriving()),
    landed: flights.count(flight => flight.phase is :landed(_)),
    diverted: flights.count(flight => flight.phase is :diverting(_) | :diverted(_)),
    diverted_on_order: flights.count(
      flight => flight.phase is :diverting(:on_order(_)) | :diverted(:on_order(_))
    ),
    sent_back: flights.count(
      flight => flight.phase is :diverting(:on_order(:home)) | :diverted(:on_order(:home))
    ),
    canceled: flights.count(flight => flight.phase is :canceled),
    minutes_waited: flights.sum(flight => flight.minutes_waited),
    fuel_kg: flights.sum(flight => flight.fuel_burned_waiting * flight.plan.weight.kg_a_minute),
    too_few_minutes: history.count(sample => sample.runway is :holding_too_few),
    out_of_position_minutes: history.count(sample => sample.runway is :out_of_position),
  }
}

spec fn charge_for_diverting(flight: Flight) -> Int {
  match flight.phase {
    :diverting(:on_order(:home)) | :diverted(:on_order(:home)) => 5000
    :diverting(_) | :diverted(_) => 8000
    else => 0
  }
}

spec fn kg_burned_waiting(flight: Flight) -> Int {
  match flight.plan.weight {
    :light => 10 * flight.fuel_burned_waiting
    :medium => 40 * flight.fuel_burned_waiting
    :heavy => 110 * flight.fuel_burned_waiting
  }
}

pub fn Report.idle_minutes(self) -> Int { @too_few_minutes + @out_of_position_minutes }

pub fn Report.fuel_cost(self) -> Int {
  claim result == @fuel_kg

  @fuel_kg * fuel_kg_price
}

pub fn Report.too_few_cost(self) -> Int { @too_few_minutes * idle_minute_price }

pub fn Report.out_of_position_cost(self) -> Int { @out_of_position_minutes * idle_minute_price }

pub fn Report.idle_cost(self) -> Int {
  claim result == 1000 * (@too_few_minutes + @out_of_position_minutes)

  @too_few_cost() + @out_of_position_cost()
}

pub fn Report.diversion_cost(self) -> Int {
  (@diverted - @sent_back) * diversion_price(:alternate) + @sent_back * diversion_price(:home)
}

pub fn Report.cancellation_cost(self) -> Int { @canceled * cancellation_price }

pub fn Report.total_cost(self) -> Int {
  // **Mistakes.** Both are charged for, and so is each flight that's lost.
  spec idle_minutes = @too_few_minutes + @out_of_position_minutes
  spec diversions = 8000 * (@diverted - @sent_back) + 5000 * @sent_back
  claim result == @fuel_kg + 1000 * idle_minutes + diversions + 12000 * @canceled

  @fuel_cost() + @idle_cost() + @diversion_cost() + @cancellation_cost()
}
