import ./samples { sample_plan }

// Returns a flight that has come straight from home, and holds over the airport.
fn holding_overhead() -> Flight {
  var flight = Flight.new(sample_plan())
  flight.take_off(660)
  for _ in 0..24 { flight.fly_toward(airport, false) }
  flight.hold_at(Hold { stack: :alder, level: 1 }, 684)
  flight
}

test "a plane sets out with fuel for the trip, holding, its alternate and the reserve" {
  expect Flight.new(sample_plan()).fuel == 24 + 5 + 25 + 18 + 30
  expect holding_overhead().spare_fuel() == 30
}

test "a plane holds until its spare fuel is gone, and reaches its alternate with the reserve" {
  (is_in_storm, minutes) = each((false, 30), (true, 15))
  var flight = holding_overhead()
  while flight.phase is :holding(_) { flight.fly_toward(airport, is_in_storm) }
  expect flight.phase == :diverting(:short_of_fuel)
  expect flight.minutes_held == minutes and flight.fuel_burned_holding == 30

  while flight.phase is :diverting(_) { flight.fly_to_alternate() }
  expect flight.phase == :diverted(:short_of_fuel)
  expect flight.position == Alternate.northby.position and flight.fuel == 30
}

test "a plane that diverts at the last moment has its reserve left after every minute of the way" {
  var flight = holding_overhead()
  while flight.spare_fuel() > 0 { flight.fly_toward(airport, false) }
  var fuel = flight.fuel - 1
  flight.fly_toward(airport, false)
  while flight.phase is :diverting(_) {
    flight.fly_to_alternate()
    fuel -= 1
  }

  expect fuel == 30 and flight.fuel == fuel
}

test "a plane that's led anywhere keeps its reserve" (plan_fuel: u8, x: i8, y: i8) {
  var flight = Flight.new(sample_plan(extra_fuel: plan_fuel))
  flight.take_off(660)
  while flight.phase is :inbound { flight.fly_toward(Point { x, y }, true) }
  while flight.phase is :diverting(_) { flight.fly_to_alternate() }
  expect flight.phase is :diverted(_) and 30 <= flight.fuel <= 31
}

test "a plane that runs short over its alternate lands there with the reserve" {
  var flight = Flight.new(sample_plan())
  flight.take_off(660)
  while flight.phase is :inbound { flight.fly_toward(Alternate.northby.position, false) }
  expect flight.phase == :diverted(:short_of_fuel) and flight.fuel == 30
}

test "a go-around keeps a plane's place in the queue" {
  var flight = holding_overhead()
  flight.clear_to_land(Slot { time: 692, weight: :medium, direction: :eastward })
  flight.go_around()
  flight.hold_at(Hold { stack: :birch, level: 3 }, 690)
  expect flight.queued_at == 684
}
