import ./samples { sample_plan }

// Returns a flight that has come straight from home, and holds over the airport.
fn holding_overhead() -> Flight {
  var flight = Flight.new(sample_plan())
  flight.take_off(660)
  for _ in 0..24 { flight.fly_toward(airport, false, 660) }
  flight.hold_at(Hold { stack: :alder, level: 1 }, 684)
  flight
}

test "a plane sets out with fuel for the trip, holding, its alternate and the reserve" {
  expect Flight.new(sample_plan()).fuel == 24 + 5 + 25 + 18 + 30

  // From overhead, it has to fly out to a gate and back.
  expect holding_overhead().spare_fuel() == 5 + 25 - 8
}

test "a plane holds until its spare fuel is gone, and reaches its alternate with the reserve" {
  (is_in_storm, minutes) = each((false, 22), (true, 11))
  var flight = holding_overhead()
  while flight.phase is :holding(_) { flight.fly_toward(airport, is_in_storm, 660) }
  expect flight.phase == :diverting(:short_of_fuel)
  expect flight.minutes_waited == minutes and flight.fuel_burned_waiting == 22

  while flight.phase is :diverting(_) { flight.fly_to_refuge() }
  expect flight.phase == :diverted(:short_of_fuel)
  expect flight.position == Alternate.northby.position and flight.fuel == 30 + 8
}

test "a plane that diverts at the last moment has its reserve left after every minute of the way" {
  // From here the runway is on the way to Westmoor, so not landing saves it nothing.
  fix = Point { x: 7, y: 3 }
  var flight = Flight.new(Plan { ..sample_plan(), alternate: :westmoor })
  flight.take_off(660)
  while flight.spare_fuel() > 0 { flight.fly_toward(fix, false, 660) }
  var fuel = flight.fuel - 1
  flight.fly_toward(fix, false, 660)
  while flight.phase is :diverting(_) {
    flight.fly_to_refuge()
    fuel -= 1
  }

  expect fuel == 30 and flight.fuel == fuel
}

test "a plane that's led anywhere keeps its reserve" (plan_fuel: u8, x: i8, y: i8) {
  var flight = Flight.new(sample_plan(extra_fuel: plan_fuel))
  flight.take_off(660)
  var spare = flight.spare_fuel()
  while flight.phase is :inbound {
    spare = flight.spare_fuel()
    flight.fly_toward(Point { x, y }, true, 660)
  }

  while flight.phase is :diverting(_) { flight.fly_to_refuge() }
  expect flight.phase is :diverted(_) and flight.fuel >= 30 and 0 <= spare <= 1
}

test "a plane that runs short over its alternate lands there with the reserve" {
  var flight = Flight.new(sample_plan())
  flight.take_off(660)
  while flight.phase is :inbound { flight.fly_toward(Alternate.northby.position, false, 660) }

  // It's 22 minutes from there to the runway and 18 back, and it takes a minute to land.
  expect flight.phase == :diverted(:short_of_fuel) and flight.fuel == 30 + 22 + 18 - 1
}

test "a go-around keeps a plane's place in the queue" {
  var flight = holding_overhead()
  flight.clear_to_land(Slot { time: 692, weight: :medium, direction: :eastward })
  flight.go_around()
  flight.hold_at(Hold { stack: :birch, level: 3 }, 690)
  expect flight.queued_at == 684
}
