import ./samples { sample_plan }

// Returns one more plane than a stack can take, with that many of them in Alder.
fn stacked(count: Size) -> Traffic {
  var traffic = Traffic.new(List.filled(7, sample_plan()))
  for id in 0..7 { traffic.take_off(id, 660) }
  for id in 0..count { traffic.join_stack(id, :alder, 680) }
  traffic
}

// Returns each plane's level, or 0 if it isn't holding.
fn levels(traffic: Traffic) -> List<Int> {
  traffic.flights.map(flight => if flight.phase is :holding(hold) { Int(hold.level) } else { 0 })
}

fn slot_at(time: Minute) -> Slot { Slot { time, weight: :medium, direction: :eastward } }

test "a stack fills from the bottom, until its top level is taken" {
  expect stacked(0).entry_level(:alder) == 1
  expect levels(stacked(6)) == [1, 2, 3, 4, 5, 6, 0]
  expect stacked(6).entry_level(:alder) is none
  expect stacked(6).entry_level(:birch) == 1
}

test "a gap ripples up the stack, one level a minute" {
  var traffic = stacked(3)
  traffic.clear_to_land(0, slot_at(700))
  traffic.step_down(:alder, 681)
  expect levels(traffic) == [0, 1, 3, 0, 0, 0, 0]
  traffic.step_down(:alder, 682)
  expect levels(traffic) == [0, 1, 2, 0, 0, 0, 0]
}

test "a plane comes down one level a minute, however many are empty" {
  var traffic = stacked(4)
  for id in 0..3 { traffic.clear_to_land(id, slot_at(700 + 2 * id)) }
  traffic.step_down(:alder, 681)
  expect levels(traffic) == [0, 0, 0, 3, 0, 0, 0]
}

test "a newcomer joins above the others, and not in a gap below them" {
  var traffic = stacked(3)
  traffic.clear_to_land(1, slot_at(700))
  traffic.join_stack(3, :alder, 681)
  expect levels(traffic) == [1, 0, 3, 4, 0, 0, 0]
}

test "a slot is taken until its plane goes around" {
  var traffic = stacked(2)
  traffic.clear_to_land(0, slot_at(700))
  expect not traffic.is_free(slot_at(699)) and not traffic.is_free(slot_at(701))
  expect traffic.is_free(slot_at(698)) and traffic.is_free(slot_at(702))
  traffic.go_around(0)
  expect traffic.is_free(slot_at(700))
}
