import ./samples { compass, east, north, west }

test "a stack moves a square at a time, as far as the edge of the radar" {
  var policy = Policy.new()
  for _ in 0..4 { policy.nudge_stack(:alder, west) }
  expect policy.nudge_stack(:alder, west) fails :off_radar
  expect policy.fix(:alder) == Point { x: -11, y: -3 }
}

test "a stack jumps over the final approach" {
  var policy = Policy.new()
  for _ in 0..4 { policy.nudge_stack(:cedar, north) }
  expect policy.fix(:cedar) == Point { x: -2, y: -2 }
}

test "a stack stays put if another takes up the rest of its row" {
  var policy = Policy { fixes: [Point { x: 7, y: 5 }, Point { x: 10, y: 5 }, Point { x: 0, y: 5 }] }
  expect policy.nudge_stack(:alder, east) fails :another_stack
  expect policy.fix(:alder) == Point { x: 7, y: 5 }
}

test "a stack can come within three squares of another, and then jumps over it" {
  var policy = Policy { fixes: [Point { x: 0, y: 5 }, Point { x: 4, y: 5 }, Point { x: 0, y: -5 }] }
  policy.nudge_stack(:alder, east)
  expect policy.fix(:alder) == Point { x: 1, y: 5 }
  policy.nudge_stack(:alder, east)
  expect policy.fix(:alder) == Point { x: 7, y: 5 }
}

test "however they're moved, stacks stay on the radar and apart" (moves: List<(Stack, u8, u8)>) {
  var policy = Policy.new()
  for (stack, way, count) in moves {
    for _ in 0..count % 16 {
      policy.nudge_stack(stack, compass[way % 4]) catch _ { break }
      fix = policy.fix(stack)
      expect fix.x.abs() <= 11 and fix.y.abs() <= 7
      expect fix.x.abs() >= 6 or fix.y.abs() >= 2
      expect Stack.all.count(other => policy.fix(other).minutes_to(fix) < 3) == 1
    }
  }
}

test "the flow spaces departures, and a ground stop holds them all" {
  var policy = Policy.new()
  expect policy.allows_departure(700, 700)
  policy.flow = :ten_an_hour
  expect policy.allows_departure(700, none)
  expect not policy.allows_departure(705, 700) and policy.allows_departure(706, 700)
  policy.is_ground_stopped = true
  expect not policy.allows_departure(900, 700) and not policy.allows_departure(900, none)
}

expect Flow.unlimited.tighter() == :twenty_an_hour and Flow.unlimited.looser() == :unlimited
expect Flow.six_an_hour.looser() == :ten_an_hour and Flow.six_an_hour.tighter() == :six_an_hour
