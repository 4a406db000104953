// The ground that the game is played over: a grid of squares with the airport at its center. A
// plane crosses one square a minute, straight or diagonally, so a distance is also a flying time.

// `x` grows to the east, and `y` to the south.
pub data Point { x: Int, y: Int }

pub const airport = Point { x: 0, y: 0 }

// The radar reaches this many squares from the airport.
pub const radar_reach = Point { x: 11, y: 7 }

pub fn Point.is_on_radar(self) -> Bool { @x.abs() <= radar_reach.x and @y.abs() <= radar_reach.y }

pub fn Point.minutes_to(self, target: Point) -> Int {
  claim (result == 0) == (self == target)

  max((target.x - @x).abs(), (target.y - @y).abs())
}

// Returns where a plane is after a minute of flying toward `target`.
pub fn Point.step_toward(self, target: Point) -> Point {
  // `minutes_to` is the real flying time: each step moves one square at most, and takes a minute
  // off it.
  claim (result.x - @x).abs() <= 1 and (result.y - @y).abs() <= 1
  claim result.minutes_to(target) == max(@minutes_to(target) - 1, 0)

  minutes = @minutes_to(target)
  Point { x: @x + axis_step(target.x - @x, minutes), y: @y + axis_step(target.y - @y, minutes) }
}

// Leaves a short sideways offset for later, which keeps a track close to the straight line.
fn axis_step(offset: Int, minutes: Int) -> Int {
  if offset.abs() * 2 > minutes { offset.sign() } else { 0 }
}

// Returns each square that a plane crosses on its way to `target`, including both ends.
pub fn Point.track_to(self, target: Point) -> List<Point> {
  claim result.size == @minutes_to(target) + 1 and result[0] == self
  claim every i in 1..result.size { result[i] == result[i - 1].step_toward(target) }

  var track: List<Point> = [self], position = self
  while position != target {
    invariant track.size >= 1 and track[0] == self and track[track.size - 1] == position
    invariant track.size + position.minutes_to(target) == @minutes_to(target) + 1

    position = position.step_toward(target)
    track.push(position)
  }

  track
}

test "a track has a square for each minute, and one for the start" (x: i8, y: i8) {
  start = Point { x, y }
  track = start.track_to(airport)
  expect track.size == max(Int(x).abs(), Int(y).abs()) + 1
  expect track.first() == start and track.last() == airport
}
