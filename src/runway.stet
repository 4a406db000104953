// The airport's one runway, and the gaps between the planes that land on it.
import ./aircraft { Weight }
import ./clock { Minute }
import ./map { Point }

// The final approach runs straight from a gate to the runway.
pub const final_minutes = 4

// The way that planes are heading as they land.
pub table Direction | number: Str | gate: Point {
  eastward          | "09"        | Point { x: -final_minutes, y: 0 }
  westward          | "27"        | Point { x: final_minutes, y: 0 }
}

pub table Direction.opposite(self) -> Direction {
  :eastward => :westward
  :westward => :eastward
}

// One plane's turn on the runway. With a tailwind it rolls further, and takes longer to turn off.
pub data Slot { time: Minute, weight: Weight, direction: Direction, has_tailwind: Bool = false }

// The time that it takes to turn the traffic around.
const reversal_minutes = 6

// The time that it takes a plane's wake to die down enough for the next.
table wake_minutes(leader: Weight, follower: Weight) -> Int {
  :heavy  | :light => 5
  :heavy  | _      => 4
  :medium | :light => 3
  _       | _      => 2
}

// The gap behind a heavy plane is longer than the gap behind any other.
claim every other: Weight {
  every follower: Weight {
    other == :heavy or wake_minutes(:heavy, follower) > wake_minutes(other, follower)
  }
}

// Returns the time from this landing to the next, if that's in the same direction.
pub fn Slot.gap_for(self, follower: Weight) -> Int {
  wake_minutes(@weight, follower) + if @has_tailwind { 1 } else { 0 }
}

fn Slot.leaves_room_for(self, next: Slot) -> Bool {
  gap = if next.direction == @direction { @gap_for(next.weight) } else { reversal_minutes }
  next.time >= @time + gap
}

// Returns whether both planes can land, in whichever order their times put them.
pub fn Slot.is_clear_of(self, other: Slot) -> Bool {
  claim result == @is_spaced_from(other)

  @leaves_room_for(other) or other.leaves_room_for(self)
}

pub spec fn Slot.is_spaced_from(self, other: Slot) -> Bool {
  other.time - @time >= least_gap(self, other) or @time - other.time >= least_gap(other, self)
}

// The gaps as NOTES.md gives them, apart from the code that it checks.
spec fn least_gap(leader: Slot, follower: Slot) -> Int {
  if leader.direction != follower.direction { return 6 }
  wake = match leader.weight {
    :heavy => if follower.weight is :light { 5 } else { 4 }
    :medium => if follower.weight is :light { 3 } else { 2 }
    :light => 2
  }

  if leader.has_tailwind { wake + 1 } else { wake }
}
