// What the player decides for the airport as a whole.
import ./clock { Minute }
import ./map { Point }
import ./runway { Direction, final_minutes }
import ./stacks { Stack }

// How fast flights are let go from home, over all the homes together.
pub table Flow    | title: Str   | gap: Int {
  six_an_hour     | "6 an hour"  | 10
  ten_an_hour     | "10 an hour" | 6
  fifteen_an_hour | "15 an hour" | 4
  twenty_an_hour  | "20 an hour" | 3
  unlimited       | "no limit"   | 0
}

pub fn Flow.tighter(self) -> Flow { Flow.all.get(Int(self) - 1) else self }

pub fn Flow.looser(self) -> Flow { Flow.all.get(Int(self) + 1) else self }

pub type Policy {
  pub direction: Direction = :eastward,
  pub flow: Flow = :unlimited,
  pub is_ground_stopped: Bool = false,
  // Where each stack is, in the order of `Stack.all`.
  fixes: [Point; 3] = [Point { x: -7, y: -3 }, Point { x: 7, y: 3 }, Point { x: -2, y: 5 }],
}
  // Each stack is on the radar, two squares from the final approaches and three from the others.
  claim every fix in @fixes {
    fix.x.abs() <= 11 and fix.y.abs() <= 7 and (fix.x.abs() >= 6 or fix.y.abs() >= 2)
  }
  claim every i in 0..3 {
    every j in 0..i { @fixes[i].minutes_to(@fixes[j]) >= 3 }
  }

pub fn Policy.new() -> Policy { Policy {} }

pub fn Policy.fix(self, stack: Stack) -> Point { @fixes[Int(stack)] }

// Returns whether a flight may leave home now, given when the last one did.
pub fn Policy.allows_departure(self, now: Minute, last_departure: Minute?) -> Bool {
  if @is_ground_stopped { return false }
  if last_departure is some(last) { now - last >= @flow.gap } else { true }
}

pub table Obstacle | message: Str {
  off_radar        | "A stack has to stay on the radar."
  final_approach   | "A stack has to keep clear of the final approaches."
  another_stack    | "A stack has to keep clear of the other stacks."
}

// Planes circle one square out from their fix, so these keep them off each other and off the
// finals.
const squares_between_stacks = 3
const squares_from_final = 2

fn Policy.obstacle(self, stack: Stack, fix: Point) -> Obstacle? {
  if not fix.is_on_radar() { return :off_radar }
  if fix.x.abs() < final_minutes + squares_from_final and fix.y.abs() < squares_from_final {
    return :final_approach
  }

  is_crowded =
    Stack.all.any(other => other != stack and @fix(other).minutes_to(fix) < squares_between_stacks)
  if is_crowded { :another_stack } else { none }
}

// Moves a stack to the next free square in a direction, jumping over whatever is in the way. If
// there's none, it fails with the first thing that was in the way.
pub fn Policy.nudge_stack(edit self, stack: Stack, step: Point) {
  require step != Point { x: 0, y: 0 }

  var fix = @fix(stack), first_obstacle: Obstacle? = none
  loop {
    fix = Point { x: fix.x + step.x, y: fix.y + step.y }
    obstacle = @obstacle(stack, fix) else break
    if obstacle is :off_radar { fail first_obstacle else obstacle }
    first_obstacle = first_obstacle else obstacle
  }

  @fixes[Int(stack)] = fix
}
