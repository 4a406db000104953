// The state of the interface, and what the player can do to it.
import ./day { Day }
import ./map { Point }
import ./stacks { Stack }

// `period` is the real time that one of the game's minutes takes.
pub table Speed | period: Duration | mark: Str {
  slow          | 1s               | ">"
  normal        | 500ms            | ">>"
  fast          | 150ms            | ">>>"
}

pub data App {
  day_number: u32,
  day: Day,
  speed: Speed = :normal,
  is_paused: Bool = false,
  selected_stack: Stack = :alder,
  // Why the last key did nothing.
  refusal: Text = "",
}

pub fn App.new(day_number: u32) -> App { App { day_number, day: Day.generate(day_number) } }

pub fn App.next_speed(edit self) { @speed = Speed.all[(Int(@speed) + 1) % Speed.all.size] }

pub fn App.move_stack(edit self, step: Point) {
  @refusal.clear()
  @day.policy.nudge_stack(@selected_stack, step) catch obstacle { @refusal = obstacle.message }
}

pub fn App.turn_runway(edit self) { @day.policy.direction = @day.policy.direction.opposite() }
