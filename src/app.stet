// The state of the interface, and what the player can do to it.
import ./day { Day }
import ./map { Point }
import ./report { Report }
import ./stacks { Stack }
import ./traffic { FlightId }

// `period` is the real time that one of the game's minutes takes.
pub table Speed | period: Duration | mark: Str {
  slow          | 1s               | ">"
  normal        | 500ms            | ">>"
  fast          | 150ms            | ">>>"
}

pub data App {
  day_number: u32,
  day: Day,
  // How the same day goes with nobody at the controls.
  left_alone: Report,
  speed: Speed = :normal,
  is_paused: Bool = false,
  selected_stack: Stack = :alder,
  // The flight that the player last picked, which may have left since.
  picked_flight: FlightId = 0,
  // Why the last key did nothing.
  refusal: Text = "",
  is_briefing: Bool = false,
  is_listing_flights: Bool = false,
}

pub fn App.new(day_number: u32) -> App {
  day = Day.generate(day_number)
  var unattended = copy day
  unattended.run_to_end()
  App { day_number, day, left_alone: unattended.report() }
}

pub fn App.replay_day(edit self) { self = App.new(@day_number) }

// After the last day comes day 0.
pub fn App.start_next_day(edit self) { self = App.new(@day_number +% 1) }

pub fn App.next_speed(edit self) { @speed = Speed.all[(Int(@speed) + 1) % Speed.all.size] }

pub fn App.move_stack(edit self, step: Point) {
  @refusal.clear()
  @day.policy.nudge_stack(@selected_stack, step) catch obstacle { @refusal = obstacle.message }
}

pub fn App.turn_runway(edit self) { @day.policy.direction = @day.policy.direction.opposite() }

fn App.flights_at_home(self) -> List<FlightId> {
  @day.traffic.ids_where(flight => flight.phase is :at_home)
}

// When the picked flight has left, the selection passes to the next in the timetable, or else to
// the last.
pub fn App.selected_flight(self) -> FlightId? {
  at_home = @flights_at_home()
  at_home.first_where(id => id >= @picked_flight) else at_home.last()
}

// Moves the selection up or down the flights that are at home, and stops at either end.
pub fn App.move_selection(edit self, rows: Int) {
  selected = @selected_flight() else return
  at_home = @flights_at_home()
  position = at_home.find(selected) else panic("the selected flight is at home")
  if at_home.get(position + rows) is some(id) { @picked_flight = id }
}

pub fn App.delay_selected(edit self) {
  @picked_flight = @selected_flight() else return
  @day.delay(@picked_flight)
}

pub fn App.release_selected(edit self) {
  if @selected_flight() is some(id) { @day.release(id) }
}
