// The state of the interface, and what the player can do to it.
import ./briefing { Page }
import ./day { Day }
import ./flight { Refuge }
import ./map { Point }
import ./orders { Refusal }
import ./report { Report }
import ./stacks { Stack }
import ./traffic { FlightId }

// `period` is the real time that one of the game's minutes takes.
pub table Speed | period: Duration | mark: Str {
  slow          | 1s               | ">"
  normal        | 500ms            | ">>"
  fast          | 150ms            | ">>>"
}

// The lists that take turns below the stacks.
pub type Board = at_home | in_the_air

pub data Diversion { plane: FlightId, refuge: Refuge }

// What the screen says about a key that was refused. `serial` tells a notice from the one that it
// replaces, even if their words are the same.
pub data Notice { text: Text, serial: Size }

pub data App {
  day_number: u32,
  day: Day,
  // How the same day goes with nobody at the controls.
  left_alone: Report,
  speed: Speed = :normal,
  is_paused: Bool = false,
  picked_stack: Stack = :alder,
  board: Board = :at_home,
  // The flight that was last picked on each board, which may have left it since.
  picks: [FlightId; 2] = [0, 0],
  // What the player is being asked about. The clock waits for their answer.
  pending_diversion: Diversion? = none,
  notice: Notice? = none,
  briefing_page: Page? = none,
  is_listing_flights: Bool = false,
}

pub fn App.new(day_number: u32) -> App { App.for_day(day_number, Day.generate(day_number)) }

pub fn App.for_day(day_number: u32, take day: Day) -> App {
  var unattended = copy day
  unattended.run_to_end()
  App { day_number, day, left_alone: unattended.report() }
}

pub fn App.replay_day(edit self) { self = App.new(@day_number) }

// After the last day comes day 0.
pub fn App.start_next_day(edit self) { self = App.new(@day_number +% 1) }

pub fn App.next_speed(edit self) { @speed = Speed.all[(Int(@speed) + 1) % Speed.all.size] }

pub fn App.move_stack(edit self, step: Point) {
  @day.policy.nudge_stack(@picked_stack, step) catch obstacle {
    return @show_notice(obstacle.message)
  }

  @notice = none
}

pub fn App.turn_runway(edit self) { @day.policy.direction = @day.policy.direction.opposite() }

pub fn App.toggle_ground_stop(edit self) {
  @day.policy.is_ground_stopped = not @day.policy.is_ground_stopped
}

pub fn App.tighten_flow(edit self) { @day.policy.flow = @day.policy.flow.tighter() }

pub fn App.loosen_flow(edit self) { @day.policy.flow = @day.policy.flow.looser() }

pub fn App.is_clock_running(self) -> Bool { not @is_paused and @pending_diversion is none }

pub fn App.advance(edit self) {
  @keep_picks()
  @day.advance()
}

pub fn App.switch_board(edit self) {
  @board = if @board is :at_home { :in_the_air } else { :at_home }
}

fn App.flights_on(self, board: Board) -> List<FlightId> {
  @day.traffic.ids_where(flight => match board {
    :at_home => flight.phase is :at_home
    :in_the_air => flight.phase.is_arriving()
  })
}

pub fn App.flights_on_board(self) -> List<FlightId> { @flights_on(@board) }

// When the picked flight has left the board, the pick passes to the next in the timetable, or else
// to the last.
fn App.picked_on(self, board: Board) -> FlightId? {
  listed = @flights_on(board)
  listed.first_where(id => id >= @picks[Int(board)]) else listed.last()
}

pub fn App.picked_flight(self) -> FlightId? { @picked_on(@board) }

// Stops a plane that takes off later from taking a pick away from the one that has it. This comes
// before anything that puts a flight on a board or takes one off.
fn App.keep_picks(edit self) {
  for board in Board.all {
    if @picked_on(board) is some(id) { @picks[Int(board)] = id }
  }
}

// Moves the pick up or down the board, and stops at either end.
pub fn App.move_pick(edit self, rows: Int) {
  picked = @picked_flight() else return
  listed = @flights_on_board()
  position = listed.find(picked) else panic("the picked flight is on the board")
  if listed.get(position + rows) is some(id) { @picks[Int(@board)] = id }
}

pub fn App.delay_picked(edit self) {
  if @picked_flight() is some(id) { @day.delay(id) }
}

pub fn App.release_picked(edit self) {
  if @picked_flight() is some(id) { @day.release(id) }
}

pub fn App.send_picked(edit self) {
  id = @picked_flight() else return
  @day.send(id, @picked_stack) catch refusal { return @refuse_order(id, refusal) }
  @notice = none
}

pub fn App.withdraw_picked(edit self) {
  if @picked_flight() is some(id) { @day.withdraw_order(id) }
}

pub fn App.ask_to_divert(edit self, refuge: Refuge) {
  id = @picked_flight() else return
  if orders.refusal_to_divert(@day.flight(id), refuge) is some(refusal) {
    return @refuse_order(id, refusal)
  }

  @notice = none
  @pending_diversion = Diversion { plane: id, refuge }
}

pub fn App.confirm_diversion(edit self) {
  Diversion { plane, refuge } = @pending_diversion.take() else return
  @keep_picks()
  @day.divert(plane, refuge) catch refusal { @refuse_order(plane, refusal) }
}

fn App.refuse_order(edit self, id: FlightId, refusal: Refusal) {
  @show_notice(refusal.message(@day.flight(id).plan.callsign))
}

fn App.show_notice(edit self, take text: Text) {
  @notice = Notice { text, serial: if @notice is some(last) { last.serial + 1 } else { 0 } }
}
