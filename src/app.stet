// The state of the interface, and what the player can do to it.
import ./briefing { Page }
import ./day { Day }
import ./flight { Flight, Refuge }
import ./map { Point }
import ./orders { Refusal }
import ./report { Report }
import ./stacks { Stack }
import ./traffic { FlightId }

// `period` is the real time that one of the game's minutes takes.
pub table Speed | period: Duration | mark: Str {
  slow          | 1s               | ">"
  normal        | 500ms            | ">>"
  fast          | 150ms            | ">>>"
}

// The lists that take turns below the stacks.
pub type Board = at_home | in_the_air

// Returns the board's rows, in the timetable's order.
pub fn Board.flights(self, day: Day) -> List<FlightId> {
  claim every id in result { id < day.traffic.flights.size }
  claim every id, flight in day.traffic.flights { result.has(id) == @lists(flight) }

  match self {
    :at_home => day.departure_queue()
    :in_the_air => day.traffic.ids_where(flight => flight.phase.is_arriving())
  }
}

spec fn Board.lists(self, flight: Flight) -> Bool {
  match self {
    :at_home => flight.phase is :at_home
    :in_the_air => flight.phase is :inbound | :holding(_) | :cleared(_)
  }
}

// When its flight has left the board, a pick passes to the next in the timetable, or else to the
// last. An empty board keeps its old pick, to go on from when it fills again.
fn Board.pass_on(self, pick: FlightId, day: Day) -> FlightId {
  claim @is_current(result, day.traffic.flights)

  listed = @flights(day)
  listed.first_where(id => id >= pick) else listed.last() else pick
}

spec fn Board.is_current(self, pick: FlightId, flights: [Flight]) -> Bool {
  (pick < flights.size and @lists(flights[pick])) or every flight in flights { not @lists(flight) }
}

pub data Diversion { plane: FlightId, refuge: Refuge }

// What the screen says about a key that was refused. `serial` tells a notice from the one that it
// replaces, even if their words are the same.
pub data Notice { text: Text, serial: Size }

pub type App {
  pub readonly day_number: u32,
  pub readonly day: Day,
  // How the same day goes with nobody at the controls.
  pub readonly left_alone: Report,
  pub readonly speed: Speed = :normal,
  pub is_paused: Bool = false,
  pub picked_stack: Stack = :alder,
  pub readonly board: Board = :at_home,
  // The flight that's picked on each board, in the order of `Board.all`.
  picks: [FlightId; 2],
  // What the player is being asked about. The clock waits for their answer.
  pub pending_diversion: Diversion? = none,
  pub notice: Notice? = none,
  pub briefing_page: Page? = none,
  pub is_listing_flights: Bool = false,
}
  // Whatever changes a board, its pick is one of the flights on it, unless there are none.
  claim every board: Board { board.is_current(@picks[Int(board)], @day.traffic.flights) }

fn passed_on(picks: [FlightId; 2], day: Day) -> [FlightId; 2] {
  [Board.at_home.pass_on(picks[0], day), Board.in_the_air.pass_on(picks[1], day)]
}

pub fn App.new(day_number: u32) -> App { App.for_day(day_number, Day.generate(day_number)) }

pub fn App.for_day(day_number: u32, take day: Day) -> App {
  var unattended = copy day
  unattended.run_to_end()
  App { day_number, picks: passed_on([0, 0], day), day, left_alone: unattended.report() }
}

pub fn App.replay_day(edit self) { self = App.new(@day_number) }

// After the last day comes day 0.
pub fn App.start_next_day(edit self) { self = App.new(@day_number +% 1) }

pub fn App.next_speed(edit self) { @speed = Speed.all[(Int(@speed) + 1) % Speed.all.size] }

pub fn App.move_stack(edit self, step: Point) {
  @day.policy.nudge_stack(@picked_stack, step) catch obstacle {
    return @show_notice(obstacle.message)
  }

  @notice = none
}

pub fn App.turn_runway(edit self) { @day.policy.direction = @day.policy.direction.opposite() }

pub fn App.toggle_ground_stop(edit self) {
  @day.policy.is_ground_stopped = not @day.policy.is_ground_stopped
}

pub fn App.tighten_flow(edit self) { @day.policy.flow = @day.policy.flow.tighter() }

pub fn App.loosen_flow(edit self) { @day.policy.flow = @day.policy.flow.looser() }

pub fn App.is_clock_running(self) -> Bool { not @is_paused and @pending_diversion is none }

pub fn App.advance(edit self) {
  @day.advance()
  @picks = passed_on(@picks, @day)
}

pub fn App.switch_board(edit self) {
  @board = if @board is :at_home { :in_the_air } else { :at_home }
}

// Returns the pick of the board that's showing, or none if that board is empty.
pub fn App.picked_flight(self) -> FlightId? {
  if @board.flights(@day).is_empty() { none } else { @picks[Int(@board)] }
}

// Moves the pick up or down the board, and stops at either end.
pub fn App.move_pick(edit self, rows: Int) {
  picked = @picked_flight() else return
  listed = @board.flights(@day)
  position = listed.find(picked) else panic("the picked flight is on the board")
  if listed.get(position + rows) is some(id) { @picks[Int(@board)] = id }
}

pub fn App.delay_picked(edit self) {
  if @picked_flight() is some(id) { @day.delay(id) }
}

pub fn App.release_picked(edit self) {
  if @picked_flight() is some(id) { @day.release(id) }
}

pub fn App.send_picked(edit self) {
  id = @picked_flight() else return
  @day.send(id, @picked_stack) catch refusal { return @refuse_order(id, refusal) }
  @notice = none
}

pub fn App.withdraw_picked(edit self) {
  if @picked_flight() is some(id) { @day.withdraw_order(id) }
}

pub fn App.ask_to_divert(edit self, refuge: Refuge) {
  id = @picked_flight() else return
  if orders.refusal_to_divert(@day.flight(id), refuge) is some(refusal) {
    return @refuse_order(id, refusal)
  }

  @notice = none
  @pending_diversion = Diversion { plane: id, refuge }
}

pub fn App.confirm_diversion(edit self) {
  Diversion { plane, refuge } = @pending_diversion.take() else return
  @day.divert(plane, refuge) catch refusal { return @refuse_order(plane, refusal) }
  @picks = passed_on(@picks, @day)
}

fn App.refuse_order(edit self, id: FlightId, refusal: Refusal) {
  @show_notice(refusal.message(@day.flight(id).plan.callsign))
}

fn App.show_notice(edit self, take text: Text) {
  @notice = Notice { text, serial: if @notice is some(last) { last.serial + 1 } else { 0 } }
}
