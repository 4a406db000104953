import ./samples { sample_plan }
import ./weather { Weather }

type Step = switch_board | down | up | delay_or_divert | wait(u8)

// Moves each of `picks` on if its flight has left that board, and checks that the app would
// highlight the same.
fn check_picks(app: App, edit picks: [FlightId; 2]) {
  for index, board in Board.all {
    showing = App { ..app, board }
    listed = board.flights(app.day)
    last = listed.last() else continue
    pick = picks[index]
    if not listed.has(pick) { picks[index] = listed.first_where(id => id > pick) else last }
    expect showing.picked_flight() == picks[index]
  }
}

fn check_steps(flight_count: Size, steps: [Step]) {
  day = Day.new(List.filled(flight_count, sample_plan()), Weather {})
  var app = App.for_day(0, day), picks: [FlightId; 2] = [0, 0]
  for step in steps {
    match step {
      :switch_board => app.switch_board()
      :down | :up => {
        app.move_pick(if step is :down { 1 } else { -1 })
        if app.picked_flight() is some(id) { picks[Int(app.board)] = id }
      }
      :delay_or_divert if app.board is :at_home => app.delay_picked()
      :delay_or_divert => {
        app.ask_to_divert(:alternate)
        app.confirm_diversion()
      }
      :wait(minutes) => for _ in 0..minutes % 16 {
        app.advance()
        check_picks(app, edit picks)
      }
    }

    check_picks(app, edit picks)
  }
}

test "a pick moves by itself only when its flight leaves the board, whichever board is showing" (
  delays: [u8; 6],
  steps: [Step; 30],
) {
  // The flights are delayed first, so that they leave in any order.
  setup = delays.flat_map(count => List.filled(count % 6, Step.delay_or_divert) + [Step.down])
  check_steps(6, setup + steps)
}

test "a board that empties remembers the last plane that was picked there" {
  // Flights 1 and 3 are delayed. Flight 2 is diverted, and then 0, before they take off together.
  check_steps(4, [
    :down,
    :delay_or_divert,
    :down,
    :down,
    :delay_or_divert,
    :wait(1),
    :switch_board,
    :down,
    :delay_or_divert,
    :delay_or_divert,
    :wait(10),
  ])
}
