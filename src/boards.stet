// Draws the boards beside the radar: who is in each stack, and who is at home or in the air.
import extra/tui { Frame, Style }
import ./app { Board }
import ./clock { time_text }
import ./controller
import ./day { Day }
import ./flight { Flight }
import ./forecast { Departure }
import ./look
import ./policy { Policy }
import ./runway { final_minutes }
import ./stacks { Hold, Stack, top_level }
import ./traffic { FlightId }

pub const width = 33

// A title, the levels, and a line about the way down.
pub const stacks_height = top_level + 2

pub fn draw_stacks(edit frame: Frame, day: Day, picked: Stack) {
  sky = day.sky()
  for index, stack in Stack.all {
    column = 1 + index * 11
    title_style = Style { ..look.stack_style(stack), bold: true, reverse: stack == picked }
    frame.put(column, 0, " {stack.title}".pad_end(10), title_style)
    for level in 1..=top_level { draw_level(edit frame, column, day, Hold { stack, level }) }

    minutes = day.policy.fix(stack).minutes_to(day.policy.direction.gate) + final_minutes
    (note, style): (Text, Style) = match controller.exposure(stack, day.policy, sky) {
      :clear => ("{minutes} min out", look.faint)
      :cut_off => ("cut off", look.caution)
      :in_storm => ("IN STORM", look.danger)
    }

    frame.put(column, top_level + 1, note, style)
  }
}

// Shows a plane's callsign, its weight and its spare minutes of fuel.
fn draw_level(edit frame: Frame, column: Int, day: Day, hold: Hold) {
  row = 1 + top_level - hold.level
  id = day.traffic.occupant(hold)
    else return frame.put(column, row, "·  {hold.level}  ·", look.faint)
  flight = day.flight(id)
  spare = "{flight.spare_fuel()}".pad_start(2)
  text = "{flight.plan.callsign} {flight.plan.weight.mark} {spare}"
  frame.put(column, row, text, look.fuel_style(flight.spare_fuel()))
}

// A board's title, the heads of its columns, and what it says when it's empty.
table wording(board: Board) -> (Str, Str, Str) {
  :at_home    => ("AT HOME", "flight  from   late leave land", "No flights are left.")
  :in_the_air => ("IN THE AIR", "flight  place         spare", "No planes are on their way.")
}

// Only an empty board has no pick.
pub fn draw_flights(edit frame: Frame, day: Day, board: Board, pick: FlightId?) {
  (title, column_heads, empty_message) = wording(board)
  frame.put(1, 0, "{title} ", look.strong)
  append_flow(edit frame, board, day.policy)
  picked = pick else return frame.put(1, 1, empty_message, look.faint)
  frame.put(1, 1, column_heads, look.faint)

  listed = board.flights(day)
  ids = in_sight(listed, picked, frame.rows - 2)
  match board {
    :at_home => for index, departure in forecast.departures_of(day, ids) {
      draw_departure(edit frame, 2 + index, day, departure, departure.id == picked)
    }
    :in_the_air => for index, id in ids {
      draw_plane(edit frame, 2 + index, day, day.flight(id), id == picked)
    }
  }
}

// The flow and the ground stop can be set from either board. AT HOME shows both, and IN THE AIR
// just the one that's keeping flights at home.
fn append_flow(edit frame: Frame, board: Board, policy: Policy) {
  flow = "flow {policy.flow.title}"
  is_limited = policy.flow is not :unlimited
  stop_style = Style { ..look.danger, reverse: true }
  match board {
    :at_home => {
      frame.append(flow.pad_end(16), if is_limited { look.caution } else { look.faint })
      if policy.is_ground_stopped { frame.append("STOPPED", stop_style) }
    }
    :in_the_air if policy.is_ground_stopped => frame.append("departures STOPPED", stop_style)
    :in_the_air => if is_limited { frame.append(flow, look.caution) }
  }
}

// Returns the flights that fit in `room` rows. A board scrolls to keep one in sight below the pick.
fn in_sight(listed: [FlightId], picked: FlightId, room: Int) -> [FlightId] {
  position = listed.find(picked) else panic("the picked flight is on the board")
  first = max(min(position + 2, listed.size) - room, 0)
  listed[first..].first_items(room)
}

fn draw_departure(edit frame: Frame, row: Int, day: Day, departure: Departure, is_picked: Bool) {
  plan = day.flight(departure.id).plan
  late = departure.leaves - plan.departs
  late_text = (if late == 0 { "" } else { "+{late}" }).pad_start(4)
  style = Style { reverse: is_picked }
  frame.put(
    1,
    row,
    "{plan.callsign} {plan.weight.mark} {plan.home.title.pad_end(7)}{late_text} ",
    style,
  )
  if departure.misses_curfew() {
    return frame.append("past curfew ", Style { ..look.danger, reverse: is_picked })
  }

  frame.append("{time_text(departure.leaves)} ", style)
  if forecast.sky_at(day, departure.arrives).is_flyable() {
    frame.append("{time_text(departure.arrives)} ", style)
  } else {
    frame.append("{time_text(departure.arrives)}!", Style { ..look.danger, reverse: is_picked })
  }
}

fn draw_plane(edit frame: Frame, row: Int, day: Day, flight: Flight, is_picked: Bool) {
  text = "{flight.plan.callsign} {flight.plan.weight.mark} {place(flight, day).pad_end(14)}"
  frame.put(1, row, text.pad_end(width - 1), Style { reverse: is_picked })
  if flight.phase is :cleared(_) { return }

  spare = flight.spare_fuel()
  style = Style { ..look.fuel_style(spare), reverse: is_picked }
  frame.put(1 + text.size, row, "{spare}".pad_start(5), style)
  if forecast.will_run_short(day, flight) {
    frame.append("!", Style { ..look.danger, reverse: is_picked })
  }
}

fn place(flight: Flight, day: Day) -> Text {
  match flight.phase {
    :inbound => {
      stack = day.destination(flight, day.sky())
      if flight.order is none { "to {stack.title}" } else { "sent to {stack.title}" }
    }
    :holding(hold) => "{hold.stack.title} {hold.level}"
    :cleared(slot) => "lands {time_text(slot.time)}"
    :at_home | :diverting(_) | :landed(_) | :diverted(_) | :canceled => panic("it isn't arriving")
  }
}
