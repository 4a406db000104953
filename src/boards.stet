// Draws the boards beside the radar: who is in each stack, and who is at home or in the air.
import extra/tui { Frame, Style }
import ./clock { time_text }
import ./controller
import ./day { Day }
import ./flight { Flight }
import ./forecast { Departure }
import ./look
import ./runway { final_minutes }
import ./stacks { Hold, Stack, top_level }
import ./traffic { FlightId }

pub const width = 33

// A title, the levels, and a line about the way down.
pub const stacks_height = top_level + 2

pub fn draw_stacks(edit frame: Frame, day: Day, picked: Stack) {
  sky = day.sky()
  for index, stack in Stack.all {
    column = 1 + index * 11
    title_style = Style { ..look.stack_style(stack), bold: true, reverse: stack == picked }
    frame.put(column, 0, " {stack.title}".pad_end(10), title_style)
    for level in 1..=top_level { draw_level(edit frame, column, day, Hold { stack, level }) }

    minutes = day.policy.fix(stack).minutes_to(day.policy.direction.gate) + final_minutes
    (note, style): (Text, Style) = match controller.exposure(stack, day.policy, sky) {
      :clear => ("{minutes} min out", look.faint)
      :cut_off => ("cut off", look.caution)
      :in_storm => ("IN STORM", look.danger)
    }

    frame.put(column, top_level + 1, note, style)
  }
}

// Shows a plane's callsign, its weight and its spare minutes of fuel.
fn draw_level(edit frame: Frame, column: Int, day: Day, hold: Hold) {
  row = 1 + top_level - hold.level
  id = day.traffic.occupant(hold)
    else return frame.put(column, row, "·  {hold.level}  ·", look.faint)
  flight = day.flight(id)
  spare = "{flight.spare_fuel()}".pad_start(2)
  text = "{flight.plan.callsign} {flight.plan.weight.mark} {spare}"
  frame.put(column, row, text, look.fuel_style(flight.spare_fuel()))
}

// A list scrolls to keep one flight in sight below the pick.
fn first_in_sight(picked: Int, count: Int, room: Int) -> Int {
  max(min(picked + 2, count) - room, 0)
}

pub fn draw_departures(edit frame: Frame, day: Day, picked: FlightId?) {
  frame.put(1, 0, "AT HOME ", look.strong)
  frame.append(
    "flow {day.policy.flow.title}".pad_end(16),
    if day.policy.flow is :unlimited { look.faint } else { look.caution },
  )
  if day.policy.is_ground_stopped {
    frame.append("STOPPED", Style { ..look.danger, reverse: true })
  }

  departures = forecast.departures(day)
  if departures.is_empty() { return frame.put(1, 1, "No flights are left.", look.faint) }
  frame.put(1, 1, "flight  from   late leave land", look.faint)

  room = frame.rows - 2
  position = departures.find_where(departure => departure.id == picked) else 0
  first = first_in_sight(position, departures.size, room)
  for index, departure in departures[first..].first_items(room) {
    draw_departure(edit frame, 2 + index, day, departure, departure.id == picked)
  }
}

fn draw_departure(edit frame: Frame, row: Int, day: Day, departure: Departure, is_picked: Bool) {
  plan = day.flight(departure.id).plan
  late = departure.leaves - plan.departs
  late_text = (if late == 0 { "" } else { "+{late}" }).pad_start(4)
  style = Style { reverse: is_picked }
  frame.put(
    1,
    row,
    "{plan.callsign} {plan.weight.mark} {plan.home.title.pad_end(7)}{late_text} ",
    style,
  )
  if departure.misses_curfew() {
    return frame.append("past curfew ", Style { ..look.danger, reverse: is_picked })
  }

  frame.append("{time_text(departure.leaves)} ", style)
  if forecast.sky_at(day, departure.arrives).is_flyable() {
    frame.append("{time_text(departure.arrives)} ", style)
  } else {
    frame.append("{time_text(departure.arrives)}!", Style { ..look.danger, reverse: is_picked })
  }
}

pub fn draw_planes(edit frame: Frame, day: Day, planes: [FlightId], picked: FlightId?) {
  frame.put(1, 0, "IN THE AIR ", look.strong)

  // The keys for these work on either board.
  if day.policy.is_ground_stopped {
    frame.append("departures STOPPED", Style { ..look.danger, reverse: true })
  } else if day.policy.flow is not :unlimited {
    frame.append("flow {day.policy.flow.title}", look.caution)
  }

  if planes.is_empty() {
    return frame.put(1, 1, "No planes are on their way.", look.faint)
  }

  frame.put(1, 1, "flight  place         spare", look.faint)

  room = frame.rows - 2
  position = planes.find_where(id => id == picked) else 0
  first = first_in_sight(position, planes.size, room)
  for index, id in planes[first..].first_items(room) {
    draw_plane(edit frame, 2 + index, day, day.flight(id), id == picked)
  }
}

fn draw_plane(edit frame: Frame, row: Int, day: Day, flight: Flight, is_picked: Bool) {
  text = "{flight.plan.callsign} {flight.plan.weight.mark} {place(flight, day).pad_end(14)}"
  frame.put(1, row, text.pad_end(width - 1), Style { reverse: is_picked })
  if flight.phase is :cleared(_) { return }

  spare = flight.spare_fuel()
  style = Style { ..look.fuel_style(spare), reverse: is_picked }
  frame.put(1 + text.size, row, "{spare}".pad_start(5), style)
  if flight.phase is :holding(_) and forecast.stays_closed(day, forecast.endurance(day, flight)) {
    frame.append("!", Style { ..look.danger, reverse: is_picked })
  }
}

fn place(flight: Flight, day: Day) -> Text {
  match flight.phase {
    :inbound => {
      stack = day.destination(flight, day.sky())
      if flight.order is none { "to {stack.title}" } else { "sent to {stack.title}" }
    }
    :holding(hold) => "{hold.stack.title} {hold.level}"
    :cleared(slot) => "lands {time_text(slot.time)}"
    :at_home | :diverting(_) | :landed(_) | :diverted(_) | :canceled => panic("it isn't arriving")
  }
}
