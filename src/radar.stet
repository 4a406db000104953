// Draws the radar: the weather, and over it the runway, the stacks and the planes.
import extra/tui { Frame, Style }
import ./controller
import ./day { Day }
import ./flight { Flight }
import ./look
import ./map { Point, airport, radar_reach }
import ./places { Alternate }
import ./runway { Direction }
import ./stacks { Stack }
import ./weather { Echo, Sky, Vector }

// Fits the map to a frame. A cell is about twice as tall as it's wide, so a square takes twice as
// many columns as rows.
data Scale { center_column: Int, center_row: Int, rows_a_square: F64 }

fn Scale.fitting(frame: Frame) -> Scale {
  across = F64(frame.columns) / F64(4 * radar_reach.x + 3)
  down = F64(frame.rows) / F64(2 * radar_reach.y + 1)
  Scale {
    center_column: frame.columns / 2,
    center_row: frame.rows / 2,
    rows_a_square: min(across, down),
  }
}

// Returns the column and the row of a square.
fn Scale.cell(self, square: Point) -> (Int, Int) {
  (
    @center_column + nearest(F64(square.x) * @rows_a_square * 2.0),
    @center_row + nearest(F64(square.y) * @rows_a_square),
  )
}

fn nearest(cells: F64) -> Int { cells.round().to_int() else panic("the map is small") }

fn Scale.place(self, column: Int, row: Int) -> Vector {
  Vector {
    x: F64(column - @center_column) / (@rows_a_square * 2.0),
    y: F64(row - @center_row) / @rows_a_square,
  }
}

pub fn draw(edit frame: Frame, day: Day, picked: Stack) {
  scale = Scale.fitting(frame)
  sky = day.sky()
  draw_grid(edit frame, scale)
  draw_weather(edit frame, scale, sky)
  draw_alternates(edit frame, scale)

  // Callsigns go underneath, so that they never hide a plane, a stack or the runway.
  for flight in day.traffic.flights { draw_callsign(edit frame, scale, flight) }
  draw_runway(edit frame, scale, day.policy.direction, sky)
  for stack in Stack.all {
    draw_stack(edit frame, scale.cell(day.policy.fix(stack)), stack, stack == picked)
  }

  for flight in day.traffic.flights { draw_plane(edit frame, scale, flight, day, sky) }
}

// The dots are spaced in whole cells, since an uneven grid is distracting.
fn draw_grid(edit frame: Frame, scale: Scale) {
  (columns, rows) = (frame.columns, frame.rows)
  for row in scale.center_row % 3..rows by 3 {
    for column in scale.center_column % 6..columns by 6 { frame.put(column, row, "·", look.faint) }
  }
}

table shading(echo: Echo) -> (Str, Style)? {
  :clear => none
  :rain  => ("░", Style { color: :green, dim: true })
  :storm => ("▒", Style { color: :yellow })
  :core  => ("▓", Style { color: :red })
}

fn draw_weather(edit frame: Frame, scale: Scale, sky: Sky) {
  (columns, rows) = (frame.columns, frame.rows)
  for row in 0..rows {
    for column in 0..columns {
      (glyph, style) = shading(sky.echo(scale.place(column, row))) else continue
      frame.put(column, row, glyph, style)
    }
  }
}

// Names each alternate where the way to it leaves the radar.
fn draw_alternates(edit frame: Frame, scale: Scale) {
  for alternate in Alternate.all {
    track = airport.track_to(alternate.position)
    exit =
      track.last_where(square => square.is_on_radar()) else panic("the airport is on the radar")
    (column, row) = scale.cell(exit)
    label = "{arrow(exit, alternate.position)}{alternate.title}"
    frame.put(column, row, label, look.faint)
  }
}

fn draw_runway(edit frame: Frame, scale: Scale, direction: Direction, sky: Sky) {
  (chevron, style) = match sky.approach(direction) {
    :open => (chevron_for(direction), look.good)
    :tailwind => (chevron_for(direction), look.caution)
    :too_windy | :stormy => ("×", look.danger)
  }

  (gate, row) = scale.cell(direction.gate)
  for column in min(gate, scale.center_column)..=max(gate, scale.center_column) {
    frame.put(column, row, chevron, Style { ..style, bold: true })
  }

  frame.put(scale.center_column - 1, scale.center_row, "═══", look.strong)
}

table chevron_for(direction: Direction) -> Str {
  :eastward => ">"
  :westward => "<"
}

// The cells of a stack's outline, clockwise, as columns and rows from its fix.
const circuit = [
  (-2, -1),
  (-1, -1),
  (0, -1),
  (1, -1),
  (2, -1),
  (2, 0),
  (2, 1),
  (1, 1),
  (0, 1),
  (-1, 1),
  (-2, 1),
  (-2, 0),
]

fn draw_stack(edit frame: Frame, fix: (Int, Int), stack: Stack, is_picked: Bool) {
  (column, row) = fix
  style = Style { ..look.stack_style(stack), bold: is_picked }
  outline = if is_picked { ["┏━━━┓", "┃   ┃", "┗━━━┛"] } else { ["╭───╮", "│   │", "╰───╯"] }
  for index, line in outline { frame.put(column - 2, row - 1 + index, line, style) }
  frame.put(column, row, stack.title.first_bytes(1), Style { ..style, reverse: is_picked })
}

fn draw_callsign(edit frame: Frame, scale: Scale, flight: Flight) {
  if flight.phase is :inbound | :diverting(_) {
    (column, row) = scale.cell(flight.position)
    if column < 0 { return }  // Only the end of it would show.
    style = if flight.phase is :inbound { look.faint } else { Style { color: :red } }
    frame.put(column + 1, row, flight.plan.callsign, style)
  }
}

fn draw_plane(edit frame: Frame, scale: Scale, flight: Flight, day: Day, sky: Sky) {
  (column, row) = scale.cell(flight.position)
  match flight.phase {
    :inbound => {
      stack = day.destination(flight, sky)
      frame.put(column, row, arrow(flight.position, day.policy.fix(stack)), look.strong)
    }
    :holding(hold) => {
      (across, down) = circuit[(day.now + hold.level * 2) % circuit.size]
      frame.put(column + across, row + down, "●", look.fuel_style(flight.spare_fuel()))
    }
    :cleared(slot) => {
      glyph = arrow(flight.position, controller.waypoint(slot, day.now + 1))
      frame.put(column, row, glyph, Style { ..look.good, bold: true, reverse: true })
    }
    :diverting(reason) => {
      glyph = arrow(flight.position, flight.plan.position_of(reason.refuge()))
      frame.put(column, row, glyph, look.danger)
    }
    :at_home | :landed(_) | :diverted(_) | :canceled => {}
  }
}

fn arrow(position: Point, target: Point) -> Str {
  next = position.step_toward(target)
  arrows = [["↖", "↑", "↗"], ["←", "●", "→"], ["↙", "↓", "↘"]]
  arrows[next.y - position.y + 1][next.x - position.x + 1]
}
