// Draws the forecast in a strip below the radar.
import extra/tui { Frame, Style }
import ./clock { Minute, time_text }
import ./day { Day }
import ./forecast
import ./look
import ./runway { Direction }
import ./weather { Approach }

// The times, each direction of the runway, and the arrivals.
pub const height = 4

// The forecast is drawn in steps of five minutes, each two columns wide.
const step_minutes = 5
const max_steps = 36
const label_width = 7

table approach_mark(approach: Approach) -> (Str, Style) {
  :open      => ("──", look.good)
  :tailwind  => ("~~", look.caution)
  :too_windy => ("××", look.danger)
  :stormy    => ("██", Style { color: :red })
}

pub fn draw(edit frame: Frame, day: Day) {
  for index, direction in Direction.all {
    is_in_use = direction == day.policy.direction
    label = "{if is_in_use { ">" } else { " " }}rwy {direction.number}"
    frame.put(0, 1 + index, label, if is_in_use { look.strong } else { look.faint })
  }

  frame.put(1, 3, "due", look.faint)
  arrivals = forecast.arrivals(day)
  steps = min((frame.columns - label_width) / 2, max_steps)
  for step in 0..steps {
    column = label_width + step * 2
    time = day.now + step * step_minutes
    if step % 6 == 0 and step + 3 <= steps {
      frame.put(column, 0, "╷{if step == 0 { "now" } else { time_text(time) }}", look.faint)
    }

    draw_step(edit frame, column, day, time, arrivals)
  }
}

fn draw_step(edit frame: Frame, column: Int, day: Day, time: Minute, arrivals: [Minute]) {
  sky = forecast.sky_at(day, time)
  for index, direction in Direction.all {
    (mark, style) = approach_mark(sky.approach(direction))
    frame.put(column, 1 + index, mark, style)
  }

  due = arrivals.count(arrival => time <= arrival < time + step_minutes)
  if due > 0 {
    // A second digit would run into the next count.
    mark = if due < 10 { "{due}" } else { "+" }
    frame.put(column, 3, mark, if sky.is_flyable() { look.plain } else { look.danger })
  }
}
