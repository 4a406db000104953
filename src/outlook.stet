// Draws the strip below the radar: the forecast, the running costs and the latest news.
import extra/tui { Frame, Style }
import ./clock { Minute, time_text }
import ./day { Day, Event, News }
import ./flight { Flight }
import ./forecast
import ./look
import ./policy { Policy }
import ./report { Report }
import ./runway { Direction }
import ./traffic { FlightId }
import ./weather { Approach, Sky }

// The times, each direction of the runway, and the arrivals.
pub const height = 4

// The forecast is drawn in steps of five minutes, each two columns wide.
const step_minutes = 5
const max_steps = 36
const label_width = 7

table approach_mark(approach: Approach) -> (Str, Style) {
  :open      => ("──", look.good)
  :tailwind  => ("~~", look.caution)
  :too_windy => ("××", look.danger)
  :stormy    => ("██", Style { color: :red })
}

pub fn draw_forecast(edit frame: Frame, day: Day) {
  for index, direction in Direction.all {
    is_in_use = direction == day.policy.direction
    label = "{if is_in_use { ">" } else { " " }}rwy {direction.number}"
    frame.put(0, 1 + index, label, if is_in_use { look.strong } else { look.faint })
  }

  frame.put(1, 3, "due", look.faint)
  arrivals = forecast.arrivals(day)
  steps = min((frame.columns - label_width) / 2, max_steps)
  for step in 0..steps {
    column = label_width + step * 2
    time = day.now + step * step_minutes
    if step % 6 == 0 and step + 3 <= steps {
      frame.put(column, 0, "╷{if step == 0 { "now" } else { time_text(time) }}", look.faint)
    }

    draw_step(edit frame, column, day, time, arrivals)
  }
}

fn draw_step(edit frame: Frame, column: Int, day: Day, time: Minute, arrivals: [Minute]) {
  sky = forecast.sky_at(day, time)
  for index, direction in Direction.all {
    (mark, style) = approach_mark(sky.approach(direction))
    frame.put(column, 1 + index, mark, style)
  }

  due = arrivals.count(arrival => time <= arrival < time + step_minutes)
  if due > 0 {
    // A second digit would run into the next count.
    mark = if due < 10 { "{due}" } else { "+" }
    frame.put(column, 3, mark, if sky.is_flyable() { look.plain } else { look.danger })
  }
}

pub fn draw_costs(edit frame: Frame, report: Report) {
  lost = report.diverted + report.canceled
  draw_cost(edit frame, 0, "Holding fuel", report.fuel_cost(), look.plain)
  draw_cost(
    edit frame,
    1,
    "Idle runway, {report.idle_minutes()} min",
    report.idle_cost(),
    look.plain,
  )
  draw_cost(
    edit frame,
    2,
    "Flights lost, {lost}",
    report.diversion_cost() + report.cancellation_cost(),
    look.plain,
  )
  draw_cost(edit frame, 3, "Total, {report.landed} landed", report.total_cost(), look.strong)
}

fn draw_cost(edit frame: Frame, row: Int, title: Str, cost: Int, style: Style) {
  frame.put(1, row, title.pad_end(21) + look.dollars(cost).pad_start(10), style)
}

// Returns the news of the minute that ended with the `latest` event. Diversions outrank the rest.
pub fn headline(day: Day, latest: Event) -> (Text, Style) {
  diversions = day.events.filter_map(event => match event.news {
    :diverted(id, reason) if event.time == latest.time => (id, reason)
    else => none
  })

  (text, style) = match diversions {
    [] => describe(day, latest.news)
    [(id, reason)] => describe(day, :diverted(id, reason))
    else => (list_diversions(day, diversions.map(((id, _)) => id)), look.danger)
  }

  ("{time_text(latest.time)} {text}", style)
}

fn describe(day: Day, news: News) -> (Text, Style) {
  match news {
    :went_around(id, reason) =>
      ("{day.flight(id).plan.callsign} goes around, as {reason.text}.", look.caution)
    :gave_up(id, stack, hindrance) => {
      callsign = day.flight(id).plan.callsign
      ("{callsign} gives up on {stack.title}, which is {hindrance.text}.", look.caution)
    }
    :canceled(id) => ("{day.flight(id).plan.callsign} is canceled at the curfew.", look.danger)
    :diverted(id, reason) => {
      plan = day.flight(id).plan
      action = match reason.refuge() {
        :alternate => "diverts to {plan.alternate.title}"
        :home => "turns back to {plan.home.title}"
      }

      ("{plan.callsign} {action}: {reason.label()}.", look.danger)
    }
  }
}

// As many as fit in 80 columns.
const max_callsigns = 6

fn list_diversions(day: Day, ids: [FlightId]) -> Text {
  // They're named in the order of the evening's list, whatever order they were diverted in.
  named = ids.sorted().first_items(max_callsigns).map(id => day.flight(id).plan.callsign)
  rest = if ids.size > named.size { " and {ids.size - named.size} more" } else { "" }
  "{ids.size} planes divert: {named.join(", ")}{rest}."
}

// Returns what's costing the player most just now, and which key helps.
pub fn advice(day: Day) -> Str? {
  sky = day.sky()
  direction = day.policy.direction
  is_other_usable = sky.approach(direction.opposite()).is_usable()
  if not sky.approach(direction).is_usable() and is_other_usable {
    "This approach is closed, but the other is open. Press r to turn the runway."
  } else if day.traffic.flights.any(flight => is_held_in_storm(flight, day.policy, sky)) {
    "Planes are holding in a storm, and burning double. Move their stack."
  } else if day.history.last()?.runway == :starved {
    "The runway is standing idle, because late flights were kept at home."
  } else {
    none
  }
}

// Planes take time to follow a stack that's moved, so either can be in a storm without the other.
fn is_held_in_storm(flight: Flight, policy: Policy, sky: Sky) -> Bool {
  flight.phase is :holding(hold)
    and sky.has_storm_at(flight.position)
    and sky.has_storm_at(policy.fix(hold.stack))
}
