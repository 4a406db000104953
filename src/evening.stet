// Shows the evening report: what the day cost and why, and what became of each flight.
import extra/term_ui as ui
import extra/tui { Frame, Style }
import ./clock { time_text }
import ./day { Day }
import ./flight { Flight }
import ./look { dollars }
import ./report { Report, RunwayUse, Sample }
import ./stacks { Stack, top_level }
import ./timetable { noon }

// `left_alone` is the report of the same day with nobody at the controls.
pub fn summary(day: Day, left_alone: Report) {
  report = day.report()
  ui.label(
    " {day.traffic.flights.size} flights were scheduled: {report.landed} landed, {report.diverted} diverted and {report.canceled} canceled."
  )
  ui.label("")
  cost_line(
    "Holding too many",
    "{report.fuel_kg.with_commas()} kg of fuel in {report.minutes_waited.with_commas()} min of waiting",
    report.fuel_cost(),
  )
  cost_line(
    "Holding too few",
    "{report.too_few_minutes} min of idle runway, flights kept at home",
    report.too_few_cost(),
  )
  cost_line(
    "Out of position",
    "{report.out_of_position_minutes} min of idle runway, planes overhead",
    report.out_of_position_cost(),
  )
  cost_line("Diversions", diversions_text(report), report.diversion_cost())
  cost_line(
    "Cancellations",
    report.canceled.with_noun("flight", "flights"),
    report.cancellation_cost(),
  )
  cost_line(
    "Total",
    "against {dollars(left_alone.total_cost())} if left alone",
    report.total_cost(),
    look.strong,
  )
  ui.label("")
  ui.label(" {verdict(report.total_cost(), left_alone.total_cost())}", style: look.strong)
  ui.label(" {lesson(report)}")
  ui.label("")
  ui.canvas(
    (edit frame) => draw_chart(edit frame, day.history.filter(sample => sample.time >= noon))
  )
}

fn diversions_text(report: Report) -> Text {
  flights = report.diverted.with_noun("flight", "flights")
  if report.diverted_on_order == 0 { return flights }
  "{flights}, {report.diverted_on_order} on your order"
}

fn cost_line(title: Str, detail: Str, cost: Int, style: Style = look.plain) {
  ui.label("   {title.pad_end(18)}{detail.pad_end(46)}{dollars(cost).pad_start(11)}", style: style)
}

// Days differ a great deal, so a player is judged by the share of the day's cost that they saved.
fn verdict(cost: Int, left_alone: Int) -> Text {
  if cost == left_alone {
    return "The airport would have done just as well without you."
  }

  if cost > left_alone { return "The airport would have done better without you." }
  percent = (left_alone - cost) * 100 / left_alone
  "You saved {percent}%. {praise(percent)}"
}

table praise(percent_saved: Int) -> Str {
  65..=100 => "Superb: the airlines hardly noticed the weather."
  45..=64  => "A good day's work."
  20..=44  => "A fair day, with room to do better."
  else     => "The storms had the better of you."
}

// Names the costliest mistake. A diversion comes of holding too many, and a cancellation of too
// few.
fn lesson(report: Report) -> Str {
  too_many = report.fuel_cost() + report.diversion_cost()
  too_few = report.too_few_cost() + report.cancellation_cost()
  if report.out_of_position_cost() > max(too_many, too_few) {
    "To do better, turn the runway sooner and keep the stacks near its approach."
  } else if too_many >= too_few {
    "To do better, keep flights at home that would arrive during a storm."
  } else {
    "To do better, let flights go sooner, so that they arrive as the sky clears."
  }
}

const label_width = 9
const bars = [" ", "▁", "▂", "▃", "▄", "▅", "▆", "▇", "█"]

table runway_mark(use: RunwayUse) -> (Str, Style) {
  :closed                              => ("▒", Style { color: :red })
  :busy                                => ("━", look.good)
  :quiet                               => ("·", look.faint)
  :holding_too_few or :out_of_position => ("!", Style { color: :yellow, bold: true })
}

// Draws the planes in the stacks above what the runway was doing, with time running to the right.
fn draw_chart(edit frame: Frame, history: [Sample]) {
  height = min(frame.rows - 4, 12)
  capacity = Stack.all.size * top_level
  frame.put(1, 0, "{capacity}".pad_start(7), look.faint)
  frame.put(1, height - 1, "holding", look.faint)
  frame.put(2, height, "runway", look.faint)
  frame.put(
    label_width,
    height + 2,
    "━ landing   · quiet   ▒ closed by weather   ! idle",
    look.faint,
  )

  minutes_a_column = max(history.size.ceil_div(frame.columns - label_width - 1), 1)
  for index, samples in history.chunks(minutes_a_column).list() {
    column = label_width + index
    eighths = (samples.sum(sample => sample.holding) * height * 8).ceil_div(samples.size * capacity)
    for level in 0..height {
      frame.put(column, height - 1 - level, bars[(eighths - level * 8).clamp(0, 8)], Style {
        color: :cyan,
      })
    }

    marks = samples.map(sample => runway_mark(sample.runway))
    commonest = marks.max_by(mark => marks.count(other => other == mark))
    (mark, style) = commonest else panic("a column has a minute or more")
    frame.put(column, height, mark, style)
    if samples.first_where(sample => sample.time % 120 == 0) is some(sample) {
      label = "╵{time_text(sample.time)}"
      if column + label.char_count() <= frame.columns {
        frame.put(column, height + 1, label, look.faint)
      }
    }
  }
}

pub fn flight_list(flights: [Flight]) {
  ui.label(" Flight   From     Left   Delay  Held  Outcome", style: look.faint)
  ui.scroll_list("flights", flights.size, id => {
    flight = flights[id]
    ui.label(
      flight_line(flight),
      style: if flight.phase is :landed(_) { look.plain } else { look.danger },
    )
  })
}

fn flight_line(flight: Flight) -> Text {
  plan = flight.plan
  outcome = match flight.phase {
    :landed(slot) => "landed on {slot.direction.number} at {time_text(slot.time)}"
    :diverted(reason) => {
      action = match reason.refuge() {
        :alternate => "diverted"
        :home => "turned back"
      }

      "{action} to {plan.name_of(reason.refuge())}: {reason.label()}"
    }
    :canceled => "canceled"
    :at_home | :inbound | :holding(_) | :cleared(_) | :diverting(_) => panic("the day isn't over")
  }

  delay = "{flight.leaves - plan.departs}".pad_start(7)
  held = "{flight.minutes_waited}".pad_start(6)
  times = if flight.phase is :canceled {
    " ".repeat(18)
  } else {
    "{time_text(flight.leaves)}{delay}{held}"
  }

  " {plan.callsign} {plan.weight.mark}  {plan.home.title.pad_end(9)}{times}  {outcome}"
}
