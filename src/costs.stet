// Draws the running costs, beside the forecast.
import extra/tui { Frame, Style }
import ./look
import ./report { Report }

pub fn draw(edit frame: Frame, report: Report) {
  lost = report.diverted + report.canceled
  draw_cost(edit frame, 0, "Holding fuel", report.fuel_cost(), look.plain)
  draw_cost(
    edit frame,
    1,
    "Idle runway, {report.idle_minutes()} min",
    report.idle_cost(),
    look.plain,
  )
  draw_cost(
    edit frame,
    2,
    "Flights lost, {lost}",
    report.diversion_cost() + report.cancellation_cost(),
    look.plain,
  )
  draw_cost(edit frame, 3, "Total, {report.landed} landed", report.total_cost(), look.strong)
}

fn draw_cost(edit frame: Frame, row: Int, title: Str, cost: Int, style: Style) {
  frame.put(1, row, title.pad_end(21) + look.dollars(cost).pad_start(10), style)
}
