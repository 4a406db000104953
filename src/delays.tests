// Short evenings of delays, flows and ground stops, played beside a plain model of who leaves when.
import ./clock { Minute }
import ./day { Day }
import ./forecast
import ./policy { Flow }
import ./samples { sample_plan }
import ./weather { Weather }

// `ready` is the earliest that each flight may leave, and `left` is when it did.
data Model { now: Minute, ready: List<Minute>, left: List<Minute?> }

fn Model.advance(edit self, flow: Flow, is_stopped: Bool) {
  @now += 1
  if is_stopped or @now >= 20 * 60 { return }
  for id, ready in @ready {
    is_too_soon = @left.any(left => left is some(time) and @now - time < flow.gap)
    if @left[id] is none and ready <= @now and not is_too_soon { @left[id] = @now }
  }
}

// Returns when each flight that's at home would leave, or none if it would be canceled.
fn Model.board(self, flow: Flow) -> List<(Int, Minute?)> {
  var future = copy self, rows = List<(Int, Minute?)>()
  while future.now < 20 * 60 { future.advance(flow, false) }
  for id, left in @left {
    if left is none { rows.push((id, future.left[id])) }
  }

  rows
}

fn board(day: Day) -> List<(Int, Minute?)> {
  forecast.departures(day).map(row => (row.id, if row.misses_curfew() { none } else { row.leaves }))
}

fn time_shown(day: Day, id: Int) -> Minute? { (try board(day).first_where(row => row.0 == id)).1 }

type Pick = Int where 0 <= it < 6
type Step = delay(Pick) | release(Pick) | set_flow(Flow) | stop(Bool) | wait(u8)

test "a delay counts from the time on the board, which comes true, and costs no flight its place" (
  offsets: [u8; 6],
  first_flow: Flow,
  steps: List<Step>,
) {
  // They're close enough together to queue, and late enough for some to miss the curfew.
  times = offsets.map(offset => 19 * 60 + Int(offset % 25)).sorted()
  var day = Day.new(times.map(departs => sample_plan(departs)), Weather {})
  var model = Model { now: day.now, ready: times, left: List.filled(6, none) }
  day.policy.flow = first_flow
  for step in steps + List.filled(61, Step.wait(1)) {
    if day.now >= 20 * 60 { break }
    expect board(day) == model.board(day.policy.flow)
    match step {
      :delay(id) => {
        (before, shown) = (copy day, time_shown(day, id))
        day.delay(id)
        if shown is some(time) {
          model.ready[id] = time + 10
          if time_shown(day, id) is some(later) { expect later >= time + 10 }
        } else {
          expect day == before
        }
      }
      :release(id) => {
        day.release(id)
        model.ready[id] = times[id]
      }
      :set_flow(flow) => day.policy.flow = flow
      :stop(is_stopped) => day.policy.is_ground_stopped = is_stopped
      :wait(minutes) => for _ in 0..minutes % 16 {
        day.advance()
        model.advance(day.policy.flow, day.policy.is_ground_stopped)
      }
    }
  }

  for id, flight in day.traffic.flights {
    expect model.left[id] == if flight.phase is :canceled { none } else { flight.leaves }
  }
}
