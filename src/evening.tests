expect verdict(35, 100) == "You saved 65%. Superb: the airlines hardly noticed the weather."
expect verdict(50, 100) == "You saved 50%. A good day's work."
expect verdict(80, 100).contains("A fair day") and verdict(81, 100).contains("the better of you")
expect verdict(101, 100).contains("better without you")
expect verdict(0, 0).contains("just as well")

test "the lesson is about the costliest mistake" {
  nothing = Report.of([], [])
  expect lesson(Report { ..nothing, diverted: 2, too_few_minutes: 15 })
    .contains("keep flights at home")
  expect lesson(Report { ..nothing, diverted: 2, too_few_minutes: 17 }).contains("let flights go")
  sent_back = Report { ..nothing, diverted: 2, diverted_on_order: 2, sent_back: 2 }
  expect lesson(Report { ..sent_back, too_few_minutes: 9 }).contains("keep flights at home")
  expect lesson(Report { ..sent_back, too_few_minutes: 11 }).contains("let flights go")
  expect lesson(Report { ..nothing, fuel_kg: 900, out_of_position_minutes: 1 })
    .contains("turn the runway")
}

// Returns the runway's mark on a chart that has one column for all of these minutes.
fn mark_for(uses: [RunwayUse]) -> Text {
  var frame = Frame.new((label_width + 2, 5))
  draw_chart(edit frame, uses.map(runway => Sample { time: noon + 1, runway, holding: 0 }))
  frame.text().lines()[1].trim_prefix("  runway ")
}

test "a stretch that's mostly idle is marked so, even if it was idle for two reasons" {
  expect mark_for([
    :holding_too_few,
    :holding_too_few,
    :out_of_position,
    :out_of_position,
    :busy,
    :busy,
    :busy,
  ]) == "!"
}

test "a column shows the mark that most of its minutes would have by themselves" {
  uses = List.filled_by(5, _ => each(RunwayUse.all))
  marks = uses.map(use => mark_for([use]))
  shown = mark_for(uses)
  expect marks.all(
    other => marks.count(mark => mark == other) <= marks.count(mark => mark == shown)
  )
}

expect RunwayUse.all.map(use => mark_for([use])) == ["▒", "━", "·", "!", "!"]

test "a bar's height is the share of the 18 levels that's taken" {
  (holding, bar) = each((0, ""), (1, "▂"), (9, "██"), (18, "████"))
  var frame = Frame.new((label_width + 2, 8))
  draw_chart(edit frame, [Sample { time: noon + 1, runway: :quiet, holding }])
  expect frame.text()
      .lines()[..4]
      .map(line => "{line.slice(label_width, line.size) else ""}")
      .join("")
    == bar
}

test "at any width, each even hour has a whole mark if that fits, and otherwise none" {
  (columns, minutes) = (each(80..=140), 8 * 60 + each(1, 20, 35, 50, 121))

  // Planes hold only on those hours, so the bars show where the marks belong.
  history = List.filled_by(minutes, minute => Sample {
    time: noon + minute,
    runway: :quiet,
    holding: if minute % 120 == 0 { 1 } else { 0 },
  })

  var frame = Frame.new((columns, 5)), expected = "", hour = 12
  draw_chart(edit frame, history)
  lines = frame.text().lines().map(line => "{line}")
  for column, bar in lines[0].char_list() {
    if column < label_width or bar == ' ' { continue }
    if column + 6 <= columns { expected = expected.pad_end(column) + "╵{hour}:00" }
    hour += 2
  }

  expect lines[2] == expected
}
