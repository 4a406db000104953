// Puts the day's latest events into one line of news.
import extra/tui { Style }
import ./clock { time_text }
import ./day { Day, News }
import ./look
import ./traffic { FlightId }

// How long an event stays in the news.
const news_minutes = 5

// Returns the news of the latest event, unless that's stale. Diversions outrank the rest of their
// minute.
pub fn headline(day: Day) -> (Text, Style)? {
  latest = try day.events.last()
  if day.now - latest.time >= news_minutes { return none }

  diversions = day.events.filter_map(event => match event.news {
    :diverted(id, reason) if event.time == latest.time => (id, reason)
    else => none
  })

  (text, style) = match diversions {
    [] => describe(day, latest.news)
    [(id, reason)] => describe(day, :diverted(id, reason))
    else => (list_diversions(day, diversions.map(((id, _)) => id)), look.danger)
  }

  ("{time_text(latest.time)} {text}", style)
}

fn describe(day: Day, news: News) -> (Text, Style) {
  match news {
    :went_around(id, reason) =>
      ("{day.flight(id).plan.callsign} goes around, as {reason.text}.", look.caution)
    :gave_up(id, stack, hindrance) => {
      callsign = day.flight(id).plan.callsign
      ("{callsign} gives up on {stack.title}, which is {hindrance.text}.", look.caution)
    }
    :canceled(id) => ("{day.flight(id).plan.callsign} is canceled at the curfew.", look.danger)
    :diverted(id, reason) => {
      plan = day.flight(id).plan
      action = match reason.refuge() {
        :alternate => "diverts"
        :home => "turns back"
      }

      (
        "{plan.callsign} {action} to {plan.name_of(reason.refuge())}: {reason.label()}.",
        look.danger,
      )
    }
  }
}

// As many as fit in 80 columns.
const max_callsigns = 6

fn list_diversions(day: Day, ids: [FlightId]) -> Text {
  // They're named in the order of the evening's list, whatever order they were diverted in.
  named = ids.sorted().first_items(max_callsigns).map(id => day.flight(id).plan.callsign)
  rest = if ids.size > named.size { " and {ids.size - named.size} more" } else { "" }
  "{ids.size} planes divert: {named.join(", ")}{rest}."
}
