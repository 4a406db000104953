// When a plane in the air can't take the player's order, or can't keep to it.
import ./flight { Flight, Refuge }
import ./places { Home }
import ./policy { Policy }
import ./stacks { Stack }
import ./traffic { Traffic }

// What keeps a plane from a stack. It refuses a new order, and makes a standing one lapse.
pub table Hindrance | text: Str {
  full              | "full"
  too_far           | "too far"
}

pub type Refusal = cleared | already_in(Stack) | hindered(Stack, Hindrance) | too_far_from(Home)

pub fn hindrance(flight: Flight, stack: Stack, traffic: Traffic, policy: Policy) -> Hindrance? {
  if traffic.entry_level(stack) is none {
    :full
  } else if not flight.has_fuel_to_go_by(policy.fix(stack)) {
    :too_far
  } else {
    none
  }
}

pub fn refusal_to_send(flight: Flight, stack: Stack, traffic: Traffic, policy: Policy) -> Refusal? {
  match flight.phase {
    :cleared(_) => :cleared
    :holding(hold) if hold.stack == stack => :already_in(stack)
    else => :hindered(stack, try hindrance(flight, stack, traffic, policy))
  }
}

pub fn refusal_to_divert(flight: Flight, refuge: Refuge) -> Refusal? {
  if flight.phase is :cleared(_) {
    :cleared
  } else if refuge is :home and not flight.has_fuel_to_go_home() {
    :too_far_from(flight.plan.home)
  } else {
    none
  }
}

pub fn Refusal.message(self, callsign: Str) -> Text {
  match self {
    :cleared => "{callsign} is cleared to land."
    :already_in(stack) => "{callsign} is already in {stack.title}."
    :hindered(stack, :full) => "{stack.title} is full."
    :hindered(stack, :too_far) => "{callsign} hasn't the fuel to go by {stack.title}."
    :too_far_from(home) => "{callsign} hasn't the fuel to go back to {home.title}."
  }
}
