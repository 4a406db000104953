// Makes up a day's flights.
import random { Rng }
import ./aircraft { Weight }
import ./clock { Minute }
import ./flight { Plan }
import ./places { Alternate, Home }

pub const noon = 12 * 60

// How many flights are due in each hour from noon. The runway can take about 20.
const hourly_arrivals = [11, 13, 10, 14, 11, 13, 8]

const airlines = ["KS", "BR", "NV", "TQ", "WE"]

// Returns the flights in the order that they leave home.
pub fn generate(edit rng: Rng) -> List<Plan> {
  var plans = List<Plan>()
  for hour, count in hourly_arrivals {
    for index in 0..count {
      due = noon + hour * 60 + index * 60 / count + rng.below(4)

      // Each flight has a block of numbers to itself, so no callsign repeats.
      number = 100 + plans.size * 9 + rng.below(9)
      plans.push(plan_for(edit rng, number, due))
    }
  }

  plans.sorted_by(plan => plan.departs)
}

fn plan_for(edit rng: Rng, number: Int, due: Minute) -> Plan {
  weight: Weight = match rng.below(10) {
    0..=1 => :light
    2..=7 => :medium
    else => :heavy
  }

  // The homes are listed from near to far, and bigger planes come from further away.
  homes = match weight {
    :light => Home.all[..3]
    :medium => Home.all[..7]
    :heavy => Home.all[5..]
  }

  var plan = Plan {
    callsign: "{airlines[rng.below(airlines.size)]}{number}",
    weight,
    home: homes[rng.below(homes.size)],
    alternate: Alternate.all[rng.below(Alternate.all.size)],
    departs: due,
    extra_fuel: rng.between(30, 60),
  }

  plan.departs -= plan.trip_minutes()
  plan
}

test "a timetable is in order, and each flight has a callsign of its own" (seed: u32) {
  var rng = random.new(seed)
  plans = generate(edit rng)
  expect plans.size == 80
  expect plans.map(plan => plan.departs).is_sorted()
  expect Set.of(plans.map(plan => plan.callsign)).size == plans.size
  expect plans.all(plan => plan.callsign.size == 5)
  expect plans.all(plan => noon <= plan.departs + plan.trip_minutes() <= 19 * 60)
}
