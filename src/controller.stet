// The automatic controller, which sends planes to stacks and orders their landings. It only
// proposes: a Traffic keeps the levels apart and the landings spaced whatever is decided here.
import ./map { Point }
import ./policy { Policy }
import ./stacks { Stack }
import ./traffic { Traffic }
import ./weather { Sky }

// How the weather affects a stack. One that's `cut_off` has a storm between it and the gate.
// `detour` is how many minutes further the controller will send a plane to avoid it.
pub table Exposure | detour: Int {
  clear            | 0
  cut_off          | 10
  in_storm         | 30
}

pub fn exposure(stack: Stack, policy: Policy, sky: Sky) -> Exposure {
  fix = policy.fix(stack)
  if sky.has_storm_at(fix) {
    :in_storm
  } else if sky.has_storm_between(fix, policy.direction.gate) {
    :cut_off
  } else {
    :clear
  }
}

// Returns the stack with the best route from `position` to the gate. It's a full one only if they
// all are.
pub fn choose_stack(position: Point, traffic: Traffic, policy: Policy, sky: Sky) -> Stack {
  best = Stack.all.min_by(stack => {
    fix = policy.fix(stack)
    minutes = position.minutes_to(fix) + fix.minutes_to(policy.direction.gate)
    (traffic.entry_level(stack) is none, minutes + exposure(stack, policy, sky).detour)
  })

  best else panic("there are three stacks")
}
