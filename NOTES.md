# Notes

## Rules that must always hold
1. No two planes are assigned the same level of one stack.
2. A plane diverts before its fuel falls below what it needs to reach its alternate airport with a
   reserve. None stays inbound or holding once it hasn't the fuel to land here, and none diverts for
   fuel sooner.
3. Every scheduled flight is accounted for exactly once: it lands, diverts or is canceled.
4. No plane lands too soon behind another, and the gap is longer behind a heavy one.
5. No plane is ever inside a storm while it's cleared to land. None lands with too much wind behind
   it, or with a storm on its final approach, which is the runway and the four squares from the
   gate.
6. Only a flight that's still at home can be delayed, and none leaves before its time.
7. The evening report charges for both mistakes: the fuel burned in holding, and the idle runway.
   Every minute of waiting, in a stack or inbound after its trip should have ended, is charged
   exactly once.

## Other rules
- Play starts at noon with the first flights under way, so the bill may not start at zero.
- A plane flies one square of the map a minute. Fuel is counted in minutes, and the reserve is 30.
- Each plane carries 30 to 60 minutes of fuel for holding. The fuel to land here is what takes it to
  the runway by the nearer gate, and from there to its alternate with the reserve. That goes by
  distance alone, whatever the weather and the runway's direction. The stack board's number and the
  fuel colors go by what it has over that.
- An inbound or holding plane diverts as soon as this minute's flying would leave it without the
  fuel to land here, and flies that minute toward its alternate.
- There are three stacks of six levels. A plane joins above the highest plane, and steps down one
  level a minute into an empty one.
- A plane heads for the stack with the shortest way to the runway, avoiding one that's full. It goes
  up to 30 minutes further to avoid one that's in a storm, and 10 for one that's cut off. A stack is
  full when its top level is taken, and a plane that gets there and finds them all full diverts.
- A stack stays on the radar, three squares from the others and two from the final approaches. It
  jumps over what's in its way, and its planes fly after it, still holding. At the radar's edge,
  part of its circuit may be out of sight.
- Holding inside a storm burns double. Planes that are inbound or diverting fly above the weather.
- No plane is cleared while a storm lies between it and the final approach, or if it would reach
  the runway without its diversion fuel.
- Planes land in the order that they first reached a stack, unless a later one fits in without
  delaying them. One that would land with 10 minutes or less to spare goes first, from any level,
  and the shortest of fuel before the rest. No plane is cleared past one that's ahead of it in its
  own stack, unless a storm or its fuel keeps that one from making an approach.
- The gap behind a heavy plane is 4 minutes, or 5 before a light one. It's 3 for a light plane
  behind a medium one, and otherwise 2. Landings in opposite directions are 6 minutes apart.
- A tailwind of 5 to 10 knots when a plane is cleared adds a minute to the gap behind it. A stronger
  one closes that direction.
- A cleared plane goes around when its approach closes, or when the square that it would fly into
  this minute has a storm. A storm further ahead, short of the gate, doesn't count yet. The plane
  gives up its slot, flies that minute inbound and keeps its place in the queue. If both reasons
  apply, the news gives the approach.
- When the player turns the runway, cleared planes still land the old way.
- Flights can be delayed one at a time, or all together by the flow or a ground stop. A delay counts
  from the flight's time in the timetable and its earlier delays, or from now if that's later.
  Flights that are still at home at 20:00 are canceled.
- The forecast has the weather moving up to 15% too fast or too slowly. During a ground stop, the
  board and the forecast show what would happen if it ended now.
- An empty runway is idle only if an end is usable and a flight is late, which is more than 10
  minutes behind. It isn't idle during the gap behind a landing, but the rest of the six minutes
  that it takes to turn it can be.
- An idle minute is "out of position" if, at its end, a plane is holding and none is cleared, or one
  has been in the air over 10 minutes longer than its trip should take. Otherwise it's "holding too
  few".
- A trip counts from when the plane really left. Each inbound minute after it should have ended is a
  minute of holding, at the usual burn. That includes flying back from a go-around, and the minute
  in which a plane finds the stacks full. Cleared and diverting minutes are free.
- Fuel burned in holding costs $1 a kg, at 10, 40 or 110 kg a minute for a light, medium or heavy
  plane. An idle minute costs $1,000, a diversion $8,000 and a cancellation $12,000.
- The news shows the latest event for five minutes, but diversions outrank the rest of their minute.
  Several are counted, and the first six are named in the order of the evening's list.
- The clock stops during the briefing, and while the window is too small. Nothing is saved.
