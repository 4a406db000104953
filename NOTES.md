# Notes

## Rules that must always hold
1. **Levels.** No two planes are assigned the same level of one stack.
2. **Fuel.** A plane diverts before its fuel falls below what it needs to reach its alternate
   airport with a reserve of 30 minutes. An inbound or holding plane diverts for fuel exactly when
   this minute's flying would leave it without the *fuel to land here*, and it flies that minute
   toward its alternate. The fuel to land here takes it to the runway by the nearer gate, and from
   there to its alternate with the reserve. That goes by distance alone, whatever the weather and
   the runway's direction.
3. **Accounts.** Every scheduled flight is accounted for exactly once: it lands, diverts or is
   canceled.
4. **Gaps.** No plane lands too soon behind another. The gap behind a heavy plane is 4 minutes, or 5
   before a light one. It's 3 for a light plane behind a medium one, and otherwise 2. A tailwind of
   5 to 10 knots when a plane is cleared adds a minute to the gap behind it. Landings in opposite
   directions are 6 minutes apart.
5. **Weather.** No plane is ever inside a storm while it's cleared to land. None lands with more
   than 10 knots of wind behind it, or with a storm on its final approach, which is the runway and
   the four squares from the gate. Either of those closes that direction.
6. **Delays.** Only a flight that's still at home can be delayed, by `d`, the flow or a ground stop,
   and none leaves before its time. Whenever a flight may leave, it's the first in the timetable
   whose time has come and whose delay is over. `d` keeps a flight at home until 10 minutes after
   the leaving time that the board shows, in a ground stop too, and so puts that time back at least
   10 minutes. The delay stands if the flow changes, until `u`. Flights that are still at home at
   20:00 are canceled, and `d` does nothing to one that shows "past curfew".
7. **Mistakes.** The evening report charges for both mistakes: the fuel burned in waiting, and the
   idle runway. Cleared and diverting minutes are free, and every minute of waiting is charged
   exactly once. A plane waits:
   - in a stack, where it burns double inside a storm.
   - between stacks, at the usual burn. That's from when the player sends it out of one until it
     joins one or diverts, even if the order has gone.
   - inbound after its trip should have ended, at the usual burn. The trip counts from when it
     really left. This includes flying back from a go-around, and the minute in which it finds the
     stacks full.
8. **Flying by an order.** No plane diverts by itself in a minute that it flies under the player's
   order to a stack.
9. **Giving an order.** An order changes only the picked plane, never moves it or changes its fuel,
   and is refused for one that's cleared.
10. **Sending back.** A plane that's sent back is charged $5,000 exactly once, and never the $8,000
    as well. Its home takes the place of its alternate, which it needn't be able to reach any more.
    It "turns back" in the news and the list, and doesn't set out again. In every other way, it's a
    diversion on the player's order. The order is refused, before the question, for the first of
    these that applies: the plane is cleared, or flying straight home, which takes at least a
    minute, would use any of its reserve.
11. **Refusals.** A refused key never hides any news.

## Other rules

### Planes and stacks
- A plane flies one square of the map a minute, and flies above the weather while it's inbound or
  diverting.
- Fuel is counted in minutes, and each plane carries 30 to 60 for holding. Its spare fuel, which the
  boards' numbers and the fuel colors go by, is what it has over the fuel to land here.
- There are three stacks of six levels. A plane joins above the highest plane, and steps down one
  level a minute into an empty one.
- A plane with no order heads for the stack with the shortest way to the runway, avoiding one that's
  full. It goes up to 30 minutes further to avoid one that's in a storm, and 10 for one that's cut
  off. A stack is full when its top level is taken, and a plane that gets there and finds them all
  full diverts.
- A stack stays on the radar, three squares from the others and two from the final approaches. It
  jumps over what's in its way, and its planes fly after it, still holding. At the radar's edge,
  part of its circuit may be out of sight.

### Landing
- No plane is cleared while a storm lies between it and the final approach, or if it would reach
  the runway without its diversion fuel.
- Planes land in the order that they first reached a stack, unless a later one fits in without
  delaying them. One that would land with 10 minutes or less to spare goes first, from any level,
  and the shortest of fuel before the rest. No plane is cleared past one that's ahead of it in its
  own stack, unless a storm or its fuel keeps that one from making an approach.
- A cleared plane goes around when its approach closes, or when the square that it would fly into
  this minute has a storm. A storm further ahead, short of the gate, doesn't count yet. The plane
  gives up its slot, flies that minute inbound and keeps its place in the queue. If both reasons
  apply, the news gives the approach.
- When the player turns the runway, cleared planes still land the old way.

### Orders
- A plane that's sent to a stack follows it whatever the weather, until it joins it or the order is
  replaced, withdrawn or lapses. An order reserves no level.
- An order to a stack is refused for the first of these that applies: the plane is cleared, it's
  already in that stack, the stack is full, or flying straight there, which takes at least a minute,
  would leave it without the fuel to land here. The order lapses if one of the last two applies just
  before the plane flies, and it then chooses for itself that minute. Planes fly in the order of the
  evening's list, so an earlier one can fill the stack in the same minute.
- A holding plane that's sent elsewhere gives up its level at once and is inbound, but keeps its
  place in the queue. The forecast counts it as due, and the evening's chart leaves it out, like any
  inbound plane.
- A plane that the player diverts gives up any level or order, is on the bill at once, and flies to
  its alternate from the next minute. It's news of the minute on the clock.

### The bill
- Play starts at noon with the first flights under way, so the bill may not start at zero.
- Fuel burned in waiting costs $1 a kg, at 10, 40 or 110 kg a minute for a light, medium or heavy
  plane. An idle minute costs $1,000, a diversion $8,000 and a cancellation $12,000.
- An empty runway is idle only if an end is usable and a flight is late, which is more than 10
  minutes behind. It isn't idle during the gap behind a landing, but the rest of the six minutes
  that it takes to turn it can be.
- An idle minute is "out of position" if, at its end, a plane is holding or between stacks and none
  is cleared, or one has been in the air over 10 minutes longer than its trip should take. Otherwise
  it's "holding too few".

### The screen
- Each day starts on AT HOME, and each board keeps its own pick. The pick stays on a flight until
  that leaves the board, and then passes to the next, or else to the last, whether or not that board
  is showing. The flow and the ground stop can be set from either board, so IN THE AIR shows
  whichever is keeping flights at home.
- IN THE AIR lists the inbound, holding and cleared planes in the order of the evening's list. A "!"
  marks a holding plane if the forecast has both ends closed now, and in each whole minute that its
  spare fuel would last. From the next minute on, one costs two if the forecast has a storm then on
  the square that the plane is in now.
- The forecast has the weather moving up to 15% too fast or too slowly. During a ground stop, the
  board and the forecast show what would happen if it ended now.
- The news shows the latest event for five minutes, but diversions outrank the rest of their minute.
  Several are counted, and the first six are named in the order of the evening's list.
- A refusal takes the place of the upper key line, for three seconds from the latest refused key,
  even if the briefing or a small window hides it meanwhile. It goes sooner if a stack is moved, a
  plane is sent to one, or `x` or `h` asks its question.
- The evening's chart marks each even hour, and leaves out a mark whose time doesn't fit whole.
- Space or Enter turns the briefing's page, and leaves from the last. Escape or `?` leaves at once.
- The clock stops during the briefing, until the question about a diversion is answered, and while
  the window is too small. Nothing is saved.
