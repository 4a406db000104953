# Notes

## Open questions about the spec
- Does "delay flights" mean one flight at a time, or a policy for all of them? The game offers both.
- When is an empty runway a mistake? Here, only if the weather allows a landing at one end or the
  other, and a flight is late.
- The spec doesn't say what happens when every stack is full, or to a flight that's never let go.
  The first diverts, and the second is canceled in the evening.

## Rules that must always hold
1. No two planes are assigned the same level of one stack.
2. A plane diverts before its fuel falls below what it needs to reach its alternate airport with a
   reserve.
3. Every scheduled flight is accounted for exactly once: it lands, diverts or is canceled.
4. No plane lands too soon behind another, and the gap is longer behind a heavy one.
5. No plane lands through a storm, or with too much wind behind it.
6. Only a flight that's still at home can be delayed, and none leaves before its time.
7. The evening report charges for both mistakes: the fuel burned in holding, and the idle runway.
