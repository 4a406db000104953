# Reviews

## 2027-01-08, at 93ccd3b
Nothing was wrong in the levels, the fuel, the accounts or the bill, and nothing crashed. There are
two small bugs on the screen, and two matters for the owner.

### What was tried
- Days 1 to 1,000, four ways each: left alone, turning the runway when it closes, and with few and
  with many random policies and orders, including `h`. Every day ended, every plane that landed here
  had its diversion fuel, and every total matched a separate sum over the flights.
- 24 whole days of random keys through the screen, at several sizes. Each `y` added just its price,
  and no other key got past a question. `p` then gave the day afresh.
- The built game in a terminal: `h` and `y` pressed twice, `h` and `x` in one minute, a window that
  shrinks during a question, no terminal, and day 4294967295 at 400 by 120 with a ground stop all
  day, followed by `n`. That day kept pace with the fastest speed.

### Bugs, worst first
1. **A plane that takes off can take IN THE AIR's pick while that board is hidden.**
   - Input: on day 1, paused at 12:00, press `d` ten times, which keeps TQ173 at home until 13:46.
     Press `v`, and `j` down to the last row, NV186. Press `v`, let the clock run to 13:48 and press
     `v` again.
   - Right answer: WE223 is picked. NOTES.md says that the pick passes to the next flight when its
     own leaves the board, and then stays there. NV186 diverts at 13:42, when the next is WE223. The
     game does pick WE223 if IN THE AIR is left showing.
   - What it did: TQ173 is picked. The highlight shows that, so little harm comes of it.
2. **The evening's chart can cut off its last time.**
   - Input: on day 4294967295, press `g` at noon, and look at the report at 80 by 24.
   - Right answer: the last mark reads "╵20:00" or is left out, since everything must fit 80 by 24.
   - What it did: it reads "╵20".

### For the owner to decide
- **Should a plane with no order head for a stack that it hasn't the fuel for?** README.md says that
  the proof leaves open which stack an inbound plane heads for, and the choice in NOTES.md takes no
  account of fuel. So a plane that goes around can set off for a stack that `s` would refuse as too
  far, and divert on the way, though it could have gone by another. That happened to 34 planes in
  1,000 days left alone, where `s` would have saved none. It can cost a landing once the runway is
  being turned, though only one in 1,000 days. On day 733, press `r` whenever the end in use is
  closed and the other is usable. At 16:36, BR558 is heading for Alder with 9 minutes to spare, and
  it goes on to divert. Sent to Cedar then, it lands at 16:52, and the day costs $264,770 in place
  of $273,460.
- **Should `h` refuse a plane that can't get home with its reserve?** This is the open question in
  NOTES.md, and the game does as that says. On day 1 at 13:41, `h` on NV186 is refused, and a minute
  later the plane diverts by itself, for $8,000 in place of $5,000. The ticket names no such
  refusal, but this one keeps the reserve, and the briefing mentions it.
