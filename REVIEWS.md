# Reviews

## 2027-01-08, at 93ccd3b
Nothing was wrong in the levels, the fuel, the accounts or the bill, and nothing crashed. There are
two small bugs on the screen, and two matters for the owner.

### What was tried
- Days 1 to 1,000, four ways each: left alone, turning the runway when it closes, and with few and
  with many random policies and orders, including `h`. Every day ended, every plane that landed here
  had its diversion fuel, and every total matched a separate sum over the flights.
- 24 whole days of random keys through the screen, at several sizes. Each `y` added just its price,
  and no other key got past a question. `p` then gave the day afresh.
- The built game in a terminal: `h` and `y` pressed twice, `h` and `x` in one minute, a window that
  shrinks during a question, no terminal, and day 4294967295 at 400 by 120 with a ground stop all
  day, followed by `n`. That day kept pace with the fastest speed.

### Bugs, worst first
1. **A plane that takes off can take IN THE AIR's pick while that board is hidden.**
   - Input: on day 1, paused at 12:00, press `d` ten times, which keeps TQ173 at home until 13:46.
     Press `v`, and `j` down to the last row, NV186. Press `v`, let the clock run to 13:48 and press
     `v` again.
   - Right answer: WE223 is picked. NOTES.md says that the pick passes to the next flight when its
     own leaves the board, and then stays there. NV186 diverts at 13:42, when the next is WE223. The
     game does pick WE223 if IN THE AIR is left showing.
   - What it did: TQ173 is picked. The highlight shows that, so little harm comes of it.
2. **The evening's chart can cut off its last time.**
   - Input: on day 4294967295, press `g` at noon, and look at the report at 80 by 24.
   - Right answer: the last mark reads "╵20:00" or is left out, since everything must fit 80 by 24.
   - What it did: it reads "╵20".

### For the owner to decide
- **Should a plane with no order head for a stack that it hasn't the fuel for?** README.md says that
  the proof leaves open which stack an inbound plane heads for, and the choice in NOTES.md takes no
  account of fuel. So a plane that goes around can set off for a stack that `s` would refuse as too
  far, and divert on the way, though it could have gone by another. That happened to 34 planes in
  1,000 days left alone, where `s` would have saved none. It can cost a landing once the runway is
  being turned, though only one in 1,000 days. On day 733, press `r` whenever the end in use is
  closed and the other is usable. At 16:36, BR558 is heading for Alder with 9 minutes to spare, and
  it goes on to divert. Sent to Cedar then, it lands at 16:52, and the day costs $264,770 in place
  of $273,460.
- **Should `h` refuse a plane that can't get home with its reserve?** This is the open question in
  NOTES.md, and the game does as that says. On day 1 at 13:41, `h` on NV186 is refused, and a minute
  later the plane diverts by itself, for $8,000 in place of $5,000. The ticket names no such
  refusal, but this one keeps the reserve, and the briefing mentions it.

## 2027-01-08, a second review, at 11bc682
The code is the same as above, so those findings stand. This review looked elsewhere, and found two
small bugs in the news line and four matters for the owner. Nothing crashed.

### What was tried
- AT HOME against what then happened, on days 1 to 100, at each flow and each hour from 13:00 to
  19:00. Every flight left or was canceled as shown. On days 1 to 20, `d` and then `u` on each
  flight that was to leave put the board back as it was.
- Days 1 to 500, for the `!` in the air, and for slots kept for planes that can't use them.
- The built game in a terminal: a key held down, 1,100 delays of one flight, paging the evening's
  list, pasted text, bad bytes and bad options. During a question, `q`, Ctrl-C, SIGINT, SIGTERM and
  SIGHUP each ended it and put the terminal back, and closing the terminal ended it too. README.md's
  picture is still true. Each example below was seen in the built game.

### Bugs, worst first
1. **A refused key can hide the news of diversions altogether.**
   - Input: on day 1, press `f` for the fastest speed, and pause at 13:36. Press ← five times, the
     last of which is refused, and at once press Space.
   - Right answer: the diversions at 13:38 and 13:42 are in the news. NOTES.md says that it shows
     the latest event for five minutes, and names no exception.
   - What it did: "A stack has to stay on the radar." stayed until 13:55. "Flights lost" went from
     1 to 5, and only the last of those four was ever announced. At the usual speed, a refusal hides
     five or six minutes of news.
2. **A second refusal in the same words can vanish almost at once.**
   - Input: paused, with Alder at the radar's left edge, press ←, and again 2.8 seconds later.
   - Right answer: the second refusal stays long enough to read, as the first does.
   - What it did: it was gone within half a second. The player has just seen those words, so little
     harm comes of it.

### For the owner to decide
The game does as NOTES.md says in each of these.
- **Should `d` cost a flight its place in the flow's queue?** The briefing and README.md say that it
  delays a flight 10 minutes, but under a flow it can be hours. On day 1, set 6 an hour at noon. At
  16:00, one `d` on NV401 moves it from 16:09 to 19:49. Or at 17:00, one `d` on BR464 moves it from
  17:09 to "past curfew". At 10 an hour, the worst in 20 days was 84 minutes, and about one press in
  six didn't move the flight at all. The board shows the new time, and `u` undoes it.
- **Should a plane that can't last until its turn hold up one that could land?** README.md says that
  clearing each plane as soon as possible is only tested, and the proved order within a stack
  requires this wait. On day 379 left alone, BR280 is ahead of BR257 in Alder at 14:16. It's too
  light for the gap at 14:23, and hasn't the fuel for a later one. Both divert, and nobody lands at
  14:23. If `x` diverts BR280 at 14:15, BR257 lands at 14:23, and the day costs $332,720 in place of
  $341,820. A trial controller that passed over such planes landed more on 14 of 500 days left
  alone, and fewer on 2.
- **Should the spare minutes and the `!` allow for a storm's double burn?** The briefing calls the
  number a plane's "minutes left before it diverts", and says that a `!` marks one that's forecast
  to run out before either end opens. On day 3 left alone, the stack board gives WE492 35 minutes at
  15:46, and it has no `!`. It diverts 18 minutes later, at 16:04, when that forecast had both ends
  closed. In 500 days left alone, 881 planes went without a `!` at some time for this reason. The
  screen does say "IN STORM", and warns of the double burn.
- **Should the news count cancellations, as it does diversions?** On day 1 at 6 an hour from noon,
  23 flights are canceled together, and the news is just "20:00 BR815 is canceled at the curfew."
