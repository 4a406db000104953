# Holding Above the Storm

A management game for the terminal. Thunderstorms drift across the approaches to your airport, and
80 flights are due between noon and seven. A controller lands the planes, and you set the policy:
where they hold, which way the runway faces and who stays at home. You can also send a plane to
another stack, divert it or send it back home. Hold too many in the air and they waste fuel, or
divert. Hold too few and the runway stands idle when the sky clears. The evening report prices both
mistakes, and compares your day with the same day left alone.

```text
 13:12 >        Runway 09 CLOSED by storm                  Wind → 10 kt   Day 7
                      ░░░                        Alder      Birch      Cedar
                  ░░░▒▓↖Northby                 ·  6  ·    ·  6  ·    ·  6  ·
     ·     ·   ░░░▒▒▒▒▒▒▒▒▒░░·     ·     ·      ·  5  ·    ·  5  ·    ·  5  ·
              ░░▒▒▒▒▓▓▓▓▓▒▒▒░░░░                ·  4  ·    ·  4  ·    ·  4  ·
       ┏━●━┓   ░░▒▒▒▓▓▓▓▓▒▒▒▒▒▒░░░              ·  3  ·    ·  3  ·    ·  3  ·
     · ┃ A ┃    ░░░░▒▒▒▒▒▓▓▓▓▒▒▒▒░░·     ·      ·  2  ·    ·  2  ·    ·  2  ·
       ┗━━━┛        ░░▒▒▒▓▓▓▓▓▒▒▒░░░       ↙BR2 WE231 M 45 ·  1  ·    KS211 M 40
                    ░░▒▒▒▓▓▓▓▓▒▒▒░░             7 min out  cut off    9 min out
 ↙Westmoor ·   ×××××××═══▒▓▒▒▒▒▒░░ ·     ·      AT HOME flow 20 an hour
                    ░░░▒▒▒▒▒▒▒░░░░              flight  from   late leave land
                     ░░░▒▒▒▒▒▒▒▒▒░░╭───╮        NV303 M Elmsby      13:13 13:52
     ·     ·     ·    ░░▒▒▓▓▓▓▓▒▒░░│ B │ ·      BR288 L Brindle     13:16 13:43!
                 ╭─●─╮░░▒▒▓▓▓▒▒▒░  ╰───╯        NV296 M Calder   +1 13:19 13:50
                 │ C │ ░░▒▒▒▒▒░░                KS341 M Garnet      13:24 14:13
     ·     ·     ╰───╯ ·░░░░░░     ·     ·      NV347 H Halcyon  +1 13:27 14:20
                     ↑NV252          ↘Saltings  BR331 M Elmsby   +2 13:30 14:09
       ╷now        ╷13:42      ╷14:12           Holding fuel             $2,310
>rwy 09██████████████████~~~~~~~~~~~~~~──────── Idle runway, 0 min           $0
 rwy 27██████████████────────────────────────── Flights lost, 0              $0
 due       2 1 2   1 1 1   2 1 1 1 1 1 1   1 1  Total, 13 landed         $2,310
 13:08 KS211 goes around, as its approach has closed.
 a b c stack  ←↑↓→ move it  r runway  g ground stop  - + flow  v in the air
 j k flight  d delay it  u undo  space pause  f speed  ? help  q quit
```

## Playing
    stet build
    tmp/main            # a day at random
    tmp/main --day 7    # always the same flights and weather

It needs a UTF-8 terminal of at least 80 by 24. A day takes about four minutes, and opens with a
briefing that explains the screen, the orders and the prices.

| Key | What it does |
|-|-|
| `a` `b` `c`, then the arrows | Pick a holding stack, and move it |
| `r` | Turn the runway around |
| `g` | Stop all departures from home, or let them go again |
| `-` `+` | Set how many flights may leave home in an hour |
| `v` | Switch the lower board between AT HOME and IN THE AIR |
| `j` `k` | Pick a flight on that board |
| `d`, `u` | At home: delay it 10 minutes, or undo its delays |
| `s`, `u` | In the air: send it to the picked stack, or withdraw that order |
| `x`, then `y` or `n` | In the air: divert it now |
| `h`, then `y` or `n` | In the air: send it back home, which costs less, if it has the fuel |
| Space, `f` | Pause, or change the speed |
| `?`, `q` | Show the briefing, or quit |
| `l`, `p`, `n` | In the evening: list every flight, play the day again or go on to the next |

A trip takes half an hour or more, so go by the forecast and not the radar: stop flights before the
storm comes, and let them go while it's still overhead. In the air, a `!` marks a holding plane whose
spare minutes of fuel are forecast to run out before either end of the runway opens. They go twice as
fast in a storm, and the `!` allows for the storms that are forecast where the plane is now.

`d` keeps a flight at home until 10 minutes after the leaving time on the board. It keeps its place,
so under a flow it takes the first turn from then on that no earlier flight is ready for.

The controller has two limits, which your orders can make up for:
- A plane with no order chooses its stack without regard to fuel. It may divert on the way, though
  it could have gone by another.
- A plane that can't last until its turn keeps its place. It may hold up one that could have landed.

## What's proved
The numbers are those of the rules in NOTES.md. The proofs hold for any timetable, weather and play,
but they don't rule out a crash. A plane that's *cleared* has been given a minute to land in, which
is its *slot*. It flies to a *gate*, four squares from the runway, and then down the final approach.

1. **Levels.** No two planes are ever assigned the same level of one stack. In every stack, a plane
   comes down when the level below it is empty, one level a minute.
2. **Fuel.** A plane always has the fuel to reach its alternate with 30 minutes left, or its home
   once you've sent it back. A plane that diverts flies straight there.
   - Each minute, a plane in the air moves one square at most and burns one minute's fuel, or two if
     it holds in a storm.
   - No plane stays inbound or holding without the fuel to land here. That's enough to reach the
     runway by the nearer gate, and still divert from there.
   - A holding plane diverts for fuel only if another minute would leave it with less than that. An
     inbound one does so only if a minute's flying toward one of the stacks would, even if it could
     have gone by another.
   - A plane that reaches a stack is turned away only if the top level of every stack is taken.
3. **Accounts.** A day starts with one flight for each line of its timetable, and is over exactly
   when each has landed, diverted or been canceled. No flight is added, dropped or swapped, and one
   that has finished never changes again. The report has each flight in exactly one count, and it's
   the right one.
4. **Gaps.** Any two landings are at least as far apart as NOTES.md says for their weights, the
   tailwind at clearance and a turn of the runway. A plane lands only in the minute of its slot.
5. **Weather.** No plane lands, or stays cleared to land, while there's a storm on its final
   approach or more than 10 knots of wind behind it, and a cleared plane does fly down that
   approach. No minute ends with a cleared plane inside a storm. A plane goes around only if its
   approach has closed, or there's a storm in the square that it would fly into.
6. **Delays.** A delay changes only the chosen flight, and only if it's at home. No flight leaves
   before its time in the timetable, before its delay is over or in a ground stop. With no limit on
   the flow, nothing else keeps it. It's canceled exactly if it's still at home at 20:00.
   - A delay lasts until 10 minutes after the flight's forecast leaving time, and so puts that time
     back by 10 minutes or more. If the time was already past the curfew, nothing changes. That the
     board shows this time, and that it comes true, are only tested.
   - Once a flight's time has come and its delay is over, none that's later in the timetable leaves
     before it.
7. **Mistakes.** The total cost is the fuel burned in waiting, the idle runway and the lost flights,
   at the prices in NOTES.md.
   - A plane waits when it's in a stack, between stacks, or inbound after its trip should have
     ended. Each such minute is charged exactly once, for the fuel that it burned, and no other is.
   - A plane is between stacks from when you send it out of one until it joins one or diverts,
     whatever becomes of the order. It never burns double there.
   - Each of the runway's minutes is recorded once. It's idle exactly when the weather allows a
     landing, the longest gap behind the last one has passed and a flight is late. It's put down to
     "holding too few" or "out of position" as NOTES.md says.
8. **Flying by an order.** An order lapses if its stack is full or too far just before the plane
   flies. Otherwise the plane doesn't divert that minute: it flies straight toward the stack,
   wherever that now is, and keeps the order until it gets there.
9. **Giving an order.** Sending a plane, withdrawing its order, diverting it or sending it back
   changes no other flight, and none that's cleared. It doesn't change the plane's position, its
   fuel or its place in the queue. An order is refused exactly when NOTES.md says, and then changes
   nothing. The screen makes the same check before `x` or `h` asks its question, and there it's only
   tested.
10. **Sending back.** The bill has $5,000 for each plane that you've sent back, and $8,000 for each
    other one that has diverted, once each. A diversion never changes from one kind to the other.

It's also proved that the controller clears a plane only if it would reach the runway with its
diversion fuel. Within one stack, it never passes over a plane that's ahead in the queue and could
make an approach. Planes that are short of fuel lead that queue, and the rest follow in the order
that they came, whatever their levels. A new clearance is for the way that the runway faces, and the
passing of time never changes the player's policy or sends a plane back. The stacks' centers stay on
the radar, apart and off the final approaches.

## What's checked as it runs
The game panics if a plane isn't on the runway when its slot comes, or if a flight is told to do
what its phase doesn't allow, such as to take off twice.

## What's only tested
- The game doesn't crash, and every day ends.
- Which squares a storm covers, and how hard the wind blows. The proofs take the weather as given.
- How long a trip should take, which decides when a flight is late and when its inbound minutes are
  charged, and how much fuel it has for holding.
- Which stack a plane with no order heads for, that a holding plane follows a stack that's moved,
  and that a plane still has its place in the queue when it joins a stack again.
- That each key gives the right order to the plane that's highlighted, and which reason is given
  when an order is refused or lapses.
- That a day with no plane sent back plays and costs as it did before you could send one,
  and that one with no delay keeps its cost under any flow or ground stop.
- That a refused key hides no news (rule 11), and that a pick moves in the same way whether or not
  its board is showing.
- The controller's order between stacks, that no plane delays one that's ahead of it in the queue,
  and that it clears each plane as soon as it can. One that cleared nobody would pass the proofs.
- That the report is given the whole day, and that the screen shows its numbers.
- The limits on the flow, the timetable, the forecast, the `!`, the news, the advice, the keys and
  the rest of the screen.

The tests play whole days at random and check the rules each minute, and they compare the controller
and the departures with slow, plain versions. They also play simple strategies, to check that holding
too many and holding too few both lose to good timing.

## The code
src/day.stet runs a minute of the game, and is the place to start. src/minute.stet spells out what
its claims say of that minute. The rules about one plane are in src/flight.stet, and those between
planes in src/traffic.stet. src/orders.stet says when an order is refused or lapses. src/view.stet
lays out the screen and has the keys.
