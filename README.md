# Holding Above the Storm

This is a management game for the terminal. Thunderstorms drift across the approaches to your
airport, and 80 flights are due between noon and seven. Your job is to get through the day as
cheaply as you can.

A controller lands the planes, and you set the policy. You choose which way the runway faces, who
stays at home, and where to put the three *stacks*, in which planes circle at separate levels until
they're *cleared* to land. If you hold too many in the air, they waste fuel or divert. If you hold
too few, the runway stands idle when the sky clears. The evening report prices both mistakes, and
compares your day with the same day left alone.

## An example
You need a UTF-8 terminal of at least 80 by 24. A day's number fixes its flights and its weather,
and without `--day` you get one at random.

    stet build
    tmp/main --day 7

1. Press Space twice, to page through the briefing. The clock starts at 12:00.
2. When it reads 13:12, about 36 seconds later, press Space to pause.
3. Press `-` once, to limit the flow of flights from home to 20 an hour.

At 80 by 24, you then see this:

```text
 13:12 PAUSED   Runway 09 CLOSED by storm                  Wind → 10 kt   Day 7
                      ░░░                        Alder      Birch      Cedar
                  ░░░▒▓↖Northby                 ·  6  ·    ·  6  ·    ·  6  ·
     ·     ·   ░░░▒▒▒▒▒▒▒▒▒░░·     ·     ·      ·  5  ·    ·  5  ·    ·  5  ·
              ░░▒▒▒▒▓▓▓▓▓▒▒▒░░░░                ·  4  ·    ·  4  ·    ·  4  ·
       ┏━●━┓   ░░▒▒▒▓▓▓▓▓▒▒▒▒▒▒░░░              ·  3  ·    ·  3  ·    ·  3  ·
     · ┃ A ┃    ░░░░▒▒▒▒▒▓▓▓▓▒▒▒▒░░·     ·      ·  2  ·    ·  2  ·    ·  2  ·
       ┗━━━┛        ░░▒▒▒▓▓▓▓▓▒▒▒░░░       ↙BR2 WE231 M 45 ·  1  ·    KS211 M 40
                    ░░▒▒▒▓▓▓▓▓▒▒▒░░             7 min out  cut off    9 min out
 ↙Westmoor ·   ×××××××═══▒▓▒▒▒▒▒░░ ·     ·      AT HOME flow 20 an hour
                    ░░░▒▒▒▒▒▒▒░░░░              flight  from   late leave land
                     ░░░▒▒▒▒▒▒▒▒▒░░╭───╮        NV303 M Elmsby      13:13 13:52
     ·     ·     ·    ░░▒▒▓▓▓▓▓▒▒░░│ B │ ·      BR288 L Brindle     13:16 13:43!
                 ╭─●─╮░░▒▒▓▓▓▒▒▒░  ╰───╯        NV296 M Calder   +1 13:19 13:50
                 │ C │ ░░▒▒▒▒▒░░                KS341 M Garnet      13:24 14:13
     ·     ·     ╰───╯ ·░░░░░░     ·     ·      NV347 H Halcyon  +1 13:27 14:20
                     ↑NV252          ↘Saltings  BR331 M Elmsby   +2 13:30 14:09
       ╷now        ╷13:42      ╷14:12           Holding fuel             $2,310
>rwy 09██████████████████~~~~~~~~~~~~~~──────── Idle runway, 0 min           $0
 rwy 27██████████████────────────────────────── Flights lost, 0              $0
 due     1 1 1 2   1 1 1   2 1 1 1 1 1 1   1 1  Total, 13 landed         $2,310
 13:08 KS211 goes around, as its approach has closed.
 a b c stack  ←↑↓→ move it  r runway  g ground stop  - + flow  v in the air
 j k flight  d delay it  u undo  space pause  f speed  ? help  q quit
```

The radar, on the left, shows that a storm has closed the runway. Two planes are waiting in the
stacks, at the top right, with 45 and 40 minutes of fuel to spare. The board below them lists the
flights that are still at home, and its `!` warns that BR288 would arrive while both ends of the
runway are closed. Under the radar, the forecast has runway 27 clearing first, and beside that is
your bill so far.

## Playing a day
A day takes about four minutes. It opens with a briefing that explains the screen, the orders and
the prices, and it ends when every flight has landed, diverted or been canceled.

A trip takes about half an hour or more, so go by the forecast and not the radar. Stop flights
before a storm comes, and let them go while it's still overhead. Turn the runway when only its other
end is open, and keep the stacks near the approach and out of the storms. A `!` beside a holding
plane warns that it's forecast to divert before either end opens.

| Key | What it does |
|-|-|
| `a` `b` `c`, then the arrows | Pick a stack, and move it |
| `r` | Turn the runway around |
| `g` | Stop all departures from home, or let them go again |
| `-`, `+` or `=` | Let fewer or more flights leave home in an hour |
| `v` | Switch the lower board between AT HOME and IN THE AIR |
| `j` `k` | Pick a flight on that board |
| `d`, `u` | At home: delay it 10 minutes, or undo its delays |
| `s`, `u` | In the air: send it to the picked stack, or withdraw that order |
| `x`, then `y` or `n` | In the air: divert it now |
| `h`, then `y` or `n` | In the air: send it back home, which costs less, if it has the fuel |
| Space, `f` | Pause, or change the speed |
| `?`, `q` | Show the briefing, or quit |
| `l`, `p`, `n` | In the evening: list every flight, play the day again or go on to the next |

The controller has two limits, which your orders can make up for:
- A plane with no order chooses its stack without regard to fuel. It may divert on the way, though
  it could have gone by another.
- A plane that can't last until its turn keeps its place. It may hold up one that could have landed.

## What's proved
The proofs hold for any timetable, weather and play, but they don't rule out a crash. The numbers
are those of the rules in NOTES.md, which gives each one in full.

1. No two planes are ever assigned the same level of one stack, and planes step down into empty
   levels.
2. A plane can always reach its alternate airport with its reserve, or its home once you've sent it
   back. None goes on waiting without the fuel to land here, and a holding plane diverts for fuel no
   sooner. An inbound one does so only if flying toward one of the stacks would leave it short, even
   if it could have gone by another.
3. Every flight is counted exactly once, and the day is over exactly when all have finished.
4. Any two landings have the gap between them that the rule gives.
5. No plane lands with a storm on its final approach or too much wind behind it, and no minute ends
   with a cleared plane inside a storm.
6. A delay changes only the picked flight, and only at home. Unless it's past curfew, its forecast
   leaving time goes back at least 10 minutes. No flight leaves before its time, in a ground stop or
   ahead of an earlier one that's ready. With no limit on the flow, nothing else holds it up.
7. Each minute of waiting or of idle runway is charged exactly once, and the total is those charges
   and the price of the lost flights.
8. A plane that you send to a stack flies straight there without diverting, unless the order lapses
   because the stack is full or too far.
9. An order changes no other plane, moves none and burns no fuel. It's refused exactly when NOTES.md
   says, and then changes nothing.
10. A plane that you send back is charged $5,000 once, and never the $8,000 as well.

It's also proved that the controller clears only planes with the fuel for the approach. Within one
stack, it never passes over a plane that's ahead in the queue and could make an approach. The
stacks' centers stay on the radar, apart and off the final approaches. A board that has any flights
always has one of them picked.

Two things are checked as the game runs. It panics if a plane isn't on the runway in the minute that
it was cleared for, or if a flight is told to do what it can't, such as to take off twice.

## What's only tested
The tests play whole days at random, compare the controller and the departures with slow, plain
versions, and read the screen after pressing keys. Only they check the following.

- The game doesn't crash, every day ends, and good timing beats holding too many or too few.
- The storms, the wind, the timetable, each trip's length and its fuel for holding are right. The
  proofs take these as given, though a trip's length decides when a flight is late or charged.
- A plane with no order heads for the right stack, a holding plane follows a stack that's moved, and
  one that joins a stack again keeps its place in the queue.
- The controller keeps the order between stacks, lets no plane delay one that's ahead of it, and
  clears each as soon as it can. One that cleared nobody would pass the proofs.
- The flow keeps to its limit, the board shows the forecast leaving times, and those come true.
- Each key gives the right order to the highlighted plane, `x` and `h` check an order before they
  ask about it, and the right reason is given when one is refused or lapses.
- The report is given the whole day, and the screen shows its numbers.
- A refused key hides no news (rule 11), and a pick passes to the right flight even while its board
  is hidden. The forecast, the `!`, the news, the advice and the rest of the screen are right.

## The code
`stet prove` checks the proofs, and `stet test --scripts` runs the tests.

Start with src/day.stet, which runs a minute of the game. src/minute.stet spells out what its claims
say of that minute. The rules about one plane are in src/flight.stet, and those between planes in
src/traffic.stet. src/orders.stet says when an order is refused or lapses. src/view.stet lays out
the screen and has the keys, which change the day through src/app.stet.

A module's tests are beside it, and share the flights and storms in src/samples.tests. The tests of
the screen are in src/screen, with a file for each topic and their tools in player.tests.
