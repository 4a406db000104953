# Holding Above the Storm

A management game for the terminal. Thunderstorms drift across the approaches to your airport, and
80 flights are due between noon and seven. A controller lands the planes, and you set the policy:
where they hold, which way the runway faces and who stays at home. Hold too many in the air and they
waste fuel, or divert. Hold too few and the runway stands idle when the sky clears. The evening
report prices both mistakes, and compares your day with the same day left alone.

```text
 13:12 >        Runway 09 CLOSED by storm                  Wind → 10 kt   Day 7
                      ░░░                        Alder      Birch      Cedar
                  ░░░▒▓↖Northby                 ·  6  ·    ·  6  ·    ·  6  ·
     ·     ·   ░░░▒▒▒▒▒▒▒▒▒░░·     ·     ·      ·  5  ·    ·  5  ·    ·  5  ·
              ░░▒▒▒▒▓▓▓▓▓▒▒▒░░░░                ·  4  ·    ·  4  ·    ·  4  ·
       ┏━●━●   ░░▒▒▒▓▓▓▓▓▒▒▒▒▒▒░░░              NV218 M 57 ·  3  ·    ·  3  ·
     · ┃ A ┃    ░░░░▒▒▒▒▒▓▓▓▓▒▒▒▒░░·     ·      WE176 H 51 ·  2  ·    ·  2  ·
       ┗━━━●        ░░▒▒▒▓▓▓▓▓▒▒▒░░░       ↙BR2 WE231 M 58 ·  1  ·    KS211 M 44
                    ░░▒▒▒▓▓▓▓▓▒▒▒░░             7 min out  cut off    9 min out
 ↙Westmoor ·   ×××××××═══▒▓▒▒▒▒▒░░ ·     ·      AT HOME flow 20 an hour
                    ░░░▒▒▒▒▒▒▒░░░░              flight  from   late leave land
                     ░░░▒▒▒▒▒▒▒▒▒░░╭───╮        NV303 M Elmsby      13:13 13:52
     ·     ·     ·    ░░▒▒▓▓▓▓▓▒▒░░│ B │ ·      BR288 L Brindle     13:16 13:43!
                 ╭─●─╮░░▒▒▓▓▓▒▒▒░  ╰───╯        NV296 M Calder   +1 13:19 13:50
                 │ C │ ░░▒▒▒▒▒░░                KS341 M Garnet      13:24 14:13
     ·     ·     ╰───╯ ·░░░░░░     ·     ·      NV347 H Halcyon  +1 13:27 14:20
                     ↑NV252          ↘Saltings  BR331 M Elmsby   +2 13:30 14:09
       ╷now        ╷13:42      ╷14:12           Holding fuel             $2,020
>rwy 09██████████████████~~~~~~~~~~~~~~──────── Idle runway, 6 min       $6,000
 rwy 27██████████████────────────────────────── Flights lost, 0              $0
 due       2 1 2   1 1 1   2 1 1 1 1 1 1   1 1  Total, 11 landed         $8,020
 13:08 NV218 goes around, as its approach has closed.
 a b c stack  ←↑↓→ move it  r runway  g ground stop  - + flow
 j k flight  d delay it  u undo  space pause  f speed  ? help  q quit
```

## Playing
    stet build
    tmp/main            # a day at random
    tmp/main --day 7    # always the same flights and weather

It needs a UTF-8 terminal of at least 80 by 24. A day takes about four minutes, and opens with a
briefing that explains the screen.

| Key | What it does |
|-|-|
| `a` `b` `c`, then the arrows | Pick a holding stack, and move it |
| `r` | Turn the runway around |
| `g` | Stop all departures from home, or let them go again |
| `-` `+` | Set how many flights may leave home in an hour |
| `j` `k`, then `d` or `u` | Pick a flight that's at home, and delay it 10 minutes or undo its delays |
| Space, `f` | Pause, or change the speed |
| `?`, `q` | Show the briefing, or quit |
| `l`, `p`, `n` | In the evening: list every flight, play the day again or go on to the next |

A trip takes half an hour or more, so go by the forecast and not the radar: stop flights before the
storm comes, and let them go while it's still overhead.

## What's proved
- No two planes are ever assigned the same level of one stack.
- Wherever a plane is, it has the fuel to reach its alternate with 30 minutes left. Each minute that
  it's flown, it carries on if that stays true, and otherwise turns for the alternate.
- As a day runs, no flight is added, dropped or swapped, and one that has landed, diverted or been
  canceled never changes again. The report's counts add up to the number of flights.
- No plane lands, or stays cleared to land, while there's a storm on its final approach or more than
  10 knots of wind behind it. The rule stops at the gate, four squares out: a storm can drift over a
  cleared plane on its way there, and the plane flies through it.
- No flight leaves before its time in the timetable, and one that has left can't be delayed.

## What's checked as it runs
- Landing slots are at least 2 minutes apart, 4 behind a heavy plane and 6 when the runway is turned
  around. Each clearance is checked against all the others, and it's proved that there's no way
  round that check.
- A plane lands only on the runway and at the time of its slot, and takes off only once its delay
  is over.

## What's only tested
- Every day ends.
- The controller's order, stepping down, the flow, the ground stop, the forecast, the report's fuel
  and idle totals, and the screen.

The tests play whole days at random and check the rules each minute. They also play simple
strategies, to check that holding too many and holding too few both lose to good timing.

## The code
src/day.stet runs a minute of the game, and is the place to start. The rules about one plane are in
src/flight.stet, and those between planes in src/traffic.stet. src/view.stet lays out the screen and
has the keys.
