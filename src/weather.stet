// Thunderstorms and wind. A day's weather is settled when the day is made, so it can be looked up
// for any time, and nothing that the player does can change it.
import math { tau }
import random { Rng }
import ./clock { Minute }
import ./map { Point, airport }
import ./runway { Direction }

// A tailwind slows the runway from the first of these speeds, in knots, and closes it above the
// second.
const slowing_tailwind = 5
const max_tailwind = 10

// A place or a velocity, in squares of the map.
pub data Vector { x: F64, y: F64 }

// One thunderstorm. It grows until its `peak`, when it's at `center` and has its full `radius`, and
// then it dies away.
pub data Storm {
  center: Vector,
  radius: F64,
  peak: Minute,
  lifetime: Int,
  drift: Vector = Vector { x: 0.0, y: 0.0 },
}

// The wind along the runway, which swings slowly about `mean`. It's positive from the west.
pub data Wind { mean: F64 = 0.0, swing: F64 = 0.0, period: F64 = 360.0, phase: F64 = 0.0 }

pub data Weather { storms: List<Storm> = [], wind: Wind = Wind {} }

// Returns a day's weather: a line of storms that crosses the approaches at about each of these
// times, and some strays.
pub fn Weather.generate(edit rng: Rng, crossings: [Minute]) -> Weather {
  var storms = List<Storm>()
  prevailing = rng.float() * tau
  for crossing in crossings {
    heading = prevailing + uniform(edit rng, -0.7, 0.7)
    storms.append(storm_line(edit rng, crossing + rng.between(-20, 20), heading))
    for _ in 0..2 {
      storms.push(stray(edit rng, crossing + rng.between(-70, 70), heading))
    }
  }

  wind = Wind {
    mean: uniform(edit rng, -2.0, 2.0),
    swing: uniform(edit rng, 7.0, 12.0),
    period: uniform(edit rng, 300.0, 480.0),
    phase: rng.float() * tau,
  }

  Weather { storms, wind }
}

fn storm_line(edit rng: Rng, crossing: Minute, heading: F64) -> List<Storm> {
  drift = polar(uniform(edit rng, 0.14, 0.19), heading)
  middle = Vector { x: uniform(edit rng, -2.0, 2.0), y: uniform(edit rng, -1.0, 1.0) }
  spacing = polar(uniform(edit rng, 3.0, 4.5), heading + tau / 4.0 + uniform(edit rng, -0.6, 0.6))
  [0.0, -1.0, 1.0].map(offset => Storm {
    center: Vector { x: middle.x + spacing.x * offset, y: middle.y + spacing.y * offset },
    radius: uniform(edit rng, 2.8, 4.0) - offset.abs(),
    peak: crossing + rng.between(-6, 6),
    lifetime: rng.between(170, 230),
    drift,
  })
}

fn stray(edit rng: Rng, peak: Minute, heading: F64) -> Storm {
  Storm {
    center: Vector { x: uniform(edit rng, -10.0, 10.0), y: uniform(edit rng, -6.0, 6.0) },
    radius: uniform(edit rng, 1.3, 2.2),
    peak,
    lifetime: rng.between(70, 120),
    drift: polar(uniform(edit rng, 0.08, 0.14), heading),
  }
}

fn uniform(edit rng: Rng, low: F64, high: F64) -> F64 { low + rng.float() * (high - low) }

fn polar(length: F64, angle: F64) -> Vector {
  Vector { x: length * angle.cos(), y: length * angle.sin() }
}

// A storm at one moment. `twist` turns its lobes, so that its outline churns as it drifts.
data Cell { center: Vector, radius: F64, twist: F64 }

// The weather at one moment. `wind` is in knots, and is positive from the west.
pub type Sky { cells: List<Cell>, pub readonly wind: Int }

pub fn Weather.at(self, time: Minute) -> Sky {
  knots = @wind.mean + @wind.swing * (F64(time) / @wind.period * tau + @wind.phase).sin()
  Sky {
    cells: @storms.filter_map(storm => storm.at(time)),
    wind: knots.round().to_int() else panic("the wind is a few knots"),
  }
}

fn Storm.at(self, time: Minute) -> Cell? {
  if (time - @peak).abs() * 2 >= @lifetime { return none }
  age = F64(time - @peak)
  Cell {
    center: Vector { x: @center.x + @drift.x * age, y: @center.y + @drift.y * age },
    radius: @radius * (1.0 - (age * 2.0 / F64(@lifetime)).powi(2)),
    twist: F64(@peak) + age / 25.0,
  }
}

// What the radar sees. Rain is harmless, and a core is no worse than the rest of its storm.
pub type Echo = clear | rain | storm | core

pub fn Sky.echo(self, place: Vector) -> Echo {
  nearest = @cells.map(cell => cell.radii_to(place)).min() else return :clear
  if nearest < 0.5 {
    :core
  } else if nearest < 1.0 {
    :storm
  } else if nearest < 1.35 {
    :rain
  } else {
    :clear
  }
}

// Returns how far away a place is, as a multiple of the distance to the cell's edge.
fn Cell.radii_to(self, place: Vector) -> F64 {
  (x, y) = (place.x - @center.x, place.y - @center.y)
  angle = y.atan2(x)
  lobes = 0.1 * (2.0 * angle - @twist).sin() + 0.1 * (3.0 * angle + @twist).sin()
  (x * x + y * y).sqrt() / (@radius * (1.0 + lobes))
}

pub fn Sky.has_storm_at(self, square: Point) -> Bool {
  @echo(Vector { x: F64(square.x), y: F64(square.y) }) is :storm | :core
}

pub fn Sky.has_storm_between(self, start: Point, end: Point) -> Bool {
  // **Weather.** The controller's claims rest on this, so it may skip no square of the way.
  spec track = start.track_to(end)
  claim result == any minute in 0..=start.minutes_to(end) { @has_storm_at(track[minute]) }
  claim if @has_storm_at(start) { result }

  start.track_to(end).any(square => @has_storm_at(square))
}

// The state of the final approach in one direction.
pub type Approach = open | tailwind | too_windy | stormy

pub fn Approach.is_usable(self) -> Bool { self is :open | :tailwind }

// Returns whether the runway and the four squares before it are free of storms, with at most 10
// knots of wind from behind.
pub spec fn Sky.is_safe_to_land(self, direction: Direction) -> Bool {
  heading = if direction is :eastward { 1 } else { -1 }
  heading * @wind <= 10
    and every out in 0..=4 { not @has_storm_at(Point { x: -heading * out, y: 0 }) }
}

pub fn Sky.approach(self, direction: Direction) -> Approach {
  claim (result is :open | :tailwind) == @is_safe_to_land(direction)

  tailwind = match direction {
    :eastward => @wind
    :westward => -@wind
  }

  is_stormy = @has_storm_between(direction.gate, airport)

  // The track from the gate runs straight down the final approach.
  spec track = direction.gate.track_to(airport)
  spec heading = if direction is :eastward { 1 } else { -1 }
  prove track.size == 5 and track[0] == Point { x: -4 * heading, y: 0 }
  prove every out in 0..=4 { track[4 - out] == Point { x: -heading * out, y: 0 } }

  if is_stormy {
    :stormy
  } else if tailwind > max_tailwind {
    :too_windy
  } else if tailwind >= slowing_tailwind {
    :tailwind
  } else {
    :open
  }
}

pub fn Sky.is_flyable(self) -> Bool {
  claim result == (@is_safe_to_land(:eastward) or @is_safe_to_land(:westward))

  Direction.all.any(direction => @approach(direction).is_usable())
}
