import ./samples { storm_over }

test "a storm on one approach leaves the other open" {
  sky = storm_over(-4, 0, 700, 800).at(750)
  expect sky.approach(:eastward) == :stormy and sky.approach(:westward) == :open
  expect sky.is_flyable()
}

test "a storm over the runway closes both approaches, for as long as it lasts" {
  weather = storm_over(0, 0, 700, 800)
  expect weather.at(700).is_flyable() and weather.at(800).is_flyable()
  expect not weather.at(each(701..800)).is_flyable()
}

test "a storm drifts, and has a core inside it and rain around it" {
  var weather = storm_over(0, 0, 0, 2000)
  weather.storms[0].drift = Vector { x: 0.1, y: 0.0 }
  sky = weather.at(1060)
  expect [6.0, 7.4, 8.4, 10.0].map(x => sky.echo(Vector { x, y: 0.0 }))
    == [:core, :storm, :rain, :clear]
  expect not sky.has_storm_at(airport)
}

test "a tailwind slows an approach, and then closes it" {
  (knots, expected) = each(
    (4.0, Approach.open),
    (5.0, Approach.tailwind),
    (10.0, Approach.tailwind),
    (11.0, Approach.too_windy),
  )
  from_west = Weather { wind: Wind { mean: knots } }.at(0)
  expect from_west.approach(:eastward) == expected and from_west.approach(:westward) == :open

  from_east = Weather { wind: Wind { mean: -knots } }.at(0)
  expect from_east.approach(:westward) == expected and from_east.approach(:eastward) == :open
}

test "a line of storms closes the airport near its time, and then moves on" (seed: u32) {
  var rng = random.new(seed)
  weather = Weather.generate(edit rng, [800])
  expect any time in 760..840 { not weather.at(time).is_flyable() }
  expect weather.at(640).is_flyable() and weather.at(960).is_flyable()
}
