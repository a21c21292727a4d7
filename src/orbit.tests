const start = Elements {
  epoch: Moment.epoch(),
  inclination: 51.64,
  node: 10.0,
  eccentricity: 0.0007,
  perigee: 90.0,
  mean_anomaly: 0.0,
  mean_motion: 15.5,
}

fn is_near(value: F64, expected: F64, within: F64) -> Bool { (value - expected).abs() <= within }

test "each quantity has its own place among the amounts" {
  quantity = each(Quantity.all)
  expect Amounts.by(other => F64(Int(other))).of(quantity) == F64(Int(quantity))
}

test "agrees with well-known orbits" {
  station = Orbit.of(start)
  expect is_near(station.state.of(:altitude), 417.0, within: 1.0)
  expect is_near(station.rates.of(:node), -4.95, within: 0.02)

  // Landsat's plane turns once a year, with the Sun.
  landsat = Orbit.of(Elements { ..start, inclination: 98.21, mean_motion: 14.5711 })
  expect is_near(landsat.rates.of(:node), 0.9856, within: 0.003)

  stationary = Orbit.of(Elements { ..start, inclination: 0.0, mean_motion: 1.0027379 })
  expect is_near(stationary.state.of(:altitude), 35_786.0, within: 1.0)
}

test "an angle's offset is the short way around, after its drift" {
  // A polar orbit's node stands still.
  polar = Elements { ..start, inclination: 90.0, node: 359.0 }
  later = Orbit.of(Elements { ..polar, epoch: start.epoch + 48h, node: 2.0 })
  expect is_near(Orbit.of(polar).offset(later, :node), 3.0, within: 1e-9)
  expect is_near(Orbit.of(polar).offset(later, :node, drift: 181.0), 1.0, within: 1e-9)
}

test "trading perigee for mean anomaly doesn't move the satellite" {
  traded = Orbit.of(Elements { ..start, perigee: 300.0, mean_anomaly: 150.0 })
  expect is_near(Orbit.of(start).offset(traded, :position), 0.0, within: 1e-9)
}
