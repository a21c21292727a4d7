import /test/sifter { orbits_of }
import /test/sky

fn gauge_of(orbits: [Orbit], source: drift.Source) -> Gauge {
  Gauge { drift: drift.estimate(orbits, source), settings: Settings {} }
}

// Compares the records on the two sides of whatever `event` does.
fn across(event: fn(edit sky.Satellite)) -> List<Quantity> {
  var satellite = sky.launch(1)
  var text = satellite.records(40)
  satellite.coast(0.1)
  event(edit satellite)
  text += satellite.records(40)
  orbits = orbits_of(text)
  gauge_of(orbits, :cleaned).compare(orbits[39], orbits[40]).exceeded()
}

test "says which quantity stepped" {
  expect across((edit _) => {}) == []
  expect across((edit satellite) => satellite.altitude += 0.1) == [:altitude]
  expect across((edit satellite) => satellite.altitude -= 40.0) == [:altitude]
  expect across((edit satellite) => satellite.inclination += 0.01) == [:inclination]
  expect across((edit satellite) => satellite.eccentricity += 0.0001) == [:eccentricity]
  expect across((edit satellite) => satellite.node += 0.5) == [:node]
  expect across((edit satellite) => satellite.anomaly += 0.5) == [:position]
}

test "a long gap in the tracking isn't a step" {
  days = each(5.0, 30.0, 90.0, 400.0)
  expect across((edit satellite) => satellite.coast(days)) == []
}

test "a magnetic storm isn't a step" {
  expect across((edit satellite) => {
    satellite.decay *= 5.0
    satellite.coast(1.5)
    satellite.decay /= 5.0
  }) == []
}

test "doubled drag and a storm in one long gap aren't a step" {
  expect across((edit satellite) => {
    satellite.decay = 0.029  // Both ends of the gap fall in lulls, with 14.5 m a day.
    satellite.coast(25.0)
    satellite.decay = 0.1
    satellite.coast(1.5)
    satellite.decay = 0.02
  }) == []
}

test "one record is too few to show any drift" {
  var satellite = sky.launch(3)
  orbits = orbits_of(satellite.records(1))
  expect gauge_of(orbits, :raw).agree(orbits[0], orbits[0])
}
