import random
import /test/sifter { sifted, steps_of }
import /test/sky { any_size }

test "ten days of thrust are one change" {
  var satellite = sky.launch(1)
  var text = satellite.records(150)
  satellite.decay = -0.5
  text += satellite.records(20)
  satellite.decay = 0.02
  text += satellite.records(150)

  history = sifted(text)
  expect steps_of(history) == [150]
  expect history.changes[0].step.exceeds(:altitude) and not history.changes[0].step.is_jump()
}

test "a steep fall over ten days is one change, and so is a climb over two months" {
  (decay, count) = each((2.0, 20), (-0.5, 120))
  var satellite = sky.launch(1)
  var text = satellite.records(300)
  before = satellite.altitude
  satellite.decay = decay
  text += satellite.records(count)
  moved = satellite.altitude - before
  satellite.decay = 0.02
  text += satellite.records(150)

  history = sifted(text)
  expect steps_of(history) == [300]
  expect (history.changes[0].step.offset.of(:altitude) / moved - 1.0).abs() < 0.05
}

test "strong thrust of any kind and length is a change, in a window that holds it" (seed: u8) {
  (element, altitude) = each(
    (sky.Element.altitude, 800.0),
    (:altitude, 20_200.0),
    (:inclination, 800.0),
    (:eccentricity, 1500.0),
  )
  var rng = random.new(seed)
  var satellite = sky.Satellite { ..sky.launch(seed), altitude, decay: 0.005 }
  if element == :eccentricity { satellite.eccentricity = 0.1 }
  var text = satellite.records(120)
  start = sky.moment(satellite.day)
  each_record = element.slight * any_size(edit rng, 5.0, 20.0)
  for _ in 0..1 + rng.below(150) {
    satellite.coast(0.25)
    satellite.shift(element, each_record)
    satellite.coast(0.25)
    text += satellite.record()
  }

  end = sky.moment(satellite.day)
  text += satellite.records(120)

  [change] = sifted(text).changes else panic("there's one change")
  expect start - 1s <= change.start < start + 1s and end - 1s <= change.end < end + 24h
}

test "the plunge before reentry isn't a change" (seed: u8) {
  var satellite = sky.Satellite { ..sky.launch(seed), altitude: 330.0 }, text = ""
  while satellite.altitude > 190.0 {
    satellite.decay = 0.5 * ((330.0 - satellite.altitude) / 40.0).exp()
    satellite.noise = 1.0 + satellite.decay * 5.0
    text += satellite.records(1)
  }

  history = sifted(text)
  expect history.changes.is_empty() and history.set_aside.size <= 3
}
