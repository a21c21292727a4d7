// These tests sift histories with burns in them.
import random
import /test/sifter { orbits_of, sifted, steps_of }
import /test/sky { any_size }
import ./archive
import ./moves { Move }
import ./settings { Settings }

// --- One burn ---

test "a burn is dated between the records around it, and measured" (seed: u8) {
  raised = each(0.15, -0.5, 30.0)
  var satellite = sky.launch(seed)
  var text = satellite.records(30)
  satellite.coast(0.2)
  satellite.altitude += raised
  burn = sky.moment(satellite.day)
  text += satellite.records(30)

  history = sifted(text)
  expect steps_of(history) == [30] and history.set_aside.is_empty()
  expect history.changes[0].start < burn < history.changes[0].end
  expect (history.changes[0].step.offset.of(:altitude) - raised).abs() < 0.03
}

test "a tilt through any inclination changes the inclination and nothing else" {
  degrees = each(1..180)
  var satellite = sky.Satellite { ..sky.launch(degrees), inclination: F64(degrees) - 0.01 }
  var text = satellite.records(20)
  satellite.inclination += 0.02
  text += satellite.records(20)

  history = sifted(text)
  expect steps_of(history) == [20] and history.set_aside.is_empty()
  expect history.changes[0].step.exceeded() == [:inclination]
}

test "other kinds of orbit work too" {
  (altitude, inclination, eccentricity) = each(
    (410.0, 51.6, 0.0),
    (600.0, 0.0, 0.001),
    (20_200.0, 55.0, 0.01),
    (20_200.0, 63.4, 0.72),
    (35_786.0, 0.02, 0.0002),
  )
  var satellite = sky.Satellite { ..sky.launch(1), altitude, inclination, eccentricity }
  var text = satellite.records(40)
  satellite.altitude += 1.0
  text += satellite.records(40)
  history = sifted(text)
  expect steps_of(history) == [40] and history.set_aside.is_empty()
}

test "a small drop isn't passed off as a storm by skipping the records around it" (seed: u8) {
  var satellite = sky.Satellite { ..sky.launch(seed), decay: 0.1 }
  var text = satellite.records(40)
  satellite.altitude -= 0.6
  text += satellite.records(40)

  history = sifted(text, Settings { persist: each(3, 6) })
  expect steps_of(history) == [40] and history.set_aside.is_empty()
}

// --- Burns that undo each other ---

test "a real trip away and back is two changes" (seed: u8) {
  (raised, count, lowered) = each((0.4, 4, 0.4), (-0.4, 20, -0.4), (3.0, 3, 3.0), (0.15, 40, 0.4))
  var satellite = sky.launch(seed)
  var text = satellite.records(50)
  satellite.altitude += raised
  text += satellite.records(count)
  satellite.altitude -= lowered
  text += satellite.records(50)

  history = sifted(text)
  expect steps_of(history) == [50, 50 + count] and history.set_aside.is_empty()
}

test "a drop that's made good during a long gap isn't taken for a mix-up" {
  var satellite = sky.launch(1)
  var text = satellite.records(60)
  satellite.altitude -= 1.0
  text += satellite.records(8)
  satellite.altitude += 1.0
  satellite.coast(24.0)
  text += satellite.records(60)

  history = sifted(text)
  expect steps_of(history) == [60, 68] and history.set_aside.is_empty()
}

test "a burn that enough records show is a change, however the next ones undo it" (seed: u8) {
  (decay, days) = (each(0.02, 0.08, 0.2), each(0.5, 1.0))
  var rng = random.new(seed), satellite = sky.Satellite { ..sky.launch(seed), decay }
  persist = 2 + rng.below(3)
  var text = satellite.records_every(days, 40), expected = List<Int>()
  var raised = any_size(edit rng, 0.2 + 12.0 * decay * days, 0.5 + 30.0 * decay * days)
  for _ in 0..2 + rng.below(3) {
    // A smaller drop than this could be a storm.
    if raised < 0.0 { raised = min(raised, -0.1 - 9.0 * decay * days) }
    wait = days * rng.float()
    satellite.coast(wait)
    satellite.altitude += raised
    expected.push(text.lines().size / 2)
    text += satellite.records_every(days - wait, 1)
    text += satellite.records_every(days, persist - 1 + rng.below(2))
    raised *= -0.5 - 0.7 * rng.float()
  }

  text += satellite.records_every(days, 40)
  history = sifted(text, Settings { persist })
  expect steps_of(history) == expected and history.set_aside.is_empty()
}

// --- Frequent burns ---

test "regular small boosts are all found" (seed: u8) {
  var satellite = sky.launch(seed)
  var text = satellite.records(20)
  for _ in 0..5 {
    satellite.altitude += 0.2
    text += satellite.records(20)
  }

  expect steps_of(sifted(text)) == [20, 40, 60, 80, 100]
}

test "sixty drops, one at every third record, are sixty changes" {
  var satellite = sky.launch(1)
  var text = satellite.records_every(1.0, 30)
  for _ in 0..60 {
    satellite.altitude -= 1.0
    text += satellite.records_every(1.0, 3)
  }

  text += satellite.records_every(1.0, 30)
  expect steps_of(sifted(text)) == List.filled_by(60, at => 30 + 3 * at)
}

test "a campaign of any pace and length hides no burn, in it or on either side" (seed: u8) {
  set_time_limit(120s)
  days = each(0.3, 1.0)
  var rng = random.new(seed), satellite = sky.launch(seed), expected = List<Int>()
  persist = 2 + rng.below(3)
  (pace, size) = (persist + rng.below(2), any_size(edit rng, 0.4, 2.0))
  var text = satellite.records_every(days, 20)
  campaign = List.filled_by(5 + rng.below(40), _ => (size * (1.0 + 0.2 * rng.float()), pace))
  for (raised, count) in [(-0.5, 15)] + campaign + [(size, 15), (-0.5, 20)] {
    satellite.altitude += raised
    expected.push(text.lines().size / 2)
    text += satellite.records_every(days, count)
  }

  history = sifted(text, Settings { persist })
  expect steps_of(history) == expected and history.set_aside.is_empty()
}

// --- Burns that show late ---

test "burns that show up to --lag late are all changes, and cost no record" (seed: u8) {
  days = each(0.5, 1.0)
  var rng = random.new(seed), satellite = sky.launch(seed), expected = List<Int>()
  var text = satellite.records_every(days, 30)
  for _ in 0..2 + rng.below(3) {
    text += satellite.burn_unseen(any_size(edit rng, 0.5, 10.0), days, rng.below(5))
    expected.push(text.lines().size / 2)
    text += satellite.records_every(days, 6 + rng.below(15))
  }

  history = sifted(text, Settings { lag: 96h })
  expect steps_of(history) == expected and history.set_aside.is_empty()
}

test "a jump that no burn within --lag could make still shows a mix-up" {
  (drop, rise, days_late, is_mix_up) =
    each((-2.0, 10.0, 2.5, false), (-2.0, 10.0, 4.0, true), (-10.0, 2.0, -2.5, true))
  var satellite = sky.launch(1)
  var text = satellite.records(40)
  for raised in [drop, rise] {
    satellite.altitude += raised
    satellite.anomaly -= 1.18 * raised * days_late  // A km higher loses 1.18 degrees a day.
    text += satellite.records(if raised < 0.0 { 20 } else { 40 })
  }

  history = sifted(text, Settings { lag: 72h })
  expect steps_of(history) == if is_mix_up { [40] } else { [40, 60] }
  expect is_mix_up or history.changes.all(change => change.step.is_jump())
}

test "late burns don't part our records, so that a neighbor outnumbers them in a trade" {
  var satellite = sky.launch(1)
  var other = satellite.neighbor(higher: 1.0, ahead: 90.0)
  var own = satellite.records_every(0.5, 26)
  own += satellite.burn_unseen(-2.0, 0.5, 4)
  own += satellite.records_every(0.5, 30)
  var rest = other.records_every(0.5, 60)
  swap(edit satellite.number, edit other.number)
  rest += satellite.records_every(0.5, 40) + other.records_every(0.5, 40)

  history = sifted(own + rest, Settings { lag: 72h })
  expect archive.text_of(history.kept) == own.bytes and steps_of(history) == [30]
}

test "a late burn accounts for a jump of over half an orbit" {
  var satellite = sky.launch(1)
  var text = satellite.records_every(0.5, 40)
  for raised in [-65.0, 75.0] {
    text += satellite.burn_unseen(raised, 0.5, 5)
    text += satellite.records_every(0.5, 30)
  }

  history = sifted(text, Settings { lag: 72h })
  expect steps_of(history) == [45, 80] and history.set_aside.is_empty()
  orbits = orbits_of(text)
  for change in history.changes {
    expect change.step.is_jump()
    expect Move.between(orbits[change.at - 1], orbits[change.at], history.gauge).jump == :late_burn
  }
}
