// These tests sift histories with long waits between records.
import random
import /test/sifter { sifted, steps_of }
import /test/sky { any_size }
import ./orbit { Quantity }
import ./settings { Settings }

// Returns four records a day on each side of a gap of a month or two, in which `event` happens.
fn around_gap(seed: Int, before: Int, after: Int, event: fn(edit sky.Satellite)) -> Text {
  var satellite = sky.Satellite { ..sky.launch(seed), decay: 0.005 * F64(seed % 5) }
  var text = satellite.records_every(0.26, before)
  satellite.coast(15.0)
  event(edit satellite)
  satellite.coast(15.0 + 30.0 * satellite.rng.float())
  text + satellite.records_every(0.26, after)
}

test "a gap gives no change to a satellite that only drifted, however near an end" (seed: u8) {
  (before, after) = each((100, 4), (4, 100), (60, 60), (12, 4))
  expect sifted(around_gap(seed, before, after, (edit _) => {})).changes.is_empty()
}

test "a step in a gap is found and measured, however near an end" (seed: u8) {
  (before, after) = each((100, 4), (4, 100), (60, 60))
  (element, quantity, size) = each(
    (sky.Element.inclination, Quantity.inclination, 0.1),
    (:inclination, :inclination, -0.1),
    (:eccentricity, :eccentricity, 0.0015),
    (:altitude, :altitude, 3.0),
  )
  text = around_gap(seed, before, after, (edit satellite) => satellite.shift(element, size))
  history = sifted(text)
  expect steps_of(history) == [before]
  expect (history.changes[0].step.offset.of(quantity) / size - 1.0).abs() < 0.25
}

test "a burn one record from a gap keeps its narrow window, if the far side confirms it" (
  seed: u8,
) {
  (plan, step) = each(("R|r_R", 12), ("R_r|R", 13))
  var rng = random.new(seed)
  text = sky.flown(plan, :altitude, any_size(edit rng, 1.5, 30.0), edit rng)
  history = sifted(text, Settings { persist: 2 + rng.below(4) })
  expect steps_of(history) == [step] and history.set_aside.is_empty()
}

test "three records after a gap are enough to show the orbit before a drop" {
  var satellite = sky.launch(1)
  var text = satellite.records(12)
  satellite.decay = 0.012
  satellite.coast(10.0)
  satellite.decay = 0.02
  text += satellite.records(3)
  satellite.altitude -= 0.14
  satellite.coast(0.5)
  text += satellite.record()
  text += satellite.records(12)

  history = sifted(text)
  expect steps_of(history) == [15] and history.set_aside.is_empty()
}

test "a small step that enough records show is reported, whatever lies beyond them" (seed: u8) {
  (start, end) = each(("R", "R"), ("R", "_R"), ("R_", "R"), ("R_", "_R"), ("", "R"), ("R", ""))
  var rng = random.new(seed)
  persist = 2 + rng.below(4)
  enough = "r".repeat(persist)

  // Each is a little more than drift could do between two records.
  steps = [(sky.Element.altitude, -0.14), (:altitude, 0.06), (:inclination, 0.007), (:node, -0.009)]
  for (element, least) in steps {
    text =
      sky.flown("{start}{enough}|{enough}{end}", element, least * (1.0 + rng.float()), edit rng)
    history = sifted(text, Settings { persist })
    expect steps_of(history) == [12 * start.count("R") + persist] and history.set_aside.is_empty()
  }
}

test "a small drop is found where the records are always days apart" (seed: u8) {
  var satellite = sky.Satellite { ..sky.launch(seed), decay: 0.0, noise: 0.1 }, text = ""
  for at in 0..30 {
    if at == 15 { satellite.altitude -= 0.035 }
    satellite.coast(5.0)
    text += satellite.record()
  }

  expect steps_of(sifted(text)) == [15]
}
