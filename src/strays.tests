import random
import /test/sifter { reasons_of, sifted, steps_of }
import /test/sky { any_size }
import ./archive
import ./settings { Settings }

// Whether the middle one of these waits between six records, in hours, is a gap.
fn is_middle_a_gap(hours: [Int; 5]) -> Bool {
  nothing = Amounts.by(_ => 0.0)
  orbits = List.filled_by(6, at => {
    Orbit { epoch: Moment.epoch() + 1h * hours[..at].sum(), state: nothing, rates: nothing }
  })

  Sides.between([0, 1, 2], [3, 4, 5], orbits).are_parted_by_gap()
}

test is_middle_a_gap {
  [12, 12, 36, 12, 12]   => false
  [12, 12, 37, 12, 12]   => true
  [50, 50, 100, 50, 50]  => false
  [49, 50, 100, 50, 50]  => true
  [50, 50, 100, 50, 49]  => true
  [200, 200, 40, 99, 99] => false
}

// --- One bad record ---

test "a single stray is never a change, wherever it is" (seed: u8, meters: i16) {
  (before, after) = each((0, 20), (1, 19), (2, 2), (10, 10), (19, 1), (20, 0))
  var satellite = sky.launch(seed)
  var text = satellite.records(before)
  satellite.coast(0.3)
  text += satellite.stray(higher: F64(meters) / 1000.0)
  text += satellite.records(after)
  expect sifted(text, Settings { persist: 2 }).changes.is_empty()
}

test "one bad record never gives a change, wherever it is and whatever is wrong with it" (
  seed: u8,
) {
  plan = each("RxR", "Rx_R", "R_xR", "R_x_R", "Rxr_R", "R_rxR", "x_R", "R_x", "R(rxr)R", "R(rx)_R")
  var rng = random.new(seed)
  for element in sky.Element.all {
    text = sky.flown(plan, element, element.slight * any_size(edit rng, 0.5, 100.0), edit rng)
    settings = Settings { persist: 2 + rng.below(4), tolerance: 1.0 + rng.float() }
    expect sifted(text, settings).changes.is_empty()
  }
}

test "one bad record never gets a good one set aside" (seed: u8) {
  (plan, bad) = each(("RxR", 12), ("Rx_R", 12), ("R_xR", 12), ("Rxr_R", 12), ("R_rxR", 13))
  var rng = random.new(seed)
  for element in sky.Element.all {
    text = sky.flown(plan, element, element.slight * any_size(edit rng, 1.0, 8.0), edit rng)
    expect sifted(text).set_aside.all(each => {
      each.record.place.line == 2 * bad + 1 and each.reason == :stray
    })
  }
}

test "a slightly low record before a gap is the stray, and not the good one before it" {
  var satellite = sky.launch(1)
  var own = satellite.records(12)
  satellite.coast(0.2)
  bad = satellite.stray(higher: -0.07)
  satellite.coast(4.0)
  own += satellite.records(12)

  history = sifted(own + bad)
  expect archive.text_of(history.kept) == own.bytes and reasons_of(history) == [:stray]
}

test "a small burn that just one record shows is a stray, whatever the options" (seed: u8) {
  settings = Settings { persist: each(2, 3, 6), tolerance: each(1.0, 1.5) }
  is_gap_first = each(true, false)
  var satellite = sky.launch(seed)
  var rest = satellite.records(12)
  if is_gap_first { satellite.coast(12.0) } else { satellite.altitude -= 0.2 }
  lone = satellite.records(1)
  if is_gap_first { satellite.altitude -= 0.2 } else { satellite.coast(12.0) }
  rest += satellite.records(12)

  history = sifted(rest + lone, settings)
  expect history.changes.is_empty() and reasons_of(history) == [:stray]
  expect archive.text_of(history.kept) == rest.bytes
}

test "a bad record between a gap and a mix-up gives no change" (seed: u8) {
  var satellite = sky.launch(seed)
  var own = satellite.records(30)
  satellite.coast(10.0)
  var rest = satellite.stray(higher: -0.2)
  var other = satellite.neighbor(higher: 2.0, ahead: 90.0)
  rest += satellite.records_of(edit other, each(3, 8))
  own += satellite.records(30)

  history = sifted(own + rest)
  expect archive.text_of(history.kept) == own.bytes and history.changes.is_empty()
}

test "a bad record of any kind, between a gap and a mix-up, doesn't hide the return" (seed: u8) {
  is_gap_first = each(true, false)
  var rng = random.new(seed)
  for element in sky.Element.all {
    var satellite = sky.launch(rng.below(1_000_000)), rest = ""
    amount = element.slight * any_size(edit rng, 1.0, 50.0)
    var own = satellite.records(30)
    if is_gap_first {
      satellite.coast(10.0)
      rest += satellite.bad_record(element, amount)
    }

    var other = satellite.neighbor(higher: 2.0, ahead: 90.0)
    rest += satellite.records_of(edit other, 8)
    if not is_gap_first {
      satellite.coast(0.5)
      rest += satellite.bad_record(element, amount)
      satellite.coast(10.0)
    }

    own += satellite.records(30)
    expect sifted(own + rest).changes.is_empty()
  }
}

// --- In a short history ---

test "a bad record doesn't pass for the drift of a very short history" {
  var satellite = sky.launch(1), own = "", bad = ""
  for at, days in [0.1, 0.1, 4.0, 0.1, 0.1] {
    satellite.coast(days)
    if at == 2 {
      bad = satellite.bad_record(:inclination, -0.01)
    } else {
      own += satellite.record()
    }
  }

  history = sifted(own + bad, Settings { persist: 2 })
  expect history.changes.is_empty() and archive.text_of(history.kept) == own.bytes
}

test "one bad record gives no change to two brief spells of tracking" (seed: u8) {
  var rng = random.new(seed)
  count = each(3, 4)
  for element in sky.Element.all {
    var satellite = sky.launch(rng.below(1_000_000)), text = ""
    bad = rng.below(2 * count)
    for at in 0..2 * count {
      satellite.coast(if at == count { 2.0 + 12.0 * rng.float() } else { 0.07 })
      amount = if at == bad { element.slight * any_size(edit rng, 0.5, 100.0) } else { 0.0 }
      text += satellite.bad_record(element, amount)
    }

    expect sifted(text, Settings { persist: 2 + rng.below(2) }).changes.is_empty()
  }
}

test "a short history that looks smooth by luck has no change" {
  seed = each(7664, 8448, 8760, 13_034, 24_012, 24_962)
  expect sifted(sky.short_history_with_stray(seed)).changes.is_empty()
}

test "the doubt about a short history doesn't hide a modest rise" (seed: u8) {
  (count, raised) = each((3, 0.2), (4, 0.1), (6, 0.1))
  var satellite = sky.launch(seed)
  var text = satellite.records(count)
  satellite.altitude += raised
  text += satellite.records(count)
  expect steps_of(sifted(text)) == [count]
}
