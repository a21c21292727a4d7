import /test/sky
import ./findings { File, Subjects }
import ./settings { Settings }

// Each loss is its age and its km a day.
fn medians(losses: [(Duration, F64)], last_altitude: F64) -> (F64, F64)? {
  steep_fall(losses.map(((age, km_a_day)) => Loss { age, km_a_day }), last_altitude)
    .map(fall => (fall.lately, fall.before))
}

test "a steep fall is at least 0.1 km a day, over ten times the rate before, and below 2,000 km" {
  expect medians([(99h, 0.005), (0h, 0.1)], 500.0) == (0.1, 0.005)
  expect medians([(99h, 0.005), (0h, 0.099)], 500.0) is none
  expect medians([(99h, 0.125), (0h, 1.251)], 500.0) == (1.251, 0.125)
  expect medians([(99h, 0.125), (0h, 1.25)], 500.0) is none
  expect medians([(99h, -0.001), (0h, 0.1)], 1999.9) == (0.1, -0.001)
  expect medians([(99h, -0.001), (0h, 0.1)], 2000.0) is none
  expect medians([(99h, 0.0), (0h, -1.0)], 500.0) is none
}

test "the last three days are compared with the 365 before them, if both have pairs" {
  expect medians([(72h + 1us, 0.01), (72h, 1.0)], 500.0) == (1.0, 0.01)
  expect medians([(368 * 24h, 0.01), (0h, 1.0)], 500.0) == (1.0, 0.01)
  expect medians([(368 * 24h + 1us, 0.01), (0h, 1.0)], 500.0) is none
  expect medians([(72h, 0.01), (0h, 1.0)], 500.0) is none
  expect medians([(99h, 0.01)], 500.0) is none
  expect medians([], 500.0) is none
}

test "one odd pair moves neither median" {
  expect medians([(99h, 0.01), (98h, 9.0), (97h, 0.02), (1h, 1.0), (0h, 2.0)], 500.0) == (1.5, 0.02)
  expect medians([(99h, 0.01), (2h, 0.01), (1h, 9.0), (0h, 0.01)], 500.0) is none
}

fn fall_and_changes(text: Str) -> (Bool, Int) {
  files = [File { name: "a", contents: text.bytes }]
  sifted = findings.examine(files, Subjects {}, none, Settings { persist: 2 }).reviewed
  (at_end(sifted) is not none, sifted.changes.size)
}

test "a change's window is left out, even if it's one of only two pairs in the last days" {
  var satellite = sky.launch(1), text = ""
  for at in 0..40 {
    satellite.coast(2.0)
    if at == 38 { satellite.altitude -= 3.0 }
    text += satellite.record()
  }

  expect fall_and_changes(text) == (false, 1)
}

test "it's the last record that has to be below 2,000 km" {
  (altitude, is_told) = each((2003.0, true), (2030.0, false))
  var satellite = sky.Satellite { ..sky.launch(1), altitude, decay: 0.001 }
  var text = satellite.records(60)
  satellite.decay = 0.7
  text += satellite.records(30)
  expect fall_and_changes(text) == (is_told, 0)
}
