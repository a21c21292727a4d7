// These tests fly a satellite and a reference, and try the rules on shifts that must always hold.
import csv
import random
import time
import /test/air { Event, Flight }
import /test/sky { Element }
import ./report
import ./sheets
import ./shifts

fn shifts_in(flight: Flight, seed: Int) -> List<shifts.Shift> {
  files = [File { name: "a", contents: flight.archive(seed).into_bytes() }]
  found = examine(files, Subjects { references: [44_002] }, none, Settings {})
  found.decays[0].shifts.map(each => each.shift)
}

// A burn of 20 m to 20 km, or a record that's as far off in one element.
fn draw_mishap(edit rng: random.Rng, is_burn: Bool) -> Event {
  size = sky.any_size(edit rng, 1.0, 1000.0)
  element = Element.all[rng.below(Element.all.size)]
  if is_burn { :burn(0.02 * size) } else { :bad_record(element, element.slight * size) }
}

test "shared drag gives no shift, and nor does one burn or one bad record of either" (seed: u8) {
  set_time_limit(120s)
  var rng = random.new(1000 + Int(seed))
  (decay, altitude_error) = [(0.002, 0.002), (0.006, 0.002), (0.02, 0.002), (0.02, 0.008)][seed % 4]
  calm = Flight { decay, altitude_error, day: 140.0 * rng.float() }
  expect shifts_in(calm, seed) == []
  for is_burn in [true, false] {
    mishap = draw_mishap(edit rng, is_burn)
    expect shifts_in(Flight { ..calm, ours: mishap }, seed) == []
    expect shifts_in(Flight { ..calm, theirs: mishap }, seed) == []
  }
}

// This is the one exception to that rule: a week's loss is no larger than the noise.
test "where drag is faint, noisy tracking can pass for a shift that good tracking doesn't show" {
  (altitude_error, count) = each((0.008, 1), (0.002, 0))
  expect shifts_in(Flight { decay: 0.004, altitude_error, day: 0.0 }, 534).size == count
}

test "a tumble is one shift, whose window holds it" (seed: u8) {
  set_time_limit(120s)
  (factor, trend) = each((3.0, shifts.Trend.faster), (0.3, shifts.Trend.slower))
  day = 50.0 + F64(seed % 40)
  found = shifts_in(Flight { decay: 0.02, altitude_error: 0.002, day, ours: :tumble(factor) }, seed)
  expect found is [shift]
    and shift.turn.trend == trend
    and shift.start < sky.moment(day) < shift.end
}

test "references alter no record, change or verdict, and are sifted as ours is" (seed: u8) {
  set_time_limit(120s)
  var rng = random.new(seed), satellite = sky.launch(seed), text = "", log = List<Maneuver>()
  var other = satellite.neighbor(higher: 1.0, ahead: 90.0)
  for line in 0..4 {
    text += satellite.records(20)
    other.coast(satellite.day - other.day)
    text += other.records(12)
    text += satellite.records(12)
    if rng.below(2) == 0 { text += satellite.records_of(edit other, 1 + rng.below(6)) }
    now = sky.moment(satellite.day)
    trend = [shifts.Trend.faster, :slower].get(rng.below(3))
    log.push(Maneuver {
      line,
      start: now,
      end: now,
      altitude: [1.0].get(rng.below(2)),
      decay: trend,
    })

    satellite.altitude += F64(rng.below(2))
    other.altitude += F64(rng.below(2))
  }

  files = [File { name: "a", contents: text.bytes }]
  settings = Settings { persist: 2 + rng.below(14), tolerance: 0.5 + 20.0 * rng.float() }
  alone = examine(files, Subjects { wanted: 44_001 }, log, settings)
  beside = examine(files, Subjects { wanted: 44_001, references: [44_002] }, log, settings)
  expect archive.text_of(beside.reviewed.kept) == archive.text_of(alone.reviewed.kept)
  expect sheets.changes(beside) == sheets.changes(alone)
  expect sheets.set_aside(beside) == sheets.set_aside(alone)

  reference = examine(files, Subjects { wanted: 44_002 }, none, settings).reviewed
  expect beside.decays[0].weeks
    == weeks.compare(weeks.points_of(alone.reviewed), weeks.points_of(reference))
}

// Bursts of records with burns, strays, repeats, mix-ups and gaps between them, and a log whose
// rows may be late, wrong or long.
fn draw_life(edit rng: random.Rng, seed: Int) -> (Text, List<Maneuver>) {
  var satellite = sky.launch(seed), log = List<Maneuver>()
  var text = satellite.records(8)
  for line in 0..10 {
    start = sky.moment(satellite.day - 2.0 * rng.float())
    if rng.below(2) == 0 {
      end = start + [0h, 30h, 300h][rng.below(3)]
      log.push(Maneuver { line, start, end, altitude: [1.0, -1.0].get(rng.below(3)) })
    }

    var other = satellite.neighbor(higher: 1.0, ahead: 90.0)
    match rng.below(7) {
      0 => text += satellite.stray(higher: 2.0)
      1 => text += satellite.records(1).repeat(2)
      2 => text += satellite.records_of(edit other, 4)
      3 => satellite.coast(5.0)
      else => {
        if rng.below(3) == 0 { text += satellite.stray(higher: 0.5) }
        satellite.altitude += [1.0, -1.0][rng.below(2)]
      }
    }

    text += satellite.records(1 + rng.below(8))
  }

  (text, log)
}

fn rows_of(sheet: Str) -> List<List<Text>> { csv.rows(sheet, ',')[1..] }

// The files that a run without --since writes are cut by hand, going by the times in their rows.
test "--since only takes away what came before it" (seed: u8) {
  set_time_limit(120s)
  var rng = random.new(seed)
  (text, log) = draw_life(edit rng, seed)
  files = [File { name: "a", contents: text.bytes }]
  settings = Settings { lag: 48h }
  all = examine(files, Subjects {}, log, settings)
  epochs = archive.read("a", text).records.map(record => record.epoch())
  for _ in 0..6 {
    since = epochs[rng.below(epochs.size)] + [-1us, 0us, 1us][rng.below(3)]
    stamp = time.Timestamp.of(since).format_fixed(6)
    if all.reviewed.kept.all(record => record.epoch() < since) {
      expect examine(files, Subjects {}, log, settings, since) fails NoSubject.none_since(_)
      continue
    }

    found = examine(files, Subjects {}, log, settings, since)
    changes = rows_of(sheets.changes(all)).filter(row => row[1] > stamp)
    expect rows_of(sheets.changes(found)) == changes

    kept = all.reviewed.kept.filter(record => {
      record.epoch() >= since or changes.any(row => row[9] == "a:{record.place.line}")
    })

    expect archive.text_of(found.reviewed.kept) == archive.text_of(kept)

    (before, after) = (rows_of(sheets.set_aside(all)), rows_of(sheets.set_aside(found)))
    expect after.filter(row => row[2] >= stamp) == before.filter(row => row[2] >= stamp)
    expect after.all(row => (row[2] < stamp) == (row[3] == "too-early"))
    expect after.size + kept.size == epochs.size
    expect found.unseen == all.unseen.filter(row => row.end >= since)

    summary = report.of(found)
    suspects = changes.filter(row => row[2] != "planned")
    expect summary.contains("\nFirst unexpected change: ") == not suspects.is_empty()
    if suspects.first() is some(row) {
      expect summary.contains("\nFirst unexpected change: {row[0][..19].replace("T", " ")} to ")
    }
  }
}
