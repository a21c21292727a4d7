// These tests are of the sift as a whole. Each kind of event has a file of its own: strays.tests,
// gaps.tests, mix_ups.tests, burns.tests and thrust.tests.
import random
import /test/sifter { reasons_of, sifted, steps_of, story_of }
import /test/sky

type Event =
  | quiet(count: Count)
  | gap(days: u8)
  | burn(meters: i16)
  | stray(meters: i16)
  | jump(degrees: u8)
  | reissue
  | neighbor_seen
  | mixed(count: Count)

type Count = Int where 1 <= it <= 8
type Events = List<Event> where it.size <= 30

fn archive_of(events: Events) -> Text {
  var satellite = sky.Satellite { ..sky.launch(1), altitude: 1500.0 }, text = ""
  var other = satellite.neighbor()
  for event in events {
    match event {
      :quiet(count) => text += satellite.records(count)
      :gap(days) => satellite.coast(F64(days % 40))
      :burn(meters) => satellite.altitude += F64(meters) / 1000.0
      :stray(meters) => text += satellite.stray(higher: F64(meters) / 1000.0)
      :jump(degrees) => satellite.anomaly += F64(degrees)
      :reissue => text += satellite.record()
      :neighbor_seen => {
        other.coast(max(satellite.day - other.day, 0.0))
        text += other.records(2)
      }
      :mixed(count) => {
        satellite.coast(max(other.day - satellite.day, 0.0))
        text += satellite.records_of(edit other, count)
      }
    }
  }

  text
}

test "an empty archive has an empty history" { expect sifted("").kept.is_empty() }

test "a quiet history is kept character for character" (seed: u8) {
  var satellite = sky.launch(seed)
  text = satellite.records(60)
  history = sifted(text)
  expect archive.text_of(history.kept) == text.bytes and history.changes.is_empty()
}

test "a quiet orbit right over the poles is kept whole" {
  var satellite = sky.Satellite { ..sky.launch(1), inclination: 89.995 }
  text = satellite.records(100)
  expect satellite.inclination > 90.0

  history = sifted(text)
  expect history.changes.is_empty() and history.set_aside.is_empty()
}

test "each record that isn't kept has its reason" {
  var satellite = sky.launch(1)
  var text = satellite.records(20)
  text += satellite.stray(higher: 2.0)
  text += satellite.records(10)
  text += satellite.records(1).repeat(2)
  satellite.coast(0.0001)
  text += satellite.record()
  text += satellite.records(10)
  text += satellite.stray(higher: 0.5)
  satellite.altitude += 1.0
  text += satellite.records(20)
  satellite.altitude += 1.0
  text += satellite.records(2)

  history = sifted(text)
  expect reasons_of(history)
    == [:stray, :superseded, :duplicate, :unsettled, :unconfirmed, :unconfirmed]
  expect steps_of(history) == [41]
  expect steps_of(sifted(text, Settings { persist: 2 })) == [41, 61]
  expect steps_of(sifted(text, Settings { tolerance: 100.0 })) == []
}

test "the order of the records doesn't matter" (seed: u8) {
  var satellite = sky.launch(seed), rng = random.new(seed)
  var text = satellite.records(15)
  text += satellite.record()
  text += satellite.stray(higher: 1.0)
  satellite.inclination += 0.05
  text += satellite.records(15)
  var records = archive.read("a", text).records
  rng.shuffle(edit records)

  shuffled = sift(records, Neighbors.of([]), Settings {})
  expect archive.text_of(shuffled.kept) == archive.text_of(sifted(text).kept)
  expect steps_of(shuffled) == [15]
}

test "whatever happens, each record is accounted for once, and every change persists" (
  events: Events,
) {
  persist = each(2, 3)
  text = archive_of(events)
  history = sifted(text, Settings { persist })
  lines =
    (history.kept + history.set_aside.map(each => each.record)).map(record => record.place.line)
  own = archive.read("a", text).records.filter(record => record.set.satellite == 44_001)
  expect lines.sorted() == own.map(record => record.place.line)

  edges = [0] + steps_of(history) + [history.kept.size]
  for at, change in history.changes {
    expect edges[at + 1] - edges[at] >= persist and edges[at + 2] - edges[at + 1] >= persist
    expect change.start < change.end
  }
}

test "whatever happens, the changes are the same with the mix-ups taken out" (events: Events) {
  settings = Settings { persist: each(2, 3) }
  records = archive.read("a", archive_of(events)).records
  others = Neighbors.of(records.filter(record => record.set.satellite != 44_001))
  history = sift(records.filter(record => record.set.satellite == 44_001), others, settings)
  innocent = history.set_aside.filter(each => each.reason is not :mix_up(_) | :duplicate)
  alone = sift(history.kept + innocent.map(each => each.record), others, settings)
  expect story_of(history) == story_of(alone)
}
