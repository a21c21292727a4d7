import random
import /test/sifter { reasons_of, sifted, steps_of, story_of }
import /test/sky { any_size }

test "a quiet history is kept character for character" (seed: u8) {
  var satellite = sky.launch(seed)
  text = satellite.records(60)
  history = sifted(text)
  expect archive.text_of(history.kept) == text.bytes and history.changes.is_empty()
}

test "a burn is dated between the records around it, and measured" (seed: u8) {
  raised = each(0.15, -0.5, 30.0)
  var satellite = sky.launch(seed)
  var text = satellite.records(30)
  satellite.coast(0.2)
  satellite.altitude += raised
  burn = sky.moment(satellite.day)
  text += satellite.records(30)

  history = sifted(text)
  expect steps_of(history) == [30] and history.set_aside.is_empty()
  expect history.changes[0].start < burn < history.changes[0].end
  expect (history.changes[0].step.offset.of(:altitude) - raised).abs() < 0.03
}

test "each record that isn't kept has its reason" {
  var satellite = sky.launch(1)
  var text = satellite.records(20)
  text += satellite.stray(higher: 2.0)
  text += satellite.records(10)
  text += satellite.records(1).repeat(2)
  satellite.coast(0.0001)
  text += satellite.record()
  text += satellite.records(10)
  text += satellite.stray(higher: 0.5)
  satellite.altitude += 1.0
  text += satellite.records(20)
  satellite.altitude += 1.0
  text += satellite.records(2)

  history = sifted(text)
  expect reasons_of(history)
    == [:stray, :superseded, :duplicate, :unsettled, :unconfirmed, :unconfirmed]
  expect steps_of(history) == [41]
  expect steps_of(sifted(text, Settings { persist: 2 })) == [41, 61]
  expect steps_of(sifted(text, Settings { tolerance: 100.0 })) == []
}

test "the order of the records doesn't matter" (seed: u8) {
  var satellite = sky.launch(seed), rng = random.new(seed)
  var text = satellite.records(15)
  text += satellite.record()
  text += satellite.stray(higher: 1.0)
  satellite.inclination += 0.05
  text += satellite.records(15)
  var records = archive.read("a", text).records
  rng.shuffle(edit records)

  shuffled = sift(records, Neighbors.of([]), Settings {})
  expect archive.text_of(shuffled.kept) == archive.text_of(sifted(text).kept)
  expect steps_of(shuffled) == [15]
}

test "ten days of thrust are one change" {
  var satellite = sky.launch(1)
  var text = satellite.records(150)
  satellite.decay = -0.5
  text += satellite.records(20)
  satellite.decay = 0.02
  text += satellite.records(150)

  history = sifted(text)
  expect steps_of(history) == [150]
  expect history.changes[0].step.exceeds(:altitude) and not history.changes[0].step.is_jump()
}

test "a steep fall over ten days is one change, and so is a climb over two months" {
  (decay, count) = each((2.0, 20), (-0.5, 120))
  var satellite = sky.launch(1)
  var text = satellite.records(300)
  before = satellite.altitude
  satellite.decay = decay
  text += satellite.records(count)
  moved = satellite.altitude - before
  satellite.decay = 0.02
  text += satellite.records(150)

  history = sifted(text)
  expect steps_of(history) == [300]
  expect (history.changes[0].step.offset.of(:altitude) / moved - 1.0).abs() < 0.05
}

test "strong thrust of any kind and length is a change, in a window that holds it" (seed: u8) {
  (element, altitude) = each(
    (sky.Element.altitude, 800.0),
    (:altitude, 20_200.0),
    (:inclination, 800.0),
    (:eccentricity, 1500.0),
  )
  var rng = random.new(seed)
  var satellite = sky.Satellite { ..sky.launch(seed), altitude, decay: 0.005 }
  if element == :eccentricity { satellite.eccentricity = 0.1 }
  var text = satellite.records(120)
  start = sky.moment(satellite.day)
  each_record = element.slight * any_size(edit rng, 5.0, 20.0)
  for _ in 0..1 + rng.below(150) {
    satellite.coast(0.25)
    satellite.shift(element, each_record)
    satellite.coast(0.25)
    text += satellite.record()
  }

  end = sky.moment(satellite.day)
  text += satellite.records(120)

  [change] = sifted(text).changes else panic("there's one change")
  expect start - 1s <= change.start < start + 1s and end - 1s <= change.end < end + 24h
}

test "the plunge before reentry isn't a change" (seed: u8) {
  var satellite = sky.Satellite { ..sky.launch(seed), altitude: 330.0 }, text = ""
  while satellite.altitude > 190.0 {
    satellite.decay = 0.5 * ((330.0 - satellite.altitude) / 40.0).exp()
    satellite.noise = 1.0 + satellite.decay * 5.0
    text += satellite.records(1)
  }

  history = sifted(text)
  expect history.changes.is_empty() and history.set_aside.size <= 3
}

test "other kinds of orbit work too" {
  (altitude, inclination, eccentricity) = each(
    (410.0, 51.6, 0.0),
    (600.0, 0.0, 0.001),
    (20_200.0, 55.0, 0.01),
    (20_200.0, 63.4, 0.72),
    (35_786.0, 0.02, 0.0002),
  )
  var satellite = sky.Satellite { ..sky.launch(1), altitude, inclination, eccentricity }
  var text = satellite.records(40)
  satellite.altitude += 1.0
  text += satellite.records(40)
  history = sifted(text)
  expect steps_of(history) == [40] and history.set_aside.is_empty()
}

test "a quiet orbit right over the poles is kept whole" {
  var satellite = sky.Satellite { ..sky.launch(1), inclination: 89.995 }
  text = satellite.records(100)
  expect satellite.inclination > 90.0

  history = sifted(text)
  expect history.changes.is_empty() and history.set_aside.is_empty()
}

test "a tilt through any inclination changes the inclination and nothing else" {
  degrees = each(1..180)
  var satellite = sky.Satellite { ..sky.launch(degrees), inclination: F64(degrees) - 0.01 }
  var text = satellite.records(20)
  satellite.inclination += 0.02
  text += satellite.records(20)

  history = sifted(text)
  expect steps_of(history) == [20] and history.set_aside.is_empty()
  expect history.changes[0].step.exceeded() == [:inclination]
}

test "an empty archive has an empty history" { expect sifted("").kept.is_empty() }

test "a real trip away and back is two changes" (seed: u8) {
  (raised, count, lowered) = each((0.4, 4, 0.4), (-0.4, 20, -0.4), (3.0, 3, 3.0), (0.15, 40, 0.4))
  var satellite = sky.launch(seed)
  var text = satellite.records(50)
  satellite.altitude += raised
  text += satellite.records(count)
  satellite.altitude -= lowered
  text += satellite.records(50)

  history = sifted(text)
  expect steps_of(history) == [50, 50 + count] and history.set_aside.is_empty()
}

test "regular small boosts are all found" (seed: u8) {
  var satellite = sky.launch(seed)
  var text = satellite.records(20)
  for _ in 0..5 {
    satellite.altitude += 0.2
    text += satellite.records(20)
  }

  expect steps_of(sifted(text)) == [20, 40, 60, 80, 100]
}

test "a small drop isn't passed off as a storm by skipping the records around it" (seed: u8) {
  var satellite = sky.Satellite { ..sky.launch(seed), decay: 0.1 }
  var text = satellite.records(40)
  satellite.altitude -= 0.6
  text += satellite.records(40)

  history = sifted(text, Settings { persist: each(3, 6) })
  expect steps_of(history) == [40] and history.set_aside.is_empty()
}

test "a drop that's made good during a long gap isn't taken for a mix-up" {
  var satellite = sky.launch(1)
  var text = satellite.records(60)
  satellite.altitude -= 1.0
  text += satellite.records(8)
  satellite.altitude += 1.0
  satellite.coast(24.0)
  text += satellite.records(60)

  history = sifted(text)
  expect steps_of(history) == [60, 68] and history.set_aside.is_empty()
}

type Event =
  | quiet(count: Count)
  | gap(days: u8)
  | burn(meters: i16)
  | stray(meters: i16)
  | jump(degrees: u8)
  | reissue
  | neighbor_seen
  | mixed(count: Count)

type Count = Int where 1 <= it <= 8
type Events = List<Event> where it.size <= 30

fn archive_of(events: Events) -> Text {
  var satellite = sky.Satellite { ..sky.launch(1), altitude: 1500.0 }, text = ""
  var other = satellite.neighbor()
  for event in events {
    match event {
      :quiet(count) => text += satellite.records(count)
      :gap(days) => satellite.coast(F64(days % 40))
      :burn(meters) => satellite.altitude += F64(meters) / 1000.0
      :stray(meters) => text += satellite.stray(higher: F64(meters) / 1000.0)
      :jump(degrees) => satellite.anomaly += F64(degrees)
      :reissue => text += satellite.record()
      :neighbor_seen => {
        other.coast(max(satellite.day - other.day, 0.0))
        text += other.records(2)
      }
      :mixed(count) => {
        satellite.coast(max(other.day - satellite.day, 0.0))
        text += satellite.records_of(edit other, count)
      }
    }
  }

  text
}

test "whatever happens, each record is accounted for once, and every change persists" (
  events: Events,
) {
  persist = each(2, 3)
  text = archive_of(events)
  history = sifted(text, Settings { persist })
  lines =
    (history.kept + history.set_aside.map(each => each.record)).map(record => record.place.line)
  own = archive.read("a", text).records.filter(record => record.set.satellite == 44_001)
  expect lines.sorted() == own.map(record => record.place.line)

  edges = [0] + steps_of(history) + [history.kept.size]
  for at, change in history.changes {
    expect edges[at + 1] - edges[at] >= persist and edges[at + 2] - edges[at + 1] >= persist
    expect change.start < change.end
  }
}

test "the check on every run refuses a change that one record shows, though enough are kept" {
  is_gap_first = each(true, false)
  var satellite = sky.launch(1)
  var text = satellite.records(12)
  if is_gap_first { satellite.coast(12.0) }
  text += satellite.stray(higher: -0.08)
  if not is_gap_first { satellite.coast(12.0) }
  text += satellite.records(12)

  // This is what a sift would find if it kept the stray.
  records = archive.read("a", text).records
  ordinary = sifted(text).drift
  changes = find_changes(records, ordinary, Neighbors.of([]))
  expect changes.size == 1 and steps_persist(changes, records.size, 3)
  expect not steps_are_seconded(records, changes, ordinary)
}

test "burns that show up to --lag late are all changes, and cost no record" (seed: u8) {
  days = each(0.5, 1.0)
  var rng = random.new(seed), satellite = sky.launch(seed), expected = List<Int>()
  var text = satellite.records_every(days, 30)
  for _ in 0..2 + rng.below(3) {
    text += satellite.burn_unseen(any_size(edit rng, 0.5, 10.0), days, rng.below(5))
    expected.push(text.lines().size / 2)
    text += satellite.records_every(days, 6 + rng.below(15))
  }

  history = sifted(text, Settings { lag: 96h })
  expect steps_of(history) == expected and history.set_aside.is_empty()
}

test "a jump that no burn within --lag could make still shows a mix-up" {
  (drop, rise, days_late, is_mix_up) =
    each((-2.0, 10.0, 2.5, false), (-2.0, 10.0, 4.0, true), (-10.0, 2.0, -2.5, true))
  var satellite = sky.launch(1)
  var text = satellite.records(40)
  for raised in [drop, rise] {
    satellite.altitude += raised
    satellite.anomaly -= 1.18 * raised * days_late  // A km higher loses 1.18 degrees a day.
    text += satellite.records(if raised < 0.0 { 20 } else { 40 })
  }

  history = sifted(text, Settings { lag: 72h })
  expect steps_of(history) == if is_mix_up { [40] } else { [40, 60] }
  expect is_mix_up or history.changes.all(change => change.step.is_jump())
}

test "late burns don't part our records, so that a neighbor outnumbers them in a trade" {
  var satellite = sky.launch(1)
  var other = satellite.neighbor(higher: 1.0, ahead: 90.0)
  var own = satellite.records_every(0.5, 26)
  own += satellite.burn_unseen(-2.0, 0.5, 4)
  own += satellite.records_every(0.5, 30)
  var rest = other.records_every(0.5, 60)
  swap(edit satellite.number, edit other.number)
  rest += satellite.records_every(0.5, 40) + other.records_every(0.5, 40)

  history = sifted(own + rest, Settings { lag: 72h })
  expect archive.text_of(history.kept) == own.bytes and steps_of(history) == [30]
}

test "a burn that enough records show is a change, however the next ones undo it" (seed: u8) {
  (decay, days) = (each(0.02, 0.08, 0.2), each(0.5, 1.0))
  var rng = random.new(seed), satellite = sky.Satellite { ..sky.launch(seed), decay }
  persist = 2 + rng.below(3)
  var text = satellite.records_every(days, 40), expected = List<Int>()
  var raised = any_size(edit rng, 0.2 + 12.0 * decay * days, 0.5 + 30.0 * decay * days)
  for _ in 0..2 + rng.below(3) {
    // A smaller drop than this could be a storm.
    if raised < 0.0 { raised = min(raised, -0.1 - 9.0 * decay * days) }
    wait = days * rng.float()
    satellite.coast(wait)
    satellite.altitude += raised
    expected.push(text.lines().size / 2)
    text += satellite.records_every(days - wait, 1)
    text += satellite.records_every(days, persist - 1 + rng.below(2))
    raised *= -0.5 - 0.7 * rng.float()
  }

  text += satellite.records_every(days, 40)
  history = sifted(text, Settings { persist })
  expect steps_of(history) == expected and history.set_aside.is_empty()
}

test "sixty drops, one at every third record, are sixty changes" {
  var satellite = sky.launch(1)
  var text = satellite.records_every(1.0, 30)
  for _ in 0..60 {
    satellite.altitude -= 1.0
    text += satellite.records_every(1.0, 3)
  }

  text += satellite.records_every(1.0, 30)
  expect steps_of(sifted(text)) == List.filled_by(60, at => 30 + 3 * at)
}

test "a campaign of any pace and length hides no burn, in it or on either side" (seed: u8) {
  set_time_limit(120s)
  days = each(0.3, 1.0)
  var rng = random.new(seed), satellite = sky.launch(seed), expected = List<Int>()
  persist = 2 + rng.below(3)
  (pace, size) = (persist + rng.below(2), any_size(edit rng, 0.4, 2.0))
  var text = satellite.records_every(days, 20)
  campaign = List.filled_by(5 + rng.below(40), _ => (size * (1.0 + 0.2 * rng.float()), pace))
  for (raised, count) in [(-0.5, 15)] + campaign + [(size, 15), (-0.5, 20)] {
    satellite.altitude += raised
    expected.push(text.lines().size / 2)
    text += satellite.records_every(days, count)
  }

  history = sifted(text, Settings { persist })
  expect steps_of(history) == expected and history.set_aside.is_empty()
}

test "whatever happens, the changes are the same with the mix-ups taken out" (events: Events) {
  settings = Settings { persist: each(2, 3) }
  records = archive.read("a", archive_of(events)).records
  others = Neighbors.of(records.filter(record => record.set.satellite != 44_001))
  history = sift(records.filter(record => record.set.satellite == 44_001), others, settings)
  innocent = history.set_aside.filter(each => each.reason is not :mix_up(_) | :duplicate)
  alone = sift(history.kept + innocent.map(each => each.record), others, settings)
  expect story_of(history) == story_of(alone)
}

test "a late burn accounts for a jump of over half an orbit" {
  var satellite = sky.launch(1)
  var text = satellite.records_every(0.5, 40)
  for raised in [-65.0, 75.0] {
    text += satellite.burn_unseen(raised, 0.5, 5)
    text += satellite.records_every(0.5, 30)
  }

  history = sifted(text, Settings { lag: 72h })
  expect steps_of(history) == [45, 80] and history.set_aside.is_empty()
  expect history.changes.all(change => change.step.is_jump() and not change.step.is_sure_jump())
}
