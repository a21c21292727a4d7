// These tests file a neighbor's records under our number, or ours under a neighbor's.
import random
import /test/sifter { reasons_of, sifted, steps_of, story_of }
import /test/sky { any_size }
import ./archive
import ./reasons { Reason }
import ./settings { Settings }
import ./sifting { sift }

// What a neighbor's own number has while its orbit is filed under ours.
type Meanwhile = its_orbit | nothing | our_orbit

// For `count` records, our number has the orbit of satellite 0 (ours), 1 or 2.
data Spell { of: Int, count: Int }

// Reads a plan such as "o50 a4 o50", in which o is our satellite, and a and b are its neighbors.
fn spells(plan: Str) -> List<Spell> {
  plan.words().map(word => Spell {
    of: "oab".find(word[0]) else panic("that's a satellite"),
    count: word[1..].to_int() else panic("that's a count"),
  })
}

// Flies three satellites, with a record of each twice a day. Returns our satellite's own records
// under its number, and all the rest. The first neighbor is alongside it at record `passing`, and
// a burn changes its eccentricity before record `burn`.
fn with_mix_ups(
  seed: Int,
  plan: Str,
  meanwhile: Meanwhile,
  passing: Int = 105,
  burn: Int? = none,
) -> (Text, Text) {
  ours = sky.launch(seed)
  var fleet = [
    ours,
    ours.neighbor(higher: 0.4, ahead: 0.2372 * F64(passing)),
    sky.Satellite { ..ours.neighbor(ahead: 120.0), number: 44_003 },
  ]
  var own = "", rest = ""
  for at, shown in spells(plan).flat_map(spell => List.filled(spell.count, spell.of)) {
    if at == burn { fleet[0].eccentricity += 0.0002 }
    for edit satellite in fleet { satellite.coast(0.5) }
    if shown == 0 { own += fleet[0].record() } else { rest += fleet[shown].record_as(44_001) }
    for other in 1..fleet.size {
      if other != shown or meanwhile == :its_orbit {
        rest += fleet[other].record()
      } else if meanwhile == :our_orbit {
        rest += fleet[0].record_as(44_001 + other)
      }
    }
  }

  (own, rest)
}

// Adds a copy of each record under a second number, as a docked or hosted payload has.
fn with_passenger(edit satellite: sky.Satellite, count: Int) -> Text {
  var text = ""
  for _ in 0..count {
    text += satellite.records(1)
    text += satellite.record_as(44_002)
  }

  text
}

// --- Without the neighbor's own records ---

test "a run of another satellite's records is set aside, and is no change" (seed: u8) {
  count = each(3, 8, 40)
  (higher, ahead) = each((0.4, 25.0), (0.0, 2.0), (5.0, 0.0))
  var satellite = sky.launch(seed)
  early = satellite.records(50)
  var other = satellite.neighbor(higher, ahead)
  mixed = satellite.records_of(edit other, count)
  late = satellite.records(50)

  history = sifted(early + mixed + late)
  expect archive.text_of(history.kept) == (early + late).bytes and history.changes.is_empty()
  expect reasons_of(history) == List.filled(count, Reason.mix_up(none))
}

test "the satellite's own records are picked out of a mix-up" (seed: u8) {
  others_between = each(1, 2, 7)
  var satellite = sky.launch(seed)
  var other = satellite.neighbor()
  var own = satellite.records(80), mixed = ""
  for _ in 0..6 {
    mixed += satellite.records_of(edit other, others_between)
    own += satellite.records(1)
  }

  own += satellite.records(80)

  history = sifted(own + mixed)
  expect archive.text_of(history.kept) == own.bytes and history.changes.is_empty()
}

test "mingled records are told apart even as the neighbor passes by" {
  var satellite = sky.launch(156)
  var other = satellite.neighbor()
  var own = satellite.records(80), mixed = ""
  for _ in 0..6 {
    mixed += satellite.records_of(edit other, 2)
    own += satellite.records(1)
  }

  own += satellite.records(80)
  expect archive.text_of(sifted(own + mixed).kept) == own.bytes
}

test "a jump that never comes back stays in the history, as a jump" {
  var satellite = sky.launch(1)
  var other = satellite.neighbor()
  var text = satellite.records(50)
  text += satellite.records_of(edit other, 30)

  history = sifted(text)
  expect steps_of(history) == [50] and history.changes[0].step.is_jump()
}

test "the old orbit coming back on schedule shows a mix-up, however long --lag is" (seed: u8) {
  var rng = random.new(seed), satellite = sky.launch(seed)
  early = satellite.records(50)
  var other = satellite.neighbor(higher: any_size(edit rng, 1.0, 5.0), ahead: 0.0)
  mixed = satellite.records_of(edit other, 7 + rng.below(20))
  late = satellite.records(50)

  history = sifted(early + mixed + late, Settings { lag: each(72h, 720h) })
  expect archive.text_of(history.kept) == (early + late).bytes and history.changes.is_empty()
}

// --- With them ---

test "a mix-up of any length is set aside and named, if the archive has the neighbor" (seed: u8) {
  plan = each("o50 a1 o50", "o50 a4 o50", "o50 a20 o50", "o100 a90 o30", "o80 a30 o0", "o0 a30 o80")
  (own, rest) = with_mix_ups(seed, plan, each(:its_orbit, :our_orbit))
  history = sifted(own + rest)
  expect archive.text_of(history.kept) == own.bytes and history.changes.is_empty()
  expect reasons_of(history) == List.filled(spells(plan)[1].count, Reason.mix_up(44_002))
}

test "a mix-up that begins as the neighbor passes doesn't take the history before it along" {
  (own, rest) = with_mix_ups(1, "o200 a70 o300", :its_orbit, passing: 200, burn: 100)
  history = sifted(own + rest)
  expect steps_of(history) == [100] and archive.text_of(history.kept) == own.bytes
}

test "just the mix-up is set aside, wherever the neighbor passes" (seed: u8) {
  var rng = random.new(seed)
  count = 20 + rng.below(60)
  (before, after) = (count + 1 + rng.below(40), count + 1 + rng.below(40))
  (own, rest) = with_mix_ups(
    seed,
    "o{before} a{count} o{after}",
    Meanwhile.all[rng.below(3)],
    passing: before + each(0, rng.below(count), count),
    burn: 10,
  )
  history = sifted(own + rest)
  expect steps_of(history) == [10] and archive.text_of(history.kept) == own.bytes
}

test "a mix-up can be longer than the records on each side of it" {
  (own, rest) = with_mix_ups(1, "o50 a70 o50", each(:our_orbit, :its_orbit), burn: 20)
  history = sifted(own + rest)
  expect steps_of(history) == [20] and archive.text_of(history.kept) == own.bytes
}

test "a mix-up that's put right again is set aside, however long it lasted" (seed: u8) {
  meanwhile = each(Meanwhile.all)
  var rng = random.new(seed)
  (before, after) = (20 + rng.below(40), 20 + rng.below(40))

  // After a trade, all that tells the two apart is which of them the number followed for longer.
  count = 1 + rng.below(if meanwhile == :our_orbit { before + after - 1 } else { 150 })
  (own, rest) =
    with_mix_ups(seed, "o{before} a{count} o{after}", meanwhile, passing: -100, burn: 10)
  history = sifted(own + rest)
  expect steps_of(history) == [10] and archive.text_of(history.kept) == own.bytes
  expect reasons_of(history) == List.filled(count, Reason.mix_up(44_002))
}

test "the satellite's own records between two mix-ups are kept" {
  (own, rest) = with_mix_ups(1, "a10 o15 a10 o200", :its_orbit, passing: -100, burn: 17)
  history = sifted(own + rest)
  expect steps_of(history) == [7] and archive.text_of(history.kept) == own.bytes
}

test "a neighbor's records show a mix-up, however long --lag is" {
  (own, rest) = with_mix_ups(1, "o80 a30", each(:its_orbit, :our_orbit), passing: 75)
  history = sifted(own + rest, Settings { lag: 720h })
  expect archive.text_of(history.kept) == own.bytes and history.changes.is_empty()
}

test "when two satellites take turns at the number, the one with more records keeps them all" (
  seed: u8,
) {
  meanwhile = each(Meanwhile.all)
  var rng = random.new(seed)
  var words = List<Text>(), lead = 0
  for turn in 0..2 + rng.below(4) {
    count = 3 + rng.below(40)
    is_ours = (turn + Int(seed)) % 2 == 0
    words.push(if is_ours { "o{count}" } else { "a{count}" })
    lead += if is_ours { count } else { -count }
  }

  // One of our turns is made long enough to put our satellite ahead.
  turns = List.filled_by(words.size, at => at).filter(at => words[at].starts_with("o"))
  longer = rng.choice(turns) else panic("we have a turn")
  words[longer] += " o{max(-lead, 0) + 1 + rng.below(20)}"

  (own, rest) = with_mix_ups(seed, words.join(" "), meanwhile, passing: -100)
  history = sifted(own + rest)
  expect archive.text_of(history.kept) == own.bytes and history.changes.is_empty()
}

// --- With two neighbors ---

test "a mix-up with one neighbor and then another is no change" {
  (own, rest) = with_mix_ups(1, each("a5 b5 o60", "o60 a5 b5"), :its_orbit, passing: -100)
  history = sifted(own + rest)
  expect history.changes.is_empty() and archive.text_of(history.kept) == own.bytes
}

test "at an end of the history, our records are picked out from among two neighbors'" (seed: u8) {
  is_start = each(true, false)
  var rng = random.new(seed)
  var words =
    List.filled_by(1 + rng.below(5), _ => { "{["o", "a", "b"][rng.below(3)]}{1 + rng.below(5)}" })
  words.insert(if is_start { words.size } else { 0 }, "o60")

  meanwhile = Meanwhile.all[rng.below(3)]
  (own, rest) = with_mix_ups(seed, words.join(" "), meanwhile, passing: -100)
  history = sifted(own + rest)
  expect history.changes.is_empty() and archive.text_of(history.kept) == own.bytes
}

test "our satellite is known again after several neighbors, or as one of them passes" {
  (plan, passing) = each(("o100 a80 o20 a15 o60", 205), ("o30 a70 o30 a35 b35 o100", -100))
  (own, rest) = with_mix_ups(1, plan, :our_orbit, passing)
  history = sifted(own + rest)
  expect archive.text_of(history.kept) == own.bytes and history.changes.is_empty()
}

test "none of our records is lost to two neighbors, if it has more than both together" (seed: u8) {
  var rng = random.new(seed)
  var words: List<Text> = [], lead = 0
  for _ in 0..1 + rng.below(3) {
    count = 10 + rng.below(20)
    words.push("o{count}")
    lead += count
    for neighbor in ["a", "b", "a b", "b a"][rng.below(4)].words() {
      lent = 5 + rng.below(60)
      words.push("{neighbor}{lent}")
      lead -= lent
    }
  }

  words.push("o{max(-lead, 0) + 10}")
  (own, rest) = with_mix_ups(seed, words.join(" "), Meanwhile.all[rng.below(3)], passing: -100)
  history = sifted(own + rest)
  expect archive.text_of(history.kept) == own.bytes and history.changes.is_empty()
}

// --- Burns in and around a mix-up ---

test "a burn during a mix-up is still found" {
  var satellite = sky.launch(1)
  var other = satellite.neighbor()
  var text = satellite.records(50)
  text += satellite.records_of(edit other, 6)
  satellite.altitude += 2.0
  text += satellite.records_of(edit other, 6)
  text += satellite.records(50)

  history = sifted(text)
  expect steps_of(history) == [50] and reasons_of(history) == List.filled(12, Reason.mix_up(none))
}

test "a burn is found in the records that are mingled with a long mix-up" {
  plan = "o60 {"a2 o1 ".repeat(40)}o60"
  (own, rest) = with_mix_ups(1, plan, :its_orbit, passing: -100, burn: 120)
  history = sifted(own + rest)
  expect steps_of(history) == [80] and archive.text_of(history.kept) == own.bytes
}

test "a burn isn't undone just because weeks of drift could almost account for it" {
  (own, rest) = with_mix_ups(220, "o35 a22 o56", :its_orbit, passing: 35, burn: 10)
  history = sifted(own + rest)
  expect steps_of(history) == [10] and archive.text_of(history.kept) == own.bytes
}

test "a later mix-up never takes a burn with it, whatever the burn's size" (seed: u8) {
  var rng = random.new(seed)
  for element in [sky.Element.altitude, :inclination, :eccentricity] {
    var satellite = sky.launch(rng.below(1_000_000))
    var own = satellite.records(30)
    satellite.shift(element, element.slight * (6.0 + 4.0 * rng.float()))
    own += satellite.records(10 + rng.below(20))

    var other = satellite.neighbor(higher: 2.0, ahead: 0.0)
    mixed = satellite.records_of(edit other, 10)
    own += satellite.records(30)

    history = sifted(own + mixed)
    expect steps_of(history) == [30] and archive.text_of(history.kept) == own.bytes
  }
}

test "a neighbor near the old orbit, weeks after a burn, doesn't take the burn with it" {
  var satellite = sky.launch(1)
  var text = satellite.records(60)
  var other = satellite.neighbor(higher: 0.0, ahead: 2.0)
  satellite.altitude += 1.0
  text += satellite.records(40)
  text += satellite.records_of(edit other, 8)
  text += satellite.records(60)

  history = sifted(text)
  expect steps_of(history) == [60] and history.set_aside.size == 8
}

test "a mix-up soon after a drop doesn't take the drop with it" {
  dropped = each(0.5, 0.6, 0.7, 0.8, 0.9)
  var satellite = sky.launch(1)
  var text = satellite.records(60)
  satellite.altitude -= dropped
  text += satellite.records(8)
  var other = satellite.neighbor(ahead: 90.0)
  satellite.decay = 0.014
  text += satellite.records_of(edit other, 30)
  satellite.decay = 0.02
  text += satellite.records(60)

  history = sifted(text)
  expect steps_of(history) == [60] and history.set_aside.size == 30
}

test "a mix-up as the neighbor passes doesn't take an earlier trip with it" (seed: u8) {
  var rng = random.new(seed), satellite = sky.launch(seed)
  var own = satellite.records_every(1.0, 40)
  satellite.altitude -= 1.5
  own += satellite.records_every(1.0, 3)
  satellite.altitude += 1.0 + 0.5 * rng.float()
  own += satellite.records_every(1.0, 8 + rng.below(4))
  var other = satellite.neighbor(higher: any_size(edit rng, 1.5, 3.0), ahead: 0.0)
  mixed = satellite.records_of(edit other, 10 + rng.below(15))
  own += satellite.records_every(1.0, 40)

  history = sifted(own + mixed)
  expect steps_of(history) == [40, 43] and archive.text_of(history.kept) == own.bytes
}

test "a mix-up never makes, hides or resizes a change, however unlike ours the neighbor is" (
  seed: u8,
) {
  set_time_limit(120s)
  (burn, is_archived) = (each(0.0, -1.5, 0.7), each(true, false))
  var rng = random.new(seed), satellite = sky.launch(seed)
  var other = sky.Satellite {
    ..satellite.neighbor(higher: 1.0, ahead: 180.0),
    decay: 0.02 * F64(rng.below(7)),
    noise: 1.0 + F64(rng.below(3)),
  }

  var own = "", rest = ""
  (first, count) = (35 + rng.below(20), 5 + rng.below(40))
  burn_at = first - 10 + rng.below(count + 20)
  for at in 0..first + count + 35 {
    if at == burn_at { satellite.altitude += burn }
    satellite.coast(0.5)
    other.coast(0.5)
    is_mixed = first <= at < first + count
    if is_mixed { rest += other.record_as(44_001) } else { own += satellite.record() }
    if is_archived { rest += other.record() }
  }

  (history, alone) = (sifted(own + rest), sifted(own))
  expect archive.text_of(history.kept) == archive.text_of(alone.kept)
  expect story_of(history) == story_of(alone)
}

// --- Our own orbit under another number ---

test "a burn isn't explained away by our new orbit turning up under a neighbor's number" {
  var satellite = sky.launch(1)
  var other = satellite.neighbor()
  var text = satellite.records(60) + other.records(50)
  satellite.altitude -= 3.0
  text += satellite.records(1)
  text += other.records_of(edit satellite, 3)
  text += satellite.records(30)

  history = sifted(text)
  expect steps_of(history) == [60] and history.changes[0].lookalike is none
}

test "a burn onto a neighbor's orbit is a change, with a warning" {
  var satellite = sky.launch(1)
  var text = satellite.records(60)
  var other = satellite.neighbor(higher: 1.0, ahead: 0.0)
  text += other.record()
  text += satellite.records_of(edit other, 30)

  history = sifted(text)
  expect steps_of(history) == [60] and history.changes[0].lookalike == 44_002
}

test "a passenger's records don't turn the history before a dodge into a mix-up" {
  var satellite = sky.launch(1)
  var text = with_passenger(edit satellite, 30)
  satellite.altitude -= 1.0
  text += with_passenger(edit satellite, 30)
  satellite.altitude += 0.3
  satellite.coast(0.4)
  satellite.altitude -= 0.3
  text += with_passenger(edit satellite, 100)

  history = sifted(text)
  expect steps_of(history) == [30, 60] and history.set_aside.is_empty()
}

test "a passenger's records never alter what's found, whatever the satellite does" (seed: u8) {
  var rng = random.new(seed)
  for element in [sky.Element.altitude, :inclination, :eccentricity, :node, :anomaly] {
    var satellite = sky.launch(rng.below(1_000_000))
    var text = with_passenger(edit satellite, 8 + rng.below(8))
    satellite.shift(element, element.slight * any_size(edit rng, 1.0, 30.0))
    text += with_passenger(edit satellite, 8 + rng.below(8))

    own = archive.read("a", text).records.filter(record => record.set.satellite == 44_001)
    (history, alone) = (sifted(text), sift(own, Neighbors.of([]), Settings {}))
    expect steps_of(history) == steps_of(alone) and history.kept == alone.kept
    expect history.changes.all(change => change.lookalike is none)
  }
}
