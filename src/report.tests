import /test/sky
import ./findings { File, Subjects }
import ./settings { Settings }
import ./shifts { Turn }

fn summary_of(text: Str, log: List<Maneuver>?, since: Moment? = none) -> Text {
  files = [File { name: "a", contents: text.bytes }]
  of(findings.examine(files, Subjects {}, log, Settings {}, since))
}

// The lines between the heading and the first section.
fn answer_in(summary: Str) -> List<Text> {
  opening = summary.split_text("\n\n").get(1) else panic("it follows the heading")
  opening.lines().map(line => copy line)
}

test "says when there's nothing to report, and when it can't tell" {
  var satellite = sky.launch(1)
  expect summary_of(satellite.records(each(1, 5)), none).contains("too few records to show")
  expect summary_of(satellite.records(6), none).contains("\nNo lasting change was found.\n")
}

// Returns records that are evenly spread over so many days, with a drop before the middle one.
fn spread_over(days: F64, count: Int, dropped: F64, seed: Int) -> Text {
  var satellite = sky.launch(seed)
  var text = satellite.record()
  for at in 1..count {
    if at == count / 2 { satellite.altitude -= dropped }
    satellite.coast(days / F64(count - 1))
    text += satellite.record()
  }

  text
}

test "a large drop never gets the all-clear, however brief the history" (seed: u8) {
  days = each(0.1, 0.4, 0.7, 1.0, 1.5, 2.0, 3.0)
  summary = summary_of(spread_over(days, 6 + Int(seed) % 30, 3.0, seed), none)
  expect not summary.contains("No lasting change")
}

test "the all-clear takes 48 hours of kept records, counting those before --since" {
  (days, count, since, expected) = each<(F64, Int, F64, Str)>(
    (1.99999999, 12, 0.0, "The records span too short a time to show a lasting change."),
    (2.0, 12, 0.0, "No lasting change was found."),
    (2.0, 12, 1.0, "No lasting change was found."),
    (1.0, 5, 0.0, "There are too few records to show a lasting change."),
    (1.0, 12, 0.9, "There are too few records to show a lasting change."),
  )
  summary = summary_of(spread_over(days, count, 0.0, 1), none, sky.moment(since))
  expect answer_in(summary) == [expected]
}

test "doesn't call a change unexpected without a log, or planned without a maneuver" {
  var satellite = sky.launch(1)
  var text = satellite.records(20)
  burn = Maneuver { line: 2, start: sky.moment(satellite.day), end: sky.moment(satellite.day) }
  satellite.altitude += 1.0
  text += satellite.records(20)

  expect summary_of(text, none).contains("\nFirst change: ")
  expect summary_of(text, []).contains("\nFirst unexpected change: ")
  expect summary_of(text, [burn]).contains("\nNo unexpected change")
  expect summary_of(text, [Maneuver { ..burn, altitude: -1.0 }])
    .contains("\nFirst unexpected change: ")
}

test "a doubtful first change is followed by the first that's sure" {
  var satellite = sky.launch(1)
  var text = satellite.records(20)
  satellite.anomaly += 10.0
  text += satellite.records(20)
  satellite.altitude -= 1.0
  text += satellite.records(20)

  lines = summary_of(text, []).lines().map(line => copy line)
  expect lines[2].starts_with("First unexpected change: 2019-01-1")
    and lines[2].contains("position +")
  expect lines[3] == "It may be a mix-up: the position jumps further than a burn could move it."
  expect lines[4].starts_with("First that's in no such doubt: 2019-01-2")
}

test "mentions last records that may be the start of a change" {
  var satellite = sky.launch(1)
  var text = satellite.records(20)
  satellite.altitude -= 1.0
  text += satellite.records(2)
  expect summary_of(text, none).contains("2 records off the track at an end of the history")
}

test "doesn't give the all-clear when the history ends in a climb" {
  var satellite = sky.launch(1)
  var text = satellite.records(60)
  satellite.decay = -0.5
  text += satellite.records(30)

  summary = summary_of(text, [])
  expect summary.contains("\nThe orbit may have been changing from 2019-01-3")
  expect not summary.contains("too few")
}

test "the answer tells of a climb at either end, whatever else it says" (seed: u8) {
  (is_first, has_burn) = (each(true, false), each(true, false))
  var satellite = sky.launch(seed), text = ""
  for is_climbing in [is_first, not is_first] {
    satellite.decay = if is_climbing { -0.5 } else { 0.02 }
    text += satellite.records(if is_climbing { 4 + Int(seed) % 40 } else { 30 })
    if is_climbing { continue }

    if has_burn { satellite.altitude += 1.0 }
    text += satellite.records(30)
  }

  expect answer_in(summary_of(text, [])).any(line => line.contains("may have been changing"))
}

test "the answer tells of a steep fall at the end, whatever else it says" (seed: u8) {
  (is_falling, has_burn) = (each(true, false), each(true, false))
  var satellite = sky.launch(seed)
  var text = satellite.records(40)
  if has_burn { satellite.altitude -= 1.0 }
  text += satellite.records(40)
  if is_falling { satellite.decay = 0.6 + 2.0 * satellite.rng.float() }
  text += satellite.records(14 + satellite.rng.below(20))

  lines = answer_in(summary_of(text, []))
  expect lines.count(line => line.starts_with("At the end")) == if is_falling { 1 } else { 0 }
  if has_burn { expect lines[0].starts_with("First unexpected change") }
  if is_falling {
    // The simulated Sun moves the rate by up to 40%.
    rate = lines[lines.size - 1].words().get(7)?.to_float() else panic("it gives the rate")
    expect 0.55 * satellite.decay < rate < 1.45 * satellite.decay
  }
}

test "the warning of a fall is the same wherever the review starts" (seed: u8) {
  var satellite = sky.launch(seed)
  var text = satellite.records(60)
  satellite.decay = each(0.02, 0.7)
  text += satellite.records(14 + satellite.rng.below(20))

  expected = fall_warnings(summary_of(text, []))
  expect expected.size == if satellite.decay > 0.1 { 1 } else { 0 }
  for days_left in [2.0, 8.0, satellite.day * (0.1 + 0.9 * satellite.rng.float())] {
    expect fall_warnings(summary_of(text, [], sky.moment(satellite.day - days_left))) == expected
  }
}

fn fall_warnings(summary: Str) -> List<Text> {
  answer_in(summary).filter(line => line.starts_with("At the end"))
}

test "the answer names each end that follows another orbit for long enough, last of all" (
  seed: u8,
) {
  var satellite = sky.launch(seed), text = "", expected = List<Text>()
  var other = satellite.neighbor(higher: 1.0, ahead: 90.0)
  (persist, has_fall) = (2 + satellite.rng.below(4), satellite.rng.below(2) == 0)
  for (is_traded, is_end) in [
    (true, true),
    (false, false),
    (true, false),
    (false, false),
    (true, true),
  ] {
    count = if is_traded { satellite.rng.below(9) } else { 40 }
    var days = List<F64>()
    for at in 0..count {
      if has_fall and at == 28 and satellite.day > 30.0 { satellite.decay = 0.6 }
      satellite.coast(0.5)
      other.coast(0.5)
      text += satellite.record_as(if is_traded { 44_002 } else { 44_001 })
      text += other.record_as(if is_traded { 44_001 } else { 44_002 })
      days.push(satellite.day)
    }

    if is_end and count >= persist {
      period = window(sky.moment(days[0]), sky.moment(days[count - 1]))
      expected.push("This doesn't cover {period}, where {count} records follow another orbit.")
    }
  }

  files = [File { name: "a", contents: text.bytes }]
  found = findings.examine(files, Subjects { wanted: 44_001 }, none, Settings { persist })
  lines = answer_in(of(found))

  // Judged by a fall's drift, a short run may not agree with itself, and so isn't listed as a
  // mix-up. The answer then has its other line for those records.
  if has_fall and spells(found.reviewed).last() is some(spell) and spell.is_restless(persist) {
    expect lines[1].starts_with("The orbit may have been changing")
    expected.retain(line => not line.contains(window(spell.start, spell.end)))
  }

  expect lines.filter(line => line.starts_with("This doesn't")) == expected
  expect lines.ends_with(expected)

  // The fall is measured on kept records, and a mix-up just after it can make strays of them all.
  is_fall_lost = has_fall and found.reviewed.kept.size == 40 + 28
  expect lines.any(line => line.starts_with("At the end")) == (has_fall and not is_fall_lost)
}

// A comparison with no weeks, but with a shift that starts at this time.
fn shifted(reference: Int, start: Moment, verdict: decay.Verdict = :unexpected) -> Decay {
  turn = Turn { trend: :faster, first: 3, last: 3 }
  shift = Shift { turn, old_ratio: -0.001, new_ratio: 2.0, start, end: start + 6 * 24h }
  Decay { reference, weeks: [], shifts: [Judged { shift, verdict }] }
}

test "a shift replaces an all-clear, or goes before a later change, or else last" {
  var satellite = sky.launch(1)
  var text = satellite.records(40)
  satellite.altitude += 1.0
  text += satellite.records(40)
  satellite.decay = 1.0
  text += satellite.records(20)

  files = [File { name: "a", contents: text.bytes }]
  var found = findings.examine(files, Subjects {}, [], Settings {})
  start = found.changes[0].change.start
  (verdict, since, expected) = each<(maneuvers.Verdict, Duration, Str)>(
    (:unexpected, -1us, "shift change fall"),
    (:not_as_planned, 0s, "change fall shift"),
    (:planned, 9h, "shift fall"),
  )
  found.changes[0].assessment.verdict = verdict
  found.decays = [shifted(7, start + since)]
  topics = answer(found, []).lines().map(line => {
    ["shift", "change", "fall"].first_where(topic => line.contains(topic)) else "other"
  })

  expect topics.join(" ") == expected
}

test "the answer gives the shift that starts first, and the first reference's on a tie" {
  var satellite = sky.launch(1)
  files = [File { name: "a", contents: satellite.records(10).into_bytes() }]
  var found = findings.examine(files, Subjects {}, none, Settings {})
  found.decays = [
    shifted(7, sky.moment(2.0)),
    shifted(9, sky.moment(1.0)),
    shifted(8, sky.moment(1.0)),
  ]
  expect answer(found, [])
    == "First unexpected shift in decay: 2019-01-02 00:00:00 to 2019-01-08 00:00:00, faster, ratio 0.00 to 2.00 against satellite 9.\n"
}

test "there are too few weeks only if no reference has seven" {
  week = weeks.Week { start: sky.moment(6.0), spans: [], scale: 1.0, lost: 1.0, scaled: 1.0 }
  most = each(6, 7)
  decays =
    [1, most].map(count => Decay { reference: count, weeks: List.filled(count, week), shifts: [] })
  expect too_few_weeks(decays).is_empty() == (most == 7)
  expect decay_section(decays[0]) == "Decay against satellite 1, over 1 week\n  too few weeks\n"
  expect decay_section(decays[1])
    .ends_with(if most == 7 { "no shift\n" } else { "too few weeks\n" })
}

test "a printed window holds the exact one" {
  expect window(Moment.from_ms(1999), Moment.from_ms(2001))
    == "1970-01-01 00:00:01 to 1970-01-01 00:00:03"
}

test "lists long gaps, the longest first" {
  var satellite = sky.launch(1), text = ""
  for days in [8.2, 6.0, 20.2, 0.0] {
    text += satellite.records(10)
    satellite.coast(days)
  }

  summary = summary_of(text, none)
  expect summary.lines().filter(line => line.ends_with(" days")).map(line => line.last_bytes(7))
    == ["20 days", " 8 days"]
}

test "says when the positions were no use, and still finds a change" {
  var satellite = sky.launch(1), text = ""
  for at in 0..60 {
    satellite.anomaly += 360.0 * satellite.rng.float()
    if at == 30 { satellite.altitude += 1.0 }
    text += satellite.records(1)
  }

  summary = summary_of(text, none)
  expect summary.contains("were ignored") and summary.count("unchecked       altitude +") == 1
}
