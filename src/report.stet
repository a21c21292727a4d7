// The summary for the review board, which begins with the answer to its question.
import printf
import time
import unicode
import ./decay { Decay, Judged }
import ./falls
import ./findings { Findings }
import ./history { History }
import ./maneuvers { Maneuver }
import ./orbit { Orbit, Quantity }
import ./quantiles
import ./reasons { Reason }
import ./shifts { Shift }
import ./verdicts { Assessed }
import ./weeks

const notable_gap = 7 * 24h
const most_gaps = 5
const verdict_width = "not-as-planned".size

// In less time than this, a burn can't be told from drift.
const least_span = 48h

pub fn of(found: Findings) -> Text {
  unused = spells(found.reviewed)
  sections = [
    heading(found),
    answer(found, unused) + too_few_weeks(found.decays),
    section("Changes", found.changes.flat_map(each => change_lines(each))),
    found.decays.map(each => decay_section(each)).join("\n"),
    section(
      "Planned maneuvers with no change seen",
      found.unseen.map(each => unseen_line(each, found.reviewed)),
    ),
    section("Set aside", counts(found)),
    section("Spells of records that weren't used", unused.map(spell => spell.line(found.persist))),
    section(
      "Longest gaps between kept records, where a small change could pass for drift",
      gaps(found.reviewed),
    ),
    section("Ordinary drift, as the median over the history", drift_table(found.uncut)),
  ]
  sections.filter(text => not text.is_empty()).join("\n")
}

fn section(title: Str, lines: [Text]) -> Text {
  if lines.is_empty() { "" } else { "{title}\n" + lines.map(line => "  {line}\n").join("") }
}

fn heading(found: Findings) -> Text {
  kept = found.reviewed.kept
  period = window(kept[0].epoch(), kept[kept.size - 1].epoch())
  "Satellite {found.satellite}: kept {kept.size.with_noun("record", "records")}, {period}. Times are UTC.\n"
}

fn answer(found: Findings, unused: [Spell]) -> Text {
  suspects = found.changes.filter(each => each.assessment.verdict != :planned)
  on_changes = change_answer(found, suspects)
  warnings = doubts(unused, found.persist) + fall_warning(found.uncut) + hidden_ends(unused, found)
  (reference, judged) = decay.first_suspect(found.decays) else return on_changes + warnings

  on_decay = shift_answer(reference, judged)
  match suspects.first() {
    none => on_decay + warnings
    some(first) if judged.shift.start < first.change.start => on_decay + on_changes + warnings
    some(_) => on_changes + warnings + on_decay
  }
}

fn shift_answer(reference: Int, each: Judged) -> Text {
  kind = if each.verdict == :unchecked { "shift" } else { "unexpected shift" }
  period = window(each.shift.start, each.shift.end)
  "First {kind} in decay: {period}, {ratios(each.shift)} against satellite {reference}.\n"
}

fn change_answer(found: Findings, suspects: [Assessed]) -> Text {
  first = suspects.first() else return no_suspect(found)

  kind = if first.assessment.verdict == :unchecked { "change" } else { "unexpected change" }
  var text = "First {kind}: {summary(first)}.\n"
  if first.caution() is some(caution) {
    text += "It may be a mix-up: {caution}.\n"
    if suspects.first_where(each => each.caution() is none) is some(sure) {
      text += "First that's in no such doubt: {summary(sure)}.\n"
    }
  }

  if first.assessment.verdict == :unchecked {
    text += "No log was given with --maneuvers, so it may have been planned.\n"
  }

  text
}

fn no_suspect(found: Findings) -> Text {
  if not found.changes.is_empty() { return "No unexpected change: each one matches the log.\n" }
  if found.reviewed.kept.size / 2 < found.persist {
    return "There are too few records to show a lasting change.\n"
  }

  kept = found.uncut.kept
  if kept[kept.size - 1].epoch() - kept[0].epoch() < least_span {
    return "The records span too short a time to show a lasting change.\n"
  }

  "No lasting change was found.\n"
}

fn summary(each: Assessed) -> Text {
  "{window(each.change.start, each.change.end)}, {sizes(each)}"
}

fn sizes(each: Assessed) -> Text {
  step = each.change.step
  step.exceeded()
    .map(quantity => "{quantity.name} {signed(quantity, step.offset.of(quantity))}")
    .join(", ")
}

fn change_lines(each: Assessed) -> List<Text> {
  verdict = each.assessment.verdict.label.pad_end(verdict_width)
  var lines: List<Text> = ["{window(each.change.start, each.change.end)}  {verdict}  {sizes(each)}"]
  for cause in each.assessment.causes { lines.push("    {log_entry(cause)}") }
  if each.caution() is some(caution) { lines.push("    may be a mix-up: {caution}") }
  lines
}

fn decay_section(each: Decay) -> Text {
  lines: List<Text> = if not each.has_enough_weeks() {
    ["too few weeks"]
  } else if each.shifts.is_empty() {
    ["no shift"]
  } else {
    each.shifts.flat_map(judged => shift_lines(judged))
  }

  count = each.weeks.size.with_noun("week", "weeks")
  section("Decay against satellite {each.reference}, over {count}", lines)
}

fn shift_lines(each: Judged) -> List<Text> {
  verdict = each.verdict.label.pad_end(verdict_width)
  var lines: List<Text> = [
    "{window(each.shift.start, each.shift.end)}  {verdict}  {ratios(each.shift)}",
  ]
  for cause in each.causes { lines.push("    {log_entry(cause)}") }
  lines
}

fn ratios(shift: Shift) -> Text {
  (from, to) = (weeks.ratio_digits(shift.old_ratio), weeks.ratio_digits(shift.new_ratio))
  "{shift.turn.trend.name}, ratio {from} to {to}"
}

fn too_few_weeks(decays: [Decay]) -> Text {
  if decays.is_empty() or decays.any(each => each.has_enough_weeks()) { return "" }

  "There are too few weeks to compare decay.\n"
}

fn log_entry(maneuver: Maneuver) -> Text {
  var text = "log line {maneuver.line}: {clock(maneuver.start)}"
  if maneuver.end > maneuver.start { text += " to {clock(maneuver.end)}" }
  if maneuver.altitude is some(km) { text += ", altitude {signed(:altitude, km)}" }
  if maneuver.decay is some(trend) { text += ", decay {trend.name}" }
  if not maneuver.note.is_empty() {
    text += ", {printf.replace_control_chars(maneuver.note.words().list().join(" "))}"
  }

  text
}

fn unseen_line(maneuver: Maneuver, reviewed: History) -> Text {
  is_outside = maneuver.end < reviewed.kept[0].epoch()
    or maneuver.start > reviewed.kept[reviewed.kept.size - 1].epoch()
  log_entry(maneuver) + if is_outside { " (outside the history)" } else { "" }
}

fn counts(found: Findings) -> List<Text> {
  var totals = Map<Text, Int>()
  for _ in found.rejects { totals.increment("damaged") }
  for each in found.reviewed.set_aside { totals.increment(each.reason.label()) }
  for _ in found.others { totals.increment("other-satellite") }
  if totals.is_empty() { [] } else { [totals.map((label, count) => "{count} {label}").join(", ")] }
}

data Spell { reason: Reason, start: Moment, end: Moment, count: Int }

// Mix-ups and unconfirmed records are spelled out, because a real change could be hiding in them.
fn spells(reviewed: History) -> List<Spell> {
  var found = List<Spell>()
  for each in reviewed.set_aside {
    if each.reason is not :mix_up(_) | :unconfirmed { continue }

    epoch = each.record.epoch()
    if edit found.last() is some(spell)
        and spell.reason == each.reason
        and kept_before(reviewed, spell.end) == kept_before(reviewed, epoch) {
      spell.end = epoch
      spell.count += 1
    } else {
      found.push(Spell { reason: each.reason, start: epoch, end: epoch, count: 1 })
    }
  }

  found
}

// Whether there were enough records to confirm a new orbit, if they had held one. Thrust that
// lasts to an end of the history looks like this.
fn Spell.is_restless(self, persist: Int) -> Bool { @reason == :unconfirmed and @count >= persist }

fn Spell.line(self, persist: Int) -> Text {
  what = match @reason {
    :mix_up(some(neighbor)) => "on the orbit of satellite {neighbor}"
    :mix_up(none) => "on another orbit, probably a neighbor's"
    _ if @is_restless(persist) => "off the track at an end of the history, on no one orbit"
    else => "off the track at an end of the history, too few to confirm a change"
  }

  "{window(@start, @end)}  {@count.with_noun("record", "records")} {what}"
}

fn doubts(unused: [Spell], persist: Int) -> Text {
  restless = unused.filter(spell => spell.is_restless(persist))
  restless
    .map(spell => {
      "The orbit may have been changing from {window(spell.start, spell.end)}, where {spell.count} records don't settle.\n"
    })
    .join("")
}

fn fall_warning(uncut: History) -> Text {
  fall = falls.at_end(uncut) else return ""
  (lately, before) = (Quantity.altitude.digits(fall.lately), Quantity.altitude.digits(fall.before))
  "At the end the orbit was falling {lately} km a day, against {before} before: thrust, extra drag or a reentry.\n"
}

// A run at an end may be the satellite's own after all, if the number spent longer on a neighbor.
fn hidden_ends(unused: [Spell], found: Findings) -> Text {
  reviewed = found.reviewed
  ends = unused.filter(spell => {
    is_at_end = kept_before(reviewed, spell.end) == 0
      or kept_before(reviewed, spell.start) == reviewed.kept.size
    spell.reason is :mix_up(_) and spell.count >= found.persist and is_at_end
  })

  ends
    .map(spell => {
      "This doesn't cover {window(spell.start, spell.end)}, where {spell.count} records follow another orbit.\n"
    })
    .join("")
}

fn kept_before(reviewed: History, epoch: Moment) -> Int {
  reviewed.kept.partition_point(record => record.epoch() < epoch)
}

fn gaps(reviewed: History) -> List<Text> {
  kept = reviewed.kept
  List
    .filled_by(kept.size - 1, at => (kept[at].epoch(), kept[at + 1].epoch()))
    .filter(((start, end)) => end - start > notable_gap)
    .sorted_by(((start, end)) => (start - end).micros())
    .first_items(most_gaps)
    .map(((start, end)) => "{window(start, end)}  {(end - start).seconds() / 86_400} days")
}

fn drift_table(uncut: History) -> List<Text> {
  if uncut.kept.size < 2 { return [] }

  habits = uncut.kept.map(record => uncut.gauge.drift.habit_at(record.epoch()))
  orbits = uncut.kept.map(record => Orbit.of(record.set.elements))
  hops = List.filled_by(orbits.size - 1, at => uncut.gauge.compare(orbits[at], orbits[at + 1]))
  var rows: List<List<Text>> = [["", "a day", "scatter", "allowed between records"]]
  for quantity in [Quantity.altitude, :inclination, :eccentricity] {
    rate = quantiles.median(habits.map(habit => habit.rate.of(quantity)))
    scatter = quantiles.median(habits.map(habit => habit.scatter.of(quantity)))
    allowed = quantiles.median(hops.map(hop => hop.allowance.of(quantity)))
    rows.push([
      quantity.name,
      signed(quantity, rate),
      with_unit(quantity, scatter),
      with_unit(quantity, allowed),
    ])
  }

  var lines: List<Text> = unicode.format_table(rows, []).lines().map(line => copy line)
  if not uncut.gauge.drift.trusts_position {
    lines.push("Positions along the orbit don't follow from the mean motions, and were ignored.")
  }

  lines
}

fn with_unit(quantity: Quantity, amount: F64) -> Text { "{quantity.digits(amount)}{quantity.unit}" }

fn signed(quantity: Quantity, amount: F64) -> Text {
  text = with_unit(quantity, amount)
  if text.starts_with("-") { text } else { "+{text}" }
}

// Rounds outward, so that what's printed still holds the whole window.
fn window(start: Moment, end: Moment) -> Text { "{clock(start)} to {clock(end.round_up(1s))}" }

fn clock(moment: Moment) -> Text { time.format(moment.round_down(1s))[..19].replace("T", " ") }
