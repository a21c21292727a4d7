// The operators' log of planned maneuvers, and how the changes compare with it.
part campaigns

import csv
import time
import ./changes { Change, are_in_order }
import ./orbit { Quantity }
import ./settings { Lag }
import ./shifts { Trend }
import ./tle

// A burn that's meant to raise or lower the orbit may turn its plane by this many degrees a km.
const turn_per_km = 0.01

pub data Maneuver {
  line: Int,
  start: Moment,
  end: Moment,
  satellite: Int? = none,  // none if the log doesn't say
  altitude: F64? = none,   // the planned change in mean altitude, in km
  decay: Trend? = none,    // the planned shift in decay
  note: Text = "",
}

// A row that only plans a shift in decay is no burn, and explains no change.
pub fn Maneuver.is_burn(self) -> Bool { @decay is none or @altitude is not none }

pub data BadLog { line: Int, problem: Text }

// A row that can't be read fails the whole log, since leaving it out would make a planned change
// look unexpected.
pub fn read(contents: [u8]) -> List<Maneuver> {
  read_rows(contents.utf8_lossy()) catch csv.ParseError(e) {
    fail BadLog { line: e.line, problem: "{e.kind.message()}" }
  }
}

fn read_rows(text: Str) -> List<Maneuver> {
  var rows = csv.named_reader(text, ',')
  rows.rename_columns(name => name.trim().lower_ascii())
  if not rows.names.has("start") {
    fail BadLog {
      line: 1,
      problem: "the first row has to name the columns, and one has to be start",
    }
  }

  var log = List<Maneuver>()
  while rows.next() {
    if not rows.row.all(each => each.is_blank()) { log.push(read_row(rows)) }
  }

  log
}

fn read_row(row: csv.Reader) -> Maneuver {
  line = row.line
  (start, start_through) = span(cell(row, "start"))
    else fail BadLog { line, problem: not_a_time("start") }
  var maneuver = Maneuver { line, start, end: start_through, note: cell(row, "note") }
  if not cell(row, "end").is_empty() {
    maneuver.end = (span(cell(row, "end")) else fail BadLog { line, problem: not_a_time("end") }).1
    if maneuver.end < start { fail BadLog { line, problem: "end is before start" } }
  }

  if not cell(row, "satellite").is_empty() {
    maneuver.satellite = tle.satellite_number(cell(row, "satellite"))
    if maneuver.satellite is none {
      fail BadLog { line, problem: "satellite isn't a catalog number" }
    }
  }

  if not cell(row, "altitude_km").is_empty() {
    maneuver.altitude = cell(row, "altitude_km").to_float()
    if not (maneuver.altitude is some(km) and km.is_finite()) {
      fail BadLog { line, problem: "altitude_km isn't a number" }
    }
  }

  if not cell(row, "decay").is_empty() {
    maneuver.decay = Trend.from_name(cell(row, "decay"))
    if maneuver.decay is none {
      fail BadLog { line, problem: "decay isn't faster or slower" }
    }
  }

  maneuver
}

fn cell(row: csv.Reader, name: Str) -> Str { (row.get(name) else "").trim() }

fn not_a_time(column: Str) -> Text {
  "{column} isn't a time such as 2021-03-04 or 2021-03-04T05:06:07Z"
}

// Returns the first and last moments that the text can mean. A date is a whole day, the seconds may
// be left out, and a time with no zone is in UTC.
pub fn span(text: Str) -> (Moment, Moment)? {
  if time.Date.parse(text) is some(date) {
    return (date.start_of_day(), date.start_of_day() + 24h - 1us)
  }

  clock = try text.bytes.slice(11, 16)
  rest = text.bytes[16..]
  if text[10] is not 'T' | ' ' { return none }
  stamp =
    concat([text.bytes[..10], "T", clock, if rest.starts_with(":") { "" } else { ":00" }, rest])
  moment = try (time.parse(stamp) else time.parse(concat([stamp, "Z"])))
  (moment, moment)
}

pub table Verdict | label: Str {
  planned         | "planned"
  not_as_planned  | "not-as-planned"  // a maneuver was planned, but of another size or kind
  unexpected      | "unexpected"
  unchecked       | "unchecked"  // there's no log
}

pub data Assessment { verdict: Verdict, causes: List<Maneuver> = [] }

// The changes, which are in order of time, and the rows of the log that explain each one.
pub type Matching {
  pub readonly changes: [Change],
  pub readonly log: [Maneuver],
  pub readonly lag: Lag,
  rows: List<List<Int>>,  // for each change, positions in the log
}
  claim @rows.size == @changes.size
    and every at, rows in @rows { are_rows_of(rows, @changes, at, @log, @lag) }

pub fn Matching.new(changes: [Change], log: [Maneuver], lag: Lag) -> Matching {
  positions = List.filled_by(log.size, row => row)
  rows = List.filled_by(changes.size, at => {
    positions.filter(row => log[row].explains(changes, at, lag))
  })

  Matching { changes, log, lag, rows }
}

spec fn are_rows_of(rows: [Int], changes: [Change], at: Int, log: [Maneuver], lag: Lag) -> Bool {
  (every row in rows {
    0 <= row < log.size and could_cause(log[row], changes, at, lag)
  })
    and every row, maneuver in log {
      if could_cause(maneuver, changes, at, lag) { rows.has(row) }
    }
}

// Compares one of the changes with the log.
pub fn Matching.assess(self, at: Size) -> Assessment {
  require at < @changes.size

  // A maneuver that's planned for after a change, or for long before it, never excuses it.
  claim if result.verdict == :planned {
    any maneuver in @log {
      maneuver.start <= @changes[at].end and @changes[at].start - @lag <= maneuver.end
    }
  }

  // The operators are never said to have planned nothing for a window when they had.
  claim every maneuver in @log {
    if maneuver.start <= @changes[at].end and @changes[at].start <= maneuver.end {
      result.verdict is :planned | :not_as_planned
    }
  }

  // A burn up never excuses a fall, nor a burn down a rise, unless drift could make the difference.
  claim if result.verdict == :planned and result.causes is [cause] and cause.altitude is some(km) {
    seen = @changes[at].step.offset.of(:altitude)
    slack = @changes[at].step.allowance.of(:altitude)
    not (km >= 0.0 and seen < -slack) and not (km <= 0.0 and seen > slack)
  }

  // A planned rise or drop never excuses more of a turn than comes with it.
  claim if result.verdict == :planned
      and every cause in result.causes { cause.altitude is not none } {
    not is_turned(@changes[at], result.causes)
  }

  claim follows_from_log(result, @changes, at, @log, @lag)

  causes = @log.filter(maneuver => maneuver.explains(@changes, at, @lag))
  if causes.is_empty() { return Assessment { verdict: :unexpected } }

  proof keeps_its_way(causes, @changes, at, @log, @lag)
  Assessment { verdict: if @fits_plan(at, causes) { :planned } else { :not_as_planned }, causes }
}

// The causes are the log's maneuvers that could have caused the change, and the verdict is
// `planned` just when there are some and they have its size.
pub spec fn follows_from_log(
  assessment: Assessment,
  changes: [Change],
  at: Int,
  log: [Maneuver],
  lag: Lag,
) -> Bool {
  causes = assessment.causes
  0 <= at < changes.size
    and identical(causes, log.filter(maneuver => could_cause(maneuver, changes, at, lag)))
    and match assessment.verdict {
      :planned => causes.size > 0 and is_as_planned(causes, changes, at, log, lag)
      :not_as_planned => causes.size > 0 and not is_as_planned(causes, changes, at, log, lag)
      :unexpected => causes.size == 0
      :unchecked => false
    }
}

// It overlaps the change's window, or else it came within the lag before that, and wholly after the
// change before.
pub spec fn could_cause(maneuver: Maneuver, changes: [Change], at: Int, lag: Lag) -> Bool {
  0 <= at < changes.size
    and maneuver.start <= changes[at].end
    and (changes[at].start <= maneuver.end
      or (changes[at].start - lag <= maneuver.end
        and (at == 0 or changes[at - 1].end < maneuver.start)))
}

// One maneuver is never the cause of two changes, unless it was still going on at the second.
pub proof fn is_used_up(maneuver: Maneuver, changes: [Change], first: Int, second: Int, lag: Lag) {
  require first < second
  require are_in_order(changes), every change in changes { change.start <= change.end }
  require could_cause(maneuver, changes, first, lag), could_cause(maneuver, changes, second, lag)
  claim maneuver.start <= changes[first].end and changes[second].start <= maneuver.end
}

// If the log leaves out a size, any change will do.
spec fn is_as_planned(
  causes: [Maneuver],
  changes: [Change],
  at: Int,
  log: [Maneuver],
  lag: Lag,
) -> Bool {
  change = changes.get(at) else return false
  if any cause in causes { cause.altitude is none } { return true }
  if is_turned(change, causes) { return false }

  is_shared = any cause in causes {
    could_cause(cause, changes, at - 1, lag) or could_cause(cause, changes, at + 1, lag)
  }

  if not is_shared { return has_planned_size(change, causes) }

  has_fair_share(changes, at, log, lag, :rise) and has_fair_share(changes, at, log, lag, :drop)
}

// The altitude changed by half to one and a half times the plan, give or take the allowance.
spec fn has_planned_size(change: Change, causes: [Maneuver]) -> Bool {
  planned = causes.sum(cause => cause.altitude else 0.0)
  seen = change.step.offset.of(:altitude)
  slack = change.step.allowance.of(:altitude)
  min(0.5 * planned, 1.5 * planned) - slack <= seen <= max(0.5 * planned, 1.5 * planned) + slack
}

// The inclination or the node moved by more than its allowance, plus 0.01 degrees for each km
// that's planned, up or down.
spec fn is_turned(change: Change, causes: [Maneuver]) -> Bool {
  excused = 0.01 * causes.sum(cause => (cause.altitude else 0.0).abs())
  step = change.step
  step.offset.of(:inclination).abs() > step.allowance.of(:inclination) + excused
    or step.offset.of(:node).abs() > step.allowance.of(:node) + excused
}

// A row that's a change's only cause excuses none the other way, whether or not it's shared.
proof fn keeps_its_way(causes: [Maneuver], changes: [Change], at: Int, log: [Maneuver], lag: Lag) {
  require 0 <= at < changes.size
  require identical(causes, log.filter(maneuver => could_cause(maneuver, changes, at, lag)))
  claim if is_as_planned(causes, changes, at, log, lag)
      and causes is [cause]
      and cause.altitude is some(km) {
    seen = changes[at].step.offset.of(:altitude)
    slack = changes[at].step.allowance.of(:altitude)
    not (km >= 0.0 and seen < -slack) and not (km <= 0.0 and seen > slack)
  }

  if causes is [cause] and cause.altitude is some(km) {
    seen = changes[at].step.offset.of(:altitude)
    slack = changes[at].step.allowance.of(:altitude)
    prove identical(causes, causes_of([at], changes, log, lag))
    prove every way: Way {
      identical(totals([at], changes, way), (0.0 + way.part_of(seen), 0.0 + slack))
    }

    prove every way: Way { identical(total_planned(causes, way), 0.0 + way.part_of(km)) }
    prove if km >= 0.0 and is_within_plan([at], changes, log, lag, :drop) { not seen < -slack }
    prove if km <= 0.0 and is_within_plan([at], changes, log, lag, :rise) { not seen > slack }
    prove if has_planned_size(changes[at], causes) {
      not (km >= 0.0 and seen < -slack) and not (km <= 0.0 and seen > slack)
    }
  }
}

// A maneuver explains the changes whose windows it overlaps. Failing that, it explains the next
// one, if that's within the lag. So a burn that's already been seen can't cover for what follows
// it.
pub fn Maneuver.explains(self, changes: [Change], at: Int, lag: Lag) -> Bool {
  claim result == could_cause(self, changes, at, lag)

  change = changes.get(at) else return false
  if @start > change.end { return false }
  if @end >= change.start { return true }

  is_spent = changes.get(at - 1) is some(previous) and @start <= previous.end
  @end >= change.start - lag and not is_spent
}

// A row with no size excuses any change. Otherwise a change has to keep to its plane, and be within
// half of what was planned, or if it shares a row with another, no more than its share.
fn Matching.fits_plan(self, at: Size, causes: [Maneuver]) -> Bool {
  require at < @changes.size
  claim result == is_as_planned(causes, @changes, at, @log, @lag)

  if causes.any(cause => cause.altitude is none) { return true }
  if turns_too_far(@changes[at], causes) { return false }

  is_shared = causes.any(
    cause => cause.explains(@changes, at - 1, @lag) or cause.explains(@changes, at + 1, @lag)
  )
  if is_shared { return @fits_share(at, :rise) and @fits_share(at, :drop) }

  step = @changes[at].step
  planned = causes.sum(cause => cause.altitude else 0.0)
  (least, most) = (0.5 * planned, 1.5 * planned)
  slack = step.allowance.of(:altitude)
  min(least, most) - slack <= step.offset.of(:altitude) <= max(least, most) + slack
}

fn turns_too_far(change: Change, causes: [Maneuver]) -> Bool {
  claim result == is_turned(change, causes)

  turn = turn_per_km * causes.sum(cause => (cause.altitude else 0.0).abs())
  [Quantity.inclination, :node].any(angle => {
    change.step.offset.of(angle).abs() > change.step.allowance.of(angle) + turn
  })
}
