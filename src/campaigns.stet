// Sizes the changes that share a row of the log, as the burns of a campaign do.
part of maneuvers

// Rises and drops are added up apart.
pub type Way = rise | drop

// How far a change of altitude goes this way, which is 0 if it goes the other.
fn Way.part_of(self, km: F64) -> F64 {
  match self {
    :rise => if km > 0.0 { km } else { 0.0 }
    :drop => if km < 0.0 { -km } else { 0.0 }
  }
}

// A row explains changes that come one after another, so the row that reaches furthest back has all
// the earlier changes that share any row with this one. The others are added up too, or a shortfall
// from before a row began could cover for the changes that share it.
fn Matching.fits_share(self, at: Size, way: Way) -> Bool {
  require at < @changes.size
  claim result == has_fair_share(@changes, at, @log, @lag, way)

  if not @fit_together([at], way) { return false }
  if not @counts(at, way) { return true }

  @log.all(row => {
    is_carried_on = row.explains(@changes, at, @lag) and row.explains(@changes, at - 1, @lag)
    not is_carried_on or @fit_together(@sharing(row, at + 1, way), way)
  })
}

// The positions of the changes before `end` that count against a row.
fn Matching.sharing(self, row: Maneuver, end: Size, way: Way) -> List<Int> {
  require end <= @changes.size
  claim identical(result, sharers(row, end, @changes, @log, @lag, way))
  claim every at in result { 0 <= at < end }

  var group = List<Int>()
  for at in 0..end {
    if row.explains(@changes, at, @lag) and @counts(at, way) { group.push(at) }
  }

  group
}

fn Matching.counts(self, at: Int, way: Way) -> Bool {
  require 0 <= at < @changes.size
  claim result == is_counted(@changes, at, @log, @lag, way)

  way.part_of(@changes[at].step.offset.of(:altitude)) > 0.0
    and @rows[at].all(row => @log[row].altitude is not none)
}

fn Matching.fit_together(self, group: [Int], way: Way) -> Bool {
  require every at in group { 0 <= at < @changes.size }
  claim result == is_within_plan(group, @changes, @log, @lag, way)

  var seen = 0.0, slack = 0.0
  for done, at in group {
    invariant identical((seen, slack), totals(group[..done], @changes, way))

    seen += way.part_of(@changes[at].step.offset.of(:altitude))
    slack += @changes[at].step.allowance.of(:altitude)
  }

  rows = @rows_of(group)
  var planned = 0.0
  for done, row in rows {
    invariant identical(planned, total_planned(rows[..done], way))

    planned += way.part_of(row.altitude else 0.0)
  }

  seen <= 1.5 * planned + slack
}

// The rows that explain any of the changes, each once.
fn Matching.rows_of(self, group: [Int]) -> List<Maneuver> {
  require every at in group { 0 <= at < @changes.size }
  claim identical(result, causes_of(group, @changes, @log, @lag))

  var is_theirs = List.filled(@log.size, false)
  for done, at in group {
    invariant every row, maneuver in @log {
      is_theirs[row] == any each in group[..done] { could_cause(maneuver, @changes, each, @lag) }
    }

    spec before = is_theirs
    for marked, row in @rows[at] {
      invariant every each in 0..@log.size {
        is_theirs[each] == (before[each] or @rows[at][..marked].has(each))
      }

      is_theirs[row] = true
    }
  }

  var rows = List<Maneuver>()
  for row, maneuver in @log {
    invariant identical(rows, causes_of(group, @changes, @log[..row], @lag))

    if is_theirs[row] { rows.push(maneuver) }
  }

  rows
}

// A rise is within its plan by itself, and together with the earlier rises on each of its rows. So
// is a drop.
spec fn has_fair_share(changes: [Change], at: Int, log: [Maneuver], lag: Lag, way: Way) -> Bool {
  is_within_plan([at], changes, log, lag, way)
    and if is_counted(changes, at, log, lag, way) {
      every row in log {
        if could_cause(row, changes, at, lag) and could_cause(row, changes, at - 1, lag) {
          is_within_plan(sharers(row, at + 1, changes, log, lag, way), changes, log, lag, way)
        }
      }
    }
}

// The change goes that way, and all of its rows have sizes.
spec fn is_counted(changes: [Change], at: Int, log: [Maneuver], lag: Lag, way: Way) -> Bool {
  0 <= at < changes.size
    and way.part_of(changes[at].step.offset.of(:altitude)) > 0.0
    and every row in log {
      if could_cause(row, changes, at, lag) { row.altitude is not none }
    }
}

spec fn sharers(
  row: Maneuver,
  end: Int,
  changes: [Change],
  log: [Maneuver],
  lag: Lag,
  way: Way,
) -> [Int] {
  range_list(0, end)
    .filter(at => could_cause(row, changes, at, lag) and is_counted(changes, at, log, lag, way))
}

// Together, the changes go no further that way than one and a half times what all their rows plan,
// plus all their allowances.
spec fn is_within_plan(
  group: [Int],
  changes: [Change],
  log: [Maneuver],
  lag: Lag,
  way: Way,
) -> Bool {
  (seen, slack) = totals(group, changes, way)
  seen <= 1.5 * total_planned(causes_of(group, changes, log, lag), way) + slack
}

spec fn total_planned(rows: [Maneuver], way: Way) -> F64 {
  last = rows.last() else return 0.0
  total_planned(rows[..rows.size - 1], way) + way.part_of(last.altitude else 0.0)
}

// How far the changes go that way, and their allowances.
spec fn totals(group: [Int], changes: [Change], way: Way) -> (F64, F64) {
  at = group.last() else return (0.0, 0.0)
  change = changes.get(at) else return (0.0, 0.0)
  (seen, slack) = totals(group[..group.size - 1], changes, way)
  (
    seen + way.part_of(change.step.offset.of(:altitude)),
    slack + change.step.allowance.of(:altitude),
  )
}

spec fn causes_of(group: [Int], changes: [Change], log: [Maneuver], lag: Lag) -> [Maneuver] {
  log.filter(row => any at in group { could_cause(row, changes, at, lag) })
}

// The changes that share a row are never all planned if together they go beyond what their rows
// allow. It holds for the changes before any `end`, and so for all of them.
pub proof fn is_never_overdrawn(
  row: Maneuver,
  end: Int,
  assessments: [Assessment],
  changes: [Change],
  log: [Maneuver],
  lag: Lag,
  way: Way,
) {
  require 0 <= end <= changes.size, assessments.size == changes.size
  require any each in log { identical(each, row) }
  require are_in_order(changes), every change in changes { change.start <= change.end }
  require every at, each in assessments { follows_from_log(each, changes, at, log, lag) }
  decreases end
  claim {
    group = sharers(row, end, changes, log, lag, way)
    if group.size >= 2 and every at in group { assessments[at].verdict == :planned } {
      is_within_plan(group, changes, log, lag, way)
    }
  }

  if end == 0 { return }

  last = end - 1
  earlier = sharers(row, last, changes, log, lag, way)
  if not (could_cause(row, changes, last, lag) and is_counted(changes, last, log, lag, way)) {
    prove identical(sharers(row, end, changes, log, lag, way), earlier)
    is_never_overdrawn(row, last, assessments, changes, log, lag, way)
    return
  }

  prove identical(sharers(row, end, changes, log, lag, way), earlier + [last])
  if earlier.size > 0 and assessments[last].verdict == :planned {
    is_used_up(row, changes, earlier[0], last, lag)
    prove could_cause(row, changes, last - 1, lag)
    prove is_as_planned(assessments[last].causes, changes, last, log, lag)
    prove has_fair_share(changes, last, log, lag, way)
  }
}
