// Starts a history at a date. It's cut after it's been sifted, and not before, since the earlier
// records are what show a change, a stray or a mix-up that comes just after that date.
import ./changes { Change }
import ./history { History, SetAside }

// Returns none if no record from `since` on was kept. A change that isn't over by then keeps the
// record that opens its window, early as that is, since it's dated between two kept records.
pub fn start_at(uncut: History, since: Moment) -> History? {
  proved require uncut.is_coherent()
  claim (result is none) == every record in uncut.kept { record.epoch() < since }
  claim if result is some(cut) { cut.is_coherent() }
  claim if result is some(cut) { has_records_since(cut, uncut, since) }
  claim if result is some(cut) { has_changes_since(cut.changes, uncut.changes, since) }
  claim if result is some(cut) { is_permutation(cut.records(), uncut.records()) }

  on_time = try uncut.kept.find_where(record => record.epoch() >= since)
  is_inside_window = uncut.changes.any(change => change.at == on_time and since < change.end)
  first = if is_inside_window { on_time - 1 } else { on_time }

  early = uncut.kept[..first].map(record => SetAside { record, reason: :too_early })
  rest = uncut.set_aside.map(each => SetAside {
    record: each.record,
    reason: if each.record.epoch() < since { :too_early } else { each.reason },
  })

  prove identical(early.map(each => each.record), uncut.kept[..first])
  prove identical(rest.map(each => each.record), uncut.set_aside.map(each => each.record))

  past = uncut.changes.partition_point(change => change.at <= first)
  History {
    kept: uncut.kept[first..],
    set_aside: early + rest,
    changes: uncut.changes[past..].map(change => Change { ..change, at: change.at - first }),
    gauge: uncut.gauge,
  }
}

// Each record from `since` on is kept or set aside as it was, with the same reason. The others are
// too early, but for one that opens the window of a change that isn't over.
pub spec fn has_records_since(cut: History, uncut: History, since: Moment) -> Bool {
  first = uncut.kept.size - cut.kept.size
  first >= 0
    and identical(cut.kept, uncut.kept[first..])
    and (every at in 0..first { uncut.kept[at].epoch() < since })
    and (every at, record in cut.kept {
      since <= record.epoch()
        or (at == 0 and any change in cut.changes { change.at == 1 and since < change.end })
    })
    and (every each in cut.set_aside {
      if each.record.epoch() < since {
        each.reason == :too_early
      } else {
        any other in uncut.set_aside { identical(other, each) }
      }
    })
}

// The changes that were over by `since` are gone, and the rest keep their windows and sizes.
pub spec fn has_changes_since(cut: [Change], uncut: [Change], since: Moment) -> Bool {
  past = uncut.size - cut.size
  past >= 0
    and (every at in 0..past { uncut[at].end <= since })
    and (every at, change in cut {
      identical(change, Change { ..uncut[past + at], at: change.at })
        and (since < change.end or since <= change.start)
    })
}
