// Starts a history at a date. It's cut after it's been sifted, and not before, since the earlier
// records are what show a change, a stray or a mix-up that comes just after that date.
import ./history { Change, History, SetAside }

// Returns none if no record from `since` on was kept. A change that isn't over by then keeps the
// record that opens its window, early as that is, since it's dated between two kept records.
pub fn start_at(whole: History, since: Moment) -> History? {
  on_time = try whole.kept.find_where(record => record.epoch() >= since)
  is_inside_window = whole.changes.any(change => change.at == on_time and since < change.end)
  first = if is_inside_window { on_time - 1 } else { on_time }

  early = whole.kept[..first].map(record => SetAside { record, reason: :too_early })
  rest = whole.set_aside.map(each => SetAside {
    record: each.record,
    reason: if each.record.epoch() < since { :too_early } else { each.reason },
  })

  History {
    kept: whole.kept[first..],
    set_aside: early + rest,
    changes: whole.changes
      .filter(change => change.at > first)
      .map(change => Change { ..change, at: change.at - first }),
    drift: whole.drift,
  }
}
