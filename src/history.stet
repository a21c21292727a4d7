// What a sift gives: the cleaned history, the changes in it, and what was set aside.
import ./archive { Record }
import ./changes { Change, are_the_steps_of, is_window_in }
import ./comparisons { Gauge }
import ./reasons { Reason }

pub data SetAside { record: Record, reason: Reason }

pub data History {
  kept: List<Record>,
  set_aside: List<SetAside>,
  changes: List<Change>,
  gauge: Gauge,  // what the records were judged by
}

pub spec fn History.records(self) -> [Record] { @kept + @set_aside.map(each => each.record) }

// The kept records are in order, and the changes are just the steps between them.
pub spec fn History.is_coherent(self) -> Bool {
  archive.is_in_order(@kept)
    and are_the_steps_of(@kept, @changes, @gauge)
    and every change in @changes { is_window_in(@kept, change) }
}

// Each record is either kept or set aside, just as it was read, and nothing else is.
pub spec fn is_shared_out(records: [Record], kept: [Record], set_aside: [SetAside]) -> Bool {
  is_permutation(kept + set_aside.map(each => each.record), records)
}
