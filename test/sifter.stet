// Sifts what the simulated satellites publish, for the tests and scripts that need no command line.
import /src/archive
import /src/history { History }
import /src/neighbors { Neighbors }
import /src/orbit { Orbit }
import /src/reasons { Reason }
import /src/settings { Settings }
import /src/sifting

// Satellite 44001 is ours, and any other is a neighbor.
pub fn sifted(text: Str, settings: Settings = Settings {}) -> History {
  records = archive.read("a", text).records
  others = Neighbors.of(records.filter(record => record.set.satellite != 44_001))
  sifting.sift(records.filter(record => record.set.satellite == 44_001), others, settings)
}

// Returns each record's orbit, in the order of the text.
pub fn orbits_of(text: Str) -> List<Orbit> {
  archive.read("a", text).records.map(record => Orbit.of(record.set.elements))
}

pub fn reasons_of(found: History) -> List<Reason> { found.set_aside.map(each => each.reason) }

// Returns the position of each change among the kept records.
pub fn steps_of(found: History) -> List<Int> { found.changes.map(change => Int(change.at)) }

// Returns each change's window and sizes, as the summary gives them.
pub fn story_of(found: History) -> List<Text> {
  found.changes.flat_map(change => change.step.exceeded().map(quantity => {
    "{change.start} {change.end} {quantity.name} {quantity.digits(change.step.offset.of(quantity))}"
  }))
}
