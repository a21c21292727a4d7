import /test/sifter { sifted }
import /test/sky
import ./changes { find_changes }
import ./neighbors { Neighbors }

test "the check on every run refuses a change that one record shows, though enough are kept" {
  is_gap_first = each(true, false)
  var satellite = sky.launch(1)
  var text = satellite.records(12)
  if is_gap_first { satellite.coast(12.0) }
  text += satellite.stray(higher: -0.08)
  if not is_gap_first { satellite.coast(12.0) }
  text += satellite.records(12)

  // This is what a sift would find if it kept the stray.
  records = archive.read("a", text).records
  gauge = sifted(text).gauge
  changes = find_changes(records, gauge, Neighbors.of([]))
  expect changes.size == 1 and steps_persist(changes, records.size, 3)
  expect not steps_are_seconded(records, changes, gauge)
}
