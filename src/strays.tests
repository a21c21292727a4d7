// Whether the middle one of these waits between six records, in hours, is a gap.
fn is_middle_a_gap(hours: [Int; 5]) -> Bool {
  nothing = Amounts.by(_ => 0.0)
  orbits = List.filled_by(6, at => {
    Orbit { epoch: Moment.epoch() + 1h * hours[..at].sum(), state: nothing, rates: nothing }
  })

  Sides.between([0, 1, 2], [3, 4, 5], orbits).are_parted_by_gap()
}

test is_middle_a_gap {
  [12, 12, 36, 12, 12]   => false
  [12, 12, 37, 12, 12]   => true
  [50, 50, 100, 50, 50]  => false
  [49, 50, 100, 50, 50]  => true
  [50, 50, 100, 50, 49]  => true
  [200, 200, 40, 99, 99] => false
}
