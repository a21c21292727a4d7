// Summaries of a list of numbers that a few wild ones don't pull.
import sorted

// Takes the lower of two values, so that one step among a few hops is never the answer.
pub fn quantile(values: [F64], share: F64) -> F64 {
  require not values.is_empty()

  rank = (F64(values.size - 1) * share).floor().to_int() else panic("a share is finite")
  var ranked = copy values
  sorted.select_nth(edit ranked, rank, (a, b) => a < b)
  ranked[rank]
}

pub fn median(values: [F64]) -> F64 {
  require not values.is_empty()

  ordered = values.sorted_by(value => value)
  (ordered[(values.size - 1) / 2] + ordered[values.size / 2]) / 2.0
}
