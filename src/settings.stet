// What the user can choose about how a history is sifted and compared with the log.

// How many records in a row an orbit has to hold for.
pub type Persist = Int where it >= 2, "has to be at least 2, since one record is never a change"

// Multiplies how far a record may be from the ordinary drift.
pub type Tolerance = F64 where 0.0 < it < F64.infinity(), "has to be a number above 0"

// How late a burn may show in the records.
pub type Lag = Duration where it >= 0s

pub const default_persist = 3
pub const default_tolerance = 1.0
pub const default_lag = 24h

pub data Settings {
  persist: Persist = default_persist,
  tolerance: Tolerance = default_tolerance,
  lag: Lag = default_lag,
}
