// Asks whether a burn could have moved the satellite from one record to another.
//
// A burn can change an orbit, but can't make the satellite jump along it. If the records show a
// burn late, though, the satellite has had time to get ahead or behind, and that looks like a jump.
import ./comparisons { Comparison, Gauge }
import ./orbit { Orbit }

pub type Jump =
  | no_jump
  | late_burn  // a burn within the lag accounts for it
  | sure       // no burn does

pub data Move {
  step: Comparison,
  gain: F64,  // the degrees a day that a burn between the records added to the pace
  jump: Jump,
}

pub fn Move.between(earlier: Orbit, later: Orbit, gauge: Gauge) -> Move {
  step = gauge.compare(earlier, later)
  days = earlier.days_until(later)
  climb = gauge.drift.habit_between(earlier, later).rate.of(:altitude)
  gain = earlier.pace_change(later) + climb * days * earlier.pace_lost_per_km()
  if not step.is_jump() { return Move { step, gain, jump: :no_jump } }

  // The offset counts a burn's gain from halfway between the records, and drops whole laps.
  lead = if gain < 0.0 { -step.offset.of(:position) } else { step.offset.of(:position) }
  gained = if lead < 0.0 { lead + 360.0 } else { lead }
  most = gain.abs() * (days / 2.0 + orbit.in_days(gauge.settings.lag))
  slack = step.allowance.of(:position) - earlier.timing_leeway(later, :position)
  Move { step, gain, jump: if gained <= most + slack { :late_burn } else { :sure } }
}

pub fn Move.is_sure_jump(self) -> Bool { @jump == :sure }
