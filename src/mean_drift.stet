// Checks a rate of drift that has to be carried across a gap, where its noise would add up to a
// step.
//
// The check is a mean over the steady hops nearby, and not a median. Each record's error cancels
// between the hop to it and the hop from it, which only a sum can take advantage of.
import ./hops { Hop, scatters_allowed }
import ./orbit { Amounts, Quantity }
import ./quantiles { quantile }

// A rate from single hops is only good for this many of them. A longer wait is a gap.
const gap_hops = 4.0

// Errors don't cancel at the ends of a run of hops. This many of the worst are allowed for.
const loose_ends = 2.0

pub type MeanDrift {
  hop_days: F64,  // how long the hops usually are
  rate: Amounts,
  doubt: Amounts,  // how far off noise could have put that rate
  blur: Amounts,   // how far off it could have put the rate of one hop
}

// Returns none if some quantity has no steady hop.
pub fn MeanDrift.of(hops: [Hop], rates: [Amounts], scatter: Amounts) -> MeanDrift? {
  hop_days = quantile(hops.map(hop => hop.days), 0.5)
  nothing = Amounts.by(_ => 0.0)
  var mean = MeanDrift { hop_days, rate: nothing, doubt: nothing, blur: nothing }
  for quantity in Quantity.all {
    most = max(quantity.least_step, scatters_allowed * scatter.of(quantity))
    var moved = 0.0, days = 0.0, noise = 0.0
    for at, hop in hops {
      miss = hop.miss(rates[at], quantity)
      if miss > most or mean.is_gap(hop.days) { continue }

      moved += hop.offset.of(quantity)
      days += hop.days
      noise = max(noise, miss)
    }

    if days == 0.0 { return none }

    mean.rate.values[Int(quantity)] = moved / days
    mean.doubt.values[Int(quantity)] = loose_ends * noise / days
    mean.blur.values[Int(quantity)] = noise / hop_days
  }

  mean
}

pub fn MeanDrift.is_gap(self, days: F64) -> Bool { days > gap_hops * @hop_days }

// Overrules a rate that the mean doesn't bear out, so far as noise could be to blame.
pub fn MeanDrift.checked_rate(self, rate: F64, quantity: Quantity, days: F64) -> F64 {
  (lasting, doubt, blur) = (@rate.of(quantity), @doubt.of(quantity), @blur.of(quantity))
  harmless = max(quantity.least_step / days, lasting.abs() / 2.0)
  if (rate - lasting).abs() <= harmless { return rate }

  // There's always some drag, but the rest may well stand still.
  is_still = quantity != :altitude and lasting.abs() <= doubt
  (if is_still { 0.0 } else { lasting }).clamp(rate - blur, rate + blur)
}

// How far a checked rate may wander, for all that the mean can tell.
pub fn MeanDrift.open_wander(self, rate: F64, quantity: Quantity) -> F64 {
  // Beyond the blur, the two rates differ because the drift has really changed.
  apart = min((rate - @rate.of(quantity)).abs(), @blur.of(quantity))
  quantity.least_wander + apart + @doubt.of(quantity)
}
