// Traces the satellite's own path through the records, once there's a gauge to compare them by.
import ./comparisons { Gauge }
import ./hidden_steps
import ./mix_ups
import ./neighbors { Neighbors }
import ./orbit { Orbit }
import ./strays
import ./track { Stretch }

// Returns the positions of the records to keep.
pub fn own_path(orbits: [Orbit], gauge: Gauge, neighbors: Neighbors) -> List<Int> {
  // The track is followed again without a neighbor's records, for as long as it has any.
  var left = List.filled_by(orbits.size, at => at)
  loop {
    rest = left.map(at => orbits[at])
    stretches = follow(rest, gauge)
      .flat_map(stretch => hidden_steps.reveal_in(stretch, rest, gauge))
      .map(stretch => strays.with_better_rivals(stretch, rest, gauge))
    lasting = mix_ups.without_excursions(stretches, rest, gauge, neighbors)
    shares = mix_ups.share_out(lasting, rest, gauge, neighbors)
    if shares.theirs.is_empty() {
      return strays.without_lone_witnesses(shares.ours.map(at => left[at]), orbits, gauge)
    }

    left = shares.remainder(rest, gauge).map(at => left[at])
  }
}

// Returns the simplest track through the records, whoever's they are.
pub fn follow(orbits: [Orbit], gauge: Gauge) -> List<Stretch> {
  epochs = orbits.map(each => each.epoch)
  eras = hidden_steps.eras(orbits, gauge)
  track.follow(
    epochs,
    gauge.settings.persist,
    (a, b) => eras[a] == eras[b] and gauge.agree(orbits[a], orbits[b]),
  )
}
