// Sifts tens of thousands of short, noisy histories. A few hops can look smooth by luck, but so
// seldom that the tests in src/ would hardly ever draw one that does.
import ./sifter { sifted, steps_of }
import ./sky

const trials = 30_000

fn burn_is_missed(seed: Int) -> Bool {
  var satellite = sky.launch_noisy(seed)
  (before, after) = (3 + satellite.rng.below(4), 4 + satellite.rng.below(4))
  var text = satellite.records(before)

  // Noise can triple the estimate of drag, and a storm could then account for a drop of 500 m.
  satellite.altitude += if seed % 2 == 0 { 0.5 } else { -1.0 }
  text += satellite.records(after)
  steps_of(sifted(text)) != [before]
}

fn main() {
  seeds = List.filled_by(trials, seed => seed)
  fooled = seeds.filter(seed => not sifted(sky.short_history_with_stray(seed)).changes.is_empty())
  missed = seeds.filter(seed => burn_is_missed(seed))
  if not fooled.is_empty() or not missed.is_empty() {
    Console.print("A stray gave a change with seeds {fooled}. A burn was missed with {missed}.")
    panic("a short history was misread")
  }
}
