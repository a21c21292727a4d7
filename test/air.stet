// Two simulated satellites, 44001 and 44002, that fly through the same air for twenty weeks.
import random
import ./sky { Element }

const days_flown = 140.0

// What befalls one of them. A tumble multiplies its drag from then on.
pub type Event = nothing | burn(km: F64) | bad_record(Element, F64) | tumble(factor: F64)

pub data Flight {
  decay: F64,  // in km a day at 520 km, while the Sun is at its quietest
  altitude_error: F64,
  day: F64,  // when the event happens
  ours: Event = :nothing,
  theirs: Event = :nothing,
}

// The Sun raises or lowers the drag for good, up to fourfold, and brings storms of two days.
data Weather { change_day: F64, before: F64, after: F64, storms: List<F64> }

fn Weather.density(self, day: F64, altitude: F64) -> F64 {
  level = if day < @change_day { @before } else { @after }
  storm = if @storms.any(start => start <= day < start + 2.0) { 4.0 } else { 1.0 }
  level * storm * ((520.0 - altitude) / 60.0).exp()
}

// The seed chooses the weather, the gaps, and the reference's altitude and shape.
pub fn Flight.archive(self, seed: Int) -> Text {
  var rng = random.new(seed)
  weather = Weather {
    change_day: days_flown * rng.float(),
    before: [1.0, 2.0, 4.0][rng.below(3)],
    after: [1.0, 2.0, 4.0][rng.below(3)],
    storms: List.filled_by(rng.below(5), _ => days_flown * rng.float()),
  }

  satellite = sky.Satellite { ..sky.launch(seed), altitude_error: @altitude_error }
  var other = satellite.neighbor(higher: 60.0 * rng.float() - 30.0, ahead: 90.0)
  other.rng = random.new(-1 - seed)
  @records(satellite, 1.0, @ours, weather)
    + @records(other, 0.7 + 0.7 * rng.float(), @theirs, weather)
}

fn Flight.records(
  self,
  launched: sky.Satellite,
  shape: F64,
  event: Event,
  weather: Weather,
) -> Text {
  var satellite = copy launched, text = "", drag = @decay * shape, due = 0.0, pending = event
  while satellite.day < days_flown {
    if satellite.day >= @day {
      match replace(edit pending, :nothing) {
        :nothing => {}
        :burn(km) => satellite.altitude += km
        :bad_record(element, amount) => text += satellite.bad_record(element, amount)
        :tumble(factor) => drag *= factor
      }
    }

    satellite.decay = drag * weather.density(satellite.day, satellite.altitude)
    satellite.coast(0.1)
    if satellite.day >= due {
      text += satellite.record()
      longest = if satellite.rng.below(60) == 0 { 8.0 } else { 0.8 }
      due = satellite.day + 0.2 + longest * satellite.rng.float()
    }
  }

  text
}
