// A simulated satellite, and the element sets that a tracking network would publish for it. It
// shares no code with the program. Times are in days since the start of 2019.
import math { tau }
import random
import time

pub data Satellite {
  number: Int = 44_001,
  day: F64 = 0.0,
  altitude: F64 = 520.0,  // in km
  inclination: F64 = 97.5,
  eccentricity: F64 = 0.0012,
  node: F64 = 80.0,
  perigee: F64 = 10.0,
  anomaly: F64 = 0.0,
  decay: F64 = 0.02,            // in km a day, which the Sun's rotation raises and lowers
  noise: F64 = 1.0,             // scales the errors of the tracking
  altitude_error: F64 = 0.002,  // a record's standard deviation in km, before that scaling
  rng: random.Rng,
}

pub fn launch(seed: Int) -> Satellite { Satellite { rng: random.new(seed) } }

// A satellite whose records scatter by 8 m in altitude.
pub fn launch_noisy(seed: Int) -> Satellite { Satellite { ..launch(seed), altitude_error: 0.008 } }

// From `low` to `high` with either sign, and with each order of magnitude as likely as the next.
pub fn any_size(edit rng: random.Rng, low: F64, high: F64) -> F64 {
  size = low * (high / low).pow(rng.float())
  if rng.below(2) == 0 { size } else { -size }
}

// Returns 7 to 13 records of a noisy satellite that only drifts, of which one is 20 m to 2 km off.
pub fn short_history_with_stray(seed: Int) -> Text {
  var satellite = launch_noisy(seed)
  good = 6 + satellite.rng.below(7)
  before = satellite.rng.below(good + 1)
  meters = 20.0 * 100.0.pow(satellite.rng.float()) * if seed % 2 == 0 { 1.0 } else { -1.0 }
  var text = satellite.records(before)
  satellite.coast(0.3)
  text += satellite.stray(higher: meters / 1000.0)
  text + satellite.records(good - before)
}

// Flies a plan, in which r is a record, R is twelve, _ is a gap of 2 to 14 days, and a storm lasts
// from ( to ). At x one record is off by `amount`, and at | the orbit really changes by that much.
pub fn flown(plan: Str, element: Element, amount: F64, edit rng: random.Rng) -> Text {
  var satellite = Satellite { ..launch(rng.below(1_000_000)), day: 27.0 * rng.float() }
  var text = ""
  for letter in plan.bytes {
    match letter {
      'r' => text += satellite.records(1)
      'R' => text += satellite.records(12)
      '_' => satellite.coast(2.0 + 11.0 * rng.float())
      '(' => satellite.decay *= 3.0
      ')' => satellite.decay /= 3.0
      '|' => satellite.shift(element, amount)
      'x' => {
        satellite.coast(0.05 + 0.6 * rng.float())
        text += satellite.bad_record(element, amount)
      }
      else => panic("that's not part of a plan")
    }
  }

  text
}

// A satellite of the same launch, a little higher and further along.
pub fn Satellite.neighbor(self, higher: F64 = 0.4, ahead: F64 = 25.0) -> Satellite {
  Satellite {
    ..self,
    number: @number + 1,
    altitude: @altitude + higher,
    anomaly: @anomaly + ahead,
    rng: random.new(@number),
  }
}

fn revolutions_a_day(altitude: F64) -> F64 {
  86_400.0 / (tau * ((6378.135 + altitude).powi(3) / 398_600.8).sqrt())
}

pub fn Satellite.coast(edit self, days: F64) {
  slices = (days * 20.0).ceil().to_int() else panic("a coast is finite")
  for _ in 0..slices {
    slice = days / F64(slices)
    turn = revolutions_a_day(@altitude) * 360.0 * slice
    flattening =
      1.0826e-3 * (6378.135 / (6378.135 + @altitude) / (1.0 - @eccentricity.powi(2))).powi(2)
    tilt = @inclination.to_radians()
    @anomaly += turn
    @node -= 1.5 * turn * flattening * tilt.cos()
    @perigee += turn * flattening * (3.0 - 3.75 * tilt.sin().powi(2))
    @altitude -= @decay * slice * (1.0 + 0.4 * (@day * tau / 27.0).sin())
    @inclination += 0.0002 * slice * (@day * tau / 183.0).cos()
    @eccentricity += 4e-6 * slice * (@day * tau / 105.0).cos()
    @day += slice
  }
}

// Returns the two lines that would be published now.
pub fn Satellite.record(edit self) -> Text {
  // Tracking can hardly tell where a round orbit's perigee is, though it knows where the satellite
  // is.
  perigee_error = @error(1.0)
  inclination = angle((@inclination + @error(0.0003)).abs())
  node = angle(@node + @error(0.0004))
  eccentricity = nearest((@eccentricity + @error(3e-6)).abs() * 1e7).zero_pad(7)
  perigee = angle(@perigee + perigee_error)
  anomaly = angle(@anomaly - perigee_error + @error(0.004))
  motion = revolutions_a_day(@altitude + @error(@altitude_error)).to_fixed(8).pad_start(11)
  number = @number.zero_pad(5)
  signed("1 {number}U 18099A   {epoch(@day)}  .00001200  00000-0  62000-4 0  999")
    + signed("2 {number} {inclination} {node} {eccentricity} {perigee} {anomaly} {motion} 1234")
}

// Returns a record for now, filed under another number.
pub fn Satellite.record_as(edit self, number: Int) -> Text {
  own_number = replace(edit @number, number)
  text = @record()
  @number = own_number
  text
}

// Flies on, and returns about two records a day, at uneven times.
pub fn Satellite.records(edit self, count: Int) -> Text {
  var text = ""
  for _ in 0..count {
    @coast(0.3 + 0.4 * @rng.float())
    text += @record()
  }

  text
}

// Flies on, and returns records at even times.
pub fn Satellite.records_every(edit self, days: F64, count: Int) -> Text {
  var text = ""
  for _ in 0..count {
    @coast(days)
    text += @record()
  }

  text
}

// Changes the altitude, and returns `count` records that still show the old orbit.
pub fn Satellite.burn_unseen(edit self, raised: F64, days: F64, count: Int) -> Text {
  var unmoved = copy self
  @altitude += raised
  @coast(days * F64(count))
  unmoved.records_every(days, count)
}

// Like `records`, but what's published under this satellite's number is the other's orbit.
pub fn Satellite.records_of(edit self, edit other: Satellite, count: Int) -> Text {
  other.coast(@day - other.day)
  own_number = replace(edit other.number, @number)
  text = other.records(count)
  other.number = own_number
  @coast(other.day - @day)
  text
}

// Flies on, and returns a badly fitted record.
pub fn Satellite.stray(edit self, higher: F64) -> Text {
  @coast(0.01)
  @altitude += higher
  text = @record()
  @altitude -= higher
  text
}

// Each element, with an amount that's about the least that tracking can make out.
pub table Element | slight: F64 {
  altitude        | 0.02
  inclination     | 0.003
  eccentricity    | 0.00003
  node            | 0.005
  anomaly         | 0.05
  day             | 0.00001
}

pub fn Satellite.shift(edit self, element: Element, amount: F64) {
  match element {
    :altitude => @altitude += amount
    :inclination => @inclination += amount
    :eccentricity => @eccentricity += amount
    :node => @node += amount
    :anomaly => @anomaly += amount
    :day => @day += amount
  }
}

// Returns a record for now, with one element wrong.
pub fn Satellite.bad_record(edit self, element: Element, amount: F64) -> Text {
  @shift(element, amount)
  text = @record()
  @shift(element, -amount)
  text
}

fn Satellite.error(edit self, size: F64) -> F64 { @rng.normal() * size * @noise }

fn nearest(value: F64) -> Int { value.round().to_int() else panic("an element is finite") }

fn angle(degrees: F64) -> Text {
  (F64(nearest(degrees * 1e4).floor_mod(3_600_000)) / 1e4).to_fixed(4).pad_start(8)
}

pub fn moment(day: F64) -> Moment {
  Moment.from_seconds(1_546_300_800) + 864us * nearest(day * 1e8)
}

fn epoch(day: F64) -> Text {
  date = time.date(moment(day))
  fraction = nearest(day * 1e8).floor_mod(100_000_000)
  "{(date.year % 100).zero_pad(2)}{date.day_of_year().zero_pad(3)}.{fraction.zero_pad(8)}"
}

fn signed(line: Str) -> Text {
  total = line.bytes.sum(c => if c == '-' { 1 } else { Int(c.to_digit(10) else 0) })
  "{line}{total % 10}\n"
}
