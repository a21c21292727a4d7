// A slow, plain model of the comparison of decay, written from the rules in README.md. It shares no
// code with the program, and goes hour by hour from a Monday.
import random

pub data Record { hour: Int, km: F64, ends_change: Bool }
pub data Row { start: Int, end: Int, way: Text }
pub data World { ours: List<Record>, references: List<List<Record>>, log: List<Row>? }

const weeks_flown = 30

// Up to three references. Each satellite has gaps, burns, noise and spells of other drag.
pub fn draw(seed: Int) -> World {
  var rng = random.new(seed), log = List<Row>()
  for _ in 0..rng.below(8) {
    start = 12 * rng.below(14 * weeks_flown)
    way = ["faster", "slower", "faster", "slower", ""][rng.below(5)]
    log.push(Row { start, end: start + 12 * rng.below(140), way })
  }

  ours = fly(edit rng, 500.0)
  var references = List<List<Record>>()
  for _ in 0..1 + rng.below(3) {
    altitude = 448.0 + 100.0 * rng.float()
    references.push(fly(edit rng, altitude))
  }

  World { ours, references, log: if rng.below(5) == 0 { none } else { log } }
}

fn fly(edit rng: random.Rng, altitude: F64) -> List<Record> {
  var records = List<Record>(), hour = rng.below(200), km = altitude, km_a_day = 0.03
  while hour < 168 * weeks_flown {
    ends_change = rng.below(40) == 0
    if ends_change { km += 1.0 }
    records.push(Record { hour, km: km + 0.004 * rng.float(), ends_change })
    if rng.below(45) == 0 {
      km_a_day = [-0.01, 0.005, 0.01, 0.03, 0.05, 0.1][rng.below(6)]
    }

    wait = if rng.below(25) == 0 { [72, 73, 130][rng.below(3)] } else { 6 * (1 + rng.below(6)) }
    hour += wait
    km -= km_a_day * F64(wait) / 24.0
  }

  records
}

// The altitude at the start of each hour that counts, and what's lost in it.
fn by_hour(records: [Record]) -> Map<Int, (F64, F64)> {
  var hours = Map<Int, (F64, F64)>()
  for at in 1..records.size {
    (from, to) = (records[at - 1], records[at])
    if to.hour - from.hour > 72 or to.ends_change { continue }

    loss = (from.km - to.km) / F64(to.hour - from.hour)
    for hour in from.hour..to.hour { hours[hour] = (from.km - loss * F64(hour - from.hour), loss) }
  }

  hours
}

data Hour { hour: Int, lost: F64, scaled: F64 }
data Week { number: Int, hours: List<Hour>, lost: F64, scaled: F64, ratio: F64 }

fn weeks_of(ours: [Record], reference: [Record]) -> List<Week> {
  (own, other) = (by_hour(ours), by_hour(reference))
  var weeks = List<Week>()
  for number in 0..weeks_flown {
    var hours = List<Hour>(), h = 0.0
    for hour in 168 * number..168 * (number + 1) {
      (some(our), some(their)) = (own.get(hour), other.get(hour)) else continue
      if hours.is_empty() { h = our.0 - their.0 }
      hours.push(Hour { hour, lost: our.1, scaled: their.1 * (-h / 60.0).exp() })
    }

    (lost, scaled) = (hours.sum(each => each.lost), hours.sum(each => each.scaled))
    if hours.size >= 72 and -50.0 <= h <= 50.0 and scaled >= 0.03 {
      weeks.push(Week { number, hours, lost, scaled, ratio: lost / scaled })
    }
  }

  weeks
}

fn way_of(weeks: [Week], at: Int) -> Str {
  if at < 3 or at + 3 >= weeks.size { return "" }

  var ups = 0, downs = 0
  for before in weeks[at - 3..at] {
    for after in weeks[at + 1..at + 4] {
      if is_above(after, before) { ups += 1 }
      if is_above(before, after) { downs += 1 }
    }
  }

  if ups == 9 { "faster" } else if downs == 9 { "slower" } else { "" }
}

fn is_above(week: Week, other: Week) -> Bool {
  would_give = if other.ratio < 0.0 { 0.0 } else { other.ratio * week.scaled }
  week.ratio >= 1.5 * other.ratio and week.lost >= would_give + 0.03
}

fn middle(three: [Week]) -> F64 { three.map(week => week.ratio).sorted_by(ratio => ratio)[1] }

data Shift { way: Text, old_ratio: F64, new_ratio: F64, start: Int, end: Int, is_disputed: Bool }

fn shift_of(weeks: [Week], first: Int, last: Int, ours: [Record], others: [List<Week>]) -> Shift {
  way = way_of(weeks, first)
  (old_ratio, new_ratio) = (middle(weeks[first - 3..first]), middle(weeks[last + 1..last + 4]))
  hours = weeks.flat_map(week => week.hours)
  var best = 0, furthest = -F64.infinity()
  for record in ours {
    if not weeks[first - 1].number <= record.hour / 168 <= weeks[last + 1].number { continue }

    so_far = hours.filter(each => each.hour < record.hour)
    below = so_far.sum(each => each.scaled) * (old_ratio + new_ratio) / 2.0
      - so_far.sum(each => each.lost)
    distance = if way == "faster" { below } else { -below }
    if distance > furthest { (best, furthest) = (record.hour, distance) }
  }

  start = ours.last_where(record => hours.count(each => record.hour <= each.hour < best) >= 72)
  end = ours.first_where(record => hours.count(each => best <= each.hour < record.hour) >= 72)
  is_disputed = others.any(other => {
    before = other.filter(week => week.number < weeks[first].number)
    after = other.filter(week => week.number > weeks[last].number)
    if before.size < 3 or after.size < 3 { return false }

    (early, late) = (middle(before[before.size - 3..]), middle(after[..3]))
    if way == "faster" { late < 1.25 * early } else { early < 1.25 * late }
  })

  Shift {
    way,
    old_ratio,
    new_ratio,
    start: start?.hour else panic("there's a record before"),
    end: end?.hour else panic("there's a record after"),
    is_disputed,
  }
}

fn shifts_of(weeks: [Week], ours: [Record], others: [List<Week>]) -> List<Shift> {
  var shifts = List<Shift>()
  for first in 0..weeks.size {
    way = way_of(weeks, first)
    if way == "" or way == way_of(weeks, first - 1) { continue }

    var last = first
    while way_of(weeks, last + 1) == way { last += 1 }
    shifts.push(shift_of(weeks, first, last, ours, others))
  }

  shifts
}

fn excused_by(row: Row, shifts: [Shift]) -> List<Shift> {
  open = shifts.filter(shift => not shift.is_disputed)
  at = open.find_where(
    shift => shift.way == row.way and max(shift.start, row.start) <= min(shift.end, row.end)
  ) else return []
  goes_back =
    open.get(at + 1) is some(next) and next.way != row.way and next.start <= row.end <= next.end
  copy open[at..at + if goes_back { 2 } else { 1 }]
}

// A line for each week and then each shift against one of the references.
pub fn World.expected(self, own: Int) -> List<Text> {
  var others = @references.map(reference => weeks_of(@ours, reference))
  weeks = others.remove(own)
  var lines =
    weeks.map(week => "week {week.number} {week.lost.to_fixed(5)} {week.scaled.to_fixed(5)}")
  shifts = shifts_of(weeks, @ours, others)
  for shift in shifts {
    causes = (@log else []).filter(row => excused_by(row, shifts).has(shift)).map(row => row.start)
    verdict = match (shift.is_disputed, @log) {
      (true, _) => "disputed"
      (false, none) => "unchecked"
      else => if causes.is_empty() { "unexpected" } else { "planned" }
    }

    ratios = "{shift.old_ratio.to_fixed(4)} {shift.new_ratio.to_fixed(4)}"
    lines.push("{verdict} {shift.way} {ratios} {shift.start} {shift.end} {causes}")
  }

  lines
}
