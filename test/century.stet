// Runs the built program on the longest history that two-digit years allow: two satellites from
// 1957 to 2056, with strays, mix-ups, gaps and burns all the way through. Then it compares
// three satellites' decay over as long.
import csv
import exec
import io
import time
import ./sky

const first_day = -22_600.0
const last_day = 13_700.0

fn burn_size(at: Int) -> F64 {
  if at % 2 == 0 { 0.8 } else { -0.3 }
}

fn main() {
  program = Env.get("PROGRAM") else panic("PROGRAM isn't set")
  sift_burns("{program}")
  compare_decay("{program}")
}

fn sift_burns(program: Path) {
  var satellite = sky.Satellite { ..sky.launch(1), day: first_day, altitude: 800.0, decay: 0.003 }
  var other = satellite.neighbor(higher: 3.0)
  var own = "", rest = "", burns = List<Moment>()
  while satellite.day < last_day {
    own += satellite.records(60)
    rest += satellite.stray(higher: 1.0 + 20.0 * satellite.rng.float())
    own += satellite.records(40)
    rest += other.records(80)

    // The neighbor is kept well away, since one that's alongside can't be told from a burn.
    var passing = satellite.neighbor(higher: 1.0, ahead: 90.0)
    rest += satellite.records_of(edit passing, 12)
    own += satellite.records(40)
    satellite.coast(10.0)
    own += satellite.records(30)
    satellite.coast(0.1)
    satellite.altitude += burn_size(burns.size)
    burns.push(sky.moment(satellite.day))
  }

  own += satellite.records(10)
  io.save("own.tle", own)
  io.save("rest.tle", rest)

  // Every burn is in one long campaign, and has a row of its own too.
  var log = "start,end,altitude_km\n1957-01-01,2056-12-31,0.01\n"
  for at, burn in burns { log += "{burn},,{burn_size(at)}\n" }
  io.save("log.csv", log)

  summary = exec.output("{program} rest.tle own.tle -m log.csv --out results", timeout: 2m)
  Console.print(summary.lines()[0])

  if io.read_text("results/cleaned.tle") != own { panic("the cleaned history is wrong") }
  changes = csv.rows(io.read_text("results/changes.csv"), ',')[1..]
  if changes.size != burns.size { panic("found {changes.size} of {burns.size} burns") }
  for at, change in changes {
    start = time.parse(change[0]) else panic("a window has a start")
    end = time.parse(change[1]) else panic("a window has an end")
    if not start < burns[at] < end { panic("burn {at} is outside its window") }
    if change[2] != "planned" { panic("burn {at} is {change[2]}") }
  }

  // A review of the second half has the same rows for its changes.
  _ = exec.output(
    "{program} rest.tle own.tle -m log.csv --since 2007-01-01 --out results",
    timeout: 2m,
  )
  later = csv.rows(io.read_text("results/changes.csv"), ',')[1..]
  if later != changes.filter(change => change[1] > "2007") {
    panic("the changes since 2007 are wrong")
  }
}

// Ours spends every other ten weeks in a high-drag attitude, and the log has a row for each spell.
fn compare_decay(program: Path) {
  var satellite = sky.Satellite { ..sky.launch(1), day: first_day, altitude: 1000.0, decay: 0.012 }
  var near = satellite.neighbor(higher: 3.0)
  var far = near.neighbor(higher: 10.0)
  var text = "", log = "start,end,decay\n", spells = 0
  while satellite.day < last_day - 200.0 {
    satellite.decay = 0.004
    text += satellite.records(140)
    start = sky.moment(satellite.day)
    satellite.decay = 0.02
    text += satellite.records(140)
    log += "{start},{sky.moment(satellite.day)},faster\n"
    spells += 1
  }

  satellite.decay = 0.004
  text += satellite.records(140)
  while near.day < satellite.day { text += near.records(1) + far.records(1) }
  io.save("three.tle", text)
  io.save("spells.csv", log)

  summary = exec.output(
    "{program} three.tle -m spells.csv --reference 44002 --reference 44003 --out results",
    timeout: 2m,
  )
  if summary.lines()[2] != "No lasting change was found." { panic("the answer is wrong") }
  for trend in ["faster", "slower"] {
    planned = summary.count("  planned         {trend}")
    if planned != 2 * spells {
      panic("{planned} of {2 * spells} shifts are planned and {trend}")
    }
  }
}
