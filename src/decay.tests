import ./decay_model
import ./shifts { Trend, Turn }

fn day(count: Int) -> Moment { Moment.epoch() + 24h * count }

// The verdicts on shifts in days 10 to 16, 20 to 26 and so on, against one row. Each shift is `f`
// for faster or `s` for slower, with `?` after it if it's disputed.
fn verdicts(kinds: Str, trend: Trend?, start: Int, end: Int) -> Text {
  words = kinds.words().list()
  found = List.filled_by(words.size, at => {
    turn = Turn {
      trend: if words[at].starts_with("f") { :faster } else { :slower },
      first: 0,
      last: 0,
    }

    shift = Shift {
      turn,
      old_ratio: 0.0,
      new_ratio: 0.0,
      start: day(10 * at + 10),
      end: day(10 * at + 16),
    }

    Candidate { shift, is_disputed: words[at].ends_with("?") }
  })

  log: List<Maneuver> = [Maneuver { line: 2, start: day(start), end: day(end), decay: trend }]
  List.filled_by(found.size, at => judge(found, at, log).verdict.label).join(" ")
}

test verdicts {
  "f", :faster, 9, 9        => "unexpected"
  "f", :faster, 0, 10       => "planned"
  "f", :faster, 16, 99      => "planned"
  "f", :faster, 17, 99      => "unexpected"
  "f", :slower, 12, 12      => "unexpected"
  "f", none, 12, 12         => "unexpected"
  "s f f", :faster, 0, 32   => "unexpected planned unexpected"
  "f? f", :faster, 0, 99    => "disputed planned"
  "f s", :faster, 12, 19    => "planned unexpected"
  "f s", :faster, 12, 20    => "planned planned"
  "s f", :slower, 12, 26    => "planned planned"
  "f s", :faster, 12, 27    => "planned unexpected"
  "f s", :faster, 17, 22    => "unexpected unexpected"
  "f s s", :faster, 12, 32  => "planned unexpected unexpected"
  "f f s", :faster, 12, 32  => "planned unexpected unexpected"
  "f s? s", :faster, 12, 32 => "planned disputed planned"
  "f? s", :faster, 12, 22   => "disputed unexpected"
}

// The model's hours are counted from a Monday in 1969, so that its weeks are on both sides of 1970.
fn hour(count: Int) -> Moment { day(-101) + 1h * count }

fn hours_to(moment: Moment) -> Int { (moment - hour(0)) / 1h }

fn points(records: [decay_model.Record]) -> List<Point> {
  records.map(each => Point {
    epoch: hour(each.hour),
    altitude: each.km,
    ends_change: each.ends_change,
  })
}

fn Decay.lines(self) -> List<Text> {
  week_lines = @weeks.map(week => {
    "week {hours_to(week.start) / 168} {week.lost.to_fixed(5)} {week.scaled.to_fixed(5)}"
  })

  week_lines + @shifts.map(each => {
    shift = each.shift
    ratios = "{shift.old_ratio.to_fixed(4)} {shift.new_ratio.to_fixed(4)}"
    window = "{hours_to(shift.start)} {hours_to(shift.end)}"
    causes = each.causes.map(row => hours_to(row.start))
    "{each.verdict.label} {shift.turn.trend.name} {ratios} {window} {causes}"
  })
}

test "a shift that's still found after a cut keeps its verdict" {
  var compared = 0
  for seed in 0..200 {
    world = decay_model.draw(seed)
    (uncut, references, log) = inputs_of(world)
    before = compare(uncut, references, log)
    for quarter in 0..3 {
      for own, after in compare(uncut[quarter * uncut.size / 4..], references, log, uncut) {
        for each in after.shifts {
          same =
            before[own].shifts.first_where(other => other.window() == each.window()) else continue

          // Another reference may have too few weeks left to dispute it.
          if same.verdict == :disputed or each.verdict == :disputed { continue }

          expect (seed, quarter, each.verdict) == (seed, quarter, same.verdict)
          compared += 1
        }
      }
    }
  }

  expect compared > 500
}

fn Judged.window(self) -> (Moment, Moment) { (@shift.start, @shift.end) }

fn inputs_of(world: decay_model.World) -> (List<Point>, List<Reference>, List<Maneuver>?) {
  references = world.references.map(records => Reference { satellite: 0, points: points(records) })
  log = world.log.map(rows => rows.map(row => Maneuver {
    line: 0,
    start: hour(row.start),
    end: hour(row.end),
    decay: Trend.from_name(row.way),
  }))

  (points(world.ours), references, log)
}

test "weeks, shifts, windows and verdicts agree with a plain model" {
  var seen = Set<Text>()
  for seed in 0..200 {
    world = decay_model.draw(seed)
    (ours, references, log) = inputs_of(world)
    for own, found in compare(ours, references, log) {
      expect found.lines() == world.expected(own)
      for each in found.shifts {
        goes_back = each.causes.any(row => row.decay != each.shift.turn.trend)
        seen.add("{each.verdict.label} {each.shift.turn.trend.name} {goes_back}")
      }
    }
  }

  // Each verdict was given each way, and so was a planned return.
  expect seen.size == 10
}
