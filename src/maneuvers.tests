import random
import ./comparisons { Comparison }
import ./orbit { Amounts, Quantity }

fn hour(count: Int) -> Moment { Moment.epoch() + 1h * count }

fn rise(start: Int, end: Int) -> Change {
  offset = Amounts.by(quantity => if quantity == :altitude { 1.0 } else { 0.0 })
  step = Comparison { offset, allowance: Amounts.by(_ => 0.02) }
  Change { at: 0, start: hour(start), end: hour(end), step, lookalike: none }
}

// The verdicts on two rises of 1 km, in hours 100 to 110 and 120 to 130.
fn verdicts(plans: [(Int, Int, F64?)]) -> (Verdict, Verdict) {
  log = plans.map(((start, end, altitude)) => Maneuver {
    line: 0,
    start: hour(start),
    end: hour(end),
    altitude,
  })

  changes = [rise(100, 110), rise(120, 130)]
  matching = Matching(changes, log, 24h)
  (matching.assess(0).verdict, matching.assess(1).verdict)
}

test verdicts {
  []                                   => (:unexpected, :unexpected)
  [(75, 75, none)]                     => (:unexpected, :unexpected)
  [(76, 76, none)]                     => (:planned, :unexpected)
  [(99, 99, none)]                     => (:planned, :unexpected)
  [(110, 110, none)]                   => (:planned, :unexpected)
  [(111, 111, none)]                   => (:unexpected, :planned)
  [(131, 999_999, none)]               => (:unexpected, :unexpected)
  [(125, 125, none), (105, 105, none)] => (:planned, :planned)
  [(105, 105, 1.2), (125, 125, -1.0)]  => (:planned, :not_as_planned)
  [(105, 105, 0.6), (125, 125, 2.1)]   => (:not_as_planned, :not_as_planned)
  [(104, 104, 0.5), (105, 105, 0.5)]   => (:planned, :unexpected)
  [(90, 140, 5.0)]                     => (:planned, :planned)
  [(90, 140, -2.0)]                    => (:not_as_planned, :not_as_planned)
}

test "each planned km, up or down, excuses 0.01 degrees of either turn" {
  (element, sign, is_shared) =
    (each(Quantity.inclination, :node), each(1.0, -1.0), each(true, false))
  (sizes, degrees, verdict) = each(
    ("1", 0.0129, Verdict.planned),
    ("1", 0.0131, :not_as_planned),
    ("3 -2", 0.0529, :planned),
    ("3 -2", 0.0531, :not_as_planned),
    ("1 unsized", 5.0, :planned),
  )
  step = Comparison {
    offset: Amounts.by(quantity => match quantity {
      :altitude | :eccentricity => 1.0
      else => if quantity == element { sign * degrees } else { 0.0 }
    }),
    allowance: Amounts.by(quantity => if quantity == element { 0.003 } else { 0.02 }),
  }

  log = sizes.words().map(size => Maneuver {
    line: 0,
    start: hour(105),
    end: hour(if is_shared { 125 } else { 105 }),
    altitude: size.to_float(),
  })

  changes = [Change { ..rise(100, 110), step }, rise(120, 130)]
  expect Matching(changes, log, 24h).assess(0).verdict == verdict
}

fn spelled(text: Str) -> Text? { span(text).map(((start, end)) => "{start} {end - start}") }

test spelled {
  "2021-03-04T05:06:07Z"   => "2021-03-04T05:06:07.000Z 0s"
  "2021-03-04 05:06:07.5"  => "2021-03-04T05:06:07.500Z 0s"
  "2021-03-04 05:06"       => "2021-03-04T05:06:00.000Z 0s"
  "2021-03-04T05:06+02:00" => "2021-03-04T03:06:00.000Z 0s"
  "2021-02-30"             => none
  "03/04/2021 05:06"       => none
  ""                       => none
}

test "reads a log, whatever the order of its columns" {
  log = read(
    "\u{feff}Note, Start ,by,end,altitude_km,satellite\r\n\"up, a bit\",1970-01-01,Ann,,+0.5,A0001\r\n,,,,,\r\n,1970-01-01 02:00,,1970-01-02,,\r\n"
  )
  expect log == [
    Maneuver {
      line: 2,
      start: hour(0),
      end: hour(24) - 1us,
      satellite: 100_001,
      altitude: 0.5,
      note: "up, a bit",
    },
    Maneuver { line: 4, start: hour(2), end: hour(48) - 1us },
  ]
  expect read("start\n") == []
}

test "a row that can't be read fails the log" {
  expect read(each("", "2021-03-04\n", "start,Start\n")) fails BadLog { line: 1, .. }
  row = each(
    ",,,1",
    "soon,,,",
    "2021-03-04,later,,",
    "2021-03-04,2021-03-03,,",
    "2021-03-04,,ISS,",
    "2021-03-04,,,inf",
    "2021-03-04",
  )
  expect read("start,end,satellite,altitude_km\n{row}\n") fails BadLog { line: 2, .. }
}

test "decay is faster, slower or empty" {
  log = read("start,Decay\n1970-01-01,faster\n1970-01-01, slower \n1970-01-01,\n")
  expect log.map(row => row.decay?.name else "none") == ["faster", "slower", "none"]
  expect read("start,decay\n1970-01-01,{each("Faster", "fast", "1")}\n") fails BadLog {
    line: 2,
    ..,
  }
}

// A small world of changes a day apart, and rows that each span some of them. Its sizes are in
// eighths of a km, so that sums are exact and often tie with their limits.
data World { moves: List<Int>, rows: List<Row> }
data Row { first: Int, last: Int, size: Int? }

const slack = 1

fn draw_world(seed: Int) -> World {
  var rng = random.new(seed), world = World { moves: [], rows: [] }
  for _ in 0..2 + rng.below(5) { world.moves.push(rng.below(25) - 8) }
  for _ in 0..1 + rng.below(5) {
    first = rng.below(world.moves.size)
    last = if rng.below(3) == 0 { first } else { first + rng.below(world.moves.size - first) }
    size: Int? = match rng.below(12) {
      0 => none
      1 | 2 => 40
      else => 2 * rng.below(12) - 8
    }

    world.rows.push(Row { first, last, size })
  }

  world
}

fn World.verdicts(self) -> List<Verdict> {
  changes = List.filled_by(@moves.size, at => Change {
    ..rise(24 * at, 24 * at + 1),
    step: Comparison {
      offset: Amounts.by(quantity => if quantity == :altitude { km(@moves[at]) } else { 0.0 }),
      allowance: Amounts.by(_ => km(slack)),
    },
  })

  log = @rows.map(row => Maneuver {
    line: 0,
    start: hour(24 * row.first),
    end: hour(24 * row.last),
    altitude: row.size.map(size => km(size)),
  })

  matching = Matching(changes, log, 0s)
  List.filled_by(changes.size, at => matching.assess(at).verdict)
}

fn km(eighths: Int) -> F64 { F64(eighths) / 8.0 }

fn Row.spans(self, at: Int) -> Bool { @first <= at <= @last }

// The rises, if `sign` is 1, or the drops, that no row without a size excuses.
fn World.counted(self, sign: Int) -> List<Int> {
  List.filled_by(@moves.size, at => at).filter(at => {
    @moves[at].sign() == sign and @rows.all(row => row.size is not none or not row.spans(at))
  })
}

fn World.is_beyond_plan(self, group: [Int], sign: Int) -> Bool {
  rows = @rows.filter(row => group.any(at => row.spans(at)))
  planned = rows.sum(row => max(sign * (row.size else 0), 0))
  2 * group.sum(at => sign * @moves[at] - slack) > 3 * planned
}

test "changes that share a row are never all planned if together they go beyond their rows" {
  for seed in 0..5000 {
    world = draw_world(seed)
    found = world.verdicts()
    for row in world.rows {
      for sign in [1, -1] {
        group = world.counted(sign).filter(at => row.spans(at))
        if row.last > row.first and world.is_beyond_plan(group, sign) {
          expect group.any(at => found[at] == :not_as_planned)
        }
      }
    }
  }
}

fn World.expected(self, at: Int) -> Verdict {
  own = @rows.filter(row => row.spans(at))
  if own.is_empty() { return :unexpected }
  if own.any(row => row.size is none) { return :planned }
  if own.all(row => row.first == row.last) {
    planned = own.sum(row => row.size else 0)
    is_near = 2 * ((@moves[at] - planned).abs() - slack) <= planned.abs()
    return if is_near { :planned } else { :not_as_planned }
  }

  sign = @moves[at].sign()
  so_far = @counted(sign).filter(other => other <= at)
  is_beyond = @is_beyond_plan([at], sign)
    or @is_beyond_plan(so_far.filter(other => own.any(row => row.spans(other))), sign)
    or own.any(row => @is_beyond_plan(so_far.filter(other => row.spans(other)), sign))
  if is_beyond { :not_as_planned } else { :planned }
}

test "the verdicts on sizes agree with a plain model" {
  for seed in 0..5000 {
    world = draw_world(seed)
    expect world.verdicts() == List.filled_by(world.moves.size, at => world.expected(at))
  }
}

test "an earlier shortfall doesn't cover for changes that go beyond the rows that they share" {
  rows = [(0, 0, 80), (0, 2, 4), (1, 2, 4)].map(((first, last, size)) => Row { first, last, size })
  expect World { moves: [8, 10, 10], rows }.verdicts() == [:planned, :planned, :not_as_planned]
}
