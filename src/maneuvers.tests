import ./drift { Comparison }
import ./orbit { Amounts }

fn hour(count: Int) -> Moment { Moment.epoch() + 1h * count }

fn rise(start: Int, end: Int) -> Change {
  step = Comparison { offset: Amounts.by(_ => 1.0), allowance: Amounts.by(_ => 0.02) }
  Change { at: 0, start: hour(start), end: hour(end), step, lookalike: none }
}

// The verdicts on two rises of 1 km, in hours 100 to 110 and 120 to 130.
fn verdicts(plans: [(Int, Int, F64?)]) -> (Verdict, Verdict) {
  log = plans.map(((start, end, altitude)) => Maneuver {
    line: 0,
    start: hour(start),
    end: hour(end),
    altitude,
  })

  changes = [rise(100, 110), rise(120, 130)]
  (assess(changes, 0, log, 24h).verdict, assess(changes, 1, log, 24h).verdict)
}

test verdicts {
  []                                   => (:unexpected, :unexpected)
  [(75, 75, none)]                     => (:unexpected, :unexpected)
  [(76, 76, none)]                     => (:planned, :unexpected)
  [(99, 99, none)]                     => (:planned, :unexpected)
  [(110, 110, none)]                   => (:planned, :unexpected)
  [(111, 111, none)]                   => (:unexpected, :planned)
  [(131, 999_999, none)]               => (:unexpected, :unexpected)
  [(125, 125, none), (105, 105, none)] => (:planned, :planned)
  [(105, 105, 1.2), (125, 125, -1.0)]  => (:planned, :not_as_planned)
  [(105, 105, 0.6), (125, 125, 2.1)]   => (:not_as_planned, :not_as_planned)
  [(104, 104, 0.5), (105, 105, 0.5)]   => (:planned, :unexpected)
  [(90, 140, 5.0)]                     => (:planned, :planned)
  [(90, 140, -2.0)]                    => (:not_as_planned, :not_as_planned)
}

fn spelled(text: Str) -> Text? { span(text).map(((start, end)) => "{start} {end - start}") }

test spelled {
  "2021-03-04T05:06:07Z"   => "2021-03-04T05:06:07.000Z 0s"
  "2021-03-04 05:06:07.5"  => "2021-03-04T05:06:07.500Z 0s"
  "2021-03-04 05:06"       => "2021-03-04T05:06:00.000Z 0s"
  "2021-03-04T05:06+02:00" => "2021-03-04T03:06:00.000Z 0s"
  "2021-02-30"             => none
  "03/04/2021 05:06"       => none
  ""                       => none
}

test "reads a log, whatever the order of its columns" {
  log = read(
    "\u{feff}Note, Start ,by,end,altitude_km,satellite\r\n\"up, a bit\",1970-01-01,Ann,,+0.5,A0001\r\n,,,,,\r\n,1970-01-01 02:00,,1970-01-02,,\r\n"
  )
  expect log == [
    Maneuver {
      line: 2,
      start: hour(0),
      end: hour(24) - 1us,
      satellite: 100_001,
      altitude: 0.5,
      note: "up, a bit",
    },
    Maneuver { line: 4, start: hour(2), end: hour(48) - 1us },
  ]
  expect read("start\n") == []
}

test "a row that can't be read fails the log" {
  expect read(each("", "2021-03-04\n", "start,Start\n")) fails BadLog { line: 1, .. }
  row = each(
    ",,,1",
    "soon,,,",
    "2021-03-04,later,,",
    "2021-03-04,2021-03-03,,",
    "2021-03-04,,ISS,",
    "2021-03-04,,,inf",
    "2021-03-04",
  )
  expect read("start,end,satellite,altitude_km\n{row}\n") fails BadLog { line: 2, .. }
}
