const monday = Moment.from_seconds(1_546_819_200)  // 2019-01-07

// The turns among weeks with these ratios, in each of which the reference lost `scaled` km.
fn turns_in(ratios: [F64], scaled: F64) -> Text {
  compared =
    ratios.map(ratio => Week { start: monday, spans: [], scale: 1.0, lost: ratio * scaled, scaled })
  turns(compared).map(turn => "{turn.trend.name} {turn.first}-{turn.last}").join(", ")
}

test turns_in {
  [1.0, 1.0, 1.0, 9.0, 1.5, 1.5, 1.5], 1.0   => "faster 3-3"
  [1.0, 1.0, 1.0, 9.0, 1.5, 1.5, 1.499], 1.0 => ""
  [1.001, 1.0, 1.0, 9.0, 1.5, 1.5, 1.5], 1.0 => ""
  [1.5, 1.5, 1.5, 9.0, 1.0, 1.0, 1.0], 1.0   => "slower 3-3"
  [1.0, 1.0, 1.0, 4.0, 4.0, 4.0], 1.0        => ""
  [1.0, 1.0, 1.0, 1.0, 2.0, 2.0, 2.0], 0.031 => "faster 3-3"
  [1.0, 1.0, 1.0, 1.0, 1.9, 1.9, 1.9], 0.031 => ""
  [-1.0, -1.0, -1.0, 0.0, 0.031, 0.031, 0.031], 1.0 => "faster 3-3"
  [-1.0, -1.0, -1.0, 0.0, 0.029, 0.029, 0.029], 1.0 => ""
  [1.0, 1.0, 1.0, 1.0, 2.0, 2.0, 2.0, 2.0, 1.0, 1.0, 1.0], 1.0 => "faster 3-4, slower 7-7"
  [1.0, 1.0, 1.0, 1.0, 2.0, 2.0, 2.0, 4.0, 4.0, 4.0], 1.0 => "faster 3-4, faster 6-6"
  [], 1.0                                    => ""
}

// Whether weeks with these ratios dispute a turn in weeks 4 and 5. A ratio of 0 is a skipped week.
fn disputes(ratios: [F64], trend: Trend) -> Bool {
  all = List.filled_by(ratios.size, at => Week {
    start: monday + weeks.week_length * at,
    spans: [],
    scale: 1.0,
    lost: ratios[at],
    scaled: 1.0,
  })

  is_disputed_by(all.filter(week => week.lost != 0.0), Turn { trend, first: 4, last: 5 }, all)
}

test disputes {
  [9.0, 1.0, 1.0, 9.0, 9.0, 0.1, 0.1, 1.25, 1.25, 0.1], :faster   => false
  [0.1, 1.0, 1.0, 0.1, 0.1, 9.0, 9.0, 1.249, 1.249, 9.0], :faster => true
  [1.25, 1.25, 1.25, 1.25, 1.0, 1.0, 1.0, 1.0, 1.0], :slower      => false
  [1.0, 1.0, 1.0, 1.0, 1.0, 1.0, 2.0, 2.0, 2.0], :slower          => true
  [1.0, 0.0, 1.0, 1.0, 0.0, 0.0, 1.0, 0.0, 1.0, 1.0], :faster     => true
  [0.0, 0.0, 1.0, 1.0, 1.0, 1.0, 1.0, 1.0, 1.0], :faster          => false
  [1.0, 1.0, 1.0, 1.0, 1.0, 1.0, 1.0, 1.0], :faster               => false
}

// A record at each midnight for twelve weeks, apart from those in the gap, of a satellite that
// loses 0.02 km a day, and `factor` times that from day 40.
fn flight(factor: F64, gap: (Int, Int) = (0, 0)) -> List<Point> {
  List.filled_by(85, day => day).filter(day => not gap.0 < day < gap.1).map(day => Point {
    epoch: monday + 24h * day,
    altitude: 500.0 - 0.02 * (F64(min(day, 40)) + factor * F64(max(day - 40, 0))),
  })
}

fn windows(ours: [Point], reference: [Point]) -> List<(Int, Int)> {
  find(weeks.compare(ours, reference), ours)
    .map(shift => ((shift.start - monday) / 24h, (shift.end - monday) / 24h))
}

test "a window reaches 3 counted days to each side of the shift" {
  factor = each(3.0, 0.3)
  expect windows(flight(factor), flight(1.0)) == [(37, 43)]
  expect windows(flight(factor, gap: (35, 38)), flight(1.0)) == [(35, 43)]

  // Four days of a week don't count, whichever satellite has the gap.
  expect windows(flight(factor, gap: (42, 46)), flight(1.0)) == [(37, 47)]
  expect windows(flight(factor), flight(1.0, gap: (42, 46))) == [(37, 47)]

  // Two days of that week are left, so it's skipped, and they don't count either.
  expect windows(flight(factor), flight(1.0, gap: (42, 47))) == [(37, 50)]

  // The shift itself is in a skipped week.
  expect windows(flight(factor), flight(1.0, gap: (36, 41))) == [(32, 45)]
}
