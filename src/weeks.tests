const monday = Moment.from_seconds(1_546_819_200)  // 2019-01-07

// Records at these times after `monday`, of a satellite that loses `km_a_day`.
fn falling(times: [Duration], altitude: F64 = 500.0, km_a_day: F64 = 0.1) -> List<Point> {
  times.map(since => Point {
    epoch: monday + since,
    altitude: altitude - km_a_day * since.float_seconds() / 86_400.0,
  })
}

fn rows(ours: [Point], reference: [Point]) -> List<Text> {
  compare(ours, reference)
    .map(week => "{time.date(week.start)} {week.lost.to_fixed(3)} {week.scaled.to_fixed(3)}")
}

const daily = List.filled_by(8, day => 24h * day)

test "a hop across Monday's midnight is shared out between its weeks" {
  ours = falling([-96h, -48h, 24h, 72h], km_a_day: 0.2)
  reference = falling([-96h, -30h, 30h, 90h], altitude: 500.0)
  expect rows(ours, reference) == ["2018-12-31 0.800 0.397", "2019-01-07 0.600 0.300"]
}

test "time counts between records up to 3 days apart, and not in a change's window" {
  is_ours = each(true, false)
  (hop, ends_change, km) =
    each((72h, false, "0.700"), (72h + 1us, false, "0.400"), (72h, true, "0.400"))
  var points = falling([0h, 48h, 48h + hop, 168h])
  points[2].ends_change = ends_change
  found = if is_ours { rows(points, falling(daily)) } else { rows(falling(daily), points) }
  expect found == ["2019-01-07 {km} {km}"]
}

test "a week needs 3 counted days, satellites within 50 km and a scaled loss of 0.03 km" {
  expect rows(falling([1h, 73h]), falling(daily)).size == 1
  expect rows(falling([1h, 73h - 1us]), falling(daily)) == []
  expect rows(falling(daily, 550.0), falling(daily)) == ["2019-01-07 0.700 0.304"]
  expect rows(falling(daily, 450.0), falling(daily)) == ["2019-01-07 0.700 1.611"]
  expect rows(falling(daily, each(550.001, 449.999)), falling(daily)) == []
  expect rows(falling(daily), falling(daily, km_a_day: 0.0043)) == ["2019-01-07 0.700 0.030"]
  expect rows(falling(daily), falling(daily, km_a_day: each(0.0042, 0.0, -0.1))) == []
  expect rows(falling(daily, 501.0), falling(daily, km_a_day: 0.0043)) == []
}

test "histories that never overlap have no weeks" {
  expect rows(falling(daily), falling([168h, 200h, 260h])) == []
  expect rows(falling(daily), falling([5h])) == [] and rows([], []) == []
}
