import /test/sifter { orbits_of }
import /test/sky

test "finds the decay and the scatter, despite a step and strays" {
  var satellite = sky.launch(2), text = ""
  for round in 0..20 {
    text += satellite.records(10)
    text += satellite.stray(higher: 3.0)
    if round == 9 { satellite.altitude += 5.0 }
  }

  // On this day the simulated decay is at its mean of 20 m a day. A hop has two 2 m errors.
  habit = estimate(orbits_of(text), each(Source.all)).habit_at(sky.moment(54.0))
  expect -0.025 < habit.rate.of(:altitude) < -0.015
  expect 0.002 < habit.scatter.of(:altitude) < 0.005
  expect habit.rate.of(:position).abs() < 0.02
}
