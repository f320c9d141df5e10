test "four grains a second make a streak, and a gap ends it but leaves the best" {
  var flow = Flow()
  for second in 1..=200 { flow.record(4 * second) }
  expect (flow.rate(), flow.streak, flow.rates.size) == (240, 186, 120)
  flow.record(800)
  expect (flow.rate(), flow.streak, flow.best_streak) == (224, 0, 186)
  for _ in 0..14 { flow.record(800) }
  expect flow.rate() == 0
}
