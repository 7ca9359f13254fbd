// The margin is seven standard deviations.
test "the coins are fair, and each round has its own" {
  var counts = Map<List<Side>, Int>()
  for _ in 0..4_000 { counts.increment(toss_coins(2)) }

  expect counts.size == 4
  expect counts.all((_, count) => 800 < count < 1_200)
}
