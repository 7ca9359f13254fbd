expect not Tally { losses: 48 }.is_clearly_losing()
expect Tally { losses: 49 }.is_clearly_losing()
expect not Tally { wins: 200, losses: 300 }.is_clearly_losing()
expect Tally { wins: 220, losses: 330, ties: 9_000, unclicked: 9_000 }.is_clearly_losing()

// Follows every possible run of wins and losses, with a look at the tally after each search.
fn chance_of_retiring(win_rate: F64, searches: Size) -> F64 {
  var retired = 0.0
  var surviving: List<F64> = [1.0]  // The chance of being still in, for each number of wins.
  for played in 1..=searches {
    var next = List.filled(played + 1, 0.0)
    for wins, chance in surviving {
      next[wins] += chance * (1.0 - win_rate)
      next[wins + 1] += chance * win_rate
    }

    for wins in 0..=played {
      tally = Tally { wins, losses: played - wins }
      if tally.is_clearly_losing() { retired += replace(edit next[wins], 0.0) }
    }

    surviving = next
  }

  retired
}

test "luck retires one of two equal rankers less than once in 1,000 contests" {
  expect 2.0 * chance_of_retiring(0.5, 5_000) < 0.001
}

test "a ranker that loses 60 to 40 is nearly always retired within 1,500 decided searches" {
  expect chance_of_retiring(0.4, 1_500) > 0.99
}
