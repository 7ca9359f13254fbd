expect weight(Tally {}) == 1_000
expect weight(Tally { wins: 3 }) == 913
expect weight(Tally { wins: 6_000, losses: 4_000, ties: 50_000 }) == 406
expect weight(Tally { losses: 1 << 56 }) == 100

// The weights are 1,000, 500 and 100, and each margin is over six standard deviations.
test "each pair meets in proportion to its weight, and nobody meets itself" {
  tallies = Map.of_pairs([
    ("ab", Tally { wins: 250, losses: 250 }),
    ("ac", Tally { wins: 200, losses: 300 }),
    ("bc", Tally { wins: 400, losses: 100 }),
  ])

  var meetings = Map<Text, Int>()
  for _ in 0..16_000 {
    rivals = choose_rivals(
      ["a", "b", "c"],
      none,
      _ => true,
      (left, right) => tallies.get(pair_name(left, right)) else panic("no such pair"),
    )
    meetings.increment(pair_name(rivals.left, rivals.right))
  }

  expect meetings.get("ab") is some(9_600..=10_400)
  expect meetings.get("ac") is some(4_600..=5_400)
  expect meetings.get("bc") is some(800..=1_200)
}

// The weights are 1,000 and 500, and the margin is over six standard deviations.
test "two rankers that aren't dependable never meet, and the other pairs keep their weights" {
  var meetings = Map<Text, Int>()
  for _ in 0..6_000 {
    rivals = choose_rivals(
      ["a", "b", "c"],
      none,
      name => name == "a",
      (left, right) => if pair_name(left, right) == "ac" {
        Tally { wins: 200, losses: 300 }
      } else {
        Tally {}
      },
    )
    meetings.increment(pair_name(rivals.left, rivals.right))
  }

  expect meetings.get("ab") is some(3_770..=4_230) and not meetings.has("bc")
}

// The weights are 1,000, 500 and 100, and each margin is over six standard deviations.
test "the baseline is in every pair, and meets each rival in proportion to their weight" {
  tallies = Map.of_pairs([
    ("ab", Tally { wins: 250, losses: 250 }),
    ("bc", Tally { wins: 200, losses: 300 }),
    ("bd", Tally { wins: 400, losses: 100 }),
  ])

  var meetings = Map<Text, Int>()
  for _ in 0..16_000 {
    rivals = choose_rivals(
      ["a", "b", "c", "d"],
      "b",
      _ => true,
      (left, right) => tallies.get(pair_name(left, right)) else panic("the baseline isn't in it"),
    )
    meetings.increment(pair_name(rivals.left, rivals.right))
  }

  expect meetings.get("ab") is some(9_600..=10_400)
  expect meetings.get("bc") is some(4_600..=5_400)
  expect meetings.get("bd") is some(800..=1_200)
}

fn pair_name(left: Str, right: Str) -> Text { [left, right].sorted().join("") }
