import ./helpers/samples { answer }

test "a team that has used up its names can still use the old ones, and other teams go on" {
  var saved = State {}
  for number in 0..max_rankers_per_team { saved.enroll("r{number}", "red") }

  expect saved.enroll("more", "red") fails :too_many
  saved.enroll("r0", "red")
  saved.enroll("more", "blue")
}

const noon = Moment.from_seconds(1_800_000_000)

// Three rankers, with a whitewash for each of these winners and losers.
fn state_with_whitewashes(whitewashes: [(RankerName, RankerName)]) -> State {
  var saved = State {}
  for name in ["a", "b", "c"] { saved.enroll(name, "red") }
  for (winner, loser) in whitewashes {
    saved.tallies.put((winner, loser), Tally { wins: 100 })
    saved.tallies.put((loser, winner), Tally { losses: 100 })
  }

  saved
}

fn never_paused(names: [RankerName]) -> List<Answering> {
  names.map(ranker => Answering { ranker, stint: 0 })
}

fn sample_search() -> Search {
  Search.with_coins(:rivals(answer("a", "x y"), answer("b", "y x")), [:left], 2)
}

fn pinned_search() -> Search {
  Search.with_coins(:rivals(answer("a", "x y"), answer("b", "y x")), [:left, :left], 3, "sale")
}

test "a search stops taking clicks just as it falls due, whatever order the windows close in" {
  var saved = State {}
  saved.open_search("first", sample_search(), noon + 10_000h)
  saved.open_search("second", sample_search(), noon)

  saved.click("second", "x", noon - 1ms)
  expect saved.due_searches(noon - 1ms, 10).is_empty()
  expect saved.click("second", "y", noon) fails :expired
  expect saved.due_searches(noon, 10) == ["second"]
}

test "when rankers beat each other in a circle, one is left" {
  var saved = state_with_whitewashes([("a", "b"), ("b", "c"), ("c", "a")])
  while saved.retire_next(never_paused(["a", "b", "c"])) is not none {}

  expect saved.contenders(["a", "b", "c"]).size == 1
}

test "a loser isn't retired while the ranker that beat it is away" {
  var saved = state_with_whitewashes([("a", "b")])
  expect saved.retire_next(never_paused(["b", "c"])) is none
  expect saved.retire_next(never_paused(["a"])) == Defeat { loser: "b", winner: "a" }
}
