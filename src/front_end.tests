// What a front end can learn about who picked what. These run the real main, as main.tests does.
import server/scenarios
import ./clients { connect, results_in, search, with_relay }

with scenarios

// ## The coins

const rounds = 50

// Makes a search of 50 rounds, and returns whether the ranker "old" opened each.
fn openers(limit: Int) -> List<Bool> {
  (olds, news) = (numbered("old"), numbered("new"))
  results = results_in(search([("old", olds), ("new", news)], limit)).words().list()
  expect results.size == limit
  List.filled_by(rounds, round => results[2 * round].starts_with("old"))
}

fn numbered(prefix: Str) -> Text { List.filled_by(rounds, rank => "{prefix}{rank}").join(" ") }

// Each margin is over six standard deviations.
test "knowing who opened one round tells a front end nothing about another round or search" {
  with_relay(() => {
    connect(["old", "new"])

    // The shorter limit leaves the last round with one pick.
    lists = List.filled_by(100, at => openers(2 * rounds - at % 2))
    for round in 0..rounds {
      expect 19 <= lists.count(list => list[round]) <= 81
      for earlier in 0..round {
        expect 19 <= lists.count(list => list[round] == list[earlier]) <= 81
      }
    }

    // Either ranker may be on the left, so a biased coin shows as rounds that agree.
    agreements = lists.sum(list => list.chunks(2).filter(pair => pair[0] == pair[1]).size)
    expect 1_095 <= agreements <= 1_405

    // No search reuses another's coins, with the rankers on the same sides or swapped.
    expect Set.of(lists.map(list => list.map(opener => opener == list[0]))).size == lists.size
  })
}
