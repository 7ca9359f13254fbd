// These break `State.rules` on purpose.
import ./helpers/samples { answer }
import ./search { Verdict }

// Starts from a circle of whitewashes in which b has been retired, and these searches, which are
// due at noon:
// - "s", between a and b, with no clicks
// - "won", in which a beat b
// - "lost", in which c beat a
// - "alone", which counts for nobody
// - "pinned", which is like "s" below a pin, with a click on that
fn is_allowed(now: Moment = noon, make_edit: fn(edit State)) -> Bool {
  var before = state_with_whitewashes([("a", "b"), ("b", "c"), ("c", "a")])
  _ = before.retire_next(never_paused(["a"]))
  before.open_search("s", sample_search(), noon)
  before.open_search("won", sample_search(), noon)
  before.open_search(
    "lost",
    Search.with_coins(:rivals(answer("a", "y x"), answer("c", "x y")), [:left], 2),
    noon,
  )
  before.open_search("alone", Search.with_coins(:alone(answer("a", "x")), [:left], 2), noon)
  for search_id in ["won", "lost", "alone"] { before.click(search_id, "x", noon - 1s) }
  before.open_search("pinned", pinned_search(), noon)
  before.click("pinned", "sale", noon - 1s)

  var after = copy before, tx = saved_state.fake_tx("", now)
  make_edit(edit after)
  saved_state.run_rules(before, after, edit tx)
  tx.broken_rule is none
}

test "a search can't be dropped or invented, or credited to both sides" {
  expect is_allowed(saved => saved.close_search("s"))
  expect not is_allowed(saved => saved.searches.remove("s"))
  expect not is_allowed(saved => {
    saved.tallies.put(("a", "b"), Tally { wins: 101 })
    saved.tallies.put(("b", "a"), Tally { losses: 101 })
  })

  expect not is_allowed(saved => {
    saved.searches.remove("s")
    saved.tallies.put(("a", "b"), Tally { wins: 101 })
    saved.tallies.put(("b", "a"), Tally { wins: 1, losses: 100 })
  })
}

// Removes a search, and adds this verdict to both of this pair's rows.
fn State.close_as(
  edit self,
  search_id: Str,
  left: RankerName,
  right: RankerName,
  verdict: Verdict,
) {
  @searches.remove(search_id)
  var tally = @tally(left, right)
  tally.record(verdict)
  @tallies.put((left, right), tally)
  @tallies.put((right, left), tally.reversed())
}

test "a search can be tallied only for its own pair, and with its own verdict" {
  (left, right) = each(("a", "b"), ("b", "a"), ("a", "c"), ("c", "b"), ("a", "a"))
  verdict = each(Verdict.won_by(:left), Verdict.won_by(:right), Verdict.tied, Verdict.unclicked)
  is_right = (left, right, verdict) is ("a", "b", :won_by(:left)) | ("b", "a", :won_by(:right))

  expect is_allowed(saved => saved.close_as("won", left, right, verdict)) == is_right
  expect not is_allowed(saved => saved.close_as("alone", left, right, verdict))
}

test "searches that close together can't trade verdicts" {
  expect is_allowed(saved => {
    for search_id in ["s", "won", "lost", "alone"] { saved.close_search(search_id) }
  })

  expect not is_allowed(saved => {
    saved.close_as("won", "a", "b", :won_by(:right))
    saved.close_as("lost", "a", "c", :won_by(:left))
  })
}

test "a tally can't move without a search, even if its total stays the same" {
  expect not is_allowed(saved => {
    saved.tallies.put(("a", "b"), Tally { wins: 99, losses: 1 })
    saved.tallies.put(("b", "a"), Tally { wins: 1, losses: 99 })
  })
}

test "a search can't close early, or take a click late" {
  expect not is_allowed(noon - 1ms, saved => saved.close_search("s"))
  expect is_allowed(noon - 1ms, saved => saved.click("won", "y", noon - 1ms))
  expect not is_allowed(saved => saved.click("won", "y", noon - 1ms))
}

test "an open search can't lose a click, or change its pin, pickers, rivals, credit or window" {
  (a, b, c) = (answer("a", "x y"), answer("b", "x y"), answer("c", "x y"))
  reopened = each(
    ("won", sample_search(), noon),
    ("pinned", pinned_search(), noon),
    ("s", pinned_search(), noon),
    ("s", Search.with_coins(:rivals(a, b), [:right], 2), noon),
    ("s", Search.with_coins(:rivals(a, c), [:left], 2), noon),
    ("s", Search.with_coins(:rivals(answer("a", "x"), b), [:left], 2), noon),
    ("s", sample_search(), noon + 1s),
  )
  (search_id, search, closes_at) = reopened

  expect not is_allowed(noon - 1ms, saved => saved.searches.put(search_id, OpenSearch {
    search,
    closes_at,
  }))
}

test "a ranker can't change teams, return, or be retired without a clear loss to an active rival" {
  expect is_allowed(saved => saved.rankers.put("a", Ranker { team: "red", retired_by: "c" }))
  expect not is_allowed(saved => saved.rankers.put("a", Ranker { team: "blue" }))
  expect not is_allowed(saved => saved.rankers.put("b", Ranker { team: "red" }))
  expect not is_allowed(saved => saved.rankers.put("c", Ranker { team: "red", retired_by: "a" }))
  expect not is_allowed(saved => saved.rankers.put("c", Ranker { team: "red", retired_by: "b" }))
}

test "a retired ranker returns only by becoming the baseline itself" {
  expect is_allowed(saved => saved.apply(:baseline("b")))
  expect not is_allowed(saved => {
    saved.baseline = "a"
    saved.rankers.put("b", Ranker { team: "red" })
  })
}

test "the baseline can't be paused or retired" {
  expect is_allowed(saved => { saved.baseline = "a" })
  expect not is_allowed(saved => { saved.baseline = "b" })
  expect not is_allowed(saved => {
    saved.baseline = "a"
    saved.rankers.put(
      "a",
      each(Ranker { team: "red", retired_by: "c" }, Ranker { team: "red", is_paused: true }),
    )
  })
}

test "a paused ranker can't retire a rival" {
  expect not is_allowed(saved => {
    saved.apply(:pause("c"))
    saved.rankers.put("a", Ranker { team: "red", retired_by: "c" })
  })
}
