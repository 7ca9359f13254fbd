// The rules that every change to the saved data has to follow. Each is checked after every change,
// which isn't saved if one is broken, and each is also proved.
//
// A rule uses `keeps_rule` if it's proved whatever was saved before. It uses `guard_rule` if its
// proof needs earlier changes to have kept the tallies mirrored or the baseline active, and so
// starts from an empty relay. There, `skips_proof` lets off the tests that break a rule on purpose.
part of state

pub State is saved_state.Stored {
  fn rules(before: State, after: State, edit tx: saved_state.Tx) {
    teams_are_fixed(before, after, edit tx)
    stints_follow_pauses(before, after, edit tx)
    clicks_are_kept(before, after, edit tx)
    searches_are_tallied_once(before, after, edit tx)
    rivals_agree(before, after, edit tx)
    baseline_stays_active(after, edit tx)
    retirements_are_fair(before, after, edit tx)

    // These prove `rivals_agree` and `baseline_stays_active`, and so what the next change's proofs
    // assume. Without a `proved require` of its own, this function wouldn't pass the rules' on to
    // be proved of each change.
    if not tx.skips_proof {
      proved require if before.has_mirrored_tallies() { after.has_mirrored_tallies() }
      proved require if before.has_active_baseline() { after.has_active_baseline() }
    }
  }
}

fn teams_are_fixed(before: State, after: State, edit tx: saved_state.Tx) {
  holds = after.rankers.all_changes(
    before.rankers,
    (_, earlier, later) => earlier is none or earlier?.team == later?.team,
  )
  kept = tx.keeps_rule("a ranker stays with its team", holds)
  proved require kept
}

fn stints_follow_pauses(before: State, after: State, edit tx: saved_state.Tx) {
  holds = after.rankers.all_changes(before.rankers, (_, earlier, later) => match (earlier, later) {
    (some(was), some(now)) => if was.is_paused and not now.is_paused {
      now.stint > was.stint
    } else {
      now.stint == was.stint
    }
    else => true
  })

  kept = tx.keeps_rule("a new stint begins just when a pause ends", holds)
  proved require kept
}

fn clicks_are_kept(before: State, after: State, edit tx: saved_state.Tx) {
  holds = after.searches.all_changes(
    before.searches,
    (_, earlier, later) => match (earlier, later) {
      (none, _) => true
      (some(was), some(now)) =>
        tx.now < was.closes_at and now.closes_at == was.closes_at and now.search.keeps(was.search)
      (some(was), none) => was.closes_at <= tx.now
    },
  )
  kept = tx.keeps_rule("a search only gains clicks until its window closes", holds)
  proved require kept
}

fn searches_are_tallied_once(before: State, after: State, edit tx: saved_state.Tx) {
  expected = tallies_after_closing(before, closed_outcomes(before, after))
  holds = expected.all(((name, rival), tally) => after.tally(name, rival) == tally)
    and after.tallies.all_changes(before.tallies, (pair, _, _) => expected.has(pair))
  tx.guard_rule("a search is tallied once, for its own rivals and verdict", holds)
  proved require if not tx.skips_proof and before.has_mirrored_tallies() {
    after.closes_nothing(before) or after.only_tallies(before)
  }
}

fn rivals_agree(before: State, after: State, edit tx: saved_state.Tx) {
  holds = after.tallies.all_changes(
    before.tallies,
    ((name, rival), _, _) => after.tally(name, rival) == after.tally(rival, name).reversed(),
  )
  tx.guard_rule("one ranker's wins are its rival's losses", holds)
}

fn baseline_stays_active(after: State, edit tx: saved_state.Tx) {
  holds = if after.baseline is some(name) { after.is_active(name) } else { true }
  tx.guard_rule("the baseline is never retired or paused", holds)
}

fn retirements_are_fair(before: State, after: State, edit tx: saved_state.Tx) {
  holds = after.rankers.all_changes(
    before.rankers,
    (name, earlier, later) => match (earlier?.retired_by, later?.retired_by) {
      (none, some(winner)) => after.tally(name, winner).is_clearly_losing()
        and before.is_active(name)
        and after.is_active(winner)
      (some(_), none) => after.baseline == name
      (was, now) => was == now
    },
  )
  tx.guard_rule(
    "only a clear loss to an active rival retires a ranker, until it becomes the baseline",
    holds,
  )
  proved require if not tx.skips_proof and before.has_mirrored_tallies() { holds }
}

// ## The tallies that a change should leave

// Returns the outcome of each search that counts, and that this change closed.
fn closed_outcomes(before: State, after: State) -> List<Outcome> {
  var outcomes = List<Outcome>()
  _ = after.searches.all_changes(before.searches, (_, earlier, later) => {
    if later is none and earlier?.search.outcome() is some(outcome) { outcomes.push(outcome) }
    true
  })

  outcomes
}

// Works out what these outcomes make of their rivals' tallies. It doesn't share that work with
// `close_search`, which it checks.
fn tallies_after_closing(
  before: State,
  outcomes: [Outcome],
) -> Map<(RankerName, RankerName), Tally> {
  var tallies = Map<(RankerName, RankerName), Tally>()
  for Outcome { rivals, verdict } in outcomes {
    for side in Side.all {
      pair = if side is :left { (rivals.left, rivals.right) } else { (rivals.right, rivals.left) }
      edit tally = tallies.get_or_insert(pair, before.tallies.get(pair) else Tally {})
      match verdict {
        :won_by(winner) => if winner == side { tally.wins += 1 } else { tally.losses += 1 }
        :tied => tally.ties += 1
        :unclicked => tally.unclicked += 1
      }
    }
  }

  tallies
}

// ## The terms of the proofs

// Each ranker's wins are its rival's losses, in every contest.
spec fn State.has_mirrored_tallies(self) -> Bool {
  every name: RankerName, rival: RankerName {
    @tally(name, rival) == @tally(rival, name).reversed()
  }
}

pub proof fn new_tallies_are_mirrored() { claim State {}.has_mirrored_tallies() }

// The baseline, if there is one, is neither retired nor paused.
spec fn State.has_active_baseline(self) -> Bool {
  name = @baseline else return true
  @rankers.row(name) is some(ranker) and ranker.retired_by is none and not ranker.is_paused
}

spec fn State.closes_nothing(self, before: State) -> Bool {
  identical(@tallies, before.tallies) and every search_id: Text {
    if before.searches.row(search_id) is not none { @searches.row(search_id) is not none }
  }
}

// Searches were only removed, and each count in each tally grew by those that it's a count of.
spec fn State.only_tallies(self, before: State) -> Bool {
  (every search_id: Text {
    @searches.row(search_id) is none or @searches.row(search_id) == before.searches.row(search_id)
  })
    and every name: RankerName, rival: RankerName, verdict: Verdict {
      @searches.sum_change(before.searches, open => share(open.search, name, rival, verdict))
        == before.tally(name, rival).count_of(verdict) - @tally(name, rival).count_of(verdict)
    }
}

// This is 1 if the search was between these two and has this verdict, with `name` on the left.
spec fn share(search: Search, name: RankerName, rival: RankerName, verdict: Verdict) -> Int {
  Outcome { rivals, verdict: own } = search.outcome() else return 0
  mirrored: Verdict = if own is :won_by(side) { :won_by(side.other()) } else { own }
  is_same = rivals.left == name and rivals.right == rival and verdict == own
  is_swapped = rivals.left == rival and rivals.right == name and verdict == mirrored
  if is_same or is_swapped { 1 } else { 0 }
}
