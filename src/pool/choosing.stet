// Chooses the workers that a search goes to.
part of pool

data Choice { ranker: RankerName, worker: WorkerId }

// What a search asks of a worker.
type Standard = unstalled | not_passed_over | connected

fn Worker.meets(self, standard: Standard, now: MonotonicTime) -> Bool {
  match standard {
    :unstalled => not @health.is_stalled()
    :not_passed_over => not @health.is_passed_over(@holds_job(), now)
    :connected => true
  }
}

// Returns a worker for each of two rankers, or fewer if there aren't two to ask.
fn Pool.choose(
  self,
  active: [RankerName],
  baseline: RankerName?,
  now: MonotonicTime,
  tally_of: pure fn(RankerName, RankerName) -> Tally,
) -> List<Choice> {
  // Only active rankers are asked, each through a worker of its own.
  claim every choice in result {
    active.has(choice.ranker) and @rankers.at(choice.ranker).has(choice.worker)
  }

  // Stalls never leave a search with nobody to ask.
  claim if active.any(ranker => @can_meet(ranker, :connected, now)) { 1 <= result.size <= 2 }

  // If there's an unstalled worker, the search goes to one, and to none that's passed over.
  claim if active.any(ranker => @can_meet(ranker, :unstalled, now)) {
    result.any(choice => @meets(choice.worker, :unstalled, now))
      and result.all(choice => @meets(choice.worker, :not_passed_over, now))
  }

  // The search goes to the baseline, unless it has no worker or they're all passed over.
  claim if baseline is some(name) and active.has(name) and @can_meet(name, :connected, now) {
    result.any(choice => choice.ranker == name)
      or (not @can_meet(name, :not_passed_over, now)
        and active.any(ranker => @can_meet(ranker, :unstalled, now)))
  }

  // One of the search's workers has to meet the first standard, and each of them the second.
  (for_one, for_each) = if active.any(ranker => @has_worker(ranker, :unstalled, now)) {
    (Standard.unstalled, Standard.not_passed_over)
  } else {
    (Standard.connected, Standard.connected)
  }

  match active.filter(ranker => @has_worker(ranker, for_each, now))[..] {
    [] => []
    [only] => [@next_worker(only, for_one, now)]
    contenders => {
      rivals = matchmaking.choose_rivals(
        contenders,
        baseline,
        ranker => @has_worker(ranker, for_one, now),
        tally_of,
      )
      @next_pair(rivals, for_one, for_each, now)
    }
  }
}

// Each rival's next worker takes its turn, unless neither meets `for_one`, as when both are
// stalled. Then one of them gives way to a worker of its ranker that does.
fn Pool.next_pair(
  self,
  rivals: Rivals,
  for_one: Standard,
  for_each: Standard,
  now: MonotonicTime,
) -> List<Choice> {
  left = @next_worker(rivals.left, for_each, now)
  right = @next_worker(rivals.right, for_each, now)
  if @workers.at(left.worker).meets(for_one, now) or @workers.at(right.worker).meets(for_one, now) {
    [left, right]
  } else if @has_worker(rivals.right, for_one, now) {
    [left, @next_worker(rivals.right, for_one, now)]
  } else {
    [@next_worker(rivals.left, for_one, now), right]
  }
}

fn Pool.has_worker(self, ranker: RankerName, standard: Standard, now: MonotonicTime) -> Bool {
  claim result == @can_meet(ranker, standard, now)

  @rankers.at(ranker).any(id => @workers.at(id).meets(standard, now))
}

// Of the ranker's workers that meet the standard, returns the least busy, and of equals the first
// in its line.
fn Pool.next_worker(self, ranker: RankerName, standard: Standard, now: MonotonicTime) -> Choice {
  claim result.ranker == ranker and @rankers.at(ranker).has(result.worker)
  claim @meets(result.worker, standard, now)

  worker = @rankers.at(ranker)
    .filter(id => @workers.at(id).meets(standard, now))
    .min_by(id => @workers.at(id).held_jobs.size())
  Choice { ranker, worker: worker else panic("a ranker is drawn only if it has such a worker") }
}

spec fn Pool.meets(self, id: WorkerId, standard: Standard, now: MonotonicTime) -> Bool {
  @workers.get(id) is some(worker) and worker.meets(standard, now)
}

spec fn Pool.can_meet(self, ranker: RankerName, standard: Standard, now: MonotonicTime) -> Bool {
  @rankers.get(ranker) is some(line) and line.any(id => @meets(id, standard, now))
}
