// Gives stalled workers their spares.
part of pool

// A stalled worker's copy of a search, by which it can show that it has recovered. Nothing waits
// for it, so it isn't among the jobs, and nothing removes it at its deadline.
data Spare {
  job: JobId,
  deadline: MonotonicTime,

  // This is none once it has been written to the socket, so an old spare doesn't keep its text.
  unsent_query: Frozen<Query>?,
}

fn Worker.held_spare(self, now: MonotonicTime) -> JobId? {
  if @spare is some(spare) and now < spare.deadline { spare.job } else { none }
}

// A ranker that answers alone has no rival to cover for a stalled worker, so that worker can't be
// tried with the search itself.
fn Pool.give_spares(
  edit self,
  edit tx: Tx,
  ranker: RankerName,
  query: Frozen<Query>,
  now: MonotonicTime,
  timeout: Duration,
) {
  // Spares give no search anything to wait for, and change nothing that workers are chosen by.
  claim identical(@jobs, old @jobs) and identical(@rankers, old @rankers)
  claim every id: WorkerId {
    identical(@workers.get(id)?.held_jobs, (old @workers).get(id)?.held_jobs)
      and @workers.get(id)?.health == (old @workers).get(id)?.health
  }

  for worker in @rankers.at(ranker).filter(id => @workers.at(id).needs_spare(now)) {
    job = @next_job_id()
    @workers.at_to_edit(worker).spare = Spare { job, deadline: now + timeout, unsent_query: query }
    tx.wake_all(news_of(worker))
  }
}

fn Worker.needs_spare(self, now: MonotonicTime) -> Bool {
  @health.is_stalled() and not @holds_job_or_spare(now)
}

fn Worker.take_unsent_spare(edit self, now: MonotonicTime) -> (JobId, Frozen<Query>)? {
  edit spare = @spare else return none
  query = try spare.unsent_query.take()
  (try @held_spare(now), query)
}
