// The pool as one worker's connection uses it: joining, taking work, answering and leaving.
part of pool

// A worker's place in the pool, which it loses however its connection ends.
pub unique type Seat { pub readonly ranker: RankerName, worker: WorkerId }
  cleanup leave(ranker, worker)

pub fn join(ranker: RankerName) -> Seat {
  worker = shared_state.change(Workers, (pool, _) => {
    pool.workers_joined += 1
    id = WorkerId(pool.workers_joined)
    health = Health.at_sign_in(pool.last_crashes.get(ranker), Clock.monotonic())
    pool.workers.put(id, Worker { health })
    pool.rankers.get_or_insert(ranker, []).push(id)
    id
  })

  Seat { ranker, worker }
}

fn leave(ranker: RankerName, worker: WorkerId) {
  shared_state.change(Workers, (pool, tx) => {
    if not pool.workers.has(worker) { return }
    now = Clock.monotonic()
    if pool.workers.at(worker).holds_job_or_spare(now) { pool.last_crashes.put(ranker, now) }
    for job in pool.workers.at(worker).held_jobs.keys() { pool.end_job(edit tx, job, :abandoned) }

    pool.workers.remove(worker)
    pool.rankers.at_to_edit(ranker).retain(id => id != worker)
    if pool.rankers.at(ranker).is_empty() { pool.rankers.remove(ranker) }
  })
}

// This is woken when the worker is given a job or a spare, or a search stops waiting for a job, and
// by `wake_workers`.
pub fn Seat.news(self) -> tasks.Notify { news_of(@worker) }

pub fn Seat.has_unsent_job_or_spare(self) -> Bool {
  shared_state.read(Workers, pool => {
    worker = pool.workers.at(@worker)
    not worker.unsent_jobs.is_empty() or worker.spare?.unsent_query is not none
  })
}

pub fn Seat.holds_job(self) -> Bool {
  shared_state.read(Workers, pool => pool.workers.at(@worker).holds_job())
}

// A spare comes last, since no search is waiting for it, and is dropped if its time has run out.
pub fn Seat.take_unsent_job_or_spare(self) -> (JobId, Frozen<Query>)? {
  shared_state.change(Workers, (pool, _) => {
    pool.take_unsent_job(@worker)
      else pool.workers.at_to_edit(@worker).take_unsent_spare(Clock.monotonic())
  })
}

fn Pool.take_unsent_job(edit self, worker: WorkerId) -> (JobId, Frozen<Query>)? {
  job = try @workers.at_to_edit(worker).unsent_jobs.pop_front()
  (job, @jobs.at(job).query)
}

// An answer is ignored if it's late, it's a second one, or the job is another worker's.
pub fn Seat.answer(self, job: JobId, ranking: Ranking) {
  shared_state.change(Workers, (pool, tx) => {
    pool.take_answer(edit tx, @worker, job, ranking, Clock.monotonic())
  })
}

fn Pool.take_answer(
  edit self,
  edit tx: Tx,
  id: WorkerId,
  job: JobId,
  ranking: Ranking,
  now: MonotonicTime,
) {
  // An answer fills only the job that it names, and only if this worker still holds that.
  claim every other: JobId {
    @jobs.get(other) == (old @jobs).get(other)
      or (other == job and (old @workers).at(id).held_jobs.has(job))
  }

  // Any other answer, such as a spare's, doesn't change who's answering.
  claim if not (old @workers).at(id).held_jobs.has(job) {
    every worker: WorkerId {
      @workers.get(worker)?.health.answering_in == (old @workers).get(worker)?.health.answering_in
    }
  }

  // An answer to the spare that it holds ends its stall.
  claim if not (old @workers).at(id).held_jobs.has(job)
      and (old @workers).at(id).held_spare(now) == job {
    not @workers.at(id).health.is_stalled()
  }

  if @workers.at(id).held_jobs.has(job) {
    @end_job(edit tx, job, :answered(ranking))
  } else if @workers.at(id).held_spare(now) == job {
    edit worker = @workers.at_to_edit(id)
    worker.spare = none
    worker.health.record_spare_answer()
  }
}
