// A search's jobs, from when they're given out until they end.
part of pool

// A job is abandoned if its worker leaves, or its search is called off.
type Ending = answered(Ranking) | timed_out | abandoned

// `ending` is none while the worker holds the job.
data Job { worker: WorkerId, query: Frozen<Query>, stint: Stint, ending: Ending? = none }

pub data Assignment { ranker: RankerName, job: JobId }

// However a search ends, its jobs are removed, and an answer that comes later finds nothing to
// fill.
pub unique type Ticket { pub readonly assignments: List<Assignment> } cleanup withdraw(assignments)

// Gives a search to up to two of these connected rankers. Choosing the workers and giving them
// their jobs are one change, so the next search's choice sees these jobs.
pub fn assign(
  active: [RankerName],
  baseline: RankerName?,
  query: Query,
  timeout: Duration,
  tally_of: pure fn(RankerName, RankerName) -> Tally,
  stint_of: pure fn(RankerName) -> Stint,
) -> Ticket {
  shared_query = Frozen.of(query)  // Its jobs and spares all share one copy of the text.
  assignments = shared_state.change(Workers, (pool, tx) => {
    now = Clock.monotonic()
    choices = pool.choose(active, baseline, now, tally_of)
    given =
      choices.map(choice => pool.give_job(edit tx, choice, shared_query, stint_of(choice.ranker)))
    if choices is [only] {
      pool.give_spares(edit tx, only.ranker, shared_query, now, timeout)
    }

    given
  })

  Ticket { assignments }
}

fn Pool.give_job(
  edit self,
  edit tx: Tx,
  choice: Choice,
  query: Frozen<Query>,
  stint: Stint,
) -> Assignment {
  Choice { ranker, worker } = choice

  // It goes to the back of the line, so that equals take turns.
  edit line = @rankers.at_to_edit(ranker)
  line.retain(id => id != worker)
  line.push(worker)

  job = @next_job_id()
  @jobs.put(job, Job { worker, query, stint })
  @workers.at_to_edit(worker).held_jobs.push_back(job)
  @workers.at_to_edit(worker).unsent_jobs.push_back(job)
  tx.wake_all(news_of(worker))
  Assignment { ranker, job }
}

fn Pool.next_job_id(edit self) -> JobId {
  claim 0 <= Int(result) < 1 << 53

  @last_job_number = (@last_job_number + 1) % job_numbers
  JobId(@last_job_number)
}

// Returns none if the worker didn't answer in time, or left without answering.
pub fn wait_for(job: JobId, timeout: Duration) -> Ranking? {
  has_ended = end_of(job).wait_until(timeout, () => ending_of(job) is not none)

  // If the search was called off, the worker didn't have its full time.
  if not has_ended and not tasks.is_canceled() {
    shared_state.change(Workers, (pool, tx) => pool.end_job(edit tx, job, :timed_out))
  }

  if ending_of(job) is some(:answered(ranking)) { ranking } else { none }
}

fn ending_of(job: JobId) -> Ending? { shared_state.read(Workers, pool => pool.jobs.at(job).ending) }

fn withdraw(assignments: [Assignment]) {
  shared_state.change(Workers, (pool, tx) => {
    for Assignment { job, .. } in assignments {
      pool.end_job(edit tx, job, :abandoned)
      pool.jobs.remove(job)
    }
  })
}

// A job ends only once, so this does nothing if it has already ended or been removed.
fn Pool.end_job(edit self, edit tx: Tx, job: JobId, ending: Ending) {
  if @jobs.get(job) is not some(Job { ending: none, .. }) { return }
  @jobs.at_to_edit(job).ending = ending
  id = @jobs.at(job).worker
  edit worker = @workers.at_to_edit(id)
  worker.held_jobs.remove(job)
  worker.unsent_jobs.remove(job)
  match ending {
    :answered(ranking) => worker.health.record_answer(ranking, @jobs.at(job).stint)
    :timed_out => worker.health.record_timeout(Clock.monotonic())
    :abandoned => {}
  }

  tx.wake_all(end_of(job))
  tx.wake_all(news_of(id))
}
