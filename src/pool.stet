// The workers that are connected, and the jobs that they've been given. A worker is one connection
// of a ranker, which may have several. None of this is saved.
//
// A search waits for a job, and never for a spare. The two look the same to a worker, and both have
// a JobId, but "job" in any other name here leaves spares out.
part pool/choosing, pool/jobs, pool/seats, pool/spares

import shared_state { KeyQueue, SharedState, Table, Tx, Visitor }
import tasks
import ./health { Answering, Health, Stint }
import ./matchmaking
import ./search { Rivals }
import ./tally { Tally }
import ./terms { Query, RankerName, Ranking }

const worker_changed = tasks.Notify.new()
const job_ended = tasks.Notify.new()

const job_numbers = 1 << 53  // A worker may keep one in a 64-bit float.

type WorkerId = distinct Int
pub type JobId = distinct Int

type Worker {
  held_jobs: KeyQueue<JobId> = KeyQueue(),  // Those that a search is still waiting for.
  // Those of them that are yet to be written to it.
  unsent_jobs: KeyQueue<JobId> = KeyQueue(),
  health: Health,
  spare: Spare? = none,
}

fn Worker.holds_job(self) -> Bool { not @held_jobs.is_empty() }

fn Worker.holds_job_or_spare(self, now: MonotonicTime) -> Bool {
  @holds_job() or @held_spare(now) is not none
}

pub type Pool {
  rankers: Table<RankerName, List<WorkerId>> = Table(),  // No list here is empty.
  workers: Table<WorkerId, Worker> = Table(),
  jobs: Table<JobId, Job> = Table(),

  // When each ranker last lost a worker that held a job or a spare.
  last_crashes: Table<RankerName, MonotonicTime> = Table(),

  workers_joined: Int = 0,
  last_job_number: Int where 0 <= it < job_numbers,
}

pub shared port Workers = SharedState<Pool>

// A worker may still answer a job from before a restart, so job numbers begin at random. A saved
// count would need a disk that works, and the clock can be set back.
pub fn new() -> SharedState<Pool> {
  shared_state.new(Pool { last_job_number: Random.below(job_numbers) }, Pool.visit_tables)
}

fn Pool.visit_tables(edit self, edit visitor: Visitor) {
  @rankers.visit(edit visitor)
  @workers.visit_with_rows(edit visitor, Worker.visit_tables)
  @jobs.visit(edit visitor)
  @last_crashes.visit(edit visitor)
}

fn Worker.visit_tables(edit self, edit visitor: Visitor) {
  @held_jobs.visit(edit visitor)
  @unsent_jobs.visit(edit visitor)
}

fn news_of(worker: WorkerId) -> tasks.Notify { worker_changed.derive(Int(worker)) }
fn end_of(job: JobId) -> tasks.Notify { job_ended.derive(Int(job)) }

pub fn connected_rankers() -> List<RankerName> {
  shared_state.read(Workers, pool => pool.rankers.keys())
}

pub fn answering_rankers() -> List<Answering> {
  shared_state.read(Workers, pool => pool.rankers.keys().filter_map(name => pool.answering(name)))
}

fn Pool.answering(self, ranker: RankerName) -> Answering? {
  stints = @rankers.at(ranker).filter_map(id => @workers.at(id).health.answering_in)
  Answering { ranker, stint: try stints.max() }
}

pub fn worker_count(ranker: RankerName) -> Size { workers_of(ranker).size }

pub fn wake_workers(ranker: RankerName) {
  for worker in workers_of(ranker) { news_of(worker).wake_all() }
}

fn workers_of(ranker: RankerName) -> List<WorkerId> {
  shared_state.read(Workers, pool => copy pool.rankers.get(ranker) else [])
}
