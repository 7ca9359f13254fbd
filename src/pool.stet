// The workers that are connected, and the jobs that they've been given. A worker is one connection
// of a ranker, which may have several. None of this is saved.
import shared_state { KeyQueue, SharedState, Table, Tx, Visitor }
import tasks
import ./health { Answering, Health, Stint }
import ./matchmaking
import ./tally { Tally }
import ./terms { Query, RankerName, Ranking }

const worker_changed = tasks.Notify.new()
const job_ended = tasks.Notify.new()

const job_numbers = 1 << 53  // A worker may keep one in a 64-bit float.

type WorkerId = distinct Int
pub type JobId = distinct Int

type Worker {
  owed: KeyQueue<JobId> = KeyQueue(),    // The jobs that a search is still waiting for.
  unsent: KeyQueue<JobId> = KeyQueue(),  // Those of them that haven't been written to its socket.
  health: Health,
  spare: Spare? = none,
}

// A stalled worker's copy of a search, by which it can show that it has recovered. Nothing waits
// for it, so it isn't among the jobs, and nothing removes it at its deadline.
data Spare {
  job: JobId,
  deadline: MonotonicTime,
  unsent: Frozen<Query>?,  // This is none once it has been written to the socket.
}

fn Worker.held_spare(self, now: MonotonicTime) -> JobId? {
  if @spare is some(spare) and now < spare.deadline { spare.job } else { none }
}

fn Worker.holds_work(self, now: MonotonicTime) -> Bool {
  not @owed.is_empty() or @held_spare(now) is not none
}

type Progress = waiting | answered(Ranking) | timed_out | abandoned
data Job { worker: WorkerId, query: Query, stint: Stint, progress: Progress = :waiting }

pub type Pool {
  rankers: Table<RankerName, List<WorkerId>> = Table(),  // No list here is empty.
  workers: Table<WorkerId, Worker> = Table(),
  jobs: Table<JobId, Job> = Table(),

  // When each ranker last lost a worker that held a job or a spare.
  last_crashes: Table<RankerName, MonotonicTime> = Table(),

  workers_joined: Int = 0,
  last_job_number: Int where 0 <= it < job_numbers,
}

pub shared port Workers = SharedState<Pool>

// A worker may still answer a job from before a restart, so job numbers begin at random. A saved
// count would need a disk that works, and the clock can be set back.
pub fn new() -> SharedState<Pool> {
  shared_state.new(Pool { last_job_number: Random.below(job_numbers) }, Pool.visit_tables)
}

fn Pool.visit_tables(edit self, edit visitor: Visitor) {
  @rankers.visit(edit visitor)
  @workers.visit_with_rows(edit visitor, Worker.visit_tables)
  @jobs.visit(edit visitor)
  @last_crashes.visit(edit visitor)
}

fn Worker.visit_tables(edit self, edit visitor: Visitor) {
  @owed.visit(edit visitor)
  @unsent.visit(edit visitor)
}

fn news_of(worker: WorkerId) -> tasks.Notify { worker_changed.derive(Int(worker)) }
fn end_of(job: JobId) -> tasks.Notify { job_ended.derive(Int(job)) }

pub fn connected_rankers() -> List<RankerName> {
  shared_state.read(Workers, pool => pool.rankers.keys())
}

pub fn answering_rankers() -> List<Answering> {
  shared_state.read(Workers, pool => pool.rankers.keys().filter_map(name => pool.answering(name)))
}

fn Pool.answering(self, ranker: RankerName) -> Answering? {
  stints = @rankers.at(ranker).filter_map(id => @workers.at(id).health.answering_in)
  Answering { ranker, stint: try stints.max() }
}

pub fn worker_count(ranker: RankerName) -> Size { workers_of(ranker).size }

pub fn wake_workers(ranker: RankerName) {
  for worker in workers_of(ranker) { news_of(worker).wake_all() }
}

fn workers_of(ranker: RankerName) -> List<WorkerId> {
  shared_state.read(Workers, pool => copy pool.rankers.get(ranker) else [])
}

// ## Choosing a search's workers

data Choice { ranker: RankerName, worker: WorkerId }

// What a search asks of a worker.
type Standard = unstalled | not_passed_over | connected

fn Worker.meets(self, standard: Standard, now: MonotonicTime) -> Bool {
  match standard {
    :unstalled => not @health.is_stalled()
    :not_passed_over => not @health.is_passed_over(not @owed.is_empty(), now)
    :connected => true
  }
}

// Returns a worker for each of two rankers, or fewer if there aren't two to ask.
fn Pool.choose(
  self,
  active: [RankerName],
  baseline: RankerName?,
  now: MonotonicTime,
  tally_of: pure fn(RankerName, RankerName) -> Tally,
) -> List<Choice> {
  // Only active rankers are asked, each through a worker of its own.
  claim every choice in result {
    active.has(choice.ranker) and @rankers.at(choice.ranker).has(choice.worker)
  }

  // Stalls never leave a search with nobody to ask.
  claim if active.any(ranker => @can_meet(ranker, :connected, now)) { 1 <= result.size <= 2 }

  // If there's an unstalled worker, the search goes to one, and to none that's passed over.
  claim if active.any(ranker => @can_meet(ranker, :unstalled, now)) {
    result.any(choice => @meets(choice.worker, :unstalled, now))
      and result.all(choice => @meets(choice.worker, :not_passed_over, now))
  }

  // The search goes to the baseline, unless it has no worker or they're all passed over.
  claim if baseline is some(name) and active.has(name) and @can_meet(name, :connected, now) {
    result.any(choice => choice.ranker == name)
      or (not @can_meet(name, :not_passed_over, now)
        and active.any(ranker => @can_meet(ranker, :unstalled, now)))
  }

  // One of the search's workers has to meet the first standard, and each of them the second.
  (for_one, for_each) = if active.any(ranker => @has_worker(ranker, :unstalled, now)) {
    (Standard.unstalled, Standard.not_passed_over)
  } else {
    (Standard.connected, Standard.connected)
  }

  match active.filter(ranker => @has_worker(ranker, for_each, now))[..] {
    [] => []
    [only] => [@next_worker(only, for_one, now)]
    contenders => {
      rivals = matchmaking.choose_rivals(
        contenders,
        baseline,
        ranker => @has_worker(ranker, for_one, now),
        tally_of,
      )
      for_left = if @has_worker(rivals.right, for_one, now) { for_each } else { for_one }
      left = @next_worker(rivals.left, for_left, now)
      for_right = if @workers.at(left.worker).meets(for_one, now) { for_each } else { for_one }
      [left, @next_worker(rivals.right, for_right, now)]
    }
  }
}

fn Pool.has_worker(self, ranker: RankerName, standard: Standard, now: MonotonicTime) -> Bool {
  claim result == @can_meet(ranker, standard, now)

  @rankers.at(ranker).any(id => @workers.at(id).meets(standard, now))
}

// Of the ranker's workers that meet the standard, returns the least busy, and of equals the first
// in its line.
fn Pool.next_worker(self, ranker: RankerName, standard: Standard, now: MonotonicTime) -> Choice {
  claim result.ranker == ranker and @rankers.at(ranker).has(result.worker)
  claim @meets(result.worker, standard, now)

  worker = @rankers.at(ranker)
    .filter(id => @workers.at(id).meets(standard, now))
    .min_by(id => @workers.at(id).owed.size())
  Choice { ranker, worker: worker else panic("a ranker is drawn only if it has such a worker") }
}

spec fn Pool.meets(self, id: WorkerId, standard: Standard, now: MonotonicTime) -> Bool {
  @workers.get(id) is some(worker) and worker.meets(standard, now)
}

spec fn Pool.can_meet(self, ranker: RankerName, standard: Standard, now: MonotonicTime) -> Bool {
  @rankers.get(ranker) is some(line) and line.any(id => @meets(id, standard, now))
}

// ## Asking rankers

pub data Assignment { ranker: RankerName, job: JobId }

// However a search ends, its jobs are removed, and an answer that comes later finds nothing to
// fill.
pub unique type Ticket { pub readonly assignments: List<Assignment> } cleanup withdraw(assignments)

// Gives a search to up to two of these connected rankers. Choosing the workers and giving them
// their jobs are one change, so the next search's choice sees these jobs.
pub fn assign(
  active: [RankerName],
  baseline: RankerName?,
  query: Query,
  timeout: Duration,
  tally_of: pure fn(RankerName, RankerName) -> Tally,
  stint_of: pure fn(RankerName) -> Stint,
) -> Ticket {
  assignments = shared_state.change(Workers, (pool, tx) => {
    now = Clock.monotonic()
    choices = pool.choose(active, baseline, now, tally_of)
    given = choices.map(choice => pool.give_job(edit tx, choice, query, stint_of(choice.ranker)))
    if choices is [only] { pool.give_spares(edit tx, only.ranker, query, now, timeout) }
    given
  })

  Ticket { assignments }
}

fn Pool.give_job(edit self, edit tx: Tx, choice: Choice, query: Query, stint: Stint) -> Assignment {
  Choice { ranker, worker } = choice

  // It goes to the back of the line, so that equals take turns.
  edit line = @rankers.at_to_edit(ranker)
  line.retain(id => id != worker)
  line.push(worker)

  job = @next_job_id()
  @jobs.put(job, Job { worker, query, stint })
  @workers.at_to_edit(worker).owed.push_back(job)
  @workers.at_to_edit(worker).unsent.push_back(job)
  tx.wake_all(news_of(worker))
  Assignment { ranker, job }
}

// A ranker that answers alone has no rival to cover for a stalled worker, so that worker can't be
// tried with the search itself.
fn Pool.give_spares(
  edit self,
  edit tx: Tx,
  ranker: RankerName,
  query: Query,
  now: MonotonicTime,
  timeout: Duration,
) {
  // Spares give no search anything to wait for, and change nothing that workers are chosen by.
  claim identical(@jobs, old @jobs) and identical(@rankers, old @rankers)
  claim every id: WorkerId {
    identical(@workers.get(id)?.owed, (old @workers).get(id)?.owed)
      and @workers.get(id)?.health == (old @workers).get(id)?.health
  }

  unsent = Frozen.of(query)
  for worker in @rankers.at(ranker).filter(id => @workers.at(id).needs_spare(now)) {
    job = @next_job_id()
    @workers.at_to_edit(worker).spare = Spare { job, deadline: now + timeout, unsent }
    tx.wake_all(news_of(worker))
  }
}

fn Worker.needs_spare(self, now: MonotonicTime) -> Bool {
  @health.is_stalled() and not @holds_work(now)
}

fn Pool.next_job_id(edit self) -> JobId {
  claim 0 <= Int(result) < 1 << 53

  @last_job_number = (@last_job_number + 1) % job_numbers
  JobId(@last_job_number)
}

// Returns none if the worker didn't answer in time, or left without answering.
pub fn wait_for(job: JobId, timeout: Duration) -> Ranking? {
  has_ended = end_of(job).wait_until(timeout, () => progress_of(job) is not :waiting)

  // If the search was called off, the worker didn't have its full time.
  if not has_ended and not tasks.is_canceled() {
    shared_state.change(Workers, (pool, tx) => pool.give_up(edit tx, job, :timed_out))
  }

  if progress_of(job) is :answered(ranking) { ranking } else { none }
}

fn progress_of(job: JobId) -> Progress {
  shared_state.read(Workers, pool => pool.jobs.at(job).progress)
}

fn withdraw(assignments: [Assignment]) {
  shared_state.change(Workers, (pool, tx) => {
    for Assignment { job, .. } in assignments {
      pool.give_up(edit tx, job, :abandoned)
      pool.jobs.remove(job)
    }
  })
}

fn Pool.give_up(edit self, edit tx: Tx, job: JobId, reason: Progress) {
  if @jobs.get(job)?.progress is some(:waiting) { @end_job(edit tx, job, reason) }
}

// ## Working for a ranker

// A worker's place in the pool, which it loses however its connection ends.
pub unique type Seat { pub readonly ranker: RankerName, worker: WorkerId }
  cleanup leave(ranker, worker)

pub fn join(ranker: RankerName) -> Seat {
  worker = shared_state.change(Workers, (pool, _) => {
    pool.workers_joined += 1
    id = WorkerId(pool.workers_joined)
    health = Health.at_sign_in(pool.last_crashes.get(ranker), Clock.monotonic())
    pool.workers.put(id, Worker { health })
    pool.rankers.get_or_insert(ranker, []).push(id)
    id
  })

  Seat { ranker, worker }
}

fn leave(ranker: RankerName, worker: WorkerId) {
  shared_state.change(Workers, (pool, tx) => {
    if not pool.workers.has(worker) { return }
    now = Clock.monotonic()
    if pool.workers.at(worker).holds_work(now) { pool.last_crashes.put(ranker, now) }
    for job in pool.workers.at(worker).owed.keys() { pool.end_job(edit tx, job, :abandoned) }

    pool.workers.remove(worker)
    pool.rankers.at_to_edit(ranker).retain(id => id != worker)
    if pool.rankers.at(ranker).is_empty() { pool.rankers.remove(ranker) }
  })
}

// This is woken when the worker is given a job or a spare, or a search stops waiting for a job, and
// by `wake_workers`.
pub fn Seat.news(self) -> tasks.Notify { news_of(@worker) }

pub fn Seat.has_unsent_job(self) -> Bool {
  shared_state.read(Workers, pool => {
    worker = pool.workers.at(@worker)
    not worker.unsent.is_empty() or worker.spare?.unsent is not none
  })
}

pub fn Seat.owes_answer(self) -> Bool {
  shared_state.read(Workers, pool => not pool.workers.at(@worker).owed.is_empty())
}

// A spare comes last, since no search is waiting for it, and is dropped if its time has run out.
pub fn Seat.take_unsent_job(self) -> (JobId, Query)? {
  shared_state.change(Workers, (pool, _) => {
    pool.take_unsent_job(@worker)
      else pool.workers.at_to_edit(@worker).take_unsent_spare(Clock.monotonic())
  })
}

fn Pool.take_unsent_job(edit self, worker: WorkerId) -> (JobId, Query)? {
  job = try @workers.at_to_edit(worker).unsent.pop_front()
  (job, @jobs.at(job).query)
}

fn Worker.take_unsent_spare(edit self, now: MonotonicTime) -> (JobId, Query)? {
  edit spare = @spare else return none
  query = try spare.unsent.take()
  (try @held_spare(now), query)
}

// An answer is ignored if it's late, it's a second one, or the job is another worker's.
pub fn Seat.answer(self, job: JobId, ranking: Ranking) {
  shared_state.change(Workers, (pool, tx) => {
    pool.take_answer(edit tx, @worker, job, ranking, Clock.monotonic())
  })
}

fn Pool.take_answer(
  edit self,
  edit tx: Tx,
  id: WorkerId,
  job: JobId,
  ranking: Ranking,
  now: MonotonicTime,
) {
  // An answer fills only the job that it names, and only if this worker still owes that.
  claim every other: JobId {
    @jobs.get(other) == (old @jobs).get(other)
      or (other == job and (old @workers).at(id).owed.has(job))
  }

  // Any other answer, such as a spare's, doesn't change who's answering.
  claim if not (old @workers).at(id).owed.has(job) {
    every worker: WorkerId {
      @workers.get(worker)?.health.answering_in == (old @workers).get(worker)?.health.answering_in
    }
  }

  // An answer to the spare that it holds ends its stall.
  claim if not (old @workers).at(id).owed.has(job)
      and (old @workers).at(id).held_spare(now) == job {
    not @workers.at(id).health.is_stalled()
  }

  if @workers.at(id).owed.has(job) {
    @end_job(edit tx, job, :answered(ranking))
  } else if @workers.at(id).held_spare(now) == job {
    edit worker = @workers.at_to_edit(id)
    worker.spare = none
    worker.health.record_spare_answer()
  }
}

fn Pool.end_job(edit self, edit tx: Tx, job: JobId, progress: Progress) {
  @jobs.at_to_edit(job).progress = progress
  id = @jobs.at(job).worker
  edit worker = @workers.at_to_edit(id)
  worker.owed.remove(job)
  worker.unsent.remove(job)
  match progress {
    :answered(ranking) => worker.health.record_answer(ranking, @jobs.at(job).stint)
    :timed_out => worker.health.record_timeout(Clock.monotonic())
    :waiting | :abandoned => {}
  }

  tx.wake_all(end_of(job))
  tx.wake_all(news_of(id))
}
