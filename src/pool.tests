import ./helpers/samples { ask, ranking }

with Workers = new()

const query = Query { limit: 10, text: "red shoes" }

// Asks the ranker "old" with a timeout of a second, while `work` plays its workers.
fn ask_during(work: concurrent fn()) -> Ranking? {
  (answer, _) = tasks.all(
    () => ask("old", query, 1s),
    () => {
      _ = tasks.sleep(10ms)
      work()
    },
  )
  expect shared_state.read(Workers, pool => pool.jobs.is_empty())
  answer
}

fn Seat.next_job(self) -> JobId { (@take_unsent_job_or_spare() else panic("it has no job")).0 }

fn last_job() -> JobId {
  JobId(shared_state.read(Workers, pool => pool.last_job_number))
}

test "only the first answer counts, and only from the worker that was asked" {
  seat = join("old")
  rival = join("new")
  answer = ask_during(() => {
    job = seat.next_job()
    rival.answer(job, ranking("forged"))
    seat.answer(job, ranking("first"))
    seat.answer(job, ranking("second"))
  })

  expect answer == ranking("first")
}

test "a late answer isn't taken for this search's or the next one's" {
  seat = join("old")
  expect ask_during(() => {}) is none
  expect not seat.has_unsent_job_or_spare() and not seat.holds_job()
  job = last_job()
  expect ask_during(() => seat.answer(job, ranking("late"))) is none
}

test "an answer counts until the timeout, and not a millisecond after" {
  seat = join("old")
  (delay, is_in_time) = each((999ms, true), (1_001ms, false))
  (answer, _) = tasks.all(
    () => ask("old", query, 1s),
    () => {
      _ = tasks.sleep(delay)
      seat.answer(last_job(), ranking("a"))
    },
  )

  expect answer == if is_in_time { ranking("a") } else { none }
}

test "job numbers stay below 2^53, wherever they begin" {
  var pool = Pool { last_job_number: (1 << 53) - 2 }
  for number in [(1 << 53) - 1, 0, 1] { expect pool.next_job_id() == JobId(number) }
}

test "a ranker is connected until its last worker leaves" {
  tasks.all(
    () => {
      _seat = join("old")
      _ = tasks.sleep(1s)
    },
    () => {
      _seat = join("old")
      expect connected_rankers() == ["old"]
      _ = tasks.sleep(2s)
      expect connected_rankers() == ["old"] and worker_count("old") == 1
    },
  )

  expect connected_rankers().is_empty()
}

test "a search stops waiting when its worker leaves" {
  began = Clock.monotonic()
  (_, answer) = tasks.all(
    () => {
      seat = join("old")
      expect seat.news().wait_until(1s, () => seat.has_unsent_job_or_spare())
    },
    () => {
      _ = tasks.sleep(10ms)
      ask("old", query, 1h)
    },
  )
  expect answer is none
  expect Clock.monotonic() - began < 1s
  expect connected_rankers().is_empty()
  expect ask("old", query, forever) is none
}

test "idle workers take turns, and a job goes to an idle one before a busy one" {
  first = join("old")
  second = join("old")
  _ = ask_during(() => { expect first.has_unsent_job_or_spare() })
  _ = ask_during(() => { expect second.has_unsent_job_or_spare() })

  _ = ask_during(() => {
    for _ in 0..2 {
      _ = tasks.all(
        () => ask("old", query, 100ms),
        () => {
          expect second.news().wait_until(50ms, () => second.has_unsent_job_or_spare())
        },
      )
    }
  })
}

test "a search that's called off doesn't count toward a stall" {
  seat = join("old")
  for _ in 0..2 { expect ask("old", query, 1s) is none }
  _ = tasks.within(10ms, () => ask("old", query, 1s))
  expect not seat.holds_job()

  _other = join("old")
  _ = ask_during(() => { expect seat.holds_job() })
  for _ in 0..2 {
    _ = ask_during(() => { expect not seat.holds_job() })
  }
}

// ## Spares

fn stalled_seat() -> Seat {
  seat = join("old")
  for _ in 0..3 { expect ask("old", query, 1s) is none }

  seat
}

// Gives a search to a second worker, which answers at once and leaves.
fn search_elsewhere() {
  other = join("old")
  expect ask_during(() => other.answer(other.next_job(), ranking("a"))) == ranking("a")
}

fn Seat.is_stalled(self) -> Bool {
  shared_state.read(Workers, pool => pool.workers.at(@worker).health.is_stalled())
}

test "any answer to a spare ends a stall until the timeout, and not a millisecond after" {
  seat = stalled_seat()
  (delay, is_in_time) = each((999ms, true), (1_001ms, false))
  began = Clock.monotonic()
  search_elsewhere()
  spare = seat.next_job()

  join("old").answer(spare, ranking("forged"))
  expect seat.is_stalled()

  _ = Timer.sleep(began + delay - Clock.monotonic())
  seat.answer(spare, ranking(each("", "b")))
  expect seat.is_stalled() != is_in_time and answering_rankers().is_empty()
}

test "a spare is written after the worker's jobs, and not at all once its time has run out" {
  seat = stalled_seat()
  search_elsewhere()
  expect ask_during(() => seat.answer(seat.next_job(), ranking("b"))) == ranking("b")
  expect seat.has_unsent_job_or_spare()

  _ = tasks.sleep(1s)
  expect seat.take_unsent_job_or_spare() is none and not seat.has_unsent_job_or_spare()
}
