// Runs the real main with a ranker that answers alone, and workers that stall and recover.
import tasks
import server/scenarios { checkpoint, send_sigterm, start, wait }
import ../helpers/relay {
  front_token, id_in, quick_timeout, quick_window, red_token, results_in, wait_for_tallies,
  with_quick_relay, with_relay,
}
import ../helpers/sockets { Client, Fleet, one_hangs, settle }

with scenarios

// Searches until "hung" has let three jobs time out, and returns every job's number.
fn stall(edit fleet: Fleet) -> List<Text> {
  var numbers = List<Text>(), timeouts = 0
  while timeouts < 3 {
    made = fleet.search(one_hangs)
    numbers.append(made.jobs.values())
    if made.jobs.has("hung") { timeouts += 1 }
  }

  numbers
}

// "prod" is alone, with one prompt worker, and "hung", which has just had its third timeout.
fn stalled_fleet() -> Fleet {
  var fleet = Fleet(["prod"])
  fleet.join("hung", "prod")
  _ = stall(edit fleet)
  fleet
}

// Makes a search that "prod" has to answer alone and at once. Returns the spare that "hung" got.
fn spare_of_next_search(edit fleet: Fleet) -> Text? {
  made = fleet.search(one_hangs)
  expect results_in(made.reply) == "p q" and made.delay < 20ms
  made.jobs.get("hung")
}

test "a hung worker is sent one spare at a time, and is back once it answers one in time" {
  with_quick_relay(() => {
    var fleet = Fleet(["prod"])
    fleet.join("hung", "prod")
    numbers = stall(edit fleet)

    made = fleet.search([("prod", "p q")])
    expect results_in(made.reply) == "p q" and made.delay < 20ms
    line = fleet.receive("hung")
    first = id_in(line)
    expect line == "RANK {first} 2 shoes" and not (numbers + made.jobs.values()).has(first)
    for _ in 0..5 { expect spare_of_next_search(edit fleet) is none }

    wait(300ms)
    second = spare_of_next_search(edit fleet) else panic("it got no second spare")
    fleet.answer("hung", first, "y z")
    settle()
    expect spare_of_next_search(edit fleet) is none

    fleet.answer("hung", second, "y z")
    settle()
    replies = List.filled_by(2, _ => fleet.search([("prod", "p q"), ("hung", "y z")]).reply)
    expect replies.map(reply => results_in(reply)).sorted() == ["p q", "y z"]

    wait(quick_timeout)
    expect fleet.rows("RANKERS") == ["prod workers=2 timeouts=3 active"]
  })
}

test "a worker is sent spares only while its own ranker answers alone" {
  with_quick_relay(() => {
    var fleet = Fleet(["prod", "new"])
    fleet.join("hung", "prod")
    _ = stall(edit fleet)

    end = Clock.monotonic() + 2s
    while Clock.monotonic() < end {
      made = fleet.search(one_hangs)
      expect results_in(made.reply) is "p n" | "n p" and not made.jobs.has("hung")
    }

    expect fleet.command("PAUSE new") == "OK"
    expect spare_of_next_search(edit fleet) is not none

    for command in ["RESUME new", "PAUSE prod"] { expect fleet.command(command) == "OK" }
    wait(300ms)
    made = fleet.search(one_hangs)
    expect results_in(made.reply) == "n m" and made.jobs.keys() == ["new"]
  })
}

test "the answer to a spare fills no list, and retires nobody" {
  with_quick_relay(() => {
    var fleet = Fleet(["prod", "new"])
    fleet.join("hung", "new")
    fleet.search_and_click(60, "n", [("prod", "p q"), ("new", "n m"), ("hung", "n m")])

    fleet.leave("prod")
    _ = stall(edit fleet)
    made = fleet.search([("hung", "n m"), ("new", "")])
    expect results_in(made.reply) == "" and made.jobs.size == 2
    expect fleet.rows("CONTESTS new").is_empty()

    wait_for_tallies()
    expect fleet.rows("CONTESTS new") == ["prod wins=60 losses=0 ties=0 unclicked=0"]
    expect fleet.rows("RANKERS").last() == "prod workers=0 timeouts=0 active"

    expect results_in(fleet.search([("hung", "n m"), ("new", "n m")]).reply) == "n m"
    wait(1_500ms)
    expect fleet.rows("RANKERS").last() == "prod workers=0 timeouts=0 retired_by=new"
  })
}

test "a pinned search's spare is the usual job, and its results can't be clicked" {
  with_quick_relay(() => {
    var fleet = stalled_fleet()
    fleet.site.send("PINNED sale 5 red shoes")
    job = id_in(fleet.receive("prod"))
    fleet.answer("prod", job, "p q")
    reply = fleet.site.receive()
    expect results_in(reply) == "sale p q"

    line = fleet.receive("hung")
    expect line == "RANK {id_in(line)} 5 red shoes"
    fleet.answer("hung", id_in(line), "y z")
    settle()
    expect fleet.site.request("CLICK {id_in(reply)} y") == "ERR not_shown"
  })
}

test "a malformed answer to a spare is a crash, but not a timeout" {
  with_quick_relay(() => {
    var fleet = stalled_fleet()
    spare = spare_of_next_search(edit fleet) else panic("it got no spare")
    fleet.answer("hung", spare, "café")
    expect fleet.receive_last("hung") == "ERR bad_line"
    wait(300ms)
    expect fleet.rows("RANKERS") == ["prod workers=1 timeouts=3 active"]

    fleet.join("hung", "prod")
    expect spare_of_next_search(edit fleet) is not none
    expect spare_of_next_search(edit fleet) is none
  })
}

test "a worker that holds a spare may be given a job, and only its answer to that fills the list" {
  with_quick_relay(() => {
    var fleet = stalled_fleet()
    began = Clock.monotonic()
    spare = spare_of_next_search(edit fleet) else panic("it got no spare")
    fleet.leave("prod")

    fleet.site.send("SEARCH 2 y")
    line = fleet.receive("hung")
    expect line == "RANK {id_in(line)} 2 y"
    fleet.answer("hung", spare, "a b")
    fleet.answer("hung", id_in(line), "y z")
    expect results_in(fleet.site.receive()) == "y z"
    expect Clock.monotonic() - began < quick_timeout
  })
}

test "the baseline's hung worker is sent a spare only once the rival is passed over" {
  with_quick_relay(() => {
    answers: [(Str, Str?)] = [("prod", "p q"), ("new", none), ("hung", none)]
    var fleet = stalled_fleet()
    expect fleet.command("BASELINE prod") == "OK"
    fleet.join("new", "new")
    for _ in 0..3 {
      made = fleet.search(answers)
      expect results_in(made.reply) == "p q" and made.delay >= quick_timeout
      expect made.jobs.keys() == ["prod", "new"]
    }

    made = fleet.search(answers)
    expect results_in(made.reply) == "p q" and made.delay < 20ms
    expect made.jobs.keys() == ["prod", "hung"]
    expect fleet.rows("RANKERS")
      == ["new workers=1 timeouts=3 active", "prod workers=2 timeouts=3 baseline"]
  })
}

test "a shutdown doesn't wait for a spare, or count it as a timeout" {
  with_relay(1m, quick_window, () => {
    var fleet = Fleet(["prod"])
    fleet.crash_with_job("prod")
    for worker in ["prod", "hung"] { fleet.join(worker, "prod") }
    expect spare_of_next_search(edit fleet) is not none

    since = checkpoint()
    send_sigterm()
    expect since.exit_codes() == [0] and checkpoint().at - since.at < 1_000

    start([])
    fleet = Fleet([])
    expect fleet.rows("RANKERS") == ["prod workers=0 timeouts=1 active"]
  })
}

// ## Freezes under steady traffic

// `begins` is measured from the first search.
data Freeze { worker: Size, begins: Duration, lasts: Duration }

// A search arrives after every `gap`, and its text is how many milliseconds in that is.
data Traffic {
  workers: Size,
  job_time: Duration,
  gap: Duration,
  lasts: Duration,
  freezes: List<Freeze>,
}

// Each of these keeps the arrival time of a search.
type SteadyWorker { client: Client, last_asked: Duration = 0s }
type Site { client: Client, last_timed_out: Duration = 0s }

fn sleep_until(time: MonotonicTime) { _ = Timer.sleep(time - Clock.monotonic()) }

// It does its jobs in order, and after a freeze it goes on where it was.
fn SteadyWorker.work(edit self, job_time: Duration, freezes: [Freeze], began: MonotonicTime) {
  loop {
    line = @client.receive()
    @last_asked = Duration.from_ms(line.words().last()?.to_int() else panic("it has no time"))
    _ = Timer.sleep(job_time)
    for freeze in freezes.sorted_by(one => one.begins) {
      thaw = began + freeze.begins + freeze.lasts
      if began + freeze.begins <= Clock.monotonic() < thaw { sleep_until(thaw) }
    }

    @client.send("RANKED {id_in(line)} p q")
  }
}

fn Site.search(edit self, arrival: Duration) {
  reply = @client.request("SEARCH 2 {arrival.ms()}")
  if reply == "ERR timed_out" {
    @last_timed_out = arrival
  } else {
    expect results_in(reply) == "p q"
  }
}

// From `recovered` on, every search has to get its list, and every worker has to be sent some.
fn Traffic.expect_recovery_by(self, recovered: Duration) {
  with_quick_relay(() => {
    var workers =
      List.filled_by(@workers, _ => { SteadyWorker { client: Client("RANKER {red_token} prod") } })

    // With this many, a search that times out doesn't hold up its connection's next one.
    site_count = 300.ceil_div(@gap.ms())
    var sites = List.filled_by(site_count, _ => Site { client: Client("FRONTEND {front_token}") })

    began = Clock.monotonic()
    tasks.cancel_when_with(
      edit workers,
      () => tasks.each(edit sites, (first, site) => {
        var arrival = @gap * first
        while arrival < @lasts {
          sleep_until(began + arrival)
          site.search(arrival)
          arrival += @gap * site_count
        }
      }),
      lent => tasks.each(edit lent, (at, worker) => {
        worker.work(@job_time, @freezes.filter(freeze => freeze.worker == at), began) catch _ {
          expect tasks.is_canceled()
        }
      }),
    )

    for site in sites { expect site.last_timed_out < recovered }
    for worker in workers { expect worker.last_asked >= recovered }
  })
}

test "a lone ranker recovers within seconds after two of its four workers freeze" {
  freezes = [0, 1].map(worker => Freeze { worker, begins: 1s, lasts: 800ms })
  Traffic { workers: 4, job_time: 10ms, gap: 4ms, lasts: 8s, freezes }.expect_recovery_by(4s)
}

test "it does when the two freezes are five seconds apart" {
  freezes = [0, 1].map(worker => Freeze { worker, begins: 1s + 5s * worker, lasts: 800ms })
  Traffic { workers: 4, job_time: 10ms, gap: 4ms, lasts: 11s, freezes }.expect_recovery_by(9s)
}

type WorkerCount = Int where 2 <= it <= 5
type Tenths = Int where 0 <= it <= 10
type Freezes = List<(u8, Tenths, Tenths)> where it.size <= 5

// The traffic takes two thirds of the workers' time, so the jobs that pile up in a freeze take
// twice as long again to clear. The relay gets one more second.
fn check_freezes(workers: WorkerCount, drawn: Freezes) {
  freezes = drawn.map(((worker, begins, lasts)) => {
    Freeze { worker: Int(worker) % workers, begins: 100ms * begins, lasts: 500ms + 100ms * lasts }
  })

  last_thaw = freezes.map(freeze => freeze.begins + freeze.lasts).max() else 0s
  time_lost = Duration.from_ms(freezes.sum(freeze => freeze.lasts.ms())) / workers
  recovered = last_thaw + min(time_lost, last_thaw) * 2 + 1s
  Traffic {
    workers,
    job_time: 40ms,
    gap: 60ms / workers,
    lasts: recovered + 1s,
    freezes,
  }.expect_recovery_by(recovered)
}

test "whichever workers freeze, a ranker that can keep up is soon using them all, and failing nothing" (
  workers: WorkerCount,
  drawn: Freezes,
) {
  set_time_limit(120s)
  check_freezes(workers, drawn)
}

test "it is after all its workers were frozen at once" {
  check_freezes(2, [(0, 7, 10), (0, 0, 0), (1, 1, 10)])
}
