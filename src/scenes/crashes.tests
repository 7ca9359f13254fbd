// Runs the real main with workers whose connections end while they hold work.
import server/scenarios { kill, start, wait }
import ../helpers/relay { results_in, with_quick_relay }
import ../helpers/sockets { Fleet, settle }

with scenarios

type Crash = disconnect | malformed_answer

// Makes a search that "good" answers with `p q`. Any of the crashers that's sent it crashes.
// Returns the reply, and those that did.
fn search_and_crash(edit fleet: Fleet, crashers: [Str], crash: Crash) -> (Text, List<Text>) {
  fleet.site.send("SEARCH 2 shoes")
  settle()
  if fleet.poll_job("good") is some(job) { fleet.answer("good", job, "p q") }

  var crashed = List<Text>()
  for worker in crashers {
    job = fleet.poll_job(worker) else continue
    if crash is :malformed_answer {
      fleet.answer(worker, job, "é")
      expect fleet.receive(worker) == "ERR bad_line"
    }

    fleet.leave(worker)
    crashed.push(worker)
  }

  (fleet.site.receive(), crashed)
}

// Returns the next lists, while "good" answers `p q` and "other" answers `y z`.
fn next_lists(edit fleet: Fleet, count: Size) -> List<Text> {
  List.filled_by(count, _ => {
    reply = fleet.search([("good", "p q"), ("other", "y z")]).reply
    settle()
    results_in(reply)
  })
}

test "a worker that crashes on every job spoils one search, and is back once it answers" {
  with_quick_relay(() => {
    var fleet = Fleet([]), failures = 0
    for worker in ["good", "other"] { fleet.join(worker, "prod") }
    for _ in 0..400 {
      (reply, crashed) = search_and_crash(edit fleet, ["other"], :disconnect)
      if reply == "ERR timed_out" { failures += 1 } else { expect results_in(reply) == "p q" }
      for worker in crashed { fleet.join(worker, "prod") }
    }

    expect failures == 1
    expect fleet.rows("RANKERS") == ["prod workers=2 timeouts=1 active"]
    expect next_lists(edit fleet, 1) == ["p q"]
    expect next_lists(edit fleet, 2).sorted() == ["p q", "y z"]
  })
}

test "a ranker's only worker is asked straight after its crash, and later ones start unstalled" {
  with_quick_relay(() => {
    var fleet = Fleet([])
    fleet.join("good", "prod")
    fleet.crash_with_job("good")
    fleet.join("good", "prod")
    expect next_lists(edit fleet, 1) == ["p q"]

    wait(6s)
    for _ in 0..2 {
      fleet.join("other", "prod")
      expect next_lists(edit fleet, 2).sorted() == ["p q", "y z"]
      fleet.leave("other")
    }
  })
}

test "a crash isn't remembered after a restart" {
  with_quick_relay(() => {
    var fleet = Fleet([])
    fleet.join("other", "prod")
    fleet.crash_with_job("other")
    kill()
    start([])

    // If they were stalled, the one that wasn't asked would be sent a spare.
    fleet = Fleet([])
    for worker in ["good", "other"] { fleet.join(worker, "prod") }
    expect fleet.search([("good", "p q"), ("other", "y z")]).jobs.size == 1
  })
}

type CrasherCount = Int where 1 <= it <= 3
type DowntimeMs = Int where 0 <= it <= 4_900
type QuietMs = Int where 0 <= it <= 20_000
type Rounds = List<(Crash, DowntimeMs, QuietMs)> where it.size <= 20

test "however often it crashes, a worker that's back within five seconds spoils at most one search" (
  count: CrasherCount,
  rounds: Rounds,
) {
  with_quick_relay(() => {
    crashers = ["a", "b", "c"].first_items(count)
    var fleet = Fleet([]), failures = 0
    for worker in crashers + ["good"] { fleet.join(worker, "prod") }
    for (crash, downtime, quiet) in rounds {
      (reply, crashed) = search_and_crash(edit fleet, crashers, crash)
      if reply == "ERR timed_out" { failures += 1 } else { expect results_in(reply) == "p q" }
      wait(Duration.from_ms(downtime))
      for worker in crashed { fleet.join(worker, "prod") }
      wait(Duration.from_ms(quiet))
    }

    expect failures <= count
    expect fleet.rows("RANKERS") == ["prod workers={count + 1} timeouts={failures} active"]
  })
}
