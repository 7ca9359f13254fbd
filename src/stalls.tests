// Runs the real main with workers that hang.
import server/scenarios { kill, start, wait }
import ./clients { quick_timeout, report, results_in, with_quick_relay }
import ./sockets { Fleet, front_ends, settle }

with scenarios

const one_hangs: [(Str, Str?)] = [("good", "a"), ("hung", none)]
const both_answer: [(Str, Str?)] = [("good", "a"), ("hung", "x")]

test "a hung ranker is left out after three timeouts, and is back once it answers a job in time" {
  with_quick_relay(() => {
    var fleet = Fleet(["good", "hung"])
    var sites = front_ends(10)

    trips = List.filled_by(20, _ => fleet.search(one_hangs))
    for at, made in trips {
      expect results_in(made.reply) == "a"
      expect made.jobs.has("hung") == (at < 3) and (made.delay >= quick_timeout) == (at < 3)
    }

    expect report("RANKERS")
      == "OK 2\ngood workers=1 timeouts=0 active\nhung workers=1 timeouts=3 active"

    for made in trips[..3] {
      fleet.answer("hung", made.jobs.get("hung") else panic("it was asked"), "x")
    }

    settle()
    expect fleet.search(both_answer).jobs.keys() == ["good"]

    wait(6s)
    for edit site in sites { site.send("SEARCH 2 shoes") }
    settle()
    trial = fleet.poll_job("hung") else panic("it wasn't tried again")
    expect fleet.poll_job("hung") is none
    while fleet.poll_job("good") is some(job) { fleet.answer("good", job, "a") }
    settle()

    var replies = List<Text?>()
    for edit site in sites { replies.push(site.poll().map(reply => results_in(reply))) }
    expect replies.count(reply => reply == "a") == 9

    fleet.answer("hung", trial, "x")
    waiting =
      replies.find_where(reply => reply is none) else panic("one search waits for the trial")
    expect results_in(sites[waiting].receive()) is "a x" | "x a"
    for _ in 0..10 {
      expect results_in(fleet.search(both_answer).reply) is "a x" | "x a"
    }
  })
}

test "a lone ranker's hung worker fails three searches, and is asked again once it's the last" {
  with_quick_relay(() => {
    var fleet = Fleet([])
    for worker in ["good", "hung"] { fleet.join(worker, "only") }

    replies = List.filled_by(40, _ => fleet.search(one_hangs).reply)
    expect replies.count(reply => reply == "ERR timed_out") == 3
    expect replies.count(reply => reply.starts_with("RESULTS ")) == 37
    expect report("RANKERS") == "OK 1\nonly workers=2 timeouts=3 active"

    fleet.leave("good")
    expect results_in(fleet.search([("hung", "x")]).reply) == "x"
  })
}

test "two hung rankers among four fail no search, and each is tried at most every five seconds" {
  with_quick_relay(() => {
    workers: List<(Str, Str?)> = [("a", "a"), ("b", "b"), ("c", none), ("d", none)]
    var fleet = Fleet(["a", "b", "c", "d"])

    var counts = Map<Text, Int>(), last_asked = Map<Text, MonotonicTime>()
    while ["c", "d"].any(name => (counts.get(name) else 0) < 3) {
      now = Clock.monotonic()
      for name, _ in fleet.search(workers).jobs {
        counts.increment(name)
        last_asked[name] = now
      }
    }

    end = Clock.monotonic() + 1m
    while Clock.monotonic() < end {
      now = Clock.monotonic()
      made = fleet.search(workers)
      expect made.reply.starts_with("RESULTS ")
      for name in ["c", "d"] {
        gap = now - (last_asked.get(name) else panic("it has stalled"))
        expect gap < 8s
        if made.jobs.has(name) {
          expect gap >= 5s
          last_asked[name] = now
        }
      }
    }
  })
}

test "a stall ends with its connection, and isn't saved" {
  with_quick_relay(() => {
    var fleet = Fleet(["good", "hung"])
    for at in 0..4 { expect fleet.search(one_hangs).jobs.has("hung") == (at < 3) }

    if each(true, false) {
      fleet.leave("hung")
      fleet.join("hung", "hung")
    } else {
      kill()
      start([])
      fleet = Fleet(["good", "hung"])
    }

    for at in 0..4 { expect fleet.search(one_hangs).jobs.has("hung") == (at < 3) }
  })
}
