// Workers that fall behind in reading their jobs.
import server/scenarios { wait }
import ../helpers/connections { report }
import ../helpers/relay { id_in, red_token, results_in, with_relay }
import ../helpers/sockets { Client, front_ends }

with scenarios

test "a prompt answer counts, even if the worker has more jobs than its socket holds" {
  with_relay(() => {
    var worker = Client("RANKER {red_token} old"), sites = front_ends(20)
    sites[0].send("SEARCH 4 shoes")
    job = id_in(worker.receive())
    for edit site in sites[1..] { site.send("SEARCH 4 {"q".repeat(4_096)}") }
    wait(100ms)

    worker.send("RANKED {job} a b")
    expect results_in(sites[0].receive()) == "a b"
  })
}

test "a worker that reads nothing for a minute is disconnected" {
  with_relay(() => {
    _worker = Client("RANKER {red_token} old")
    var sites = front_ends(20)
    for edit site in sites { site.send("SEARCH 4 {"q".repeat(4_096)}") }

    wait(55s)
    expect report("RANKERS") == "OK 1\nold workers=1 timeouts=20 active"
    wait(10s)
    expect report("RANKERS") == "OK 1\nold workers=0 timeouts=20 active"
  })
}

// ## Any pace of reading and answering

// No number of pauses ends near the relay's timeout of 2s.
const pause = 700ms
const pauses_in_time = 2

type Burst = Int where 1 <= it <= 40
type Step = searches(Burst, is_long: Bool) | read_job | answer(u8) | pause
type Steps = List<Step> where it.size <= 10

// A search's text begins with its position in the list of these, which is also its one result.
type Pending { site: Client, pauses: Size = 0, job: Text? = none, is_answered: Bool = false }

fn Pending.is_waiting(self) -> Bool { not @is_answered and @pauses <= pauses_in_time }

test "just the answers that are sent in time count, however far behind the worker's reading is" (
  steps: Steps,
) {
  with_relay(() => {
    var worker = Client("RANKER {red_token} old"), searches = List<Pending>()
    var unused_sites =
      front_ends(steps.sum(step => if step is :searches(count, _) { count } else { 0 }))
    for step in steps {
      match step {
        :searches(count, is_long) => {
          for _ in 0..count {
            var site = unused_sites.pop() else panic("each search has a front end")
            site.send("SEARCH 1 {searches.size} {"q".repeat(if is_long { 4_000 } else { 1 })}")
            searches.push(Pending { site })
          }

          wait(10ms)
        }
        :read_job => if searches.any(search => search.is_waiting() and search.job is none) {
          line = worker.receive()
          ["RANK", job, "1", position, _] = line.words().list() else panic("that's not a job")
          searches[position.to_int() else panic("it has no position")].job = job
        }
        :answer(choice) => {
          held = List.filled_by(searches.size, at => at).filter(at => searches[at].job is not none)
          if held.is_empty() { continue }
          position = held[Int(choice) % held.size]
          edit search = searches[position]
          worker.send("RANKED {search.job else panic("it's held")} {position}")
          if search.is_waiting() { search.is_answered = true }
        }
        :pause => {
          wait(pause)
          for edit search in searches { search.pauses += 1 }
        }
      }
    }

    for position in 0..searches.size {
      reply = searches[position].site.receive()
      expect reply
        == if searches[position].is_answered {
          "RESULTS {id_in(reply)} {position}"
        } else {
          "ERR timed_out"
        }
    }

    timeouts = searches.count(search => not search.is_answered)
    expect report("RANKERS") == "OK 1\nold workers=1 timeouts={timeouts} active"
  })
}
