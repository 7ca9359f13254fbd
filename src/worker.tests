// These use plain sockets, since a scene's own connections read whenever they write.
import fake_net
import system { FakeDisk }
import server/saved_state
import server/scenarios { send_sigterm, start, wait }
import ./helpers/connections { report }
import ./helpers/relay { id_in, red_token, results_in, with_relay }
import ./helpers/samples { answer, ask }
import ./helpers/sockets { Client, front_ends }
import ./pool { Workers }
import ./terms { Query }

test "a prompt answer counts, even if the worker has more jobs than its socket holds"
    with scenarios {
  with_relay(() => {
    var worker = Client("RANKER {red_token} old"), sites = front_ends(20)
    sites[0].send("SEARCH 4 shoes")
    job = id_in(worker.receive())
    for edit site in sites[1..] { site.send("SEARCH 4 {"q".repeat(4_096)}") }
    wait(100ms)

    worker.send("RANKED {job} a b")
    expect results_in(sites[0].receive()) == "a b"
  })
}

test "a worker that reads nothing for a minute is disconnected" with scenarios {
  with_relay(() => {
    _worker = Client("RANKER {red_token} old")
    var sites = front_ends(20)
    for edit site in sites { site.send("SEARCH 4 {"q".repeat(4_096)}") }

    wait(55s)
    expect report("RANKERS") == "OK 1\nold workers=1 timeouts=20 active"
    wait(10s)
    expect report("RANKERS") == "OK 1\nold workers=0 timeouts=20 active"
  })
}

// ## Any pace of reading and answering

// No number of pauses ends near the relay's timeout of 2s.
const pause = 700ms
const pauses_in_time = 2

type Burst = Int where 1 <= it <= 40
type Step = searches(Burst, is_long: Bool) | read_job | answer(u8) | pause
type Steps = List<Step> where it.size <= 10

// A search's text begins with its position in the list of these, which is also its one result.
type Pending { site: Client, pauses: Size = 0, job: Text? = none, is_answered: Bool = false }

fn Pending.is_waiting(self) -> Bool { not @is_answered and @pauses <= pauses_in_time }

test "just the answers that are sent in time count, however far behind the worker's reading is" (
  steps: Steps,
) with scenarios {
  with_relay(() => {
    var worker = Client("RANKER {red_token} old"), searches = List<Pending>()
    var spare_sites =
      front_ends(steps.sum(step => if step is :searches(count, _) { count } else { 0 }))
    for step in steps {
      match step {
        :searches(count, is_long) => {
          for _ in 0..count {
            var site = spare_sites.pop() else panic("each search has a front end")
            site.send("SEARCH 1 {searches.size} {"q".repeat(if is_long { 4_000 } else { 1 })}")
            searches.push(Pending { site })
          }

          wait(10ms)
        }
        :read_job => if searches.any(search => search.is_waiting() and search.job is none) {
          line = worker.receive()
          ["RANK", job, "1", position, _] = line.words().list() else panic("that's not a job")
          searches[position.to_int() else panic("it has no position")].job = job
        }
        :answer(choice) => {
          held = List.filled_by(searches.size, at => at).filter(at => searches[at].job is not none)
          if held.is_empty() { continue }
          position = held[Int(choice) % held.size]
          edit search = searches[position]
          worker.send("RANKED {search.job else panic("it's held")} {position}")
          if search.is_waiting() { search.is_answered = true }
        }
        :pause => {
          wait(pause)
          for edit search in searches { search.pauses += 1 }
        }
      }
    }

    for position in 0..searches.size {
      reply = searches[position].site.receive()
      expect reply
        == if searches[position].is_answered {
          "RESULTS {id_in(reply)} {position}"
        } else {
          "ERR timed_out"
        }
    }

    timeouts = searches.count(search => not search.is_answered)
    expect report("RANKERS") == "OK 1\nold workers=1 timeouts={timeouts} active"
  })
}

// ## Shutting down

fn Client.answer_until_closed(edit self) {
  {
    loop { @send("RANKED {id_in(@receive())} a") }
  } catch _ {}
}

// Stops the relay `delay` after some front ends have each sent five searches to two rankers that
// always answer at once. Returns what an engineer is told after a restart.
fn rankers_after_shutdown(site_count: Size, delay: Duration) -> Text {
  var workers = ["old", "new"].map(name => Client("RANKER {red_token} {name}"))
  var sites = front_ends(site_count)
  for edit site in sites { site.send(List.filled(5, "SEARCH 1 shoes").join("\n")) }

  tasks.all(
    () => tasks.each(edit workers, (_, worker) => worker.answer_until_closed()),
    () => {
      _ = tasks.sleep(delay)
      send_sigterm()
    },
  )

  start([])
  report("RANKERS")
}

const nobody_timed_out = "OK 2\nnew workers=0 timeouts=0 active\nold workers=0 timeouts=0 active"

test "a ranker isn't blamed for a search that the relay's own shutdown kept from it"
    with scenarios {
  with_relay(() => { expect rankers_after_shutdown(8, 3ms) == nobody_timed_out })
}

type SiteCount = Int where 1 <= it <= 8
type DelayMs = Int where 0 <= it <= 30

test "whenever the relay is stopped, a ranker that answers all its jobs has no timeouts" (
  site_count: SiteCount,
  delay: DelayMs,
) with scenarios {
  with_relay(() => {
    expect rankers_after_shutdown(site_count, Duration.from_ms(delay)) == nobody_timed_out
  })
}

// ## Under load

// Work takes no time in a test, so this looks at its order. If each search's work came before the
// next answer, then on a busy relay the last answers would sit unread until they had timed out.
test "answers that arrive together are all taken before their searches go on"
    with fake_net, Fs, Disk, FileInfo, FileControl = FakeDisk.new() {
  with saved_state.Store = database.open_in("data"), Workers = pool.new() {
    relay = net.listen("127.0.0.1", 8090)
    worker = net.connect("127.0.0.1", 8090)
    :ok(socket) = relay.next_client() else panic("the worker didn't connect")
    var connection = listener.wrap_outgoing(socket.id(), 1s)
    seat = pool.join("old")

    tasks.all(
      () => take_answers(edit connection, seat) catch :idle {},
      () => {
        _ = tasks.map_index(100, _ => {
          expect ask("old", Query { limit: 1, text: "shoes" }, 1s) is not none
          expect not seat.owes_answer()
        })
      },
      () => {
        _ = tasks.sleep(10ms)
        jobs = List.filled_by(100, _ => (seat.take_unsent_job() else panic("it has no job")).0)
        worker.add(jobs.map(job => "RANKED {Int(job)} a\n").join(""))
      },
    )
  }
}
