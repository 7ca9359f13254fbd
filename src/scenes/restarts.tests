// Runs the real main with a worker that keeps its answers through a restart of the relay.
import server/scenarios { DiskFault, kill, power_loss, send_sigterm, set_disk_fault, start }
import ../helpers/relay { id_in, results_in, with_quick_relay }
import ../helpers/sockets { Fleet }

with scenarios

// Starts a search, and returns the number of the job that "prod" is sent for it.
fn begin_search(edit fleet: Fleet, text: Str) -> Text {
  fleet.site.send("SEARCH 2 {text}")
  line = fleet.receive("prod")
  expect line == "RANK {id_in(line)} 2 {text}"
  id_in(line)
}

test "an answer to a job from before a restart is ignored" {
  with_quick_relay(() => {
    var fleet = Fleet(["prod"])
    old_job = begin_search(edit fleet, "shoes")
    if each(true, false) { kill() } else { send_sigterm() }
    start([])
    can_save = each(true, false)
    if not can_save { set_disk_fault(:error) }

    fleet = Fleet(["prod"])
    job = begin_search(edit fleet, "hats")
    fleet.answer("prod", old_job, "boots clogs")
    fleet.answer("prod", job, "cap beret")
    reply = fleet.site.receive()
    expect results_in(reply) == "cap beret" and (id_in(reply) != "-") == can_save
    expect job != old_job
    expect results_in(fleet.search([("prod", "p q")]).reply) == "p q"
  })
}

table Disk | fault: DiskFault {
  working  | :ok
  full     | :full
  failing  | :error
}

type Ending = kill | power_loss | clean_stop | reconnect
type SearchCount = Int where 0 <= it <= 4
type Runs = List<(Disk, SearchCount, Ending)> where it.size <= 5

// Each search has one result of its own. Before the worker gives it, it repeats all its answers.
test "a list has only what was given for that search, whatever answers a worker has kept" (
  runs: Runs,
) {
  with_quick_relay(() => {
    var fleet = Fleet(["prod"]), jobs = List<Text>()
    for (disk, searches, ending) in runs {
      set_disk_fault(disk.fault, optional: true)
      for _ in 0..searches {
        text = "q{jobs.size}"
        jobs.push(begin_search(edit fleet, text))
        for at, job in jobs { fleet.answer("prod", job, "q{at}") }
        expect results_in(fleet.site.receive()) == text
      }

      set_disk_fault(:ok)
      match ending {
        :kill => kill()
        :power_loss => power_loss()
        :clean_stop => send_sigterm()
        :reconnect => fleet.leave("prod")
      }

      if ending is not :reconnect { start([]) }
      fleet = Fleet(["prod"])
    }

    expect Set.of(jobs).size == jobs.size
    expect jobs.all(job => job.parse_digits(10) is some(number) and number < 1 << 53)
  })
}
