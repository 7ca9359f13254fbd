// Runs the real main with a worker that keeps its answers through a restart of the relay.
import server/scenarios { kill, send_sigterm, set_disk_fault, start }
import ./clients { id_in, results_in, with_quick_relay }
import ./sockets { Fleet }

with scenarios

// Starts a search, and returns the number of the job that "prod" is sent for it.
fn begin_search(edit fleet: Fleet, text: Str) -> Text {
  fleet.site.send("SEARCH 2 {text}")
  line = fleet.receive("prod")
  expect line == "RANK {id_in(line)} 2 {text}"
  id_in(line)
}

test "an answer to a job from before a restart is ignored" {
  with_quick_relay(() => {
    var fleet = Fleet(["prod"])
    old_job = begin_search(edit fleet, "shoes")
    if each(true, false) { kill() } else { send_sigterm() }
    start([])
    can_save = each(true, false)
    if not can_save { set_disk_fault(:error) }

    fleet = Fleet(["prod"])
    job = begin_search(edit fleet, "hats")
    fleet.answer("prod", old_job, "boots clogs")
    fleet.answer("prod", job, "cap beret")
    reply = fleet.site.receive()
    expect results_in(reply) == "cap beret" and (id_in(reply) != "-") == can_save
    expect job != old_job
    expect results_in(fleet.search([("prod", "p q")]).reply) == "p q"
  })
}
