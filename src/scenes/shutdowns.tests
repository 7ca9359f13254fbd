// Stopping the relay while searches are under way.
import tasks
import server/scenarios { checkpoint, send_sigterm, start, wait }
import ../helpers/connections { answer_next_job, connect, post, receive, report }
import ../helpers/relay { id_in, red_token, results_in, with_relay }
import ../helpers/sockets { Client, front_ends }

with scenarios

test "a shutdown lets a search finish, and doesn't wait for idle clients" {
  with_relay(() => {
    connect(["old"])
    expect post("site", "SEARCH 4 shoes\n") == ""
    since = checkpoint()
    _ = tasks.all(send_sigterm, () => {
      wait(200ms)
      answer_next_job("old", "a b")
    })

    expect since.exit_codes() == [0]
    expect checkpoint().at - since.at < 1_000
    expect results_in(receive("site")) == "a b"
  })
}

fn Client.answer_until_closed(edit self) {
  {
    loop { @send("RANKED {id_in(@receive())} a") }
  } catch _ {}
}

// Stops the relay `delay` after some front ends have each sent five searches to two rankers that
// always answer at once. Returns what an engineer is told after a restart.
fn rankers_after_shutdown(site_count: Size, delay: Duration) -> Text {
  var workers = ["old", "new"].map(name => Client("RANKER {red_token} {name}"))
  var sites = front_ends(site_count)
  for edit site in sites { site.send(List.filled(5, "SEARCH 1 shoes").join("\n")) }

  tasks.all(
    () => tasks.each(edit workers, (_, worker) => worker.answer_until_closed()),
    () => {
      _ = tasks.sleep(delay)
      send_sigterm()
    },
  )

  start([])
  report("RANKERS")
}

const nobody_timed_out = "OK 2\nnew workers=0 timeouts=0 active\nold workers=0 timeouts=0 active"

test "a ranker isn't blamed for a search that the relay's own shutdown kept from it" {
  with_relay(() => { expect rankers_after_shutdown(8, 3ms) == nobody_timed_out })
}

type SiteCount = Int where 1 <= it <= 8
type DelayMs = Int where 0 <= it <= 30

test "whenever the relay is stopped, a ranker that answers all its jobs has no timeouts" (
  site_count: SiteCount,
  delay: DelayMs,
) {
  with_relay(() => {
    expect rankers_after_shutdown(site_count, Duration.from_ms(delay)) == nobody_timed_out
  })
}
