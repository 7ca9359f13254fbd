// Runs the built relay on real sockets: a whole experiment with many front ends and a kill, the
// largest requests that the protocol allows, spares for many stalled workers, and more open
// searches than fit in memory.
//
// It starts in an empty folder, with the program's path in PROGRAM and a free port in PORT.
import exec
import net
import settings
import tasks
import server/listener

const ranker_token = "ranker-0123456789"
const front_token = "front-end-0123456789"
const engineer_token = "engineer-0123456789"
const front_ends = 50
const stalled_workers = 200

fn port() -> net.Port { settings.port("PORT") else panic("PORT isn't set") }

fn start_relay(memory: Str = "1G", click_window: Str = "10s") -> exec.Child {
  program = Env.get("PROGRAM") else panic("PROGRAM isn't set")
  command = exec.any_program(program, [
    "--listen",
    "127.0.0.1:{port()}",
    "--timeout",
    "30s",
    "--click-window",
    click_window,
  ])
  env: List<exec.Variable> = [
    exec.Variable { name: "RANKER_TOKENS", value: "team:{ranker_token}" },
    exec.Variable { name: "FRONTEND_TOKENS", value: "site:{front_token}" },
    exec.Variable { name: "ENGINEER_TOKENS", value: "ann:{engineer_token}" },
    exec.Variable { name: "STET_MEMORY", value: memory },
  ]

  :started(relay) = exec.start(command, exec.Start { output: :pipe, error: :inherit, env })
    else panic("the relay didn't start")
  if Exec.stream(relay, :output)?.next() is none { panic("the relay didn't listen") }
  relay
}

type Client { socket: net.Conn, connection: listener.Connection }

fn Client.new(greeting: Str) -> Client {
  socket = net.connect("127.0.0.1", port())
  connection = listener.wrap_outgoing(socket.id(), 60s)
  var client = Client { socket, connection }
  expect_same(client.request(greeting), "OK")
  client
}

fn Client.receive(edit self) -> Text { @connection.read_line(32 << 10).utf8_lossy() }

fn Client.request(edit self, line: Str) -> Text {
  @connection.send("{line}\n")
  @receive()
}

fn Client.listing(edit self, request: Str) -> List<Text> {
  count = @request(request).trim_prefix("OK ").to_int() else panic("that's not a listing")
  var rows = List<Text>()
  for _ in 0..count { rows.push(@receive()) }

  rows
}

fn expect_same(actual: Str, expected: Str) {
  if actual == expected { return }
  Log.line("expected {expected}, but got {actual}")
  panic("a reply was wrong")
}

// Runs `work` while each of these rankers answers every search with the same results.
fn with_rankers<E>(rankers: [(Str, Str)], work: fn() fails E) {
  var workers = rankers.map(((name, _)) => Client("RANKER {ranker_token} {name}"))
  tasks.cancel_when_with(edit workers, work, lent => {
    tasks.each(edit lent, (at, worker) => answer_jobs(edit worker, rankers[at].1))
  })
}

fn answer_jobs(edit worker: Client, results: Str) {
  {
    while worker.receive().words().list() is ["RANK", job, ..] {
      worker.connection.send("RANKED {job} {results}\n")
    }
  } catch _ {
    if not tasks.is_canceled() { panic("a worker was disconnected") }
  }
}

// Has every front end make this search `times` times, and click `wanted` twice in each list.
fn search_and_click(request: Str, times: Int, list_size: Int, wanted: Str) {
  _ = tasks.map_index(front_ends, _ => {
    var site = Client("FRONTEND {front_token}")
    for _ in 0..times {
      reply = site.request(request)
      words = reply.words().list()
      expect_same("{words[0]} {Set.of(words[2..]).size}", "RESULTS {list_size}")
      for _ in 0..2 { expect_same(site.request("CLICK {words[1]} {wanted}"), "OK") }
    }
  })
}

fn wait_for_row(request: Str, row: Str) {
  var engineer = Client("ENGINEER {engineer_token}")
  for _ in 0..300 {
    if engineer.listing(request).has(row) { return }
    _ = tasks.sleep(100ms)
  }

  expect_same(engineer.listing(request).join("; "), row)
}

fn give_command(command: Str) {
  var engineer = Client("ENGINEER {engineer_token}")
  expect_same(engineer.request(command), "OK")
}

fn longest_ranking(prefix: Str) -> Text {
  List.filled_by(100, rank => "{prefix}{rank}".pad_start(256, '0')).join(" ")
}

fn run_experiment() {
  killed = start_relay()
  with_rankers(
    [("good", "a b c"), ("bad", "x y z")],
    () => search_and_click("SEARCH 4 shoes", 20, 4, "a"),
  )
  _ = exec.stop(killed, :kill, 10s)

  relay = start_relay()
  with_rankers([("good", "a b c")], () => {
    wait_for_row("CONTESTS good", "bad wins={front_ends * 20} losses=0 ties=0 unclicked=0")
    search_and_click("SEARCH 4 shoes", 1, 3, "a")  // The winner has to be answering.
    wait_for_row("RANKERS", "bad workers=0 timeouts=0 retired_by=good")

    // It's rolled back, and then retired again on the same tallies.
    give_command("BASELINE bad")
    var worker = Client("RANKER {ranker_token} bad")
    wait_for_row("STANDINGS", "good wins={front_ends * 20} losses=0 verdict=better")
    give_command("NO_BASELINE")
    expect_same(worker.receive(), "ERR retired")
  })

  wait_for_row("RANKERS", "good workers=0 timeouts=0 active")

  (left, right) = (longest_ranking("l"), longest_ranking("r"))
  with_rankers([("l".repeat(64), left), ("r".repeat(64), right)], () => {
    search_and_click("SEARCH 100 {"q".repeat(4_096)}", 2, 100, left.first_bytes(256))
    for pin in ["s".repeat(256), left.first_bytes(256)] {
      search_and_click("PINNED {pin} 100 {"q".repeat(4_096)}", 2, 100, pin)
    }
  })

  stop_relay(relay)
}

// Returns the number of the job that a worker crashes on.
fn crash_on_job(edit site: Client, ranker: Str) -> Text {
  var worker = Client("RANKER {ranker_token} {ranker}")
  site.connection.send("SEARCH 2 shoes\n")
  site.connection.flush()
  worker.receive().words().get(1) else panic("the job has no number")
}

fn send_many_spares() {
  var numbers = Set<Text>()
  for _ in 0..2 {
    relay = start_relay()
    var site = Client("FRONTEND {front_token}")
    numbers.add(crash_on_job(edit site, "crasher"))
    expect_same(site.receive(), "ERR timed_out")

    // These all start out stalled, so one gets the search, and the rest get spares.
    var workers = List.filled_by(stalled_workers, _ => Client("RANKER {ranker_token} crasher"))
    text = "q".repeat(4_096)
    site.connection.send("SEARCH 100 {text}\n")
    site.connection.flush()
    for at in reverse 0..workers.size {
      line = workers[at].receive()
      job = line.words().get(1) else panic("the job has no number")
      expect_same(line, "RANK {job} 100 {text}")
      numbers.add(job)
      workers[at].connection.send("RANKED {job} {longest_ranking("w{at}-")}\n")
      workers[at].connection.flush()
    }

    expect_same(site.receive().words().list()[2..].join(" "), longest_ranking("w0-"))
    _ = exec.stop(relay, :kill, 10s)
  }

  expect_same("{numbers.size} job numbers", "{2 * (stalled_workers + 1)} job numbers")
}

fn fill_memory() {
  relay = start_relay(memory: "64M", click_window: "1h")
  ranking = longest_ranking("f")
  with_rankers([("filler", ranking)], () => {
    var site = Client("FRONTEND {front_token}"), ids = List<Text>()
    pinned = site.request("PINNED sale 100 shoes")
    for _ in 0..2_500 {
      reply = site.request("SEARCH 100 shoes")
      ids.push(reply.words().get(1) else panic("the reply has no id"))
      expect_same(reply, "RESULTS {ids[ids.size - 1]} {ranking}")
    }

    expect_same(ids[ids.size - 1], "-")
    expect_same(site.request("CLICK {ids[0]} {ranking.first_bytes(256)}"), "OK")
    expect_same(site.request("CLICK {pinned.words().list()[1]} sale"), "OK")

    give_command("PAUSE filler")
    expect_same(site.request("SEARCH 100 shoes"), "ERR no_rankers")
    give_command("BASELINE filler")
  })

  stop_relay(relay)
}

fn stop_relay(relay: exec.Child) {
  if exec.stop(relay, :term, 10s) is not :exited(0) { panic("the relay didn't stop cleanly") }
}

fn main() {
  run_experiment()
  send_many_spares()
  fill_memory()
}
