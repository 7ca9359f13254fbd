// Clients on plain sockets, which read only when a test says so, and add no delay. Most scenes need
// only a Fleet.
import net
import tasks
import server/listener
import server/scenarios { wait }
import ./relay { engineer_token, front_token, id_in, red_token, search_line, sorted_results }

const never_woken = tasks.Notify.new()

pub type Client { socket: net.Conn, connection: listener.Connection }

pub fn Client.new(greeting: Str) -> Client {
  socket = net.connect("127.0.0.1", 8090)
  connection = listener.wrap_outgoing(socket.id(), 10s)
  var client = Client { socket, connection }
  expect client.request(greeting) == "OK"
  client
}

pub fn Client.send(edit self, line: Str) {
  @connection.send("{line}\n")
  @connection.flush()
}

pub fn Client.receive(edit self) -> Text { @connection.read_line(32 << 10).utf8_lossy() }

pub fn Client.request(edit self, line: Str) -> Text {
  @send(line)
  @receive()
}

// Returns the next line, if it has already arrived.
pub fn Client.poll(edit self) -> Text? {
  if @connection.wait_for_input_or(never_woken, 1ms, () => false) is :timed_out { return none }
  @receive()
}

pub fn front_ends(count: Size) -> List<Client> {
  List.filled_by(count, _ => Client("FRONTEND {front_token}"))
}

// Gives the relay time to act on what was just sent.
pub fn settle() { _ = tasks.sleep(10ms) }

// A front end, an engineer, and workers by names that the test gives them. A restart of the relay
// ends their connections, so make a new one then.
pub type Fleet { pub site: Client, pub engineer: Client, workers: Map<Text, Client> = Map() }

// Each of these rankers gets one worker, of its own name.
pub fn Fleet.new(rankers: [Str]) -> Fleet {
  var fleet = Fleet {
    site: Client("FRONTEND {front_token}"),
    engineer: Client("ENGINEER {engineer_token}"),
  }

  for name in rankers { fleet.join(name, name) }

  fleet
}

// ## Workers

pub fn Fleet.join(edit self, worker: Str, ranker: Str) {
  @workers[worker] = Client("RANKER {red_token} {ranker}")
}

pub fn Fleet.leave(edit self, worker: Str) {
  _ = @workers.swap_remove(worker)
  settle()
}

// Returns the next line that this worker has been sent, if it's connected and there is one.
pub fn Fleet.poll(edit self, worker: Str) -> Text? {
  edit client = @workers.get(worker) else return none
  client.poll()
}

// The same, for a line that has to be a job or a spare. Returns its number.
pub fn Fleet.poll_job(edit self, worker: Str) -> Text? {
  line = try @poll(worker)
  expect line.starts_with("RANK ")
  id_in(line)
}

pub fn Fleet.receive(edit self, worker: Str) -> Text {
  edit client = @workers.get(worker) else panic("it isn't connected")
  client.receive()
}

// Like `receive`, for a line that has to end the connection.
pub fn Fleet.receive_last(edit self, worker: Str) -> Text {
  line = @receive(worker)
  expect @receive(worker) fails :closed
  line
}

pub fn Fleet.answer(edit self, worker: Str, job: Str, results: Str) {
  edit client = @workers.get(worker) else panic("it isn't connected")
  client.send("RANKED {job} {results}")
}

// ## The front end

// What each worker answers, if it's connected and is asked.
pub const all_answer: [(Str, Str?)] = [("prod", "p q"), ("new", "n m"), ("alt", "a b")]
pub const new_hangs: [(Str, Str?)] = [("prod", "p q"), ("new", none)]

// Here "hung" is a second worker of one of the rankers.
pub const one_hangs: [(Str, Str?)] = [("prod", "p q"), ("new", "n m"), ("hung", none)]

// `jobs` has the job of each worker that was sent one.
pub data Trip { jobs: Map<Text, Text>, reply: Text, delay: Duration }

// Makes a search. Each of these workers that's asked answers as given, and none is a hang.
pub fn Fleet.search(edit self, answers: [(Str, Str?)], limit: Int = 2, pin: Str? = none) -> Trip {
  began = Clock.monotonic()
  @site.send(search_line(limit, pin))
  settle()

  var jobs = Map<Text, Text>()
  for (worker, answer) in answers {
    job = @poll_job(worker) else continue
    if answer is some(results) { @answer(worker, job, results) }
    jobs[worker] = job
  }

  reply = @site.receive()
  Trip { jobs, reply, delay: Clock.monotonic() - began }
}

// Makes a search that only this worker is asked, and has it disconnect while it holds the job.
pub fn Fleet.crash_with_job(edit self, worker: Str) {
  @site.send("SEARCH 2 shoes")
  expect @receive(worker).starts_with("RANK ")
  @leave(worker)
  expect @site.receive() == "ERR timed_out"
}

// Makes this many searches that `all_answer`, and returns each one's results in alphabetical order.
pub fn Fleet.lists(edit self, count: Size) -> List<Text> {
  List.filled_by(count, _ => sorted_results(@search(all_answer).reply))
}

// Clicks each of these results in the list that this reply gave.
pub fn Fleet.click(edit self, reply: Str, clicks: Str) {
  for id in clicks.words() { expect @site.request("CLICK {id_in(reply)} {id}") == "OK" }
}

// Makes this many searches, each with the same clicks. It takes 49 wins to retire a ranker.
pub fn Fleet.search_and_click(
  edit self,
  count: Size,
  clicks: Str,
  answers: [(Str, Str?)] = all_answer,
  limit: Int = 2,
  pin: Str? = none,
) {
  for _ in 0..count {
    reply = @search(answers, limit, pin).reply
    @click(reply, clicks)
  }
}

// ## The engineer

pub fn Fleet.command(edit self, line: Str) -> Text { @engineer.request(line) }

pub fn Fleet.rows(edit self, request: Str) -> List<Text> {
  count = @command(request).strip_prefix("OK ")?.to_int() else panic("that's not a listing")
  var rows = List<Text>()
  for _ in 0..count { rows.push(@engineer.receive()) }

  rows
}

// Returns how this ranker's row in RANKERS ends.
pub fn Fleet.status(edit self, name: Str) -> Text {
  rows = @rows("RANKERS")
  row = rows.first_where(line => line.starts_with("{name} ")) else panic("it has no row")
  row.words().last() else panic("the row is empty")
}

// The same, once the referee has had time to retire it.
pub fn Fleet.status_soon(edit self, name: Str) -> Text {
  wait(2s)
  @status(name)
}
