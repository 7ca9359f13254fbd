// Clients on plain sockets, which read only when a test says so, and add no delay. Most scenes need
// only a Fleet.
import net
import tasks
import server/listener
import ./relay { front_token, id_in, red_token, search_line }

const never_woken = tasks.Notify.new()

pub type Client { socket: net.Conn, connection: listener.Connection }

pub fn Client.new(greeting: Str) -> Client {
  socket = net.connect("127.0.0.1", 8090)
  connection = listener.wrap_outgoing(socket.id(), 10s)
  var client = Client { socket, connection }
  expect client.request(greeting) == "OK"
  client
}

pub fn Client.send(edit self, line: Str) {
  @connection.send("{line}\n")
  @connection.flush()
}

pub fn Client.receive(edit self) -> Text { @connection.read_line(32 << 10).utf8_lossy() }

pub fn Client.request(edit self, line: Str) -> Text {
  @send(line)
  @receive()
}

// Returns the next line, if it has already arrived.
pub fn Client.poll(edit self) -> Text? {
  if @connection.wait_for_input_or(never_woken, 1ms, () => false) is :timed_out { return none }
  @receive()
}

pub fn front_ends(count: Size) -> List<Client> {
  List.filled_by(count, _ => Client("FRONTEND {front_token}"))
}

// Gives the relay time to act on what was just sent.
pub fn settle() { _ = tasks.sleep(10ms) }

// A front end, and workers by names that the test gives them.
pub type Fleet { pub site: Client, workers: Map<Text, Client> = Map() }

// Each of these rankers gets one worker, of its own name.
pub fn Fleet.new(rankers: [Str]) -> Fleet {
  var fleet = Fleet { site: Client("FRONTEND {front_token}") }
  for name in rankers { fleet.join(name, name) }

  fleet
}

pub fn Fleet.join(edit self, worker: Str, ranker: Str) {
  @workers[worker] = Client("RANKER {red_token} {ranker}")
}

pub fn Fleet.leave(edit self, worker: Str) {
  _ = @workers.swap_remove(worker)
  settle()
}

// Returns the next job that this worker has been sent, if there is one.
pub fn Fleet.poll_job(edit self, worker: Str) -> Text? {
  edit client = @workers.get(worker) else return none
  line = try client.poll()
  expect line.starts_with("RANK ")
  id_in(line)
}

pub fn Fleet.receive(edit self, worker: Str) -> Text {
  edit client = @workers.get(worker) else panic("it isn't connected")
  client.receive()
}

pub fn Fleet.answer(edit self, worker: Str, job: Str, results: Str) {
  edit client = @workers.get(worker) else panic("it isn't connected")
  client.send("RANKED {job} {results}")
}

// `jobs` has the job of each worker that was sent one.
pub data Trip { jobs: Map<Text, Text>, reply: Text, delay: Duration }

// Makes a search. Each of these workers that's asked answers as given, and none is a hang.
pub fn Fleet.search(edit self, answers: [(Str, Str?)], limit: Int = 2, pin: Str? = none) -> Trip {
  began = Clock.monotonic()
  @site.send(search_line(limit, pin))
  settle()

  var jobs = Map<Text, Text>()
  for (worker, answer) in answers {
    job = @poll_job(worker) else continue
    if answer is some(results) { @answer(worker, job, results) }
    jobs[worker] = job
  }

  reply = @site.receive()
  Trip { jobs, reply, delay: Clock.monotonic() - began }
}
