// These use plain sockets, since a scene's own connections read whenever they write.
import net
import server/listener
import server/scenarios { wait }
import ./clients { front_token, id_in, red_token, results_in, with_relay }

with scenarios

type Client { socket: net.Conn, connection: listener.Connection }

fn Client.new(greeting: Str) -> Client {
  socket = net.connect("127.0.0.1", 8090)
  connection = listener.wrap_outgoing(socket.id(), 10s)
  var client = Client { socket, connection }
  client.send(greeting)
  expect client.receive() == "OK"
  client
}

fn Client.send(edit self, line: Str) {
  @connection.send("{line}\n")
  @connection.flush()
}

fn Client.receive(edit self) -> Text { @connection.read_line(32 << 10).utf8_lossy() }

fn front_ends(count: Size) -> List<Client> {
  List.filled_by(count, _ => Client("FRONTEND {front_token}"))
}

test "a prompt answer counts, even if the worker has more jobs than its socket holds" {
  with_relay(() => {
    var worker = Client("RANKER {red_token} old"), sites = front_ends(20)
    sites[0].send("SEARCH 4 shoes")
    job = id_in(worker.receive())
    for edit site in sites[1..] { site.send("SEARCH 4 {"q".repeat(4_096)}") }
    wait(100ms)

    worker.send("RANKED {job} a b")
    expect results_in(sites[0].receive()) == "a b"
  })
}
