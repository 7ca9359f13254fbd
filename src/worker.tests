import fake_net
import ./helpers/samples { ask }
import ./pool { Workers }
import ./terms { Query }

// Work takes no time in a test, so this looks at its order. If each search's work came before the
// next answer, then on a busy relay the last answers would sit unread until they had timed out.
test "answers that arrive together are all taken before their searches go on"
    with fake_net, state, Workers = pool.new() {
  relay = net.listen("127.0.0.1", 8090)
  worker = net.connect("127.0.0.1", 8090)
  :ok(socket) = relay.next_client() else panic("the worker didn't connect")
  var connection = listener.wrap_outgoing(socket.id(), 1s)
  seat = pool.join("old")

  tasks.all(
    () => take_answers(edit connection, seat) catch :idle {},
    () => {
      _ = tasks.map_index(100, _ => {
        expect ask("old", Query { limit: 1, text: "shoes" }, 1s) is not none
        expect not seat.holds_job()
      })
    },
    () => {
      _ = tasks.sleep(10ms)
      jobs =
        List.filled_by(100, _ => (seat.take_unsent_job_or_spare() else panic("it has no job")).0)
      worker.add(jobs.map(job => "RANKED {Int(job)} a\n").join(""))
    },
  )
}
