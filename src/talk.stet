// Signs a connection in, and hands it to the code for its role.
import net
import server/listener
import ./access { Tokens }
import ./engineer
import ./front_end { Timing }
import ./protocol
import ./refusal { Refusal }
import ./worker

pub const options: listener.Options = listener.Options {
  read_timeout: 30s,
  shutdown_timeout: 4s,
  files_per_connection: 0,
  memory_per_connection: 8 * protocol.max_line_size,
}

pub fn handle_connection(edit connection: listener.Connection, tokens: Tokens, timing: Timing) {
  serve_role(edit connection, tokens, timing) catch Refusal(refusal) {
    connection.send(refusal.line())
  }
}

// A refusal that reaches this far ends the connection.
fn serve_role(edit connection: listener.Connection, tokens: Tokens, timing: Timing) {
  connection.mark_idle()
  line = connection.read_line(protocol.max_greeting_size)
  greeting = protocol.parse_greeting(line) else fail Refusal.bad_line

  // Clients keep their connections open through quiet times. TCP keepalive drops a dead one.
  connection.idle_timeout = forever
  match greeting {
    :ranker(token, name) => {
      team = tokens.verify(connection.socket, :ranker, token)
      worker.serve(edit connection, name, team)
    }
    :front_end(token) => {
      _ = tokens.verify(connection.socket, :front_end, token)
      front_end.serve(edit connection, timing)
    }
    :engineer(token) => {
      _ = tokens.verify(connection.socket, :engineer, token)
      engineer.serve(edit connection)
    }
  }
}

pub fn send_goodbye(socket: net.Conn, reason: listener.EndReason) {
  match reason {
    :full => _ = Net.write(socket, Refusal.try_later.line())
    :too_long => _ = Net.write(socket, Refusal.bad_line.line())
    :draining | :idle | :stopped(_) | :closed | :aborted => {}
  }
}
