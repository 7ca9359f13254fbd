// Signs a connection in, and hands it to the code for its role.
import net
import server/listener
import ./access { Tokens }
import ./protocol
import ./refusal { Refusal }
import ./state

const max_greeting_size = 1_024

pub const options: listener.Options = listener.Options {
  read_timeout: 30s,
  shutdown_timeout: 4s,
  files_per_connection: 0,
}

pub fn handle_connection(edit connection: listener.Connection, tokens: Tokens) {
  serve_role(edit connection, tokens) catch Refusal(refusal) { connection.send(refusal.line()) }
}

// A refusal that reaches this far ends the connection.
fn serve_role(edit connection: listener.Connection, tokens: Tokens) {
  connection.mark_idle()
  line = connection.read_line(max_greeting_size)
  greeting = protocol.parse_greeting(line) else fail Refusal.bad_line

  match greeting {
    :ranker(token, name) => {
      team = tokens.verify(connection.socket, :ranker, token)
      state.save((saved, _) => saved.enroll(name, team))
      connection.send("OK\n")
    }
  }
}

pub fn send_goodbye(socket: net.Conn, reason: listener.EndReason) {
  match reason {
    :full => _ = Net.write(socket, Refusal.try_later.line())
    :too_long => _ = Net.write(socket, Refusal.bad_line.line())
    :draining | :idle | :stopped(_) | :closed | :aborted => {}
  }
}
