// relay --listen HOST:PORT [--data DIR] [--timeout 200ms] [--click-window 10m]
//
// Sends each search to two rankers, interleaves their results, and credits later clicks to decide
// which is better. README.md describes the protocol.
import cli
import net
import system
import tasks
import server/listener
import server/saved_state
import ./access { Tokens }
import ./commands { Saves, Unconfirmed }
import ./front_end { Timing }
import ./pool { Workers }
import ./referee
import ./state { database }
import ./talk

type Wait = Duration where it > 0s, "has to be more than zero"

data Options is cli.Cli {
  listen: net.Address,       // where rankers, front ends and engineers connect
  data: cli.File?,           // the folder for saved data (data by default)
  timeout: Wait = 200ms,     // how long a search waits for its rankers
  click_window: Wait = 10m,  // how long a search takes clicks
}

fn serve(options: Options, tokens: Tokens) {
  timing = Timing { ranker_timeout: options.timeout, click_window: options.click_window }
  has_listened = listener.serve(
    options.listen.host,
    options.listen.port,
    talk.options,
    port => Console.line("listening on {options.listen.line_with_port(port)}"),
    connection => talk.handle_connection(edit connection, tokens, timing),
    talk.send_goodbye,
    background: referee.run,
  )
  if not has_listened { tasks.quit(1) }
}

// The exit code is 2 for a bad setting, 3 if the data is in use, 4 if it's damaged, and 1 for any
// other failure.
fn main() {
  system.private_file_modes()  // The saved data says who picked what.
  options = cli.read<Options>("relay")
  tokens = access.read_tokens()
  folder: Path = options.data?.path() else "data"
  with saved_state.Store = database.open_in(folder), Workers = pool.new(), Unconfirmed = Saves() {
    database.upkeep().run(() => serve(options, tokens))
  }
}
