// Shows an engineer how the rankers are doing.
import server/listener
import ./pool
import ./protocol { EngineerRequest }
import ./refusal { Refusal }
import ./state { database }

pub fn serve(edit connection: listener.Connection) {
  connection.send("OK\n")
  loop {
    connection.mark_idle()
    line = connection.read_line(protocol.max_line_size)
    request = protocol.parse_engineer_request(line) else fail Refusal.bad_line
    connection.send(protocol.listing(report(request)) catch refusal { refusal.line() })
  }
}

fn report(request: EngineerRequest) -> List<Text> {
  saved = database.state()
  match request {
    :rankers => saved.all_rankers()
      .map(((name, ranker)) => protocol.ranker_row(name, ranker, pool.worker_count(name)))
    :contests(name) =>
      saved.rivals_of(name).map(rival => { protocol.contest_row(rival, saved.tally(name, rival)) })
  }
}
