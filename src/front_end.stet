// Serves a front end's searches and clicks, one at a time on each connection.
import tasks
import server/config
import server/listener
import ./matchmaking
import ./pool
import ./protocol { FrontEndRequest }
import ./refusal { Refusal }
import ./search { Answer, Answers, Search }
import ./state { database }
import ./terms { Query, RankerName }

pub data Timing { ranker_timeout: Duration, click_window: Duration }

pub fn serve(edit connection: listener.Connection, timing: Timing) {
  connection.send("OK\n")
  loop {
    connection.mark_idle()
    line = connection.read_line(protocol.max_line_size)
    request = protocol.parse_front_end_request(line) else fail Refusal.bad_line
    reply = respond(request, timing) catch refusal { refusal.line() }
    connection.send(reply)
    connection.flush()  // Otherwise this reply could wait for the next search's rankers.
  }
}

fn respond(request: FrontEndRequest, timing: Timing) -> Text {
  match request {
    :search(query) => run_search(query, timing)
    :click(search_id, id) => {
      state.save((saved, tx) => saved.click(search_id, id, tx.now))
      "OK\n"
    }
  }
}

fn run_search(query: Query, timing: Timing) -> Text {
  answers = ask_rankers(query, timing.ranker_timeout)
  record_timeouts(answers.timed_out())
  search = Search.draw(answers, query.limit)
  protocol.results_line(open_for_clicks(search, timing.click_window), search.results())
}

fn record_timeouts(rankers: [RankerName]) {
  if rankers.is_empty() { return }

  // `save` logs a failure, which is no reason to hold back the other ranker's results.
  state.save((saved, _) => {
    for name in rankers { saved.record_timeout(name) }
  }) catch _ {}
}

// Returns the search's id, or none if it couldn't be saved. People still get their results then,
// since those matter more than the experiment.
fn open_for_clicks(search: Search, window: Duration) -> Text? {
  // By the time that the store itself refused, there'd be no memory left for the rankers' jobs.
  if not config.has_memory_for_growth() { return none }

  state.save((saved, tx) => {
    search_id = tx.new_id()
    saved.open_search(search_id, search, tx.now + window)
    search_id
  }) catch _ {
    none
  }
}

fn ask_rankers(query: Query, timeout: Duration) -> Answers {
  match database.state().contenders(pool.connected_rankers())[..] {
    [] => fail Refusal.no_rankers
    [only] => :alone(ask(only, query, timeout))
    contenders => {
      rivals =
        matchmaking.choose_rivals(contenders, (name, rival) => database.state().tally(name, rival))
      (left, right) =
        tasks.all(() => ask(rivals.left, query, timeout), () => ask(rivals.right, query, timeout))
      :rivals(left, right)
    }
  }
}

fn ask(ranker: RankerName, query: Query, timeout: Duration) -> Answer {
  Answer { ranker, ranking: pool.ask(ranker, query, timeout) }
}
