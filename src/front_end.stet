// Serves a front end's searches and clicks, one at a time on each connection.
import tasks
import server/config
import server/listener
import server/saved_state
import ./pool { Assignment, Ticket }
import ./protocol { FrontEndRequest }
import ./refusal { Refusal }
import ./search { Answer, Answers, Search }
import ./state { database, State }
import ./terms { Query, RankerName, ResultId }

pub data Timing { ranker_timeout: Duration, click_window: Duration }

pub fn serve(edit connection: listener.Connection, timing: Timing) {
  connection.send("OK\n")
  loop {
    connection.mark_idle()
    line = connection.read_line(protocol.max_line_size)
    request = protocol.parse_front_end_request(line) else fail Refusal.bad_line
    reply = respond(request, timing) catch refusal { refusal.line() }
    connection.send(reply)
    connection.flush()  // Otherwise this reply could wait for the next search's rankers.
  }
}

fn respond(request: FrontEndRequest, timing: Timing) -> Text {
  // A reply waits only for the rankers, the store and a look at memory, so no pause that's added
  // here can show who picked what.
  claim never uses tasks except [
    ask_rankers,
    pool.Workers,
    state.save,
    config.has_memory_for_growth,
    listener.is_draining,  // It doesn't wait.
  ]
  claim never uses Timer except [
    ask_rankers,
    pool.Workers,
    state.save,
    config.has_memory_for_growth,
  ]

  claim if succeeds {
    match request {
      :search(query, pin) => last run_search(query, pin, _) returned reply and result == reply
      :click(search_id, id) => result == "OK\n" and save_click(search_id, id) returned _
    }
  }

  match request {
    :search(query, pin) => run_search(query, pin, timing)
    :click(search_id, id) => {
      save_click(search_id, id)
      "OK\n"
    }
  }
}

fn save_click(search_id: Str, id: ResultId) {
  // It succeeds only if the store has saved this click.
  claim if succeeds { state.save returned _ }
  claim if succeeds { State.click(_, search_id, id, _) returned _ }

  state.save((saved, tx) => saved.click(search_id, id, tx.now))
}

fn run_search(query: Query, pin: ResultId?, timing: Timing) -> Text {
  // The reply is the id and the list, and nothing else.
  claim if succeeds {
    any Search.with_random_coins returned search {
      any open_for_clicks returned search_id {
        result == protocol.results_line(search_id, search.results())
      }
    }
  }

  // That list is built once, from the pin and what the rankers answered.
  claim Search.with_random_coins.calls.size <= 1
  claim before Search.with_random_coins(used, limit, pinned) {
    limit == query.limit and pinned == pin and last ask_rankers returned given and used == given
  }

  // The search that takes the clicks is the one that was built.
  claim before open_for_clicks(opened, window) {
    window == timing.click_window
      and last Search.with_random_coins returned built
      and identical(opened, built)
  }

  answers = ask_rankers(query, timing.ranker_timeout)
  record_timeouts(answers.timed_out())
  search = Search.with_random_coins(answers, query.limit, pin)
  protocol.results_line(open_for_clicks(search, timing.click_window), search.results())
}

fn record_timeouts(rankers: [RankerName]) {
  // A shutdown disconnects workers itself, so a missing answer then may not be their doing.
  if rankers.is_empty() or listener.is_draining() { return }

  // `save` logs a failure, which is no reason to hold back the other ranker's results.
  state.save((saved, _) => saved.record_timeouts(rankers)) catch _ {}
}

// Returns the search's id, or none if it couldn't be saved. People still get their results then,
// since those matter more than the experiment.
fn open_for_clicks(search: Search, window: Duration) -> Text? {
  // An id is given out only once the store has saved this search under it.
  claim if result is some(search_id) {
    state.save returned _ and State.open_search(_, search_id, search, _) returned _
  }

  // By the time that the store itself refused, there'd be no memory left for the rankers' jobs.
  if not config.has_memory_for_growth() { return none }

  state.save((saved, tx) => {
    search_id = tx.new_id()
    saved.open_search(search_id, search, tx.now + window)
    search_id
  }) catch _ {
    none
  }
}

fn ask_rankers(query: Query, timeout: Duration) -> Answers {
  ticket = assign(query, timeout)
  match ticket.assignments {
    [] => fail Refusal.no_rankers
    [only] => :alone(collect(only, timeout))
    both => {
      (left, right) = tasks.all(() => collect(both[0], timeout), () => collect(both[1], timeout))
      :rivals(left, right)
    }
  }
}

fn assign(query: Query, timeout: Duration) -> Ticket {
  // It goes by what's saved now, so it sees every command that has been confirmed.
  claim before pool.assign(names, baseline, _, _, _, _) {
    last saved_state.Database<State>.state returned latest
      and baseline == latest.baseline
      and last pool.connected_rankers returned connected
      and names == latest.contenders(connected)
  }

  saved = database.state()
  active = saved.contenders(pool.connected_rankers())
  pool.assign(
    active,
    saved.baseline,
    query,
    timeout,
    (name, rival) => saved.tally(name, rival),
    name => saved.stint(name),
  )
}

fn collect(asked: Assignment, timeout: Duration) -> Answer {
  // A ranking, or a timeout, is put down to the ranker that was asked.
  claim result.ranker == asked.ranker
  claim last pool.wait_for(asked.job, timeout) returned ranking and result.ranking == ranking

  Answer { ranker: asked.ranker, ranking: pool.wait_for(asked.job, timeout) }
}
