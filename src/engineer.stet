// Shows an engineer how the rankers are doing, and takes their commands.
import server/listener
import ./commands { Command, Unconfirmed }
import ./pool
import ./protocol { EngineerRequest }
import ./refusal { Refusal }
import ./state { database, State }
import ./terms { RankerName }

pub fn serve(edit connection: listener.Connection) {
  connection.send("OK\n")
  loop {
    connection.mark_idle()
    line = connection.read_line(protocol.max_line_size)
    request = protocol.parse_engineer_request(line) else fail Refusal.bad_line
    connection.send(respond(request) catch refusal { refusal.line() })
    connection.flush()  // Otherwise this reply could wait for the next command's save.
  }
}

fn respond(request: EngineerRequest) -> Text {
  match request {
    :rankers => protocol.listing(ranker_rows(database.state()))
    :contests(name) => protocol.listing(contest_rows(database.state(), name))
    :standings => protocol.listing(standing_rows(database.state()))
    :command(command) => {
      save_command(command)
      "OK\n"
    }
  }
}

fn save_command(command: Command) {
  // It succeeds only if the store has saved the command, or already had it.
  claim if succeeds {
    is_settled(command) returned true
      or (state.save returned _ and State.apply(_, command) returned _)
  }

  // It stays unconfirmed just if it got `:try_later`, so any other refusal leaves no trace.
  claim before Unconfirmed.add(added) { added == command }
  claim before Unconfirmed.remove(removed) { removed == command }
  claim if fails Refusal.try_later {
    Unconfirmed.remove never called
  } else {
    Unconfirmed.remove.calls.size == Unconfirmed.add.calls.size
  }

  if is_settled(command) { return }
  Unconfirmed.add(command)
  state.save((saved, tx) => {
    tx.allow_when_full()  // Searches go on without room, so a broken ranker would too.
    saved.apply(command)
  }) catch refusal {
    if refusal is not :try_later { Unconfirmed.remove(command) }
    fail refusal
  }

  Unconfirmed.remove(command)
}

// A command with nothing to change doesn't need the disk, which may be failing.
fn is_settled(command: Command) -> Bool {
  claim if succeeds and result {
    State.is_in_effect(_, command) returned true and Unconfirmed.may_undo(command) returned false
  }

  database.state().is_in_effect(command) and not Unconfirmed.may_undo(command)
}

fn ranker_rows(saved: State) -> List<Text> {
  saved.all_rankers().map(((name, ranker)) => {
    protocol.ranker_row(name, ranker, pool.worker_count(name), saved.baseline == name)
  })
}

fn contest_rows(saved: State, name: RankerName) -> List<Text> {
  saved.rivals_of(name).map(rival => protocol.contest_row(rival, saved.tally(name, rival)))
}

fn standing_rows(saved: State) -> List<Text> {
  baseline = saved.baseline else fail Refusal.no_baseline
  saved.all_rankers().filter_map(((name, _)) => {
    if name == baseline { none } else { protocol.standing_row(name, saved.tally(name, baseline)) }
  })
}
