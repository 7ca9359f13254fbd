// What a front end can learn from its replies about who picked what. A scene's network adds a
// random millisecond here and there. So this calls `respond` itself, on the real pool and store,
// where any difference in a delay is the relay's own.
import ./helpers/relay { id_in }
import ./helpers/samples { answer_from_seat }
import ./pool { Seat, Workers }

const timing = Timing { ranker_timeout: 1s, click_window: 1h }

data TimedReply { line: Text, delay: Duration }

fn timed(line: Str) -> TimedReply {
  request = protocol.parse_front_end_request(line) else panic("that's not a request")
  began = Clock.monotonic()
  reply = respond(request, timing) catch refusal { refusal.line() }
  TimedReply { line: reply, delay: Clock.monotonic() - began }
}

// Returns all that a front end sees of one search and its clicks, apart from the id. Both rankers
// give the same ranking, so the list is always the same, and the coins alone say who picked what.
fn visit(old_seat: Seat, new_seat: Seat) -> List<TimedReply> {
  (reply, _, _) = tasks.all(
    () => timed("SEARCH 4 shoes"),
    () => answer_from_seat(old_seat, "a b c d e"),
    () => answer_from_seat(new_seat, "a b c d e"),
  )
  id = id_in(reply.line)
  expect id.size == 32

  var seen: List<TimedReply> = [TimedReply { ..reply, line: reply.line.replace(id, "ID") }]
  for clicked in ["a", "a", "e", "c"] { seen.push(timed("CLICK {id} {clicked}")) }

  seen
}

test "when both rankers pick in a list, no reply or delay depends on who picked what"
    with state, Workers = pool.new() {
  database.upkeep().run(() => {
    (old_seat, new_seat) = (pool.join("old"), pool.join("new"))
    first = visit(old_seat, new_seat)
    expect first.map(reply => reply.line).join("")
      == "RESULTS ID a b c d\nOK\nOK\nERR not_shown\nOK\n"
    for _ in 0..80 { expect visit(old_seat, new_seat) == first }

    // The pickers did differ, since the same clicks give wins, losses and ties.
    _ = tasks.sleep(timing.click_window)
    state.save((saved, tx) => saved.close_due_searches(tx.now, 100))

    tally = database.state().tally("old", "new")
    expect tally.wins > 0 and tally.losses > 0 and tally.ties > 0
  })
}
