// What a front end can learn about who picked what.
import system { FakeDisk }
import server/saved_state
import server/scenarios
import ./helpers/connections { connect, search }
import ./helpers/relay { click_window, id_in, results_in, with_relay }
import ./helpers/samples { answer_next_job }
import ./pool { Seat, Workers }

// ## The coins

const rounds = 50

// Makes a search of 50 rounds, and returns whether the ranker "old" opened each.
fn openers(limit: Int) -> List<Bool> {
  (olds, news) = (numbered("old"), numbered("new"))
  results = results_in(search([("old", olds), ("new", news)], limit)).words().list()
  expect results.size == limit
  List.filled_by(rounds, round => results[2 * round].starts_with("old"))
}

fn numbered(prefix: Str) -> Text { List.filled_by(rounds, rank => "{prefix}{rank}").join(" ") }

// Each margin is over six standard deviations.
test "knowing who opened one round tells a front end nothing about another round or search"
    with scenarios {
  with_relay(() => {
    connect(["old", "new"])

    // The shorter limit leaves the last round with one pick.
    lists = List.filled_by(100, at => openers(2 * rounds - at % 2))
    for round in 0..rounds {
      expect 19 <= lists.count(list => list[round]) <= 81
      for earlier in 0..round {
        expect 19 <= lists.count(list => list[round] == list[earlier]) <= 81
      }
    }

    // Either ranker may be on the left, so a biased coin shows as rounds that agree.
    agreements = lists.sum(list => list.chunks(2).filter(pair => pair[0] == pair[1]).size)
    expect 1_095 <= agreements <= 1_405

    // No search reuses another's coins, with the rankers on the same sides or swapped.
    expect Set.of(lists.map(list => list.map(opener => opener == list[0]))).size == lists.size
  })
}

// ## The replies
//
// A scene's network adds a random millisecond here and there. So these call `respond` itself, on
// the real pool and store, where any difference in a delay is the relay's own.

const timing = Timing { ranker_timeout: 1s, click_window: 1h }

data TimedReply { line: Text, delay: Duration }

fn timed(line: Str) -> TimedReply {
  request = protocol.parse_front_end_request(line) else panic("that's not a request")
  began = Clock.monotonic()
  reply = respond(request, timing) catch refusal { refusal.line() }
  TimedReply { line: reply, delay: Clock.monotonic() - began }
}

// Returns all that a front end sees of one search and its clicks, apart from the id. Both rankers
// give the same ranking, so the list is always the same, and the coins alone say who picked what.
fn visit(old_seat: Seat, new_seat: Seat) -> List<TimedReply> {
  (reply, _, _) = tasks.all(
    () => timed("SEARCH 4 shoes"),
    () => answer_next_job(old_seat, "a b c d e"),
    () => answer_next_job(new_seat, "a b c d e"),
  )
  id = id_in(reply.line)
  expect id.size == 32

  var seen: List<TimedReply> = [TimedReply { ..reply, line: reply.line.replace(id, "ID") }]
  for clicked in ["a", "a", "e", "c"] { seen.push(timed("CLICK {id} {clicked}")) }

  seen
}

test "when both rankers pick in a list, no reply or delay depends on who picked what"
    with Fs, Disk, FileInfo, FileControl = FakeDisk.new() {
  with saved_state.Store = database.open_in("data"), Workers = pool.new() {
    database.upkeep().run(() => {
      (old_seat, new_seat) = (pool.join("old"), pool.join("new"))
      first = visit(old_seat, new_seat)
      expect first.map(reply => reply.line).join("")
        == "RESULTS ID a b c d\nOK\nOK\nERR not_shown\nOK\n"
      for _ in 0..80 { expect visit(old_seat, new_seat) == first }

      // The pickers did differ, since the same clicks give wins, losses and ties.
      _ = tasks.sleep(timing.click_window)
      state.save((saved, tx) => saved.close_due_searches(tx.now, 100))

      tally = database.state().tally("old", "new")
      expect tally.wins > 0 and tally.losses > 0 and tally.ties > 0
    })
  }
}
