// Serves one worker of a ranker: sends it jobs, and takes its answers in any order.
import server/listener
import ./pool { Seat }
import ./protocol
import ./refusal { Refusal }
import ./state { database }
import ./terms { RankerName }

// A worker may be writing answers while the relay is writing it more jobs. Taking in this much
// meanwhile stops each from waiting for the other.
const max_read_ahead = 1 << 20

pub fn serve(edit connection: listener.Connection, name: RankerName, team: Str) {
  state.save((saved, _) => saved.enroll(name, team))
  seat = pool.join(name)
  connection.send_while_reading("OK\n", max_read_ahead)

  while not is_dismissed(seat) {
    if seat.take_unsent_job() is some((job, query)) {
      connection.send_while_reading("RANK {Int(job)} {query.limit} {query.text}\n", max_read_ahead)
    }

    line = read_until_news(edit connection, seat) else continue
    ranked = protocol.parse_ranked(line) else fail Refusal.bad_line
    seat.answer(ranked.job, ranked.ranking)
  }

  fail Refusal.retired
}

// A retired ranker's workers finish the jobs that they have.
fn is_dismissed(seat: Seat) -> Bool {
  not seat.owes_answer() and database.state().is_retired(seat.ranker)
}

// Returns the worker's next line, or none if there's something else to do first.
fn read_until_news(edit connection: listener.Connection, seat: Seat) -> List<u8>? {
  // A shutdown ends an idle connection at once, so a worker that a search waits for isn't idle.
  was_busy = seat.owes_answer()
  if not was_busy { connection.mark_idle() }

  connection.read_line_or(
    protocol.max_line_size,
    seat.news(),
    () => seat.has_unsent_job() or seat.owes_answer() != was_busy or is_dismissed(seat),
  )
}
