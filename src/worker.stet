// Serves one worker of a ranker: sends it jobs and spares, and takes its answers in any order.
import net
import tasks
import server/listener
import ./pool { Seat }
import ./protocol
import ./refusal { Refusal }
import ./state { database }
import ./terms { RankerName }

const write_timeout = 1m  // A worker that reads nothing for this long is disconnected.

pub fn serve(edit connection: listener.Connection, name: RankerName, team: Str) {
  // Only a new name needs the disk, so searches can go on while that's failing.
  if not database.state().is_enrolled(name, team) {
    state.save((saved, _) => saved.enroll(name, team))
  }

  seat = pool.join(name)
  connection.send("OK\n")
  connection.flush()

  // Each has its own task, so that an answer never waits for the worker to read more jobs.
  socket = connection.socket
  tasks.all(() => take_answers(edit connection, seat), () => send_jobs_and_spares(socket, seat))
}

// A retired ranker's workers finish the jobs that they have.
fn is_dismissed(seat: Seat) -> Bool {
  not seat.holds_job() and database.state().is_retired(seat.ranker)
}

// Only this task dismisses the worker. If each decided for itself, a rollback could come between
// them, and leave the worker connected with just one.
fn send_jobs_and_spares(socket: net.Conn, seat: Seat) {
  news = seat.news()
  while news.wait_until(forever, () => seat.has_unsent_job_or_spare() or is_dismissed(seat)) {
    if is_dismissed(seat) { fail Refusal.retired }
    (job, query) = seat.take_unsent_job_or_spare() else continue
    line = protocol.rank_line(job, query)
    match tasks.idle_write_timeout(write_timeout, () => Net.write(socket, line)) {
      :sent => {}
      :closed | :canceled => return  // Its last answers may still be there to read.
      :timed_out | :malformed => fail listener.EndReason.aborted
    }
  }
}

fn take_answers(edit connection: listener.Connection, seat: Seat) {
  loop {
    line =
      take_buffered_line(edit connection) else read_until_news(edit connection, seat) else continue
    ranked = protocol.parse_ranked(line) else fail Refusal.bad_line
    seat.answer(ranked.job, ranked.ranking)
  }
}

// A read may let every other task run first. If that happened for each answer, then under load the
// later ones would time out after they had arrived.
fn take_buffered_line(edit connection: listener.Connection) -> List<u8>? {
  end = try connection.buffered().first_items(protocol.max_line_size).find('\n')
  line = copy connection.buffered()[..end]
  connection.skip(end + 1)
  line
}

// Returns the worker's next line, or none if there's something else to do first.
fn read_until_news(edit connection: listener.Connection, seat: Seat) -> List<u8>? {
  // A shutdown ends an idle connection at once, so a worker that a search waits for isn't idle.
  was_busy = seat.holds_job()
  if not was_busy { connection.mark_idle() }

  connection.read_line_or(protocol.max_line_size, seat.news(), () => seat.holds_job() != was_busy)
}
