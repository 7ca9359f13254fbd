// Values and helpers for the tests that need no server.
import ../pool { Seat }
import ../search { Answer }
import ../tally { Tally }
import ../terms { Query, RankerName, Ranking, ResultId }

pub fn ranking(words: Str) -> List<ResultId> { words.words().map(word => ResultId(word)) }

pub fn answer(ranker: RankerName, words: Str) -> Answer {
  Answer { ranker, ranking: ranking(words) }
}

pub fn silence(ranker: RankerName) -> Answer { Answer { ranker, ranking: none } }

// Has the pool ask this ranker alone, if it's connected.
pub fn ask(ranker: RankerName, query: Query, timeout: Duration) -> Ranking? {
  active = pool.connected_rankers().filter(name => name == ranker)
  ticket = pool.assign(active, none, query, timeout, (_, _) => Tally {}, _ => 0)
  pool.wait_for(try ticket.assignments.first()?.job, timeout)
}

pub fn answer_from_seat(seat: Seat, results: Str) {
  expect seat.news().wait_until(1s, () => seat.has_unsent_job_or_spare())
  (job, _) = seat.take_unsent_job_or_spare() else panic("it has no job")
  seat.answer(job, ranking(results))
}
