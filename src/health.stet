// How one worker's latest jobs ended. That decides which searches it may be given, and whether its
// ranker may retire a rival.
import ./terms { Ranking }

const timeouts_to_stall = 3
const rest = 5s  // How long a stalled worker is passed over after each timeout.

pub type Health {
  last_answer_had_results: Bool = false,
  timeouts_in_a_row: Size = 0,
  last_timeout: MonotonicTime = MonotonicTime.distant_past(),
}

pub fn Health.new() -> Health { Health {} }

// This is only for an answer that came in time.
pub fn Health.record_answer(edit self, ranking: Ranking) {
  claim @is_answering() == (ranking.size >= 1) and not @is_stalled()

  @last_answer_had_results = not ranking.is_empty()
  @timeouts_in_a_row = 0
}

pub fn Health.record_timeout(edit self, now: MonotonicTime) {
  @timeouts_in_a_row += 1
  @last_timeout = now
}

// Whether the job that ended last was answered in time, with at least one result.
pub fn Health.is_answering(self) -> Bool { @last_answer_had_results and @timeouts_in_a_row == 0 }

pub fn Health.is_stalled(self) -> Bool { @timeouts_in_a_row >= timeouts_to_stall }

pub fn Health.is_passed_over(self, holds_job: Bool, now: MonotonicTime) -> Bool {
  @is_stalled() and (holds_job or now < @last_timeout + rest)
}
