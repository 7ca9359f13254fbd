// How one worker's latest jobs ended. That decides which searches it may be given, and whether its
// ranker may retire a rival.
import ./terms { RankerName, Ranking }

const timeouts_to_stall = 3
const rest = 5s      // How long a stalled worker is passed over after each timeout.
const wariness = 5s  // How long after a crash its ranker's new workers start out stalled.

// A ranker begins a new stint each time that a pause of it ends. They're numbered from 0, and a job
// belongs to the one that it was given in.
pub type Stint = Size

// A ranker that's answering, so long as this is still its stint.
pub data Answering { ranker: RankerName, stint: Stint }

pub type Health {
  // This is none unless the job that ended last was answered in time, with at least one result.
  // Then it's the latest stint of any job in that run of good answers.
  pub readonly answering_in: Stint? = none,

  // It signed in soon after a crash, and hasn't answered anything in time since.
  is_suspect: Bool = false,

  timeouts_in_a_row: Size = 0,
  last_timeout: MonotonicTime = MonotonicTime.distant_past(),
}

// `last_crash` is when a connection of this worker's ranker last ended with a job or a spare held.
pub fn Health.at_sign_in(last_crash: MonotonicTime?, now: MonotonicTime) -> Health {
  Health { is_suspect: last_crash is some(crash) and now < crash + wariness }
}

// This is only for an answer that came in time.
pub fn Health.record_answer(edit self, ranking: Ranking, stint: Stint) {
  claim (@answering_in is not none) == (ranking.size >= 1) and not @is_stalled()

  // A job can make its worker answering only in its own stint, and a good answer sets none back.
  claim if @answering_in is some(latest) {
    (latest == stint or latest == old @answering_in)
      and latest >= max(stint, (old @answering_in) else 0)
  }

  @answering_in = if ranking.is_empty() { none } else { max(stint, @answering_in else stint) }
  @end_stall()
}

// This too is only for an answer that came in time.
pub fn Health.record_spare_answer(edit self) {
  claim not @is_stalled() and @answering_in == old @answering_in

  @end_stall()
}

fn Health.end_stall(edit self) {
  @is_suspect = false
  @timeouts_in_a_row = 0
}

pub fn Health.record_timeout(edit self, now: MonotonicTime) {
  claim @answering_in is none

  @answering_in = none
  @timeouts_in_a_row += 1
  @last_timeout = now
}

pub fn Health.is_stalled(self) -> Bool { @is_suspect or @timeouts_in_a_row >= timeouts_to_stall }

pub fn Health.is_passed_over(self, holds_job: Bool, now: MonotonicTime) -> Bool {
  @is_stalled() and (holds_job or now < @last_timeout + rest)
}
