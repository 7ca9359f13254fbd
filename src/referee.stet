// The background work: tallies each search once its click window has closed, and retires the
// rankers that are clearly losing.
import tasks
import ./health { Answering }
import ./pool
import ./state { database, Defeat, State }

const interval = 1s
const batch_size = 500  // Searches and clicks wait while a batch is tallied.

pub fn run() {
  claim never uses State.retire_next except [retire_losers]

  while tasks.sleep(interval) is :woke {
    // Whatever a failed round leaves undone is still due in the next.
    tasks.isolated(() => {
      close_due_searches()
      retire_losers()
    }) catch why {
      Log.line("the referee will try again: {why}")
    }
  }
}

// Under steady traffic more fall due during every save, so this stops once it has closed those that
// were due when it began. The clock may be set back meanwhile.
fn close_due_searches() {
  began = Clock.now()
  while not database.state().due_searches(min(began, Clock.now()), 1).is_empty() {
    state.save((saved, tx) => {
      tx.allow_when_full()  // This is what makes room.
      saved.close_due_searches(tx.now, batch_size)
    })
  }
}

fn retire_losers() {
  // Each retirement goes by the latest list of who's answering.
  claim never uses State.retire_next except [retire_one]
  claim before retire_one(given) {
    last pool.answering_rankers returned answering and given == answering
  }

  loop {
    answering = pool.answering_rankers()
    if database.state().next_defeat(answering) is none { return }
    defeat = retire_one(answering) else return
    pool.wake_workers(defeat.loser)
    Log.line("retired {defeat.loser}, which lost to {defeat.winner}")
  }
}

fn retire_one(answering: [Answering]) -> Defeat? {
  claim before State.retire_next(_, given) { given == answering }

  state.save((saved, tx) => {
    tx.allow_when_full()  // Searches go on without room, so the loser would too.
    saved.retire_next(answering)
  })
}
