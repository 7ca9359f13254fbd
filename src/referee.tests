import system { FakeDisk }
import server/saved_state
import server/scenarios { wait }
import ./helpers/connections { report }
import ./helpers/relay {
  id_in, quick_timeout, quick_window, results_in, with_quick_relay, with_relay,
}
import ./helpers/samples { answer, answer_next_job, ask }
import ./helpers/sockets { Fleet, front_ends, settle }
import ./pool { Workers }
import ./search { Search }
import ./terms { Query }

// Opens a search in which "new" beats "old".
fn open_win() {
  var search = Search.draw(:rivals(answer("old", "a b"), answer("new", "x y")), 2)
  search.click("x")
  state.save((saved, tx) => saved.open_search(tx.new_id(), search, tx.now + 1m))
}

// A scene's full disk refuses every write. This one is like a real one, where the store can still
// use the room that it has set aside.
test "a loser is retired even while the disk is full"
    with Fs, Disk, FileInfo, FileControl = FakeDisk.new() {
  with saved_state.Store = database.open_in("data"), Workers = pool.new() {
    database.upkeep().run(() => {
      for name in ["old", "new"] { state.save((saved, _) => saved.enroll(name, "red")) }
      seat = pool.join("new")
      _ = tasks.all(
        () => ask("new", Query { limit: 1, text: "shoes" }, 1s),
        () => answer_next_job(seat, "x"),
      )
      for _ in 0..49 { open_win() }

      Disk.free_bytes = 0
      expect open_win() fails :try_later

      _ = tasks.within(2m, run)
      expect database.state().tally("old", "new").losses == 49
      expect database.state().is_retired("old")
    })
  }
}

// ## A winner that hangs, or turns empty

const both_answer: [(Str, Str?)] = [("old", "o p"), ("new", "n m")]
const new_hangs: [(Str, Str?)] = [("old", "o p"), ("new", none)]

// Leaves "old" far enough behind to be retired, once these searches are tallied.
fn whitewash_old() -> Fleet {
  var fleet = Fleet(["old", "new"])
  for _ in 0..60 {
    id = id_in(fleet.search(both_answer).reply)
    expect fleet.site.request("CLICK {id} n") == "OK"
  }

  fleet
}

fn status_of_old() -> Text {
  report("RANKERS").words().last() else panic("the listing is empty")
}

test "a winner that has hung retires nobody until it answers again" with scenarios {
  with_quick_relay(() => {
    var fleet = whitewash_old()
    expect results_in(fleet.search(new_hangs).reply) == "o p"
    expect report("CONTESTS old") == "OK 0"

    wait(quick_window + 2s)
    expect report("CONTESTS old") == "OK 1\nnew wins=0 losses=60 ties=0 unclicked=0"
    expect status_of_old() == "active"
    expect results_in(fleet.search(new_hangs).reply) == "o p"

    fleet.leave("new")
    fleet.join("new", "new")
    wait(2s)
    expect status_of_old() == "active"

    expect results_in(fleet.search(both_answer).reply) is "o n" | "n o"
    wait(1_500ms)
    expect status_of_old() == "retired_by=new"
  })
}

test "a winner that has turned empty retires nobody until it has results again" with scenarios {
  with_quick_relay(() => {
    var fleet = whitewash_old()
    expect results_in(fleet.search([("old", "o p"), ("new", "")]).reply) == "o p"
    expect report("CONTESTS old") == "OK 0"

    wait(quick_window + 2s)
    expect status_of_old() == "active"

    _ = fleet.search(both_answer)
    wait(1_500ms)
    expect status_of_old() == "retired_by=new"
  })
}

type Worker = new | spare  // These are both the winner's.
type Reply = prompt | empty | late | silent
type Replies = List<Reply> where it.size <= 3
type Step = searches(Replies) | leave(Worker) | rejoin(Worker) | pause_and_resume
type Steps = List<Step> where it.size <= 5

// `answering` has the winner's workers whose last job to end was answered in time, with results,
// and was sent since its last pause.
type Contest { fleet: Fleet, answering: Set<Worker> }

// The searches overlap, so the prompt answers all come before any of the other jobs times out.
fn Contest.search(edit self, replies: [Reply]) {
  var sites = front_ends(replies.size), missed = List<(Worker, Text, Reply)>()
  for at, reply in replies {
    sites[at].send("SEARCH 2 shoes")
    settle()
    if @fleet.poll_job("old") is some(job) { @fleet.answer("old", job, "o p") }
    for worker in Worker.all {
      job = @fleet.poll_job(worker.name) else continue
      if reply is :prompt {
        @fleet.answer(worker.name, job, "n m")
        @answering.add(worker)
      } else if reply is :empty {
        @fleet.answer(worker.name, job, "")
        @answering.swap_remove(worker)
      } else {
        missed.push((worker, job, reply))
      }
    }
  }

  wait(quick_timeout)
  for (worker, job, reply) in missed {
    @answering.swap_remove(worker)
    if reply is :late { @fleet.answer(worker.name, job, "n m") }
  }
}

fn Contest.apply(edit self, step: Step) {
  match step {
    :searches(replies) => @search(replies)
    :leave(worker) => {
      @fleet.leave(worker.name)
      @answering.swap_remove(worker)
    }
    :rejoin(worker) => {
      @apply(:leave(worker))
      @fleet.join(worker.name, "new")
    }
    :pause_and_resume => {
      for verb in ["PAUSE", "RESUME"] { expect report("{verb} new") == "OK" }
      @answering.clear()
    }
  }
}

test "whatever the winner's workers do, a beaten ranker is retired just when one is answering" (
  before_tally: Steps,
  after_tally: Steps,
) with scenarios {
  with_relay(quick_timeout, 10s, () => {
    var contest = Contest { fleet: whitewash_old(), answering: Set.of([Worker.new]) }
    for step in before_tally { contest.apply(step) }
    wait(12s)

    for step in after_tally {
      if not contest.answering.is_empty() { break }
      expect status_of_old() == "active"

      // If searches overlapped now, the referee might or might not look between their ends.
      contest.apply(
        if step is :searches(replies) { :searches(replies.first_items(1)) } else { step }
      )
      wait(1_500ms)
    }

    expect status_of_old() == if contest.answering.is_empty() { "active" } else { "retired_by=new" }
  })
}
