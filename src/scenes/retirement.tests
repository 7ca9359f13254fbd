// When a ranker that keeps losing is retired, and what its workers are told.
import server/scenarios { DiskFault, power_loss, set_disk_fault, start, wait }
import ../helpers/connections { send, send_last }
import ../helpers/relay {
  blue_token, click_window, id_in, quick_timeout, red_token, results_in, wait_for_tallies,
  with_quick_relay, with_relay,
}
import ../helpers/sockets { all_answer, Fleet, front_ends, new_hangs, settle }

with scenarios

const prod_is_beaten = "new wins=0 losses=49 ties=0 unclicked=0"

test "a ranker that keeps losing is told that it's retired, and can't come back" {
  with_relay(() => {
    var fleet = Fleet(["prod", "new"])
    fleet.search_and_click(48, "n")
    wait_for_tallies(click_window)
    wait(10s)
    expect fleet.poll("prod") is none

    fleet.search_and_click(1, "n")
    wait_for_tallies(click_window)
    expect fleet.receive_last("prod") == "ERR retired"
    expect results_in(fleet.search([("new", "n m")]).reply) == "n m"

    power_loss()
    start([])
    expect send_last("again", "RANKER {red_token} prod") == "ERR retired"
    fleet = Fleet([])
    expect fleet.rows("RANKERS").last() == "prod workers=0 timeouts=0 retired_by=new"
  })
}

test "whatever is wrong with the disk, a name that's saved signs in or is refused as usual" {
  with_relay(() => {
    var fleet = Fleet(["prod", "new"])
    fleet.search_and_click(49, "n")
    wait_for_tallies(click_window)
    set_disk_fault(each(DiskFault.full, DiskFault.error, DiskFault.slow(1m)))
    _ = send("unsaved", "RANKER {red_token} third")

    expect send("a", "RANKER {red_token} new") == "OK"
    expect send_last("b", "RANKER {blue_token} new") == "ERR taken"
    expect send_last("c", "RANKER {red_token} prod") == "ERR retired"

    // No name is confirmed before it's saved.
    expect send("d", "RANKER {red_token} third") is "" | "ERR try_later"
  })
}

test "a loser keeps answering while the ranker that beat it is away, and retires when it's back" {
  with_relay(() => {
    var fleet = Fleet(["prod", "new"])
    fleet.search_and_click(49, "n")
    if each(true, false) {
      fleet.leave("new")
    } else {
      power_loss()
      start([])
      fleet = Fleet(["prod"])
    }

    wait_for_tallies(click_window)
    expect fleet.rows("CONTESTS prod") == [prod_is_beaten]
    expect results_in(fleet.search(all_answer).reply) == "p q"

    // A ranker that hasn't beaten it is no stand-in for the winner.
    fleet.join("alt", "alt")
    expect fleet.lists(1) == ["a p"]
    wait(10s)
    expect fleet.poll("prod") is none

    fleet.leave("alt")
    fleet.join("new", "new")
    expect fleet.lists(1) == ["n p"]
    expect fleet.receive_last("prod") == "ERR retired"
  })
}

test "a winner that leaves while its last wins are being saved retires nobody" {
  with_relay(() => {
    var fleet = Fleet(["prod", "new"])
    fleet.search_and_click(49, "n")
    set_disk_fault(:slow(2 * click_window))
    wait_for_tallies(click_window)
    fleet.leave("new")
    set_disk_fault(:ok)

    wait(2 * click_window)
    expect fleet.rows("CONTESTS prod") == [prod_is_beaten]
    expect results_in(fleet.search(all_answer).reply) == "p q"
  })
}

test "a retired ranker finishes the job that it holds, but isn't asked again, even as the last one" {
  with_relay(() => {
    var fleet = Fleet(["prod", "new"]), sites = front_ends(1)
    fleet.search_and_click(49, "n")
    fleet.leave("new")
    wait_for_tallies(click_window)

    sites[0].send("SEARCH 2 shoes")
    job = id_in(fleet.receive("prod"))
    fleet.join("new", "new")
    expect fleet.lists(1) == ["n p"]
    wait(1_100ms)
    fleet.leave("new")
    expect fleet.site.request("SEARCH 2 shoes") == "ERR no_rankers"

    fleet.answer("prod", job, "p q")
    expect fleet.receive_last("prod") == "ERR retired"
    expect results_in(sites[0].receive()) == "p q"
  })
}

test "a loser is retired even if more searches fall due during every save" {
  with_relay(() => {
    var fleet = Fleet(["prod", "new"])
    fleet.search_and_click(49, "n")
    last_win_is_due = Clock.monotonic() + click_window
    for _ in 0..60 {
      _ = fleet.search(all_answer)
      wait(450ms)
    }

    set_disk_fault(:slow(2s))
    wait(last_win_is_due - Clock.monotonic() + 10s)
    expect fleet.poll("prod") == "ERR retired"
  })
}

// ## A winner that hangs, or turns empty

test "a winner that has hung retires nobody until it answers again" {
  with_quick_relay(() => {
    var fleet = Fleet(["prod", "new"])
    fleet.search_and_click(60, "n")
    expect results_in(fleet.search(new_hangs).reply) == "p q"
    expect fleet.rows("CONTESTS prod").is_empty()

    wait_for_tallies()
    expect fleet.rows("CONTESTS prod") == ["new wins=0 losses=60 ties=0 unclicked=0"]
    expect fleet.status("prod") == "active"
    expect results_in(fleet.search(new_hangs).reply) == "p q"

    fleet.leave("new")
    fleet.join("new", "new")
    wait(2s)
    expect fleet.status("prod") == "active"

    expect results_in(fleet.search(all_answer).reply) is "p n" | "n p"
    wait(1_500ms)
    expect fleet.status("prod") == "retired_by=new"
  })
}

test "a winner that has turned empty retires nobody until it has results again" {
  with_quick_relay(() => {
    var fleet = Fleet(["prod", "new"])
    fleet.search_and_click(60, "n")
    expect results_in(fleet.search([("prod", "p q"), ("new", "")]).reply) == "p q"
    expect fleet.rows("CONTESTS prod").is_empty()

    wait_for_tallies()
    expect fleet.status("prod") == "active"

    _ = fleet.search(all_answer)
    wait(1_500ms)
    expect fleet.status("prod") == "retired_by=new"
  })
}

type Worker = new | second  // These are both the winner's.
type Reply = prompt | empty | late | silent
type Replies = List<Reply> where it.size <= 3
type Step = searches(Replies) | leave(Worker) | rejoin(Worker) | pause_and_resume
type Steps = List<Step> where it.size <= 5

// `answering` has the winner's workers whose last job to end was answered in time, with results,
// and was sent since its last pause.
type Contest { fleet: Fleet, answering: Set<Worker> }

// The searches overlap, so the prompt answers all come before any of the other jobs times out.
fn Contest.search(edit self, replies: [Reply]) {
  var sites = front_ends(replies.size), missed = List<(Worker, Text, Reply)>()
  for at, reply in replies {
    sites[at].send("SEARCH 2 shoes")
    settle()
    if @fleet.poll_job("prod") is some(job) { @fleet.answer("prod", job, "p q") }
    for worker in Worker.all {
      job = @fleet.poll_job(worker.name) else continue
      if reply is :prompt {
        @fleet.answer(worker.name, job, "n m")
        @answering.add(worker)
      } else if reply is :empty {
        @fleet.answer(worker.name, job, "")
        @answering.swap_remove(worker)
      } else {
        missed.push((worker, job, reply))
      }
    }
  }

  wait(quick_timeout)
  for (worker, job, reply) in missed {
    @answering.swap_remove(worker)
    if reply is :late { @fleet.answer(worker.name, job, "n m") }
  }
}

fn Contest.apply(edit self, step: Step) {
  match step {
    :searches(replies) => @search(replies)
    :leave(worker) => {
      @fleet.leave(worker.name)
      @answering.swap_remove(worker)
    }
    :rejoin(worker) => {
      @apply(:leave(worker))
      @fleet.join(worker.name, "new")
    }
    :pause_and_resume => {
      for verb in ["PAUSE", "RESUME"] { expect @fleet.command("{verb} new") == "OK" }
      @answering.clear()
    }
  }
}

test "whatever the winner's workers do, a beaten ranker is retired just when one is answering" (
  before_tally: Steps,
  after_tally: Steps,
) {
  with_relay(quick_timeout, 10s, () => {
    var contest = Contest { fleet: Fleet(["prod", "new"]), answering: Set.of([Worker.new]) }
    contest.fleet.search_and_click(60, "n")
    for step in before_tally { contest.apply(step) }
    wait(12s)

    for step in after_tally {
      if not contest.answering.is_empty() { break }
      expect contest.fleet.status("prod") == "active"

      // If searches overlapped now, the referee might or might not look between their ends.
      contest.apply(
        if step is :searches(replies) { :searches(replies.first_items(1)) } else { step }
      )
      wait(1_500ms)
    }

    expect contest.fleet.status("prod")
      == if contest.answering.is_empty() { "active" } else { "retired_by=new" }
  })
}
