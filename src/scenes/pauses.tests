// Pausing a ranker, and bringing it back.
import server/scenarios { set_disk_fault, wait }
import ../helpers/relay {
  engineer_token, quick_window, results_in, sorted_results, wait_for_tallies, with_quick_relay,
  with_relay,
}
import ../helpers/sockets { all_answer, Client, Fleet, front_ends, new_hangs, settle }

with scenarios

// ## Pausing

test "a paused ranker gets no searches, and neither retires nor is retired until it's resumed" {
  with_quick_relay(() => {
    (clicked, counts, winner, loser) =
      each(("p", "wins=0 losses=60", "prod", "new"), ("n", "wins=60 losses=0", "new", "prod"))
    var fleet = Fleet(["prod", "new"])
    fleet.search_and_click(60, clicked)
    expect fleet.command("PAUSE new") == "OK"
    expect fleet.rows("CONTESTS new").is_empty()
    for _ in 0..10 {
      made = fleet.search(all_answer)
      expect results_in(made.reply) == "p q" and not made.jobs.has("new")
    }

    wait_for_tallies()
    expect fleet.rows("CONTESTS new") == ["prod {counts} ties=0 unclicked=0"]
    expect fleet.rows("RANKERS")
      == ["new workers=1 timeouts=0 paused", "prod workers=1 timeouts=0 active"]

    expect fleet.command("RESUME new") == "OK"
    wait(2s)
    if winner == "new" {
      expect fleet.status(loser) == "active"
      expect fleet.lists(1) == ["n p"]
      wait(2s)
    }

    expect fleet.status(loser) == "retired_by={winner}"
    for verb in ["PAUSE", "RESUME"] {
      expect fleet.command("{verb} {loser}") == "ERR retired"
      expect fleet.command("{verb} nope") == "ERR unknown"
    }
  })
}

test "a paused ranker finishes its job and may sign in, but isn't asked even as the last one" {
  with_quick_relay(() => {
    var fleet = Fleet(["prod", "new"])
    fleet.site.send("SEARCH 2 shoes")
    settle()
    expect fleet.command("PAUSE new") == "OK"
    for (name, results) in [("prod", "p q"), ("new", "n m")] {
      fleet.answer(name, fleet.poll_job(name) else panic("it wasn't asked"), results)
    }

    reply = fleet.site.receive()
    expect sorted_results(reply) == "n p"
    fleet.click(reply, "n")

    fleet.leave("prod")
    fleet.join("second", "new")
    expect fleet.site.request("SEARCH 2 shoes") == "ERR no_rankers"
    wait_for_tallies()
    expect fleet.rows("CONTESTS new") == ["prod wins=1 losses=0 ties=0 unclicked=0"]
    expect fleet.rows("RANKERS").has("new workers=2 timeouts=0 paused")
  })
}

// ## Coming back from a pause

const comebacks: [Str] = ["RESUME new", "BASELINE new"]

test "a winner that's back from a pause retires nobody until it answers a new search" {
  with_quick_relay(() => {
    var fleet = Fleet(["prod", "new"])
    fleet.search_and_click(60, "n")
    expect fleet.command("PAUSE new") == "OK"
    expect fleet.rows("CONTESTS new").is_empty()
    wait_for_tallies()

    expect fleet.command(each(comebacks)) == "OK"
    expect fleet.status_soon("prod") == "active"
    expect results_in(fleet.search(new_hangs).reply) == "p q"
    expect fleet.status_soon("prod") == "active"
    expect fleet.lists(1) == ["n p"]
    expect fleet.status_soon("prod") == "retired_by=new"
  })
}

test "one worker's new answer is enough, though the other's last was before the pause" {
  with_quick_relay(() => {
    answers: [(Str, Str?)] = [("prod", "p q"), ("new", "n m"), ("second", "n m")]
    var fleet = Fleet(["prod", "new"])
    fleet.join("second", "new")
    fleet.search_and_click(60, "n", answers)
    expect fleet.command("PAUSE new") == "OK"
    expect fleet.rows("CONTESTS new").is_empty()
    wait(5s)

    expect fleet.command("RESUME new") == "OK"
    expect fleet.status_soon("prod") == "active"
    expect fleet.search(answers).jobs.keys() is ["prod", "new" | "second"]
    expect fleet.status_soon("prod") == "retired_by=new"
  })
}

test "a command that ends no pause leaves the winner answering" {
  with_quick_relay(() => {
    var fleet = Fleet(["prod", "new"])
    fleet.search_and_click(60, "n")
    expect fleet.command(each(comebacks)) == "OK"
    expect fleet.rows("CONTESTS new").is_empty()
    wait(quick_window)
    expect fleet.status_soon("prod") == "retired_by=new"
  })
}

test "a job that's held through a pause can stop its ranker answering, but can't start it" {
  with_relay(2s, 10s, () => {
    // "new" answers some new searches, and then the job that it held. None is a hang.
    endings: [(List<Str>, Str?, Str)] = [
      ([], "n m", "active"),
      (["n m"], "n m", "retired_by=new"),
      (["n m", ""], "n m", "active"),
      (["n m"], "", "active"),
      (["n m"], none, "active"),
    ]
    (new_answers, held_answer, status) = each(endings)
    var fleet = Fleet(["prod", "new"]), sites = front_ends(1)
    fleet.search_and_click(49, "n")
    sites[0].send("SEARCH 2 shoes")
    settle()
    fleet.answer("prod", fleet.poll_job("prod") else panic("it wasn't asked"), "p q")
    held = fleet.poll_job("new") else panic("it wasn't asked")

    for command in ["PAUSE new", each(comebacks)] { expect fleet.command(command) == "OK" }
    for results in new_answers { _ = fleet.search([("prod", "p q"), ("new", results)]) }
    if held_answer is some(results) { fleet.answer("new", held, results) }
    expect sorted_results(sites[0].receive()) == if held_answer == "n m" { "n p" } else { "p q" }

    wait(10s)
    expect fleet.status_soon("prod") == status
  })
}

test "a retirement that's saved just behind a pause and its end doesn't go by earlier answers" {
  with_quick_relay(() => {
    var fleet = Fleet(["prod", "new"]), colleague = Client("ENGINEER {engineer_token}")
    fleet.search_and_click(49, "n")
    _ = fleet.search(new_hangs)
    wait_for_tallies()

    // Until the disk catches up, the referee sees a winner that's active and answering.
    set_disk_fault(:slow(2s))
    fleet.engineer.send("PAUSE new")
    settle()
    colleague.send(each(comebacks))
    settle()
    expect fleet.lists(1) == ["n p"]
    expect fleet.engineer.receive() == "OK" and colleague.receive() == "OK"
    set_disk_fault(:ok)

    wait(10s)
    expect fleet.status("prod") == "active"
    expect fleet.lists(1) == ["n p"]
    expect fleet.status_soon("prod") == "retired_by=new"
  })
}

test "a pause and its end leave a worker's stall, and its count of timeouts, as they were" {
  with_quick_relay(() => {
    var fleet = Fleet(["prod", "new"])
    comeback = each(comebacks)
    for _ in 0..3 {
      expect fleet.search(new_hangs).jobs.has("new")
      for command in ["NO_BASELINE", "PAUSE new", comeback] {
        expect fleet.command(command) == "OK"
      }
    }

    expect fleet.lists(1) == ["p q"]
    wait(5s)
    expect fleet.lists(1) == ["n p"]
  })
}
