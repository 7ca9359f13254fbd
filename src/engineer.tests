// Runs the real main with an engineer who gives commands.
import system { FakeDisk }
import tasks
import server/saved_state
import server/scenarios { DiskFault, kill, power_loss, set_disk_fault, start, wait }
import ./commands { Saves }
import ./helpers/connections { connect, report, send }
import ./helpers/relay {
  engineer_token, id_in, quick_timeout, quick_window, red_token, results_in, sorted_results,
  wait_for_tallies, with_quick_relay, with_relay,
}
import ./helpers/sockets { all_answer, Client, Fleet, front_ends, new_hangs, settle }

// ## Pausing

test "a paused ranker gets no searches, and neither retires nor is retired until it's resumed"
    with scenarios {
  with_quick_relay(() => {
    (clicked, counts, winner, loser) =
      each(("p", "wins=0 losses=60", "prod", "new"), ("n", "wins=60 losses=0", "new", "prod"))
    var fleet = Fleet(["prod", "new"])
    fleet.search_and_click(60, clicked)
    expect fleet.command("PAUSE new") == "OK"
    expect fleet.rows("CONTESTS new").is_empty()
    for _ in 0..10 {
      made = fleet.search(all_answer)
      expect results_in(made.reply) == "p q" and not made.jobs.has("new")
    }

    wait_for_tallies()
    expect fleet.rows("CONTESTS new") == ["prod {counts} ties=0 unclicked=0"]
    expect fleet.rows("RANKERS")
      == ["new workers=1 timeouts=0 paused", "prod workers=1 timeouts=0 active"]

    expect fleet.command("RESUME new") == "OK"
    wait(2s)
    if winner == "new" {
      expect fleet.status(loser) == "active"
      expect fleet.lists(1) == ["n p"]
      wait(2s)
    }

    expect fleet.status(loser) == "retired_by={winner}"
    for verb in ["PAUSE", "RESUME"] {
      expect fleet.command("{verb} {loser}") == "ERR retired"
      expect fleet.command("{verb} nope") == "ERR unknown"
    }
  })
}

test "a paused ranker finishes its job and may sign in, but isn't asked even as the last one"
    with scenarios {
  with_quick_relay(() => {
    var fleet = Fleet(["prod", "new"])
    fleet.site.send("SEARCH 2 shoes")
    settle()
    expect fleet.command("PAUSE new") == "OK"
    for (name, results) in [("prod", "p q"), ("new", "n m")] {
      fleet.answer(name, fleet.poll_job(name) else panic("it wasn't asked"), results)
    }

    reply = fleet.site.receive()
    expect sorted_results(reply) == "n p"
    fleet.click(reply, "n")

    fleet.leave("prod")
    fleet.join("second", "new")
    expect fleet.site.request("SEARCH 2 shoes") == "ERR no_rankers"
    wait_for_tallies()
    expect fleet.rows("CONTESTS new") == ["prod wins=1 losses=0 ties=0 unclicked=0"]
    expect fleet.rows("RANKERS").has("new workers=2 timeouts=0 paused")
  })
}

// ## Coming back from a pause

const comebacks: [Str] = ["RESUME new", "BASELINE new"]

test "a winner that's back from a pause retires nobody until it answers a new search"
    with scenarios {
  with_quick_relay(() => {
    var fleet = Fleet(["prod", "new"])
    fleet.search_and_click(60, "n")
    expect fleet.command("PAUSE new") == "OK"
    expect fleet.rows("CONTESTS new").is_empty()
    wait_for_tallies()

    expect fleet.command(each(comebacks)) == "OK"
    expect fleet.status_soon("prod") == "active"
    expect results_in(fleet.search(new_hangs).reply) == "p q"
    expect fleet.status_soon("prod") == "active"
    expect fleet.lists(1) == ["n p"]
    expect fleet.status_soon("prod") == "retired_by=new"
  })
}

test "a command that ends no pause leaves the winner answering" with scenarios {
  with_quick_relay(() => {
    var fleet = Fleet(["prod", "new"])
    fleet.search_and_click(60, "n")
    expect fleet.command(each(comebacks)) == "OK"
    expect fleet.rows("CONTESTS new").is_empty()
    wait(quick_window)
    expect fleet.status_soon("prod") == "retired_by=new"
  })
}

test "a job that's held through a pause can stop its ranker answering, but can't start it"
    with scenarios {
  with_relay(2s, 10s, () => {
    // "new" answers some new searches, and then the job that it held. None is a hang.
    endings: [(List<Str>, Str?, Str)] = [
      ([], "n m", "active"),
      (["n m"], "n m", "retired_by=new"),
      (["n m", ""], "n m", "active"),
      (["n m"], "", "active"),
      (["n m"], none, "active"),
    ]
    (new_answers, held_answer, status) = each(endings)
    var fleet = Fleet(["prod", "new"]), sites = front_ends(1)
    fleet.search_and_click(49, "n")
    sites[0].send("SEARCH 2 shoes")
    settle()
    fleet.answer("prod", fleet.poll_job("prod") else panic("it wasn't asked"), "p q")
    held = fleet.poll_job("new") else panic("it wasn't asked")

    for command in ["PAUSE new", each(comebacks)] { expect fleet.command(command) == "OK" }
    for results in new_answers { _ = fleet.search([("prod", "p q"), ("new", results)]) }
    if held_answer is some(results) { fleet.answer("new", held, results) }
    expect sorted_results(sites[0].receive()) == if held_answer == "n m" { "n p" } else { "p q" }

    wait(10s)
    expect fleet.status_soon("prod") == status
  })
}

test "a retirement that's saved just behind a pause and its end doesn't go by earlier answers"
    with scenarios {
  with_quick_relay(() => {
    var fleet = Fleet(["prod", "new"]), colleague = Client("ENGINEER {engineer_token}")
    fleet.search_and_click(49, "n")
    _ = fleet.search(new_hangs)
    wait_for_tallies()

    // Until the disk catches up, the referee sees a winner that's active and answering.
    set_disk_fault(:slow(2s))
    fleet.engineer.send("PAUSE new")
    settle()
    colleague.send(each(comebacks))
    settle()
    expect fleet.lists(1) == ["n p"]
    expect fleet.engineer.receive() == "OK" and colleague.receive() == "OK"
    set_disk_fault(:ok)

    wait(10s)
    expect fleet.status("prod") == "active"
    expect fleet.lists(1) == ["n p"]
    expect fleet.status_soon("prod") == "retired_by=new"
  })
}

test "a pause and its end leave a worker's stall, and its count of timeouts, as they were"
    with scenarios {
  with_quick_relay(() => {
    var fleet = Fleet(["prod", "new"])
    comeback = each(comebacks)
    for _ in 0..3 {
      expect fleet.search(new_hangs).jobs.has("new")
      for command in ["NO_BASELINE", "PAUSE new", comeback] {
        expect fleet.command(command) == "OK"
      }
    }

    expect fleet.lists(1) == ["p q"]
    wait(5s)
    expect fleet.lists(1) == ["n p"]
  })
}

// ## The baseline

test "every search goes to the baseline and one rival, until there's no baseline" with scenarios {
  with_quick_relay(() => {
    var fleet = Fleet(["prod", "new", "alt"])
    expect fleet.command("STANDINGS") == "ERR no_baseline"
    expect fleet.command("BASELINE nope") == "ERR unknown"
    for _ in 0..2 { expect fleet.command("BASELINE prod") == "OK" }
    expect fleet.command("PAUSE prod") == "ERR baseline"
    expect fleet.command("RESUME prod") == "OK"

    lists = fleet.lists(200)
    expect lists.all(list => list is "n p" | "a p")
    expect 60 <= lists.count(list => list == "n p") <= 140
    expect fleet.rows("STANDINGS")
      == ["alt wins=0 losses=0 verdict=undecided", "new wins=0 losses=0 verdict=undecided"]

    for _ in 0..2 { expect fleet.command("NO_BASELINE") == "OK" }
    expect fleet.status("prod") == "active"
    expect fleet.lists(200).has("a n")

    expect fleet.site.request("PAUSE new") == "ERR bad_line"
    expect fleet.status("new") == "active"
  })
}

test "the baseline retires a rival that it beats, and then answers alone" with scenarios {
  with_quick_relay(() => {
    var fleet = Fleet(["prod", "new"])
    expect fleet.command("BASELINE prod") == "OK"
    fleet.search_and_click(49, "p")
    wait_for_tallies()
    expect fleet.status("new") == "retired_by=prod"
    expect results_in(fleet.search([("prod", "p q")]).reply) == "p q"
  })
}

test "a beaten baseline is retired only once it's replaced, and a rollback brings it back"
    with scenarios {
  with_quick_relay(() => {
    var fleet = Fleet(["prod", "new"])
    expect fleet.command("BASELINE prod") == "OK"
    fleet.search_and_click(48, "n")
    wait_for_tallies()
    expect fleet.rows("STANDINGS") == ["new wins=48 losses=0 verdict=undecided"]
    fleet.search_and_click(1, "n")
    wait_for_tallies()
    expect fleet.rows("STANDINGS") == ["new wins=49 losses=0 verdict=better"]
    wait(2s)
    expect fleet.rows("RANKERS").has("prod workers=1 timeouts=0 baseline")

    expect fleet.command("BASELINE new") == "OK"
    wait(2s)
    expect fleet.status("prod") == "retired_by=new"
    expect fleet.receive("prod") == "ERR retired"
    expect fleet.rows("STANDINGS") == ["prod wins=0 losses=49 verdict=worse"]

    fleet.leave("new")
    expect fleet.site.request("SEARCH 2 shoes") == "ERR no_rankers"
    expect fleet.command("RESUME prod") == "ERR retired"
    expect fleet.command("BASELINE prod") == "OK"
    fleet.join("prod", "prod")
    expect results_in(fleet.search(all_answer).reply) == "p q"
    expect fleet.rows("CONTESTS prod") == ["new wins=0 losses=49 ties=0 unclicked=0"]
  })
}

test "a worker that's rolled back before it could be told that it was retired goes on working"
    with scenarios {
  with_quick_relay(() => {
    var fleet = Fleet(["prod", "new"]), sites = front_ends(20)
    fleet.search_and_click(49, "n")

    // These fill the socket of "prod", which doesn't read them yet.
    for edit site in sites {
      site.send("SEARCH 2 {"q".repeat(4_096)}")
      wait(5ms)
      while fleet.poll_job("new") is some(job) { fleet.answer("new", job, "n m") }
    }

    wait_for_tallies()
    expect fleet.rows("RANKERS").has("prod workers=1 timeouts=20 retired_by=new")
    expect fleet.command("BASELINE prod") == "OK"

    while fleet.poll_job("prod") is not none { settle() }
    wait(5s)
    expect fleet.lists(5).all(list => list == "n p")
  })
}

test "the baseline and a pause survive a crash, and a paused ranker can become the baseline"
    with scenarios {
  with_quick_relay(() => {
    var fleet = Fleet(["prod", "new", "alt"])
    for command in ["BASELINE prod", "PAUSE alt"] { expect fleet.command(command) == "OK" }
    if each(true, false) { kill() } else { power_loss() }
    start([])

    fleet = Fleet([])
    expect fleet.rows("RANKERS") == [
      "alt workers=0 timeouts=0 paused",
      "new workers=0 timeouts=0 active",
      "prod workers=0 timeouts=0 baseline",
    ]

    fleet = Fleet(["prod", "new", "alt"])
    expect fleet.lists(20).all(list => list == "n p")
    expect fleet.command("BASELINE alt") == "OK"
    expect ["alt", "new", "prod"].map(name => fleet.status(name))
      == ["baseline", "active", "active"]
    expect fleet.lists(20).all(list => list is "a n" | "a p")
  })
}

test "the others meet while the baseline is passed over or away" with scenarios {
  with_quick_relay(() => {
    var fleet = Fleet(["prod", "new", "alt"])
    expect fleet.command("BASELINE prod") == "OK"
    for at in 0..20 {
      made = fleet.search([("prod", none), ("new", "n m"), ("alt", "a b")])
      if at < 3 {
        expect made.delay >= quick_timeout and results_in(made.reply) is "n m" | "a b"
      } else {
        expect made.delay < quick_timeout and sorted_results(made.reply) == "a n"
      }
    }

    wait(6s)
    expect fleet.lists(20).all(list => list is "n p" | "a p")
    fleet.leave("prod")
    expect fleet.lists(20).all(list => list == "a n")
  })
}

test "the standings have paused rankers, and searches from before the baseline was named"
    with scenarios {
  with_quick_relay(() => {
    var fleet = Fleet(["prod", "new"])
    fleet.search_and_click(3, "n")
    fleet.search_and_click(1, "p")
    fleet.join("alt", "alt")
    wait_for_tallies()

    for command in ["PAUSE new", "BASELINE prod"] { expect fleet.command(command) == "OK" }
    expect fleet.rows("STANDINGS")
      == ["alt wins=0 losses=0 verdict=undecided", "new wins=3 losses=1 verdict=undecided"]
    expect fleet.command("BASELINE alt") == "OK"
    expect fleet.rows("STANDINGS")
      == ["new wins=0 losses=0 verdict=undecided", "prod wins=0 losses=0 verdict=undecided"]
  })
}

// ## Trouble with the disk

test "while saves fail, a change gets try_later, and any other command its usual reply"
    with scenarios {
  with_quick_relay(() => {
    var fleet = Fleet(["prod", "new", "alt"])
    for command in ["BASELINE alt", "BASELINE prod", "PAUSE alt"] {
      expect fleet.command(command) == "OK"
    }

    set_disk_fault(each(DiskFault.full, DiskFault.error))
    expect fleet.command("PAUSE new") == "ERR try_later"
    for command in ["BASELINE prod", "RESUME prod", "PAUSE alt"] {
      expect fleet.command(command) == "OK"
    }

    expect fleet.command("PAUSE prod") == "ERR baseline"
    expect fleet.command("BASELINE nope") == "ERR unknown"

    set_disk_fault(:ok)
    wait(1m)
    expect fleet.command("PAUSE new") == "OK"
    expect fleet.lists(1) == ["p q"]
  })
}

// Each has a command, one that undoes it, and the status that the first gives "new".
const undoings: [(Str, Str, Str)] = [
  ("PAUSE new", "RESUME new", "paused"),
  ("PAUSE new", "BASELINE new", "paused"),
  ("RESUME new", "PAUSE new", "active"),
  ("BASELINE new", "BASELINE prod", "baseline"),
  ("BASELINE new", "NO_BASELINE", "baseline"),
  ("NO_BASELINE", "BASELINE new", "active"),
]

fn status_after_crash(name: Str) -> Text {
  kill()
  start([])
  var fleet = Fleet([])
  fleet.status(name)
}

test "a command has to be saved again if one that undoes it may have been" with scenarios {
  with_quick_relay(() => {
    (wanted, undoing, status) = each(undoings)
    var fleet = Fleet(["prod", "new"])
    expect fleet.command(wanted) == "OK"

    set_disk_fault(:error)
    for command in [undoing, wanted] { expect fleet.command(command) == "ERR try_later" }
    set_disk_fault(:ok)
    wait(1m)
    expect fleet.command(wanted) == "OK" and status_after_crash("new") == status
  })
}

test "a command waits its turn if one that undoes it is being saved" with scenarios {
  with_quick_relay(() => {
    (wanted, undoing, status) = each(undoings)
    var fleet = Fleet(["prod", "new"]), colleague = Client("ENGINEER {engineer_token}")
    expect fleet.command(wanted) == "OK"

    set_disk_fault(:slow(1s))
    colleague.send(undoing)
    settle()
    reply = fleet.command(wanted)
    expect colleague.receive() == "OK"
    set_disk_fault(:ok)
    pauses_baseline = wanted == "PAUSE new" and undoing == "BASELINE new"
    expect (reply, status_after_crash("new"))
      == if pauses_baseline { ("ERR baseline", "baseline") } else { ("OK", status) }
  })
}

test "a pause that lost a race to a baseline doesn't make a later command need the disk"
    with scenarios {
  with_quick_relay(() => {
    var fleet = Fleet(["prod"]), colleague = Client("ENGINEER {engineer_token}")
    set_disk_fault(:slow(1s))
    colleague.send("BASELINE prod")
    settle()
    expect fleet.command("PAUSE prod") == "ERR baseline" and colleague.receive() == "OK"

    set_disk_fault(:error)
    expect fleet.search(all_answer).reply == "RESULTS - p q"
    for command in ["RESUME prod", "BASELINE prod"] { expect fleet.command(command) == "OK" }
    expect fleet.command("NO_BASELINE") == "ERR try_later"
  })
}

table Order     | line: Str {
  baseline_prod | "BASELINE prod"
  baseline_new  | "BASELINE new"
  no_baseline   | "NO_BASELINE"
  pause_prod    | "PAUSE prod"
  pause_new     | "PAUSE new"
  pause_unknown | "PAUSE nope"
  resume_prod   | "RESUME prod"
  resume_new    | "RESUME new"
}

// Returns the reply that RANKERS alone calls for, or none if the command has something to change.
fn Fleet.reply_without_saving(edit self, order: Order) -> Str? {
  (verb, named) = order.line.cut(' ')
  name = named else {
    return if @rows("RANKERS").any(row => row.ends_with(" baseline")) { none } else { "OK" }
  }

  if name == "nope" { return "ERR unknown" }
  match (verb, @status(name).cut('=').0) {
    ("BASELINE" | "RESUME", "baseline") | ("PAUSE", "paused") | ("RESUME", "active") => "OK"
    ("PAUSE", "baseline") => "ERR baseline"
    ("PAUSE" | "RESUME", "retired_by") => "ERR retired"
    else => none
  }
}

// Leaves the retirement of "prod" waiting for a slow disk.
fn Fleet.begin_retirement(edit self) {
  @search_and_click(49, "n")
  _ = @search(new_hangs)
  wait_for_tallies()

  set_disk_fault(:slow(2s))
  @site.send("SEARCH 2 shoes")
  for name in ["prod", "new"] { @answer(name, id_in(@receive(name)), "x") }
  wait(1_100ms)
}

// Each of these commands is sent before the first is saved, and none of their saves fails. Returns
// their replies.
fn check_race(race: [Order], races_retirement: Bool) -> List<Text> {
  var fleet = Fleet(["prod", "new"])
  var colleagues = race.map(_ => Client("ENGINEER {engineer_token}"))
  if races_retirement { fleet.begin_retirement() }
  set_disk_fault(:slow(2s), optional: true)
  for at, order in race {
    colleagues[at].send(order.line)
    settle()
  }

  var replies = List<Text>()
  for edit colleague in colleagues { replies.push(colleague.receive()) }
  expect not replies.has("ERR try_later")
  set_disk_fault(:ok)
  wait(10s)

  // The store learns that the disk is failing from this new name.
  set_disk_fault(:error)
  expect send("alt", "RANKER {red_token} alt") == "ERR try_later"
  for order in Order.all {
    if fleet.reply_without_saving(order) is some(reply) {
      expect fleet.command(order.line) == reply
    }
  }

  replies
}

test "whichever two commands raced, a later one needs the disk only if it has something to change"
    with scenarios {
  race = [each(Order.all), each(Order.all)]
  races_retirement = each(false, true)
  with_quick_relay(() => { _ = check_race(race, races_retirement) })
}

test "that's so after a pause has lost a race to a retirement" with scenarios {
  with_quick_relay(() => {
    expect check_race([:pause_prod, :baseline_prod], true) == ["ERR retired", "OK"]
  })
}

test "whatever fails, a pause and a baseline that race lose nothing that was confirmed"
    with scenarios {
  with_quick_relay(() => {
    connect(["new"])
    verbs = ["PAUSE", "BASELINE"]
    for verb in verbs { expect send(verb, "ENGINEER {engineer_token}") == "OK" }

    replies = simulate(() => tasks.map(verbs, verb => send(verb, "{verb} new")))
    power_loss()
    start([])
    status = report("RANKERS").words().last() else panic("the listing is empty")
    if replies[0] == "OK" { expect status is "paused" | "baseline" }
    if replies[1] == "OK" { expect status == "baseline" }
  })
}

// A scene's full disk refuses every write. On this one, the store can still use the room that it
// has set aside.
test "commands are saved even while the disk is full"
    with Fs, Disk, FileInfo, FileControl = FakeDisk.new() {
  with saved_state.Store = database.open_in("data"), Unconfirmed = Saves() {
    database.upkeep().run(() => {
      for name in ["prod", "new"] { state.save((saved, _) => saved.enroll(name, "red")) }
      Disk.free_bytes = 0
      expect state.save((saved, _) => saved.enroll("alt", "red")) fails :try_later

      for command in [Command.baseline("prod"), :pause("new"), :resume("new"), :no_baseline] {
        expect not database.state().is_in_effect(command)
        save_command(command)
        expect database.state().is_in_effect(command)
      }
    })
  }
}
