// These tests run the real main on a simulated network, disk and clock.
import tasks
import server/scenarios {
  checkpoint, close, DiskFault, move_clock, power_loss, set_disk_fault, start, wait,
}
import ./helpers/connections {
  answer_next_job, connect, post, receive, report, search, send, send_last,
}
import ./helpers/relay {
  blue_token, click_window, front_token, id_in, red_token, results_in, with_relay,
}

with scenarios

// ## Tallying

const both_answer: [(Str, Str)] = [("old", "a b c d"), ("new", "x y z w")]

fn search_and_click(answers: [(Str, Str)], clicks: Str) {
  id = id_in(search(answers))
  for clicked in clicks.words() { expect send("site", "CLICK {id} {clicked}") == "OK" }
}

fn wait_for_tallies() { wait(click_window + 2s) }

test "searches are tallied when their windows close, and repeated clicks count once" {
  with_relay(() => {
    connect(["old", "new"])
    for clicks in ["x", "a a a x y", "b", "a x x", ""] { search_and_click(both_answer, clicks) }
    expect report("CONTESTS new") == "OK 0"

    wait_for_tallies()
    expect report("CONTESTS new") == "OK 1\nold wins=2 losses=1 ties=1 unclicked=1"
    expect report("CONTESTS old") == "OK 1\nnew wins=1 losses=2 ties=1 unclicked=1"
    expect report("CONTESTS other") == "ERR unknown"
  })
}

test "a search on which either ranker timed out counts for neither, even if it answers later" {
  with_relay(() => {
    connect(["old", "new"])
    (quick, slow) = each(("old", "new"), ("new", "old"))
    id = id_in(search([(quick, "a b")]))
    answer_next_job(slow, "x y")
    expect send("site", "CLICK {id} a") == "OK"
    expect send("site", "CLICK {id} x") == "ERR not_shown"

    wait_for_tallies()
    expect report("CONTESTS {quick}") == "OK 0"
  })
}

test "an engineer sees each ranker's workers and timeouts" {
  with_relay(() => {
    connect(["old", "new"])
    _ = search([("old", "a")])
    _ = search([])
    close("new")
    expect send("spare", "RANKER {red_token} old") == "OK"
    expect report("RANKERS")
      == "OK 2\nnew workers=0 timeouts=2 active\nold workers=2 timeouts=1 active"
  })
}

test "a slow disk doesn't make a prompt ranker time out" {
  with_relay(() => {
    connect(["old", "new"])
    id = id_in(search(both_answer))
    expect send("clicker", "FRONTEND {front_token}") == "OK"

    expect post("site", "SEARCH 4 shoes\n") == ""
    set_disk_fault(:slow(5s))
    expect post("clicker", "CLICK {id} a\n") == ""
    for (ranker, results) in both_answer { answer_next_job(ranker, results) }

    set_disk_fault(:ok)
    expect results_in(receive("site")).words().count() == 4
  })
}

test "a front end can't read the tallies" {
  with_relay(() => {
    connect(["old"])
    expect send_last("site", "CONTESTS old") == "ERR bad_line"
    expect send_last("spy", "ENGINEER {front_token}") == "ERR denied"
  })
}

test "clicks that arrive at once are all kept, and each counts once" {
  with_relay(() => {
    connect(["old", "new"])
    id = id_in(search(both_answer))
    clicks = ["a", "a", "x", "y"]
    for i in 0..4 { expect send("site-{i}", "FRONTEND {front_token}") == "OK" }

    replies =
      simulate(only: [], () => tasks.map_index(4, i => send("site-{i}", "CLICK {id} {clicks[i]}")))
    expect replies.all(reply => reply == "OK")

    wait_for_tallies()
    expect report("CONTESTS new") == "OK 1\nold wins=1 losses=0 ties=0 unclicked=0"
  })
}

test "whatever fails, a search is tallied once, with every click that was confirmed" {
  with_relay(() => {
    connect(["old", "new"])
    id = id_in(search(both_answer))
    reply = simulate(() => {
      confirmation = send("site", "CLICK {id} x")
      wait_for_tallies()
      confirmation
    })

    wait_for_tallies()
    listing = report("CONTESTS new")
    was_kept = listing == "OK 1\nold wins=1 losses=0 ties=0 unclicked=0"
    was_dropped = listing == "OK 1\nold wins=0 losses=0 ties=0 unclicked=1"
    expect was_kept or (was_dropped and reply != "OK")
  })
}

test "a repeated click isn't confirmed while the first is still on its way to the disk" {
  with_relay(() => {
    connect(["old", "new"])
    id = id_in(search(both_answer))
    expect send("again", "FRONTEND {front_token}") == "OK"

    set_disk_fault(:slow(30s))
    expect post("site", "CLICK {id} x\n") == ""
    expect send("again", "CLICK {id} x") == ""
    set_disk_fault(:ok)
    expect receive("again", 1m) == "OK"
  })
}

test "of the clicks that race with the end of the window, just the confirmed ones count" {
  with_relay(() => {
    connect(["old", "new"])
    for clicked in ["a", "x"] { expect send(clicked, "FRONTEND {front_token}") == "OK" }
    id = id_in(search(both_answer))

    // The window began a little before that reply. One click comes just inside it, and the disk
    // is still saving that when the window closes and the other comes.
    wait(click_window - 1s)
    set_disk_fault(:slow(3s))
    replies = simulate(only: [], () => {
      tasks.map([("x", 0s), ("a", 1s)], ((clicked, delay)) => {
        wait(delay)
        send(clicked, "CLICK {id} {clicked}")
      })
    })

    expect replies == ["OK", "ERR expired"]

    wait_for_tallies()
    expect report("CONTESTS new") == "OK 1\nold wins=1 losses=0 ties=0 unclicked=0"
  })
}

test "setting the clock back doesn't reopen a search, or tally it again" {
  with_relay(() => {
    connect(["old", "new"])
    id = id_in(search(both_answer))
    wait_for_tallies()
    move_clock(-1h)
    expect send("site", "CLICK {id} x") == "ERR expired"

    search_and_click(both_answer, "a")
    wait_for_tallies()
    expect report("CONTESTS new") == "OK 1\nold wins=0 losses=1 ties=0 unclicked=1"
  })
}

// ## Acting on the tallies

// Makes a search that each ranker answers with its own name, and returns the names of those asked.
fn rankers_asked(rankers: [Str]) -> Text {
  expect post("site", "SEARCH 2 shoes\n") == ""
  for ranker in rankers {
    job = receive(ranker, 10ms)
    if job != "" { expect post(ranker, "RANKED {id_in(job)} {ranker}\n") == "" }
  }

  results_in(receive("site")).words().list().sorted().join(" ")
}

test "a lopsided contest gets less traffic than new ones" {
  with_relay(() => {
    connect(["old", "new"])
    for _ in 0..45 { search_and_click(both_answer, "x") }
    wait_for_tallies()

    // It should get about 10 of these, where an equal share would be 70.
    expect send("third", "RANKER {red_token} third") == "OK"
    meetings = List.filled_by(210, _ => rankers_asked(["old", "new", "third"]))
    expect meetings.count(pair => pair == "new old") < 35
  })
}

test "a ranker that keeps losing is told that it's retired, and can't come back" {
  with_relay(() => {
    connect(["old", "new"])
    for _ in 0..48 { search_and_click(both_answer, "x") }
    wait_for_tallies()
    expect receive("old") == ""

    search_and_click(both_answer, "x")
    wait_for_tallies()
    expect receive("old") == "ERR retired"
    expect results_in(search([("new", "x y")])) == "x y"

    power_loss()
    start([])
    expect send_last("again", "RANKER {red_token} old") == "ERR retired"
    expect report("RANKERS").ends_with("\nold workers=0 timeouts=0 retired_by=new")
  })
}

// Leaves "old" far enough behind to be retired, once these searches are tallied.
fn whitewash_old() {
  connect(["old", "new"])
  for _ in 0..49 { search_and_click(both_answer, "x") }
}

const old_is_beaten = "OK 1\nnew wins=0 losses=49 ties=0 unclicked=0"

test "whatever is wrong with the disk, a name that's saved signs in or is refused as usual" {
  with_relay(() => {
    whitewash_old()
    wait_for_tallies()
    set_disk_fault(each(DiskFault.full, DiskFault.error, DiskFault.slow(1m)))
    _ = send("unsaved", "RANKER {red_token} third")

    expect send("a", "RANKER {red_token} new") == "OK"
    expect send_last("b", "RANKER {blue_token} new") == "ERR taken"
    expect send_last("c", "RANKER {red_token} old") == "ERR retired"

    // No name is confirmed before it's saved.
    expect send("d", "RANKER {red_token} third") is "" | "ERR try_later"
  })
}

test "a loser keeps answering while the ranker that beat it is away, and retires when it's back" {
  with_relay(() => {
    whitewash_old()
    if each(true, false) {
      close("new")
    } else {
      power_loss()
      start([])
      for name in ["site", "old", "new"] { close(name) }
      connect(["old"])
    }

    wait_for_tallies()
    expect report("CONTESTS old") == old_is_beaten
    expect results_in(search([("old", "a b")])) == "a b"

    // A ranker that hasn't beaten it is no stand-in for the winner.
    expect send("third", "RANKER {red_token} third") == "OK"
    _ = search([("old", "a b"), ("third", "x y")])
    expect receive("old") == ""

    close("third")
    expect send("new", "RANKER {red_token} new") == "OK"
    _ = search(both_answer)
    expect receive("old") == "ERR retired"
  })
}

test "a winner that leaves while its last wins are being saved retires nobody" {
  with_relay(() => {
    whitewash_old()
    set_disk_fault(:slow(2 * click_window))
    wait_for_tallies()
    close("new")
    set_disk_fault(:ok)

    wait(2 * click_window)
    expect report("CONTESTS old") == old_is_beaten
    expect results_in(search([("old", "a b")])) == "a b"
  })
}

test "a retired ranker finishes the job that it holds, but isn't asked again, even as the last one" {
  with_relay(() => {
    whitewash_old()
    close("new")
    wait_for_tallies()
    expect send("other-site", "FRONTEND {front_token}") == "OK"

    expect post("site", "SEARCH 4 shoes\n") == ""
    job = id_in(receive("old"))
    expect send("new", "RANKER {red_token} new") == "OK"
    expect post("other-site", "SEARCH 4 shoes\n") == ""
    for (ranker, results) in both_answer { answer_next_job(ranker, results) }
    expect receive("other-site").starts_with("RESULTS ")
    wait(1s)
    close("new")
    expect send("other-site", "SEARCH 4 shoes") == "ERR no_rankers"

    expect send_last("old", "RANKED {job} a b") == "ERR retired"
    expect results_in(receive("site")) == "a b"
  })
}

test "a loser is retired even if more searches fall due during every save" {
  with_relay(() => {
    whitewash_old()
    last_win_is_due = checkpoint().at + click_window.ms()
    for _ in 0..60 { _ = search(both_answer) }

    set_disk_fault(:slow(2s))
    wait(Duration.from_ms(last_win_is_due - checkpoint().at) + 10s)
    expect receive("old", 10ms) == "ERR retired"
  })
}
