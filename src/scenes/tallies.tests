// Tallying searches and their clicks, and what an engineer sees of that.
import tasks
import server/scenarios { close, move_clock, set_disk_fault, wait }
import ../helpers/connections {
  answer_next_job, connect, post, receive, report, search, send, send_last,
}
import ../helpers/relay {
  click_window, front_token, id_in, red_token, results_in, wait_for_tallies, with_relay,
}
import ../helpers/sockets { all_answer, Fleet }

with scenarios

// Each is long enough for all four places of a list to earn credit.
const long_answers: [(Str, Str)] = [("old", "a b c d"), ("new", "x y z w")]

test "searches are tallied when their windows close, and repeated clicks count once" {
  with_relay(() => {
    var fleet = Fleet(["old", "new"])
    for clicks in ["x", "a a a x y", "b", "a x x", ""] {
      fleet.search_and_click(1, clicks, [("old", "a b c d"), ("new", "x y z w")], 4)
    }

    expect fleet.rows("CONTESTS new").is_empty()

    wait_for_tallies(click_window)
    expect fleet.rows("CONTESTS new") == ["old wins=2 losses=1 ties=1 unclicked=1"]
    expect fleet.rows("CONTESTS old") == ["new wins=1 losses=2 ties=1 unclicked=1"]
    expect fleet.command("CONTESTS other") == "ERR unknown"
  })
}

test "a search on which either ranker timed out counts for neither, even if it answers later" {
  with_relay(() => {
    connect(["old", "new"])
    (quick, slow) = each(("old", "new"), ("new", "old"))
    id = id_in(search([(quick, "a b")]))
    answer_next_job(slow, "x y")
    expect send("site", "CLICK {id} a") == "OK"
    expect send("site", "CLICK {id} x") == "ERR not_shown"

    wait_for_tallies(click_window)
    expect report("CONTESTS {quick}") == "OK 0"
  })
}

test "an engineer sees each ranker's workers and timeouts" {
  with_relay(() => {
    connect(["old", "new"])
    _ = search([("old", "a")])
    _ = search([])
    close("new")
    expect send("second", "RANKER {red_token} old") == "OK"
    expect report("RANKERS")
      == "OK 2\nnew workers=0 timeouts=2 active\nold workers=2 timeouts=1 active"
  })
}

test "a slow disk doesn't make a prompt ranker time out" {
  with_relay(() => {
    connect(["old", "new"])
    id = id_in(search(long_answers))
    expect send("clicker", "FRONTEND {front_token}") == "OK"

    expect post("site", "SEARCH 4 shoes\n") == ""
    set_disk_fault(:slow(5s))
    expect post("clicker", "CLICK {id} a\n") == ""
    for (ranker, results) in long_answers { answer_next_job(ranker, results) }

    set_disk_fault(:ok)
    expect results_in(receive("site")).words().count() == 4
  })
}

test "a front end can't read the tallies" {
  with_relay(() => {
    connect(["old"])
    expect send_last("site", "CONTESTS old") == "ERR bad_line"
    expect send_last("spy", "ENGINEER {front_token}") == "ERR denied"
  })
}

test "clicks that arrive at once are all kept, and each counts once" {
  with_relay(() => {
    connect(["old", "new"])
    id = id_in(search(long_answers))
    clicks = ["a", "a", "x", "y"]
    for i in 0..4 { expect send("site-{i}", "FRONTEND {front_token}") == "OK" }

    replies =
      simulate(only: [], () => tasks.map_index(4, i => send("site-{i}", "CLICK {id} {clicks[i]}")))
    expect replies.all(reply => reply == "OK")

    wait_for_tallies(click_window)
    expect report("CONTESTS new") == "OK 1\nold wins=1 losses=0 ties=0 unclicked=0"
  })
}

test "whatever fails, a search is tallied once, with every click that was confirmed" {
  with_relay(() => {
    connect(["old", "new"])
    id = id_in(search(long_answers))
    reply = simulate(() => {
      confirmation = send("site", "CLICK {id} x")
      wait_for_tallies(click_window)
      confirmation
    })

    wait_for_tallies(click_window)
    listing = report("CONTESTS new")
    was_kept = listing == "OK 1\nold wins=1 losses=0 ties=0 unclicked=0"
    was_dropped = listing == "OK 1\nold wins=0 losses=0 ties=0 unclicked=1"
    expect was_kept or (was_dropped and reply != "OK")
  })
}

test "a repeated click isn't confirmed while the first is still on its way to the disk" {
  with_relay(() => {
    connect(["old", "new"])
    id = id_in(search(long_answers))
    expect send("again", "FRONTEND {front_token}") == "OK"

    set_disk_fault(:slow(30s))
    expect post("site", "CLICK {id} x\n") == ""
    expect send("again", "CLICK {id} x") == ""
    set_disk_fault(:ok)
    expect receive("again", 1m) == "OK"
  })
}

test "of the clicks that race with the end of the window, just the confirmed ones count" {
  with_relay(() => {
    connect(["old", "new"])
    for clicked in ["a", "x"] { expect send(clicked, "FRONTEND {front_token}") == "OK" }
    id = id_in(search(long_answers))

    // The window began a little before that reply. One click comes just inside it, and the disk
    // is still saving that when the window closes and the other comes.
    wait(click_window - 1s)
    set_disk_fault(:slow(3s))
    replies = simulate(only: [], () => {
      tasks.map([("x", 0s), ("a", 1s)], ((clicked, delay)) => {
        wait(delay)
        send(clicked, "CLICK {id} {clicked}")
      })
    })

    expect replies == ["OK", "ERR expired"]

    wait_for_tallies(click_window)
    expect report("CONTESTS new") == "OK 1\nold wins=1 losses=0 ties=0 unclicked=0"
  })
}

test "setting the clock back doesn't reopen a search, or tally it again" {
  with_relay(() => {
    var fleet = Fleet(["prod", "new"])
    id = id_in(fleet.search(all_answer).reply)
    wait_for_tallies(click_window)
    move_clock(-1h)
    expect fleet.site.request("CLICK {id} n") == "ERR expired"

    fleet.search_and_click(1, "p")
    wait_for_tallies(click_window)
    expect fleet.rows("CONTESTS new") == ["prod wins=0 losses=1 ties=0 unclicked=1"]
  })
}

test "a lopsided contest gets less traffic than new ones" {
  with_relay(() => {
    var fleet = Fleet(["prod", "new"])
    fleet.search_and_click(45, "n")
    wait_for_tallies(click_window)

    // It should get about 10 of these, where an equal share would be 70.
    fleet.join("alt", "alt")
    expect fleet.lists(210).count(list => list == "n p") < 35
  })
}
