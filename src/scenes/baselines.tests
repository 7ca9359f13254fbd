// The baseline, its standings, and rollbacks.
import server/scenarios { kill, power_loss, start, wait }
import ../helpers/relay {
  quick_timeout, results_in, sorted_results, wait_for_tallies, with_quick_relay,
}
import ../helpers/sockets { all_answer, Fleet, front_ends, settle }

with scenarios

test "every search goes to the baseline and one rival, until there's no baseline" {
  with_quick_relay(() => {
    var fleet = Fleet(["prod", "new", "alt"])
    expect fleet.command("STANDINGS") == "ERR no_baseline"
    expect fleet.command("BASELINE nope") == "ERR unknown"
    for _ in 0..2 { expect fleet.command("BASELINE prod") == "OK" }
    expect fleet.command("PAUSE prod") == "ERR baseline"
    expect fleet.command("RESUME prod") == "OK"

    lists = fleet.lists(200)
    expect lists.all(list => list is "n p" | "a p")
    expect 60 <= lists.count(list => list == "n p") <= 140
    expect fleet.rows("STANDINGS")
      == ["alt wins=0 losses=0 verdict=undecided", "new wins=0 losses=0 verdict=undecided"]

    for _ in 0..2 { expect fleet.command("NO_BASELINE") == "OK" }
    expect fleet.status("prod") == "active"
    expect fleet.lists(200).has("a n")

    expect fleet.site.request("PAUSE new") == "ERR bad_line"
    expect fleet.status("new") == "active"
  })
}

test "the baseline retires a rival that it beats, and then answers alone" {
  with_quick_relay(() => {
    var fleet = Fleet(["prod", "new"])
    expect fleet.command("BASELINE prod") == "OK"
    fleet.search_and_click(49, "p")
    wait_for_tallies()
    expect fleet.status("new") == "retired_by=prod"
    expect results_in(fleet.search([("prod", "p q")]).reply) == "p q"
  })
}

test "a beaten baseline is retired only once it's replaced, and a rollback brings it back" {
  with_quick_relay(() => {
    var fleet = Fleet(["prod", "new"])
    expect fleet.command("BASELINE prod") == "OK"
    fleet.search_and_click(48, "n")
    wait_for_tallies()
    expect fleet.rows("STANDINGS") == ["new wins=48 losses=0 verdict=undecided"]
    fleet.search_and_click(1, "n")
    wait_for_tallies()
    expect fleet.rows("STANDINGS") == ["new wins=49 losses=0 verdict=better"]
    wait(2s)
    expect fleet.rows("RANKERS").has("prod workers=1 timeouts=0 baseline")

    expect fleet.command("BASELINE new") == "OK"
    wait(2s)
    expect fleet.status("prod") == "retired_by=new"
    expect fleet.receive("prod") == "ERR retired"
    expect fleet.rows("STANDINGS") == ["prod wins=0 losses=49 verdict=worse"]

    fleet.leave("new")
    expect fleet.site.request("SEARCH 2 shoes") == "ERR no_rankers"
    expect fleet.command("RESUME prod") == "ERR retired"
    expect fleet.command("BASELINE prod") == "OK"
    fleet.join("prod", "prod")
    expect results_in(fleet.search(all_answer).reply) == "p q"
    expect fleet.rows("CONTESTS prod") == ["new wins=0 losses=49 ties=0 unclicked=0"]
  })
}

test "a worker that's rolled back before it could be told that it was retired goes on working" {
  with_quick_relay(() => {
    var fleet = Fleet(["prod", "new"]), sites = front_ends(20)
    fleet.search_and_click(49, "n")

    // These fill the socket of "prod", which doesn't read them yet.
    for edit site in sites {
      site.send("SEARCH 2 {"q".repeat(4_096)}")
      wait(5ms)
      while fleet.poll_job("new") is some(job) { fleet.answer("new", job, "n m") }
    }

    wait_for_tallies()
    expect fleet.rows("RANKERS").has("prod workers=1 timeouts=20 retired_by=new")
    expect fleet.command("BASELINE prod") == "OK"

    while fleet.poll_job("prod") is not none { settle() }
    wait(5s)
    expect fleet.lists(5).all(list => list == "n p")
  })
}

test "the baseline and a pause survive a crash, and a paused ranker can become the baseline" {
  with_quick_relay(() => {
    var fleet = Fleet(["prod", "new", "alt"])
    for command in ["BASELINE prod", "PAUSE alt"] { expect fleet.command(command) == "OK" }
    if each(true, false) { kill() } else { power_loss() }
    start([])

    fleet = Fleet([])
    expect fleet.rows("RANKERS") == [
      "alt workers=0 timeouts=0 paused",
      "new workers=0 timeouts=0 active",
      "prod workers=0 timeouts=0 baseline",
    ]

    fleet = Fleet(["prod", "new", "alt"])
    expect fleet.lists(20).all(list => list == "n p")
    expect fleet.command("BASELINE alt") == "OK"
    expect ["alt", "new", "prod"].map(name => fleet.status(name))
      == ["baseline", "active", "active"]
    expect fleet.lists(20).all(list => list is "a n" | "a p")
  })
}

test "the others meet while the baseline is passed over or away" {
  with_quick_relay(() => {
    var fleet = Fleet(["prod", "new", "alt"])
    expect fleet.command("BASELINE prod") == "OK"
    for at in 0..20 {
      made = fleet.search([("prod", none), ("new", "n m"), ("alt", "a b")])
      if at < 3 {
        expect made.delay >= quick_timeout and results_in(made.reply) is "n m" | "a b"
      } else {
        expect made.delay < quick_timeout and sorted_results(made.reply) == "a n"
      }
    }

    wait(6s)
    expect fleet.lists(20).all(list => list is "n p" | "a p")
    fleet.leave("prod")
    expect fleet.lists(20).all(list => list == "a n")
  })
}

test "the standings have paused rankers, and searches from before the baseline was named" {
  with_quick_relay(() => {
    var fleet = Fleet(["prod", "new"])
    fleet.search_and_click(3, "n")
    fleet.search_and_click(1, "p")
    fleet.join("alt", "alt")
    wait_for_tallies()

    for command in ["PAUSE new", "BASELINE prod"] { expect fleet.command(command) == "OK" }
    expect fleet.rows("STANDINGS")
      == ["alt wins=0 losses=0 verdict=undecided", "new wins=3 losses=1 verdict=undecided"]
    expect fleet.command("BASELINE alt") == "OK"
    expect fleet.rows("STANDINGS")
      == ["new wins=0 losses=0 verdict=undecided", "prod wins=0 losses=0 verdict=undecided"]
  })
}
