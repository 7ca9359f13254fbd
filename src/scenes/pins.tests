// Runs the real main with a front end that pins results.
import tasks
import server/scenarios { kill, power_loss, start }
import ../helpers/connections { connect, receive, send, send_last }
import ../helpers/relay { front_token, id_in, results_in, wait_for_tallies, with_quick_relay }
import ../helpers/sockets { all_answer, Fleet }

with scenarios

const drafts: [Str] = ["p n q m", "p n m q", "n p q m", "n p m q"]

test "rankers get the usual job, and fill the places below the pin" {
  with_quick_relay(() => {
    requests: List<(Text, Text)> = [
      ("sale", "5 red shoes"),
      ("sale", "100 red shoes"),
      ("r".repeat(256), "100 {"q".repeat(4_096)}"),
    ]
    (pin, query) = each(requests)
    var fleet = Fleet(["prod", "new"])
    fleet.site.send("PINNED {pin} {query}")
    for (name, results) in [("prod", "p q"), ("new", "n m")] {
      job = fleet.receive(name)
      expect job == "RANK {id_in(job)} {query}"
      fleet.answer(name, id_in(job), results)
    }

    list = results_in(fleet.site.receive())
    expect drafts.any(below => list == "{pin} {below}")
  })
}

test "either ranker may fill the one place below a pin, which lasts for just its search" {
  with_quick_relay(() => {
    var fleet = Fleet(["prod", "new"]), counts = Map<Text, Int>()
    for _ in 0..200 {
      counts.increment(results_in(fleet.search(all_answer, 2, "sale").reply))
    }

    expect counts.keys().sorted() == ["sale n", "sale p"] and counts.all((_, count) => count >= 60)

    reply = fleet.search(all_answer, 4).reply
    expect drafts.has(results_in(reply))
    expect fleet.site.request("CLICK {id_in(reply)} sale") == "ERR not_shown"
  })
}

test "credit begins below the pin, and a click on the pin alone is a tie" {
  with_quick_relay(() => {
    var fleet = Fleet(["prod", "new"])
    for (times, clicks) in [(20, "sale n"), (1, "p"), (1, "sale"), (1, "m"), (1, "")] {
      fleet.search_and_click(times, clicks, limit: 5, pin: "sale")
    }

    wait_for_tallies()
    expect fleet.rows("CONTESTS new") == ["prod wins=20 losses=1 ties=2 unclicked=1"]
  })
}

test "clicks on a pin and on the picks may arrive at once" {
  with_quick_relay(() => {
    var fleet = Fleet(["prod", "new"])
    ids = List.filled_by(2, _ => id_in(fleet.search(all_answer, 5, "sale").reply))
    clicks = ["{ids[0]} sale", "{ids[0]} n", "{ids[1]} sale", "{ids[1]} sale"]
    for at in 0..4 { expect send("site-{at}", "FRONTEND {front_token}") == "OK" }

    replies =
      simulate(only: [], () => tasks.map_index(4, at => send("site-{at}", "CLICK {clicks[at]}")))
    expect replies.all(reply => reply == "OK")
    wait_for_tallies()
    expect fleet.rows("CONTESTS new") == ["prod wins=1 losses=0 ties=1 unclicked=0"]
  })
}

test "a pin and its click survive a crash" {
  with_quick_relay(() => {
    var fleet = Fleet(["prod", "new"])
    replies = List.filled_by(2, _ => fleet.search(all_answer, 3, "sale").reply)
    fleet.click(replies[0], "sale")
    if each(true, false) { kill() } else { power_loss() }
    start([])

    fleet = Fleet([])
    fleet.click(replies[1], "sale n")
    wait_for_tallies()
    expect fleet.rows("CONTESTS new") == ["prod wins=1 losses=0 ties=1 unclicked=0"]
  })
}

test "a pin is no substitute for an answer" {
  with_quick_relay(() => {
    var fleet = Fleet(["prod", "new"])
    reply = fleet.search([("prod", "p q"), ("new", none)], 5, "sale").reply
    expect results_in(reply) == "sale p q"
    fleet.click(reply, "p")
    wait_for_tallies()
    expect fleet.rows("CONTESTS new").is_empty()

    expect fleet.search([("prod", none), ("new", none)], 5, "sale").reply == "ERR timed_out"
    expect results_in(fleet.search([("prod", ""), ("new", "")], 5, "sale").reply) == "sale"
    for name in ["prod", "new"] { fleet.leave(name) }

    expect fleet.site.request("PINNED sale 5 x") == "ERR no_rankers"
  })
}

test "a malformed pinned search reaches no ranker" {
  with_quick_relay(() => {
    malformed: List<Text> = [
      "sale 1 x",
      "sale 101 x",
      "café 5 x",
      "sale 5",
      "{"r".repeat(257)} 5 x",
      " 5 x",
      "5 x",
      "",
    ]
    connect(["prod", "new"])
    expect send_last("site", "PINNED {each(malformed)}") == "ERR bad_line"
    for name in ["prod", "new"] { expect receive(name, 1s) == "" }
  })
}

test "a ranker wins nothing by returning the pinned result, though that counts as answering" {
  with_quick_relay(() => {
    var fleet = Fleet(["prod", "new"])
    for _ in 0..49 {
      fleet.search_and_click(1, "n", pin: "n")
      fleet.search_and_click(1, "p")
    }

    reply = fleet.search([("prod", "sale"), ("new", "n sale m")], 5, "sale").reply
    expect results_in(reply) == "sale n m"
    fleet.click(reply, "n")
    wait_for_tallies()
    expect fleet.rows("CONTESTS new") == ["prod wins=0 losses=49 ties=50 unclicked=0"]
    expect fleet.receive("new") == "ERR retired"
  })
}
