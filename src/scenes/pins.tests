// Runs the real main with a front end that pins results.
import tasks
import server/scenarios { kill, move_clock, power_loss, start, wait, write_file }
import ../helpers/connections { connect, receive, report, send, send_last }
import ../helpers/relay { front_token, id_in, quick_window, results_in, with_quick_relay }
import ../helpers/sockets { Fleet }

with scenarios

const both_answer: [(Str, Str?)] = [("prod", "p q"), ("new", "n m")]
const drafts: [Str] = ["p n q m", "p n m q", "n p q m", "n p m q"]

fn click(edit fleet: Fleet, reply: Str, clicks: Str) {
  for id in clicks.words() {
    expect fleet.site.request("CLICK {id_in(reply)} {id}") == "OK"
  }
}

fn final_contests() -> Text {
  wait(quick_window + 2s)
  report("CONTESTS new")
}

test "rankers get the usual job, and fill the places below the pin" {
  with_quick_relay(() => {
    requests: List<(Text, Text)> = [
      ("sale", "5 red shoes"),
      ("sale", "100 red shoes"),
      ("r".repeat(256), "100 {"q".repeat(4_096)}"),
    ]
    (pin, query) = each(requests)
    var fleet = Fleet(["prod", "new"])
    fleet.site.send("PINNED {pin} {query}")
    for (name, results) in [("prod", "p q"), ("new", "n m")] {
      job = fleet.receive(name)
      expect job == "RANK {id_in(job)} {query}"
      fleet.answer(name, id_in(job), results)
    }

    list = results_in(fleet.site.receive())
    expect drafts.any(below => list == "{pin} {below}")
  })
}

test "either ranker may fill the one place below a pin, which lasts for just its search" {
  with_quick_relay(() => {
    var fleet = Fleet(["prod", "new"]), counts = Map<Text, Int>()
    for _ in 0..200 {
      counts.increment(results_in(fleet.search(both_answer, 2, "sale").reply))
    }

    expect counts.keys().sorted() == ["sale n", "sale p"] and counts.all((_, count) => count >= 60)

    reply = fleet.search(both_answer, 4).reply
    expect drafts.has(results_in(reply))
    expect fleet.site.request("CLICK {id_in(reply)} sale") == "ERR not_shown"
  })
}

test "credit begins below the pin, and a click on the pin alone is a tie" {
  with_quick_relay(() => {
    var fleet = Fleet(["prod", "new"])
    for (times, clicks) in [(20, "sale n"), (1, "p"), (1, "sale"), (1, "m"), (1, "")] {
      for _ in 0..times {
        reply = fleet.search(both_answer, 5, "sale").reply
        click(edit fleet, reply, clicks)
      }
    }

    expect final_contests() == "OK 1\nprod wins=20 losses=1 ties=2 unclicked=1"
  })
}

test "clicks on a pin and on the picks may arrive at once" {
  with_quick_relay(() => {
    var fleet = Fleet(["prod", "new"])
    ids = List.filled_by(2, _ => id_in(fleet.search(both_answer, 5, "sale").reply))
    clicks = ["{ids[0]} sale", "{ids[0]} n", "{ids[1]} sale", "{ids[1]} sale"]
    for at in 0..4 { expect send("site-{at}", "FRONTEND {front_token}") == "OK" }

    replies =
      simulate(only: [], () => tasks.map_index(4, at => send("site-{at}", "CLICK {clicks[at]}")))
    expect replies.all(reply => reply == "OK")
    expect final_contests() == "OK 1\nprod wins=1 losses=0 ties=1 unclicked=0"
  })
}

test "a pin and its click survive a crash" {
  with_quick_relay(() => {
    var fleet = Fleet(["prod", "new"])
    replies = List.filled_by(2, _ => fleet.search(both_answer, 3, "sale").reply)
    click(edit fleet, replies[0], "sale")
    if each(true, false) { kill() } else { power_loss() }
    start([])

    fleet = Fleet([])
    click(edit fleet, replies[1], "sale n")
    expect final_contests() == "OK 1\nprod wins=1 losses=0 ties=1 unclicked=0"
  })
}

test "a pin is no substitute for an answer" {
  with_quick_relay(() => {
    var fleet = Fleet(["prod", "new"])
    reply = fleet.search([("prod", "p q"), ("new", none)], 5, "sale").reply
    expect results_in(reply) == "sale p q"
    click(edit fleet, reply, "p")
    expect final_contests() == "OK 0"

    expect fleet.search([("prod", none), ("new", none)], 5, "sale").reply == "ERR timed_out"
    expect results_in(fleet.search([("prod", ""), ("new", "")], 5, "sale").reply) == "sale"
    for name in ["prod", "new"] { fleet.leave(name) }

    expect fleet.site.request("PINNED sale 5 x") == "ERR no_rankers"
  })
}

test "a malformed pinned search reaches no ranker" {
  with_quick_relay(() => {
    malformed: List<Text> = [
      "sale 1 x",
      "sale 101 x",
      "café 5 x",
      "sale 5",
      "{"r".repeat(257)} 5 x",
      " 5 x",
      "5 x",
      "",
    ]
    connect(["prod", "new"])
    expect send_last("site", "PINNED {each(malformed)}") == "ERR bad_line"
    for name in ["prod", "new"] { expect receive(name, 1s) == "" }
  })
}

test "a ranker wins nothing by returning the pinned result, though that counts as answering" {
  with_quick_relay(() => {
    var fleet = Fleet(["prod", "new"])
    for _ in 0..49 {
      tied = fleet.search(both_answer, 2, "n").reply
      click(edit fleet, tied, "n")
      lost = fleet.search(both_answer).reply
      click(edit fleet, lost, "p")
    }

    reply = fleet.search([("prod", "sale"), ("new", "n sale m")], 5, "sale").reply
    expect results_in(reply) == "sale n m"
    click(edit fleet, reply, "n")
    expect final_contests() == "OK 1\nprod wins=0 losses=49 ties=50 unclicked=0"
    expect fleet.receive("new") == "ERR retired"
  })
}

// The last relay without pins wrote these, with "new" paused. Four searches that `both_answer` are
// open until 2037. One has a click on `n`, and another on `m`.
const layout_before_pins = embed "layout_before_pins/"
const unclicked_id = "06648c6d70d899be06b3822c6d9ff47c"

test "data from before pins keeps its pause, and its open searches count as they would have" {
  with_quick_relay(() => {
    kill()
    for (name, contents) in layout_before_pins { write_file("data/{name}", contents) }
    start([])
    expect report("RANKERS")
      == "OK 2\nnew workers=0 timeouts=0 paused\nprod workers=0 timeouts=0 active"

    var fleet = Fleet([])
    expect fleet.site.request("CLICK {unclicked_id} p") == "OK"
    move_clock(100_000h)
    expect final_contests() == "OK 1\nprod wins=1 losses=1 ties=1 unclicked=1"
  })
}
