// What a front end's searches and clicks get.
import tasks
import server/scenarios { close, power_loss, set_disk_fault, start, wait }
import ../helpers/connections { answer_next_job, connect, post, receive, search, send, send_last }
import ../helpers/relay {
  click_window, front_token, id_in, red_token, results_in, sorted_results, with_relay,
}

with scenarios

// ## Searching

test "a search goes to two rankers, and each picks once in every round" {
  with_relay(() => {
    connect(["old", "new"])
    expect post("site", "SEARCH 4 crème  brûlée\n") == ""
    for (ranker, results) in [("old", "a1 a2 a3"), ("new", "b1 b2 b3")] {
      job = receive(ranker)
      expect job == "RANK {id_in(job)} 4 crème  brûlée"
      expect post(ranker, "RANKED {id_in(job)} {results}\n") == ""
    }

    expect results_in(receive("site")) is "a1 b1 a2 b2" | "a1 b1 b2 a2" | "b1 a1 a2 b2"
      | "b1 a1 b2 a2"
  })
}

test "searches that overlap each get their own results, whatever order they're answered in" {
  with_relay(() => {
    connect(["old", "new"])
    for i in 0..3 { expect send("site-{i}", "FRONTEND {front_token}") == "OK" }

    simulate(only: [], () => {
      _ = tasks.map_index(3, i => post("site-{i}", "SEARCH 2 q{i}\n"))
      _ = tasks.map(["old", "new"], ranker => {
        answers =
          receive(ranker).lines().map(job => "RANKED {id_in(job)} {ranker}-{job.last_bytes(2)}\n")
        post(ranker, answers.reversed().join(""))
      })
    })

    for i in 0..3 {
      expect sorted_results(receive("site-{i}")) == "new-q{i} old-q{i}"
    }
  })
}

test "a search makes do with one ranker, but not with none" {
  with_relay(() => {
    connect([])
    expect send("site", "SEARCH 4 shoes") == "ERR no_rankers"

    expect send("old", "RANKER {red_token} old") == "OK"
    expect results_in(search([("old", "a b a c d e")])) == "a b c d"

    expect send("new", "RANKER {red_token} new") == "OK"
    expect results_in(search([("new", "x y")])) == "x y"
    expect search([]) == "ERR timed_out"
  })
}

test "a search doesn't wait for a worker that has left, or has sent a malformed answer" {
  with_relay(() => {
    connect(["old", "new"])
    expect post("site", "SEARCH 4 shoes\n") == ""
    answer_next_job("old", "a b")
    job = id_in(receive("new"))
    if each(true, false) {
      close("new")
    } else {
      expect send_last("new", "RANKED {job} x é") == "ERR bad_line"
    }

    expect results_in(receive("site", 100ms)) == "a b"
  })
}

test "a worker's lines may end in CR LF, even when several arrive together" {
  with_relay(() => {
    connect(["old"])
    expect post("site", "SEARCH 4 shoes\n") == ""
    expect post("old", "RANKED 99 x\r\nRANKED {id_in(receive("old"))} a b\r\n") == ""
    expect results_in(receive("site")) == "a b"
  })
}

test "a worker that stops reading costs a search no more than the timeout" {
  with_relay(() => {
    connect(["old", "stuck"])
    for _ in 0..25 {
      expect post("site", "SEARCH 4 {"q".repeat(4_096)}\n") == ""
      answer_next_job("old", "a b")
      expect results_in(receive("site", 2s)) == "a b"
      wait(5s)  // It would be passed over otherwise, and its socket wouldn't fill.
    }
  })
}

test "clients stay connected through a quiet night" {
  with_relay(() => {
    connect(["old"])
    wait(8h)
    expect results_in(search([("old", "a")])) == "a"
  })
}

// ## Clicking

test "a click needs an open search, and a result that it showed" {
  with_relay(() => {
    connect(["old", "new"])
    id = id_in(search([("old", "a b c"), ("new", "x y z")]))
    expect send("site", "CLICK {id} a") == "OK"
    expect send("site", "CLICK {id} c") == "ERR not_shown"
    expect send("site", "CLICK {"0".repeat(20_000)} a") == "ERR expired"

    wait(click_window)
    expect send("site", "CLICK {id} a") == "ERR expired"
  })
}

test "the caller's replies are the same whoever picked a result, and whether or not it counts" {
  with_relay(() => {
    connect(["old", "new"])
    answers: List<(Str, Str)> = match each(0..4) {
      0 => [("old", "a b"), ("new", "")]
      1 => [("old", ""), ("new", "a b")]
      2 => [("old", "a b"), ("new", "a b")]
      else => [("new", "a b")]
    }

    reply = search(answers)
    id = id_in(reply)
    expect id.size == 32 and reply == "RESULTS {id} a b"
    for _ in 0..2 { expect send("site", "CLICK {id} a") == "OK" }
  })
}

test "searches go on without an id while the disk is full" {
  with_relay(() => {
    connect(["old"])
    set_disk_fault(:full)
    expect search([("old", "a b")]) == "RESULTS - a b"

    close("old")
    expect send("old", "RANKER {red_token} old") == "OK"

    set_disk_fault(:ok)
    wait(1m)
    expect send("site", "CLICK - a") == "ERR expired"
    expect send("site", "CLICK {id_in(search([("old", "a b")]))} a") == "OK"
  })
}

test "a ranker can reconnect and answer while the disk is failing" {
  with_relay(() => {
    connect(["old"])
    set_disk_fault(:error)
    expect search([("old", "a b")]) == "RESULTS - a b"

    close("old")
    expect send("old", "RANKER {red_token} old") == "OK"
    expect search([("old", "a b")]) == "RESULTS - a b"
  })
}

test "a search waits for a slow disk, so that its id survives a power failure" {
  with_relay(() => {
    connect(["old"])
    set_disk_fault(:slow(30s))
    expect search([("old", "a b")]) == ""
    set_disk_fault(:ok)
    id = id_in(receive("site", 30s))

    power_loss()
    start([])
    expect send("after", "FRONTEND {front_token}\nCLICK {id} a") == "OK\nOK"
  })
}

// ## The coins

const rounds = 50

// Makes a search of 50 rounds, and returns whether the ranker "old" opened each.
fn openers(limit: Int) -> List<Bool> {
  (olds, news) = (numbered("old"), numbered("new"))
  results = results_in(search([("old", olds), ("new", news)], limit)).words().list()
  expect results.size == limit
  List.filled_by(rounds, round => results[2 * round].starts_with("old"))
}

fn numbered(prefix: Str) -> Text { List.filled_by(rounds, rank => "{prefix}{rank}").join(" ") }

// Each margin is over six standard deviations.
test "knowing who opened one round tells a front end nothing about another round or search" {
  with_relay(() => {
    connect(["old", "new"])

    // The shorter limit leaves the last round with one pick.
    lists = List.filled_by(100, at => openers(2 * rounds - at % 2))
    for round in 0..rounds {
      expect 19 <= lists.count(list => list[round]) <= 81
      for earlier in 0..round {
        expect 19 <= lists.count(list => list[round] == list[earlier]) <= 81
      }
    }

    // Either ranker may be on the left, so a biased coin shows as rounds that agree.
    agreements = lists.sum(list => list.chunks(2).filter(pair => pair[0] == pair[1]).size)
    expect 1_095 <= agreements <= 1_405

    // No search reuses another's coins, with the rankers on the same sides or swapped.
    expect Set.of(lists.map(list => list.map(opener => opener == list[0]))).size == lists.size
  })
}
