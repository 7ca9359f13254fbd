// Which clicks earn credit when one ranker returns more results than the other.
import server/scenarios { kill, move_clock, start, wait, write_file }
import ../helpers/connections { report }
import ../helpers/relay { id_in, quick_window, results_in, with_quick_relay }
import ../helpers/sockets { Fleet }

with scenarios

// Makes a search, clicks these results, and returns the list.
fn search_and_click(edit fleet: Fleet, short: Str, long: Str, limit: Int, clicks: Str) -> Text {
  reply = fleet.search([("short", short), ("long", long)], limit).reply
  for id in clicks.words() {
    expect fleet.site.request("CLICK {id_in(reply)} {id}") == "OK"
  }

  results_in(reply)
}

fn final_contests() -> Text {
  wait(quick_window + 2s)
  report("CONTESTS short")
}

test "clicks below the shorter answer's end earn nothing, even after a crash" {
  with_quick_relay(() => {
    var fleet = Fleet(["short", "long"])
    for clicks in ["r", "a r s", "p b", ""] {
      expect search_and_click(edit fleet, "a b", "p q r s t", 6, clicks) is "a p b q r s"
        | "a p q b r s" | "p a b q r s" | "p a q b r s"
    }

    if each(false, true) {
      kill()
      start([])
    }

    expect final_contests() == "OK 1\nlong wins=1 losses=1 ties=1 unclicked=1"
  })
}

test "repeating a result doesn't make an answer longer" {
  with_quick_relay(() => {
    var fleet = Fleet(["short", "long"])
    expect search_and_click(edit fleet, "a a a", "a p q", 3, "p") == "a p q"
    expect final_contests() == "OK 1\nlong wins=0 losses=0 ties=1 unclicked=0"
  })
}

test "empty answers don't get a ranker retired" {
  with_quick_relay(() => {
    var fleet = Fleet(["short", "long"])
    for _ in 0..60 {
      expect search_and_click(edit fleet, "", "p q", 2, "p") == "p q"
    }

    expect final_contests() == "OK 1\nlong wins=0 losses=0 ties=60 unclicked=0"
    expect report("RANKERS")
      == "OK 2\nlong workers=1 timeouts=0 active\nshort workers=1 timeouts=0 active"
  })
}

// A relay that credited every place wrote these. "short" answered `a` and "long" `p q` to three
// searches. One was tallied with a click on `q`. The others are open until 2037, and one of them
// has a click on `q` too.
const first_layout = embed "first_layout/"
const unclicked_id = "06648b795cd27025a16f30e0ff5a035f"

test "data in the first layout keeps its tallies, and its open searches credit every place" {
  with_quick_relay(() => {
    kill()
    for (name, contents) in first_layout { write_file("data/{name}", contents) }
    start([])
    expect report("CONTESTS short") == "OK 1\nlong wins=0 losses=1 ties=0 unclicked=0"
    expect report("RANKERS")
      == "OK 2\nlong workers=0 timeouts=0 active\nshort workers=0 timeouts=0 active"

    var fleet = Fleet(["short", "long"])
    expect fleet.site.request("CLICK {unclicked_id} q") == "OK"
    _ = search_and_click(edit fleet, "a", "p q", 3, "q")
    kill()
    start([])

    move_clock(100_000h)
    expect final_contests() == "OK 1\nlong wins=0 losses=3 ties=1 unclicked=0"
  })
}
