// Data that earlier versions of the relay saved.
import server/scenarios { kill, move_clock, start, write_file }
import ../helpers/relay { wait_for_tallies, with_quick_relay }
import ../helpers/sockets { Fleet }

with scenarios

fn restart_on(files: [(Str, [u8])]) {
  kill()
  for (name, contents) in files { write_file("data/{name}", contents) }
  start([])
}

// A relay that credited every place wrote these. "short" answered `a` and "long" `p q` to three
// searches. One was tallied with a click on `q`. The others are open until 2037, and one of them
// has a click on `q` too.
const first_layout = embed "first_layout/"
const unclicked_in_first_layout = "06648b795cd27025a16f30e0ff5a035f"

test "data in the first layout keeps its tallies, and its open searches credit every place" {
  with_quick_relay(() => {
    restart_on(first_layout)
    var fleet = Fleet([])
    expect fleet.rows("CONTESTS short") == ["long wins=0 losses=1 ties=0 unclicked=0"]
    expect fleet.rows("RANKERS")
      == ["long workers=0 timeouts=0 active", "short workers=0 timeouts=0 active"]

    for name in ["short", "long"] { fleet.join(name, name) }
    expect fleet.site.request("CLICK {unclicked_in_first_layout} q") == "OK"
    fleet.search_and_click(1, "q", [("short", "a"), ("long", "p q")], 3)
    kill()
    start([])
    fleet = Fleet([])

    move_clock(100_000h)
    wait_for_tallies()
    expect fleet.rows("CONTESTS short") == ["long wins=0 losses=3 ties=1 unclicked=0"]
  })
}

// The last relay without pins wrote these, with "new" paused. Four searches that "prod" answered
// with `p q` and "new" with `n m` are open until 2037. One has a click on `n`, and another on `m`.
const layout_before_pins = embed "layout_before_pins/"
const unclicked_before_pins = "06648c6d70d899be06b3822c6d9ff47c"

test "data from before pins keeps its pause, and its open searches count as they would have" {
  with_quick_relay(() => {
    restart_on(layout_before_pins)
    var fleet = Fleet([])
    expect fleet.rows("RANKERS")
      == ["new workers=0 timeouts=0 paused", "prod workers=0 timeouts=0 active"]

    expect fleet.site.request("CLICK {unclicked_before_pins} p") == "OK"
    move_clock(100_000h)
    wait_for_tallies()
    expect fleet.rows("CONTESTS new") == ["prod wins=1 losses=1 ties=1 unclicked=1"]
  })
}
