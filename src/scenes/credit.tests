// Which clicks earn credit when one ranker returns more results than the other.
import server/scenarios { kill, start }
import ../helpers/relay { results_in, wait_for_tallies, with_quick_relay }
import ../helpers/sockets { Fleet }

with scenarios

test "clicks below the shorter answer's end earn nothing, even after a crash" {
  with_quick_relay(() => {
    var fleet = Fleet(["short", "long"])
    for clicks in ["r", "a r s", "p b", ""] {
      reply = fleet.search([("short", "a b"), ("long", "p q r s t")], 6).reply
      expect results_in(reply) is "a p b q r s" | "a p q b r s" | "p a b q r s" | "p a q b r s"
      fleet.click(reply, clicks)
    }

    if each(false, true) {
      kill()
      start([])
      fleet = Fleet([])
    }

    wait_for_tallies()
    expect fleet.rows("CONTESTS short") == ["long wins=1 losses=1 ties=1 unclicked=1"]
  })
}

test "repeating a result doesn't make an answer longer" {
  with_quick_relay(() => {
    var fleet = Fleet(["short", "long"])
    reply = fleet.search([("short", "a a a"), ("long", "a p q")], 3).reply
    expect results_in(reply) == "a p q"
    fleet.click(reply, "p")
    wait_for_tallies()
    expect fleet.rows("CONTESTS short") == ["long wins=0 losses=0 ties=1 unclicked=0"]
  })
}

test "empty answers don't get a ranker retired" {
  with_quick_relay(() => {
    var fleet = Fleet(["short", "long"])
    for _ in 0..60 {
      reply = fleet.search([("short", ""), ("long", "p q")]).reply
      expect results_in(reply) == "p q"
      fleet.click(reply, "p")
    }

    wait_for_tallies()
    expect fleet.rows("CONTESTS short") == ["long wins=0 losses=0 ties=60 unclicked=0"]
    expect fleet.rows("RANKERS")
      == ["long workers=1 timeouts=0 active", "short workers=1 timeouts=0 active"]
  })
}
