import system { FakeDisk }
import server/saved_state
import server/scenarios { wait }
import ./clients { id_in, quick_window, report, results_in, with_quick_relay }
import ./pool { Workers }
import ./samples { answer }
import ./search { Search }
import ./sockets { Fleet }

// Opens a search in which "new" beats "old".
fn open_win() {
  var search = Search.draw(:rivals(answer("old", "a"), answer("new", "x")), 2)
  search.click("x")
  state.save((saved, tx) => saved.open_search(tx.new_id(), search, tx.now + 1m))
}

// A scene's full disk refuses every write. This one is like a real one, where the store can still
// use the room that it has set aside.
test "a loser is retired even while the disk is full"
    with Fs, Disk, FileInfo, FileControl = FakeDisk.new() {
  with saved_state.Store = database.open_in("data"), Workers = pool.new() {
    database.upkeep().run(() => {
      for name in ["old", "new"] { state.save((saved, _) => saved.enroll(name, "red")) }
      _seat = pool.join("new")
      for _ in 0..49 { open_win() }

      Disk.free_bytes = 0
      expect open_win() fails :try_later

      _ = tasks.within(2m, run)
      expect database.state().tally("old", "new").losses == 49
      expect database.state().is_retired("old")
    })
  }
}

// ## A winner that hangs

const both_answer: [(Str, Str?)] = [("old", "o p"), ("new", "n m")]
const new_hangs: [(Str, Str?)] = [("old", "o p"), ("new", none)]

// Leaves "old" far enough behind to be retired, once these searches are tallied.
fn whitewash_old() -> Fleet {
  var fleet = Fleet(["old", "new"])
  for _ in 0..60 {
    id = id_in(fleet.search(both_answer).reply)
    expect fleet.site.request("CLICK {id} n") == "OK"
  }

  fleet
}

fn status_of_old() -> Text {
  report("RANKERS").words().last() else panic("the listing is empty")
}

test "a winner that has hung retires nobody until it answers again" with scenarios {
  with_quick_relay(() => {
    var fleet = whitewash_old()
    expect results_in(fleet.search(new_hangs).reply) == "o p"
    expect report("CONTESTS old") == "OK 0"

    wait(quick_window + 2s)
    expect report("CONTESTS old") == "OK 1\nnew wins=0 losses=60 ties=0 unclicked=0"
    expect status_of_old() == "active"
    expect results_in(fleet.search(new_hangs).reply) == "o p"

    fleet.leave("new")
    fleet.join("new", "new")
    wait(2s)
    expect status_of_old() == "active"

    expect results_in(fleet.search(both_answer).reply) is "o n" | "n o"
    wait(1_500ms)
    expect status_of_old() == "retired_by=new"
  })
}
