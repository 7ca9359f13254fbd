import ./helpers/samples { answer, answer_from_seat, ask }
import ./pool { Workers }
import ./search { Search }
import ./terms { Query }

// Opens a search in which "new" beats "old".
fn open_win() {
  var search = Search.with_random_coins(:rivals(answer("old", "a b"), answer("new", "x y")), 2)
  search.click("x")
  state.save((saved, tx) => saved.open_search(tx.new_id(), search, tx.now + 1m))
}

test "a loser is retired even while the disk is full" with state, Workers = pool.new() {
  database.upkeep().run(() => {
    for name in ["old", "new"] { state.save((saved, _) => saved.enroll(name, "red")) }
    seat = pool.join("new")
    _ = tasks.all(
      () => ask("new", Query { limit: 1, text: "shoes" }, 1s),
      () => answer_from_seat(seat, "x"),
    )
    for _ in 0..49 { open_win() }

    Disk.free_bytes = 0
    expect open_win() fails :try_later

    _ = tasks.within(2m, run)
    expect database.state().tally("old", "new").losses == 49
    expect database.state().is_retired("old")
  })
}
