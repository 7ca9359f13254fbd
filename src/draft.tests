import ./helpers/samples { ranking }

// Shows the left ranker's picks as `<a`, and the right one's as `a>`.
fn drafted(left: Str, right: Str, coins: [Side], limit: Size) -> Text {
  interleave(ranking(left), ranking(right), coins, limit)
    .map(pick => if pick.side is :left { "<{pick.id}" } else { "{pick.id}>" })
    .join(" ")
}

test "each round has its own toss" {
  expect drafted("a b c", "x y z", [:left, :right, :left], 6) == "<a x> y> <b <c z>"
  expect drafted("a b c", "x y z", [:right, :right], 3) == "x> <a y>"
}

test "a ranker passes over what's already in the list" {
  expect drafted("a b c d", "a b c d", [:left, :right], 4) == "<a b> c> <d"
  expect drafted("a a b", "b a b c", [:right, :left], 4) == "b> <a c>"
}

test "when one ranker runs out, the other fills the list" {
  expect drafted("a", "w x y z", [:left, :left], 4) == "<a w> x> y>"
  expect drafted("a b", "", [:right, :right], 4) == "<a <b"
  expect drafted("", "", [:left], 2) == ""
}

type FewIds = Int where 0 <= it < 8

test "the same list arises with the rankers swapped, so it doesn't show which is which" (
  left_ids: List<FewIds>,
  right_ids: List<FewIds>,
  coins: List<Side>,
) {
  left = ranking(left_ids.map(id => "{id}").join(" "))
  right = ranking(right_ids.map(id => "{id}").join(" "))
  limit = 2 * coins.size

  swapped = interleave(right, left, coins.map(coin => coin.other()), limit)
  expect interleave(left, right, coins, limit)
    == swapped.map(pick => Pick { id: pick.id, side: pick.side.other() })
}
