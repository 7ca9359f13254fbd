// Team-draft interleaving: two rankers build one list, as captains pick teams.
import ./terms { ResultId }

pub type Side = left | right

pub fn Side.other(self) -> Side {
  match self {
    :left => :right
    :right => :left
  }
}

pub data Pick { id: ResultId, side: Side }

// Builds a list of up to `limit` picks. Each round has two, and its coin says who goes first. Once
// a ranker has nothing left, the other takes its turns too.
pub fn interleave(left: [ResultId], right: [ResultId], coins: [Side], limit: Size) -> List<Pick> {
  require limit <= 2 * coins.size

  // No result appears twice.
  claim has_no_repeats(result)

  // Neither ranker gets more than one pick ahead while both have results left.
  claim every at in 0..result.size {
    if both_have_more(left, right, result[..at]) { -1 <= lead(result[..at + 1]) <= 1 }
  }

  // Each pick is its ranker's best unused result.
  claim every at, pick in result {
    is_best_unused(pick.id, if pick.side is :left { left } else { right }, result[..at])
  }

  // The winner of the toss opens the round, and the other picks next.
  claim every at, pick in result {
    if both_have_more(left, right, result[..at]) { pick.side == whose_turn(coins, at) }
  }

  // The list is as long as was asked, unless both rankers ran out.
  claim result.size <= limit
  claim result.size == limit or (is_used_up(left, result) and is_used_up(right, result))

  var picks = List<Pick>(), left_rank: Size = 0, right_rank: Size = 0
  while picks.size < limit {
    // Whatever the left ranker has passed over is already in the list.
    invariant left_rank <= left.size and is_used_up(left[..left_rank], picks)

    // The same goes for the right one.
    invariant right_rank <= right.size and is_used_up(right[..right_rank], picks)

    invariant every at in 0..picks.size {
      if both_have_more(left, right, picks[..at]) { -1 <= lead(picks[..at + 1]) <= 1 }
    }

    // They're level between rounds, and within one its opener leads.
    invariant if both_have_more(left, right, picks) {
      lead(picks)
        == if picks.size % 2 == 0 { 0 } else if coins[picks.size / 2] is :left { 1 } else { -1 }
    }

    left_rank = first_unused(left, left_rank, picks)
    right_rank = first_unused(right, right_rank, picks)

    opener = coins[picks.size / 2]
    turn = if picks.size % 2 == 0 { opener } else { opener.other() }
    if left_rank < left.size and (turn is :left or right_rank == right.size) {
      picks.push(Pick { id: left[left_rank], side: :left })
    } else if right_rank < right.size {
      picks.push(Pick { id: right[right_rank], side: :right })
    } else {
      break
    }
  }

  picks
}

// Returns the rank of the best unused result, or the ranking's size if there's none.
fn first_unused(ranking: [ResultId], from: Size, picks: [Pick]) -> Size {
  proved require from <= ranking.size and is_used_up(ranking[..from], picks)

  claim result <= ranking.size and is_used_up(ranking[..result], picks)
  claim (result == ranking.size) == is_used_up(ranking, picks)
  claim if result < ranking.size { is_best_unused(ranking[result], ranking, picks) }

  var rank = from
  while rank < ranking.size and picks.any(pick => pick.id == ranking[rank]) { rank += 1 }

  rank
}

// How many places at the top of the list neither ranker can run out in, however the coins fall.
// Counting until one does run out would depend on the coins, and favor one side.
pub fn fair_places(left: [ResultId], right: [ResultId]) -> Size {
  min(Set.of(left).size, Set.of(right).size)
}

// Each of those places is filled, up to the limit, and the coins alone say by whom.
pub proof fn fair_place_follows_coins(
  left: [ResultId],
  right: [ResultId],
  coins: [Side],
  limit: Size,
  at: Size,
) {
  require limit <= 2 * coins.size and at < limit and at < fair_places(left, right)

  claim interleave(left, right, coins, limit).get(at)?.side == whose_turn(coins, at)

  // There are too few earlier picks to have used up either ranking.
  picks = interleave(left, right, coins, limit)
  earlier = picks[..min(at, picks.size)]
  outlasts(left, earlier)

  // With both, each ranker still has a result left, so the coin decides.
  outlasts(right, earlier)
}

proof fn outlasts(ranking: [ResultId], picks: [Pick]) {
  claim if picks.size < Set.of(ranking).size { not is_used_up(ranking, picks) }

  if is_used_up(ranking, picks) {
    pigeonhole(Set.of(ranking).keys(), id => id, picks.map(pick => pick.id))
  }
}

// ## The terms of the claims

pub spec fn whose_turn(coins: [Side], at: Int) -> Side {
  if at % 2 == 0 { coins[at / 2] } else { coins[at / 2].other() }
}

pub spec fn has_no_repeats(picks: [Pick]) -> Bool {
  every later in 0..picks.size {
    every earlier in 0..later { picks[earlier].id != picks[later].id }
  }
}

spec fn is_used(id: Str, picks: [Pick]) -> Bool {
  any pick in picks { pick.id == id }
}

spec fn is_used_up(ranking: [ResultId], picks: [Pick]) -> Bool {
  every id in ranking { is_used(id, picks) }
}

spec fn both_have_more(left: [ResultId], right: [ResultId], picks: [Pick]) -> Bool {
  not is_used_up(left, picks) and not is_used_up(right, picks)
}

spec fn is_best_unused(id: Str, ranking: [ResultId], picks: [Pick]) -> Bool {
  not is_used(id, picks)
    and any rank in 0..ranking.size { ranking[rank] == id and is_used_up(ranking[..rank], picks) }
}

// How many more picks the left ranker has had than the right.
spec fn lead(picks: [Pick]) -> Int {
  picks.count(pick => pick.side is :left) - picks.count(pick => pick.side is :right)
}
