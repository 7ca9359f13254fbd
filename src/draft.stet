// Team-draft interleaving: two rankers build one list, as captains pick teams.
import ./terms { ResultId }

pub type Side = left | right

pub fn Side.other(self) -> Side {
  match self {
    :left => :right
    :right => :left
  }
}

pub data Pick { id: ResultId, side: Side }

// Builds a list of up to `limit` picks. Each round has two, and its coin says who goes first. Once
// a ranker has nothing left, the other takes its turns too.
pub fn interleave(left: [ResultId], right: [ResultId], coins: [Side], limit: Size) -> List<Pick> {
  require limit <= 2 * coins.size

  // No result appears twice.
  claim has_no_repeats(result)

  // Neither ranker gets more than one pick ahead while both have results left.
  claim every at in 0..result.size {
    if both_have_more(left, right, result[..at]) { -1 <= lead(result[..at + 1]) <= 1 }
  }

  // Each pick is its ranker's best unused result.
  claim every at, pick in result {
    is_best_unused(pick.id, if pick.side is :left { left } else { right }, result[..at])
  }

  // The winner of the toss opens the round.
  claim every at, pick in result {
    if at % 2 == 0 and both_have_more(left, right, result[..at]) { pick.side == coins[at / 2] }
  }

  // The list is as long as was asked, unless both rankers ran out.
  claim result.size <= limit
  claim result.size == limit or (is_used_up(left, result) and is_used_up(right, result))

  var picks = List<Pick>()
  while picks.size < limit {
    invariant every at in 0..picks.size {
      if both_have_more(left, right, picks[..at]) { -1 <= lead(picks[..at + 1]) <= 1 }
    }

    // They're level between rounds, and within one its opener leads.
    invariant if both_have_more(left, right, picks) {
      lead(picks)
        == if picks.size % 2 == 0 { 0 } else if coins[picks.size / 2] is :left { 1 } else { -1 }
    }

    opener = coins[picks.size / 2]
    turn = if picks.size % 2 == 0 { opener } else { opener.other() }
    picks.push(next_pick(left, right, picks, turn) else break)
  }

  picks
}

fn next_pick(left: [ResultId], right: [ResultId], picks: [Pick], turn: Side) -> Pick? {
  match turn {
    :left => best_unused(:left, left, picks) else best_unused(:right, right, picks)
    :right => best_unused(:right, right, picks) else best_unused(:left, left, picks)
  }
}

fn best_unused(side: Side, ranking: [ResultId], picks: [Pick]) -> Pick? {
  rank = try ranking.find_where(id => not picks.any(pick => pick.id == id))
  Pick { id: ranking[rank], side }
}

// ## The terms of the claims

pub spec fn has_no_repeats(picks: [Pick]) -> Bool {
  every later in 0..picks.size {
    every earlier in 0..later { picks[earlier].id != picks[later].id }
  }
}

spec fn is_used(id: Str, picks: [Pick]) -> Bool {
  any pick in picks { pick.id == id }
}

spec fn is_used_up(ranking: [ResultId], picks: [Pick]) -> Bool {
  every id in ranking { is_used(id, picks) }
}

spec fn both_have_more(left: [ResultId], right: [ResultId], picks: [Pick]) -> Bool {
  not is_used_up(left, picks) and not is_used_up(right, picks)
}

spec fn is_best_unused(id: Str, ranking: [ResultId], picks: [Pick]) -> Bool {
  not is_used(id, picks)
    and any rank in 0..ranking.size { ranking[rank] == id and is_used_up(ranking[..rank], picks) }
}

// How many more picks the left ranker has had than the right.
spec fn lead(picks: [Pick]) -> Int {
  picks.count(pick => pick.side is :left) - picks.count(pick => pick.side is :right)
}
