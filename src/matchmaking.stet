// Chooses which two rankers meet on a search. A close contest needs more searches to decide, so it
// gets more of them.
import ./search { Rivals }
import ./tally { Tally }
import ./terms { RankerName }

const max_weight = 1_000
const min_weight = 100

// Each contest is weighed as if it began with this many searches split evenly, so that a few lucky
// wins don't make it look lopsided.
const imagined_searches = 100

// A contest's share of the traffic is in proportion to this. It falls from the maximum at an even
// split to the minimum at 65 to 35.
fn weight(tally: Tally) -> Int {
  // No contest starves, and none gets more than a level one.
  claim 100 <= result <= 1_000
  claim if tally.wins == tally.losses { result == 1_000 }

  // A lopsided contest does get less: at two to one over 100 searches or more, at most half.
  claim if tally.wins + tally.losses >= 100
      and (tally.wins >= 2 * tally.losses or tally.losses >= 2 * tally.wins) {
    result <= 500
  }

  gap = i128((tally.wins - tally.losses).abs())
  penalty = 3 * max_weight * gap / (tally.decided() + imagined_searches)
  Int(max(max_weight - penalty, min_weight))
}

// Of two contests with as many searches won and lost, the closer never weighs less.
pub proof fn closer_weighs_more(closer: Tally, wider: Tally) {
  require closer.wins + closer.losses == wider.wins + wider.losses
  require (closer.wins - closer.losses).abs() <= (wider.wins - wider.losses).abs()

  claim weight(closer) >= weight(wider)
}

// Draws any pair, and keeps it with a chance that's in proportion to its weight, so long as one of
// the two is dependable. If they all are, that takes at most ten draws on average, however many
// pairs there are. If the baseline is a contender, only its pairs are drawn.
pub fn choose_rivals(
  contenders: [RankerName],
  baseline: RankerName?,
  is_dependable: fn(RankerName) -> Bool,
  tally_of: fn(RankerName, RankerName) -> Tally,
) -> Rivals {
  require contenders.size >= 2 and contenders.any(is_dependable)

  // They're two different contenders.
  claim any left in 0..contenders.size {
    any right in 0..contenders.size {
      left != right and result.left == contenders[left] and result.right == contenders[right]
    }
  }

  claim if baseline is some(name) and contenders.has(name) { result.left == name }

  baseline_at = contenders.find_where(name => name == baseline)
  loop {
    left = baseline_at else Random.below(contenders.size)
    right = (left + 1 + Random.below(contenders.size - 1)) % contenders.size
    if not is_dependable(contenders[left]) and not is_dependable(contenders[right]) { continue }
    if Random.below(max_weight) < weight(tally_of(contenders[left], contenders[right])) {
      return Rivals { left: contenders[left], right: contenders[right] }
    }
  }
}
