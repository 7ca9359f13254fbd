// The score of one contest between two rankers, as one of them sees it.
import ./search { Verdict }

pub data Tally { wins: Size = 0, losses: Size = 0, ties: Size = 0, unclicked: Size = 0 }

// How many searches had a winner.
pub fn Tally.decided(self) -> Int { @wins + @losses }

// The same contest, as the rival sees it.
pub fn Tally.reversed(self) -> Tally {
  claim result.wins == @losses and result.losses == @wins
  claim result.ties == @ties and result.unclicked == @unclicked

  Tally { ..self, wins: @losses, losses: @wins }
}

// How many searches had this verdict, with this ranker on the left.
pub spec fn Tally.count_of(self, verdict: Verdict) -> Int {
  match verdict {
    :won_by(:left) => @wins
    :won_by(:right) => @losses
    :tied => @ties
    :unclicked => @unclicked
  }
}

// Adds a search in which this ranker was on the left.
pub fn Tally.record(edit self, verdict: Verdict) {
  claim @wins == old @wins + if verdict is :won_by(:left) { 1 } else { 0 }
  claim @losses == old @losses + if verdict is :won_by(:right) { 1 } else { 0 }
  claim @ties == old @ties + if verdict is :tied { 1 } else { 0 }
  claim @unclicked == old @unclicked + if verdict is :unclicked { 1 } else { 0 }

  match verdict {
    :won_by(:left) => @wins += 1
    :won_by(:right) => @losses += 1
    :tied => @ties += 1
    :unclicked => @unclicked += 1
  }
}

// Whether this ranker is too far behind for luck to explain.
//
// The relay asks this again and again, so a fixed number of standard deviations would in the end
// retire one of any two equal rankers. Robbins's normal-mixture boundary allows for that. After n
// decided searches it's  deficit² = (n + 100) × (ln(n + 100) + 9.22),  and equal rankers have under
// one chance in 1,000 of ever reaching it. The whole number below is never less than that last
// factor.
pub fn Tally.is_clearly_losing(self) -> Bool {
  // A ranker that's ahead, level or a little behind is safe. It takes a deficit of 40, and of more
  // than 3.8 standard deviations.
  claim if result { @losses >= @wins + 40 }
  claim if result {
    (@losses - @wins) * (@losses - @wins) >= 15 * (@wins + @losses)
  }

  // Losing two to one over 1,000 searches is always enough.
  claim if @wins + @losses >= 1_000 and @losses >= 2 * @wins { result }

  deficit = i128(@losses - @wins)
  spread = @decided() + 100
  deficit > 0 and deficit * deficit >= i128(spread) * (spread.bit_width() + 8)
}

// Ties and unclicked searches never retire a ranker, or save one.
pub proof fn only_decided_searches_retire(one: Tally, another: Tally) {
  require one.wins == another.wins and one.losses == another.losses

  claim one.is_clearly_losing() == another.is_clearly_losing()
}

// How a ranker compares with its rival.
pub type Standing = better | worse | undecided

pub fn Tally.standing(self) -> Standing {
  claim (result is :better) == @reversed().is_clearly_losing()
  claim (result is :worse) == @is_clearly_losing()

  // Nobody is told to ship a ranker that isn't well ahead, or to drop one that isn't well behind.
  claim if result is :better { @wins >= @losses + 40 }
  claim if result is :worse { @losses >= @wins + 40 }

  if @reversed().is_clearly_losing() { return :better }
  if @is_clearly_losing() { :worse } else { :undecided }
}
