// The score of one contest between two rankers, as one of them sees it.
import ./search { Verdict }

pub data Tally { wins: Size = 0, losses: Size = 0, ties: Size = 0, unclicked: Size = 0 }

pub fn Tally.searches(self) -> Int { @wins + @losses + @ties + @unclicked }

// How many searches had a winner.
pub fn Tally.decided(self) -> Int { @wins + @losses }

// The same contest, as the rival sees it.
pub fn Tally.reversed(self) -> Tally { Tally { ..self, wins: @losses, losses: @wins } }

// Adds a search in which this ranker was on the left.
pub fn Tally.record(edit self, verdict: Verdict) {
  claim @searches() == (old self).searches() + 1
  claim @wins == old @wins + if verdict is :won_by(:left) { 1 } else { 0 }
  claim @losses == old @losses + if verdict is :won_by(:right) { 1 } else { 0 }

  match verdict {
    :won_by(:left) => @wins += 1
    :won_by(:right) => @losses += 1
    :tied => @ties += 1
    :unclicked => @unclicked += 1
  }
}
