// One search's list and its clicks. The coins and who picked what are private to this module, and
// only `outcome` shows them.
import server/store
import ./draft { Pick, Side }
import ./refusal { Refusal }
import ./terms { Limit, max_results, RankerName, Ranking, ResultId }

// `ranking` is none if the ranker didn't answer in time.
pub data Answer { ranker: RankerName, ranking: Ranking? }

fn Answer.without(self, id: ResultId) -> Answer {
  claim result.is_without(self, id)

  Answer {
    ranker: @ranker,
    ranking: @ranking.map(ranking => Ranking(ranking.filter(other => other != id))),
  }
}

// Whether this is the whole answer, in its order, apart from that result.
spec fn Answer.is_without(self, whole: Answer, id: ResultId) -> Bool {
  @ranker == whole.ranker and match (@ranking, whole.ranking) {
    (some(kept), some(all)) => kept == all.filter(other => other != id)
    (kept, all) => kept is none and all is none
  }
}

// A ranker is asked alone when it has no rival to meet.
pub type Answers = alone(Answer) | rivals(left: Answer, right: Answer)

pub fn Answers.timed_out(self) -> List<RankerName> {
  all: List<Answer> = match self {
    :alone(only) => [only]
    :rivals(left, right) => [left, right]
  }

  all.filter(answer => answer.ranking is none).map(answer => answer.ranker)
}

fn Answers.without(self, id: ResultId) -> Answers {
  claim match self {
    :alone(only) => result is :alone(kept) and kept.is_without(only, id)
    :rivals(left, right) => result is :rivals(left_kept, right_kept)
      and left_kept.is_without(left, id)
      and right_kept.is_without(right, id)
  }

  match self {
    :alone(only) => :alone(only.without(id))
    :rivals(left, right) => :rivals(left.without(id), right.without(id))
  }
}

pub data Rivals { left: RankerName, right: RankerName }

pub type Verdict = won_by(Side) | tied | unclicked

pub data Outcome { rivals: Rivals, verdict: Verdict }

// A result that the front end put above the picks. It's neither ranker's.
data Pin { id: ResultId, is_clicked: Bool }

pub type Search {
  picks: List<Pick>,
  rivals: Rivals?,      // This is none if the search counts for nobody.
  clicked: List<Bool>,  // One for each pick, so that a click takes no more memory.

  // Clicks earn credit only on this many picks, from the first. A search that was saved without
  // this field credits them all.
  credited_places: Size = max_results,

  pin: Pin? = none,
} where clicked.size == picks.size
  // allow(slow-guard): a search has at most 100 picks.
  claim draft.has_no_repeats(@picks)
  claim if @pin is some(pinned) {
    every pick in @picks { pick.id != pinned.id }
  }

pub Search is store.Row

// ## Building a search
//
// Each step settles one thing, and calls the next:
// - `with_random_coins` tosses the coins
// - `with_coins` puts any pin first
// - `without_pin` has two rankings take turns, or leaves a single one to `from_one_ranking`
// - `from_picks` makes the record, with nothing clicked

// How many rankers answered in time.
spec fn count_in_time(answers: Answers) -> Int {
  match answers {
    :alone(only) => if only.ranking is none { 0 } else { 1 }
    :rivals(left, right) => [left, right].count(answer => answer.ranking is not none)
  }
}

spec fn first_ranking(answers: Answers) -> Ranking? {
  match answers {
    :alone(only) => only.ranking
    :rivals(left, right) => if left.ranking is none { right.ranking } else { left.ranking }
  }
}

// Tosses the coins and builds the list. It can't wait or log, so it gives no coin away by that.
pub fn Search.with_random_coins(answers: Answers, limit: Limit, pin: ResultId? = none) -> Search
    uses Random {
  // The list is built from these answers, and from coins that were tossed for this search.
  claim before Search.with_coins(given, coins, size, pinned) {
    given == answers
      and size == limit
      and pinned == pin
      and last toss_coins returned tossed
      and coins == tossed
  }

  claim if succeeds {
    last Search.with_coins returned search and identical(result, search)
  }

  Search.with_coins(answers, toss_coins(limit.ceil_div(2)), limit, pin)
}

// These have to be unpredictable, since a caller who knew them would know who picked what.
fn toss_coins(rounds: Size) -> List<Side> {
  // Each round has a fair toss of its own.
  claim before Random.below(sides) { sides == 2 }
  claim result.size == rounds and Random.below.calls.size == rounds
  claim every round, coin in result { (coin is :left) == (Random.below.calls[round].result == 0) }

  List.filled_by(rounds, _ => Side.all[Random.below(2)])
}

// `coins` has the winner of each round's toss.
pub fn Search.with_coins(
  answers: Answers,
  coins: [Side],
  limit: Limit,
  pin: ResultId? = none,
) -> Search {
  require limit <= 2 * coins.size

  // One answer is enough for a list.
  claim succeeds == (count_in_time(answers) > 0)

  // A search counts only if both rankers answered in time, and then it counts for those two.
  claim if succeeds {
    (result.outcome() is not none) == (count_in_time(answers) == 2)
  }

  claim if succeeds and result.outcome() is some(outcome) and answers is :rivals(left, right) {
    outcome.rivals == Rivals { left: left.ranker, right: right.ranker }
  }

  // The pinned result is first, and the limit counts it.
  claim if succeeds and pin is not none { result.results().first() == pin }
  claim if succeeds { result.results().size <= limit }

  // Below it is a search of the other results, so `without_pin`'s claims hold there.
  claim if succeeds {
    if pin is some(id) {
      result.pin == Pin { id, is_clicked: false }
        and result.has_draft_of(Search.without_pin(answers.without(id), coins, limit - 1))
    } else {
      result.pin is none and result.has_draft_of(Search.without_pin(answers, coins, limit))
    }
  }

  id = pin else return Search.without_pin(answers, coins, limit)

  // A ranker may have returned the pinned result too. It can't pick that, so it's left out before
  // the credited places are counted.
  below = Search.without_pin(answers.without(id), coins, limit - 1)
  Search { ..below, pin: Pin { id, is_clicked: false } }
}

spec fn Search.has_draft_of(self, other: Search) -> Bool {
  @picks == other.picks and @clicked == other.clicked and @credited_places == other.credited_places
}

fn Search.without_pin(answers: Answers, coins: [Side], limit: Size) -> Search {
  require limit <= 2 * coins.size

  // Two rankings are always drafted, so `interleave`'s claims hold of the list. It has a credited
  // place for each different result of the ranker that has fewer.
  claim if succeeds
      and answers is :rivals(left, right)
      and left.ranking is some(left_ranking)
      and right.ranking is some(right_ranking) {
    result.picks == draft.interleave(left_ranking, right_ranking, coins, limit)
      and result.credited_places == min(Set.of(left_ranking).size, Set.of(right_ranking).size)
  }

  // With one ranking, the list is that ranker's own.
  claim if succeeds and count_in_time(answers) == 1 and first_ranking(answers) is some(only) {
    result.picks == draft.interleave(only, [], coins, limit)
  }

  // Nobody starts with credit, and a ranker can earn it only by a result that it returned.
  claim if succeeds { not result.clicked.has(true) }
  claim if succeeds and count_in_time(answers) == 2 and answers is :rivals(left, right) {
    every pick in result.picks {
      (if pick.side is :left { left } else { right }).ranking is some(own) and own.has(pick.id)
    }
  }

  match answers {
    :alone(only) => Search.from_one_ranking(only.ranking, coins, limit)
    :rivals(left, right) => match (left.ranking, right.ranking) {
      (some(left_ranking), some(right_ranking)) => Search.from_picks(
        draft.interleave(left_ranking, right_ranking, coins, limit),
        Rivals { left: left.ranker, right: right.ranker },
        draft.fair_places(left_ranking, right_ranking),
      )
      else => Search.from_one_ranking(left.ranking else right.ranking, coins, limit)
    }
  }
}

fn Search.from_one_ranking(ranking: Ranking?, coins: [Side], limit: Limit) -> Search {
  results = ranking else fail Refusal.timed_out
  Search.from_picks(draft.interleave(results, [], coins, limit), none, 0)
}

fn Search.from_picks(take picks: List<Pick>, rivals: Rivals?, credited_places: Size) -> Search {
  proved require draft.has_no_repeats(picks)

  Search { clicked: List.filled(picks.size, false), picks, rivals, credited_places }
}

// ## The list and its clicks

// The list, as the caller sees it.
pub fn Search.results(self) -> List<ResultId> {
  // The pinned result is first, and the picks follow.
  spec above = if @pin is none { 0 } else { 1 }
  claim if @pin is some(pin) { result.first() == pin.id }
  claim result.size == above + @picks.size
    and every at, pick in @picks { result[above + at] == pick.id }
  claim every later in 0..result.size { not result[..later].has(result[later]) }

  picked = @picks.map(pick => pick.id)
  if @pin is some(pin) { [pin.id] + picked } else { picked }
}

// Two searches with the same results look the same, whoever picked them.
pub proof fn pickers_are_hidden(one: Search, another: Search) {
  require one.pin?.id == another.pin?.id and one.picks.size == another.picks.size
  require every at, pick in one.picks { pick.id == another.picks[at].id }

  claim one.results() == another.results()
}

pub fn Search.click(edit self, id: ResultId) {
  // Whether a click is accepted depends only on the list that the caller saw.
  claim if (old self).results().has(id) { succeeds } else { fails Refusal.not_shown }

  // An accepted click is remembered, and repeating it changes nothing.
  claim @picks == old @picks
  claim every at, pick in @picks { @clicked[at] == ((old @clicked)[at] or pick.id == id) }
  claim every at, pick in @picks {
    if pick.id == id and (old @clicked)[at] { identical(self, old self) }
  }

  // So is one on the pinned result, which earns neither ranker any credit.
  claim @pin?.id == (old @pin)?.id
  claim @pin?.is_clicked == if @pin?.id == id { true } else { (old @pin)?.is_clicked }
  claim if @pin?.id == id {
    every side: Side { @clicked_picks(side) == (old self).clicked_picks(side) }
  }

  // It makes no winner and unmakes none, and as the only click it makes a tie.
  claim if @pin?.id == id and (old self).outcome() is some(earlier) {
    @outcome()?.verdict == if earlier.verdict is :unclicked { :tied } else { earlier.verdict }
  }

  // No click changes whom a search counts for.
  claim @outcome()?.rivals == (old self).outcome()?.rivals

  if edit @pin is some(pin) and pin.id == id {
    pin.is_clicked = true
    return
  }

  position = @picks.find_where(pick => pick.id == id) else fail Refusal.not_shown
  @clicked[position] = true
}

pub spec fn Search.was_clicked(self, id: Str) -> Bool {
  (@pin is some(pin) and pin.id == id and pin.is_clicked)
    or any at, pick in @picks { pick.id == id and @clicked[at] }
}

fn Search.is_pin_clicked(self) -> Bool { @pin is some(pin) and pin.is_clicked }

// Whether this is the same search as `earlier`, with all of its clicks.
pub fn Search.keeps(self, earlier: Search) -> Bool {
  @picks == earlier.picks
    and @rivals == earlier.rivals
    and @credited_places == earlier.credited_places
    and @pin?.id == earlier.pin?.id
    and (@is_pin_clicked() or not earlier.is_pin_clicked())
    and every at, was_clicked in earlier.clicked { @clicked[at] or not was_clicked }
}

// ## Who won

// Returns none if the search counts for nobody.
pub fn Search.outcome(self) -> Outcome? {
  claim result?.rivals == @rivals

  // The ranker with more of its picks clicked in the credited places wins, so nobody wins without
  // such a click. Equal numbers tie, unless nothing in the whole list was clicked.
  spec has_click = @clicked.has(true) or @pin?.is_clicked == true
  claim if result is some(outcome) {
    match outcome.verdict {
      :won_by(:left) => @clicked_picks(:left) > @clicked_picks(:right)
      :won_by(:right) => @clicked_picks(:right) > @clicked_picks(:left)
      :tied => @clicked_picks(:left) == @clicked_picks(:right) and has_click
      :unclicked => not has_click
    }
  }

  Outcome { rivals: try @rivals, verdict: @verdict() }
}

spec fn Search.clicked_picks(self, side: Side) -> Int {
  range_list(0, min(@picks.size, @credited_places))
    .count(at => @picks[at].side == side and @clicked[at])
}

fn Search.verdict(self) -> Verdict {
  (left, right) = (@credit(:left), @credit(:right))
  if left > right { return :won_by(:left) }
  if right > left { return :won_by(:right) }
  if @clicked.has(true) or @is_pin_clicked() { :tied } else { :unclicked }
}

// How many of this side's picks in the credited places were clicked.
fn Search.credit(self, side: Side) -> Size {
  claim result == @clicked_picks(side)

  var credit: Size = 0
  for at, pick in @picks {
    if at < @credited_places and pick.side == side and @clicked[at] { credit += 1 }
  }

  credit
}

// If people click by position alone, turning every coin over swaps the winner. The coins are fair,
// so each ranker is as likely to win as the other, whatever they answered.
pub proof fn position_favors_neither(
  answers: Answers,
  coins: [Side],
  limit: Limit,
  pin: ResultId?,
  one: Search,
  turned: Search,
  side: Side,
) {
  require limit <= 2 * coins.size and count_in_time(answers) == 2
  require one.keeps(Search.with_coins(answers, coins, limit, pin))
  require turned.keeps(Search.with_coins(answers, coins.map(coin => coin.other()), limit, pin))
  require every at in 0..min(one.picks.size, turned.picks.size) {
    one.clicked[at] == turned.clicked[at]
  }

  claim (one.outcome()?.verdict == :won_by(side))
    == (turned.outcome()?.verdict == :won_by(side.other()))

  (offered, size) = if pin is some(id) {
    (answers.without(id), limit - 1)
  } else {
    (answers, limit)
  }

  :rivals(Answer { ranking: some(left), .. }, Answer { ranking: some(right), .. }) =
    offered else return

  // Each list follows its own coins in the credited places, so every one of them changes sides.
  places = min(draft.fair_places(left, right), size)
  prove every at in 0..places {
    at < one.picks.size
      and at < turned.picks.size
      and turned.picks[at].side == one.picks[at].side.other()
  } by {
    draft.fair_place_follows_coins(left, right, coins, size, at)
    draft.fair_place_follows_coins(left, right, coins.map(coin => coin.other()), size, at)
  }

  prove min(one.picks.size, one.credited_places) == places
  prove min(turned.picks.size, turned.credited_places) == places
  prove one.clicked_picks(:left) == turned.clicked_picks(:right)
  prove one.clicked_picks(:right) == turned.clicked_picks(:left)
}
