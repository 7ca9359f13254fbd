// The saved data, and the rules that every change to it has to follow.
import error
import server/rules
import server/saved_state
import server/store
import ./refusal { Refusal }
import ./search { Search }
import ./terms { RankerName, ResultId }

const max_rankers_per_team = 10_000

// `team` owns the token that first signed in with this ranker's name.
pub data Ranker { team: Text }

data RankerIndexes { team: store.Index<Text> }

RankerIndexes is store.Indexes<RankerName, Ranker> {
  fn add_keys(edit self, _name: RankerName, ranker: Ranker) { @team.add(ranker.team) }
}

// A search takes clicks until `closes_at`.
data OpenSearch { search: Search, closes_at: Moment }

pub type State {
  rankers: store.Table<RankerName, Ranker, store.InMemory, RankerIndexes> = store.Table(),
  searches: store.Table<Text, OpenSearch> = store.Table(),
}

pub State is store.Tables

pub const database = saved_state.Database<State>.new()

pub State is saved_state.Stored {
  // This runs after every change, and nothing is saved if a rule is broken.
  fn rules(before: State, after: State, edit tx: saved_state.Tx) {
    teams_are_fixed = after.rankers.all_changes(
      before.rankers,
      (_, earlier, later) => earlier is none or earlier?.team == later?.team,
    )
    tx.guard_rule("a ranker stays with its team", teams_are_fixed)
  }
}

// Makes one change, and waits until it's on disk. After `:try_later` it may or may not be.
pub fn save<T: Copy + Owned>(apply: saved_state.Edit<State, T, Refusal>) -> T {
  database.change(rules.no_caller(), apply) catch error.Error(failure) {
    Log.line("can't save a change: {failure}")
    fail Refusal.try_later
  }
}

// ## Rankers

// Lets a team run workers under this name, which becomes the team's own if it's new.
pub fn State.enroll(edit self, name: RankerName, team: Str) {
  if @rankers.get(name) is some(ranker) {
    if ranker.team != team { fail Refusal.taken }
    return
  }

  if @rankers.count_by(it => it.team, team) >= max_rankers_per_team { fail Refusal.too_many }
  @rankers.insert(name, Ranker { team })
}

// ## Searches

pub fn State.open_search(edit self, search_id: Str, search: Search, closes_at: Moment) {
  @searches.insert(search_id, OpenSearch { search, closes_at })
}

pub fn State.click(edit self, search_id: Str, id: ResultId, now: Moment) {
  var open = @searches.get(search_id) else fail Refusal.expired
  if now >= open.closes_at { fail Refusal.expired }
  open.search.click(id)
  @searches.put(search_id, open)
}
