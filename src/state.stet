// The saved data, and the rules that every change to it has to follow.
import error
import server/rules
import server/saved_state
import server/store
import ./refusal { Refusal }
import ./terms { RankerName }

const max_rankers_per_team = 10_000

// `team` owns the token that first signed in with this ranker's name.
pub data Ranker { team: Text }

data RankerIndexes { team: store.Index<Text> }

RankerIndexes is store.Indexes<RankerName, Ranker> {
  fn add_keys(edit self, _name: RankerName, ranker: Ranker) { @team.add(ranker.team) }
}

pub type State {
  rankers: store.Table<RankerName, Ranker, store.InMemory, RankerIndexes> = store.Table(),
}

pub State is store.Tables

pub const database = saved_state.Database<State>.new()

pub State is saved_state.Stored {
  // This runs after every change, and nothing is saved if a rule is broken.
  fn rules(before: State, after: State, edit tx: saved_state.Tx) {
    teams_are_fixed = after.rankers.all_changes(
      before.rankers,
      (_, earlier, later) => earlier is none or earlier?.team == later?.team,
    )
    tx.guard_rule("a ranker stays with its team", teams_are_fixed)
  }
}

// Makes one change, and waits until it's on disk. After `:try_later` it may or may not be.
pub fn save<T: Copy + Owned>(apply: saved_state.Edit<State, T, Refusal>) -> T {
  database.change(rules.no_caller(), apply) catch error.Error(failure) {
    Log.line("can't save a change: {failure}")
    fail Refusal.try_later
  }
}

// ## Rankers

// Lets a team run workers under this name, which becomes the team's own if it's new.
pub fn State.enroll(edit self, name: RankerName, team: Str) {
  if @rankers.get(name) is some(ranker) {
    if ranker.team != team { fail Refusal.taken }
    return
  }

  if @rankers.count_by(it => it.team, team) >= max_rankers_per_team { fail Refusal.too_many }
  @rankers.insert(name, Ranker { team })
}
