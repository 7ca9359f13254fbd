// The saved data, and the changes that can be made to it. state_rules.stet checks each change.
part state_rules

import error
import server/rules
import server/saved_state
import server/store
import ./commands { Command }
import ./draft { Side }
import ./health { Answering, Stint }
import ./refusal { Refusal }
import ./search { Outcome, Search, Verdict }
import ./tally { Tally }
import ./terms { RankerName, ResultId }

const max_rankers_per_team = 10_000

pub data Ranker {
  team: Text,  // The owner of the token that first signed in with this ranker's name.
  retired_by: RankerName? = none,  // The rival that it clearly lost to.
  timeouts: Size = 0,  // How many searches it failed to answer in time.
  is_paused: Bool = false,

  // It's saved so that it changes just as the pause ends, and no retirement can come between them.
  stint: Stint = 0,
}

fn Ranker.end_pause(edit self) {
  if @is_paused { @stint += 1 }
  @is_paused = false
}

pub data Defeat { loser: RankerName, winner: RankerName }

data RankerIndexes { team: store.Index<Text> }

RankerIndexes is store.Indexes<RankerName, Ranker> {
  fn add_keys(edit self, _name: RankerName, ranker: Ranker) { @team.add(ranker.team) }
}

// A search takes clicks until `closes_at`.
data OpenSearch { search: Search, closes_at: Moment }

data SearchIndexes { closes_at: store.Index<Moment> }

SearchIndexes is store.Indexes<Text, OpenSearch> {
  fn add_keys(edit self, _id: Text, open: OpenSearch) { @closes_at.add(open.closes_at) }
}

pub type State {
  rankers: store.Table<RankerName, Ranker, store.InMemory, RankerIndexes> = store.Table(),
  searches: store.Table<Text, OpenSearch, store.InMemory, SearchIndexes> = store.Table(),

  // A key is a ranker and then its rival, so each contest has two rows.
  tallies: store.Table<(RankerName, RankerName), Tally> = store.Table(),

  pub readonly baseline: RankerName? = none,
}

pub State is store.Tables

pub const database = saved_state.Database<State>.new()

// Makes one change, and waits until it's on disk. After `:try_later` it may or may not be.
pub fn save<T: Copy + Owned>(apply: saved_state.Edit<State, T, Refusal>) -> T {
  claim if succeeds { saved_state.Database.change returned _ }

  database.change(rules.no_caller(), apply) catch error.Error(failure) {
    Log.line("can't save a change: {failure}")
    fail Refusal.try_later
  }
}

// ## Rankers

// Returns false if the name is new, and fails if this team may not use it.
pub fn State.is_enrolled(self, name: RankerName, team: Str) -> Bool {
  ranker = @rankers.get(name) else return false
  if ranker.team != team { fail Refusal.taken }
  if ranker.retired_by is not none { fail Refusal.retired }
  true
}

// Lets a team run workers under this name, which becomes the team's own if it's new.
pub fn State.enroll(edit self, name: RankerName, team: Str) {
  if @is_enrolled(name, team) { return }
  if @rankers.count_by(it => it.team, team) >= max_rankers_per_team { fail Refusal.too_many }
  @rankers.insert(name, Ranker { team })
}

pub fn State.record_timeouts(edit self, names: [RankerName]) {
  for name in names {
    // `State.rules` is proved from this.
    invariant every other: RankerName {
      @rankers.row(other)?.team == (old @rankers).row(other)?.team
        and @rankers.row(other)?.retired_by == (old @rankers).row(other)?.retired_by
        and @rankers.row(other)?.is_paused == (old @rankers).row(other)?.is_paused
        and @rankers.row(other)?.stint == (old @rankers).row(other)?.stint
    }

    @update_ranker(name, ranker => { ranker.timeouts += 1 })
  }
}

fn State.update_ranker(edit self, name: RankerName, make_edit: fn(edit Ranker)) {
  if not @rankers.update(name, make_edit) { panic("only an enrolled ranker is updated") }
}

pub fn State.all_rankers(self) -> List<(RankerName, Ranker)> { @rankers.all().to_list() }

pub fn State.stint(self, name: RankerName) -> Stint { @rankers.get(name)?.stint else 0 }

// The baseline counts as active.
fn State.is_active(self, name: RankerName) -> Bool {
  claim result == (@rankers.row(name)?.retired_by is none and @rankers.row(name)?.is_paused != true)

  ranker = @rankers.get(name)
  ranker?.retired_by is none and ranker?.is_paused != true
}

// ## Engineers' commands

// Returns whether the command has nothing to change, and fails if it isn't allowed.
pub fn State.is_in_effect(self, command: Command) -> Bool {
  claim if succeeds { result == @obeys(command) }

  match command {
    :baseline(name) => if @rankers.has(name) { @baseline == name } else { fail Refusal.unknown }
    :no_baseline => @baseline is none
    :pause(name) if @baseline == name => fail Refusal.baseline
    :pause(name) | :resume(name) => {
      ranker = @rankers.get(name) else fail Refusal.unknown
      if ranker.retired_by is not none { fail Refusal.retired }
      ranker.is_paused == (command is :pause(_))
    }
  }
}

pub fn State.apply(edit self, command: Command) {
  // No command changes a tally or loses a click, and one that's refused changes nothing.
  claim identical(@tallies, old @tallies) and identical(@searches, old @searches)
  claim if fails { identical(self, old self) }

  // It's refused only for the reasons that engineers are given.
  claim succeeds == match command {
    :baseline(name) => (old @rankers).row(name) is not none
    :no_baseline => true
    :pause(name) | :resume(name) => (old @rankers).row(name) is some(ranker)
      and ranker.retired_by is none
      and (command is :resume(_) or old @baseline != name)
  }

  // It does what it says, and leaves the other rankers alone.
  claim if succeeds { @obeys(command) }
  claim match command {
    :baseline(name) => @rankers.differs_only_at(old @rankers, name)
    :no_baseline => identical(@rankers, old @rankers)
    :pause(name) | :resume(name) =>
      @rankers.differs_only_at(old @rankers, name) and @baseline == old @baseline
  }

  // A ranker that it brings back from a pause can retire nobody by any answer so far.
  claim every winner: RankerName, loser: RankerName, answering: List<Answering> {
    if (old @rankers).row(winner)?.is_paused == true
        and answering.all(one => one.stint <= (old self).stint(one.ranker)) {
      not @is_defeat(loser, winner, answering)
    }
  }

  // `undoes` misses nothing.
  claim every earlier: Command {
    if (old self).obeys(earlier) and not command.undoes(earlier) { @obeys(earlier) }
  }

  if @is_in_effect(command) { return }
  match command {
    :baseline(name) => {
      // This is also the rollback.
      @update_ranker(name, ranker => {
        ranker.retired_by = none
        ranker.end_pause()
      })

      @baseline = name
    }
    :no_baseline => @baseline = none
    :pause(name) => @update_ranker(name, ranker => { ranker.is_paused = true })
    :resume(name) => @update_ranker(name, ranker => ranker.end_pause())
  }
}

spec fn State.obeys(self, command: Command) -> Bool {
  match command {
    :baseline(name) => @baseline == name
    :no_baseline => @baseline is none
    :pause(name) => @rankers.row(name)?.is_paused == true
    :resume(name) => @is_active(name)
  }
}

// ## Searches

pub fn State.open_search(edit self, search_id: Str, search: Search, closes_at: Moment) {
  claim @searches.row(search_id) == OpenSearch { search, closes_at }

  @searches.insert(search_id, OpenSearch { search, closes_at })
}

pub fn State.click(edit self, search_id: Str, id: ResultId, now: Moment) {
  // What the caller is told depends only on the time and on the list that it saw.
  claim if (old @searches).row(search_id) is some(open) and now < open.closes_at {
    if open.search.results().has(id) { succeeds } else { fails Refusal.not_shown }
  } else {
    fails Refusal.expired
  }

  // An accepted click is stored, in that search alone, and a repeated one changes nothing.
  claim if succeeds {
    @searches.differs_only_at(old @searches, search_id)
      and (old @searches).row(search_id) is some(was)
      and @searches.row(search_id) is some(open)
      and (every other: ResultId {
        open.search.was_clicked(other) == (was.search.was_clicked(other) or other == id)
      })
      and if was.search.was_clicked(id) { open == was }
  }

  var open = @searches.get(search_id) else fail Refusal.expired
  if now >= open.closes_at { fail Refusal.expired }
  open.search.click(id)
  @searches.put(search_id, open)
}

// Returns the ids of up to `limit` searches whose windows have closed.
pub fn State.due_searches(self, now: Moment, limit: Size) -> List<Text> {
  @searches.all_by(it => it.closes_at).through(now).limit(limit).keys()
}

// Closes up to `limit` searches whose windows have closed.
pub fn State.close_due_searches(edit self, now: Moment, limit: Size) {
  claim if (old self).has_mirrored_tallies() { @has_mirrored_tallies() and @only_tallies(old self) }

  for search_id in @due_searches(now, limit) {
    invariant if (old self).has_mirrored_tallies() {
      @has_mirrored_tallies() and @only_tallies(old self)
    }

    @close_search(search_id)
  }
}

// A search is tallied only now, since until its last click the verdict could still change.
fn State.close_search(edit self, search_id: Str) {
  claim if (old self).has_mirrored_tallies() { @has_mirrored_tallies() and @only_tallies(old self) }

  open = @searches.get(search_id) else panic("only an open search can be closed")
  @searches.remove(search_id)

  Outcome { rivals, verdict } = open.search.outcome() else return
  if rivals.left == rivals.right { panic("a ranker never meets itself") }
  var tally = @tally(rivals.left, rivals.right)
  tally.record(verdict)
  @tallies.put((rivals.left, rivals.right), tally)
  @tallies.put((rivals.right, rivals.left), tally.reversed())
}

// ## Contests

pub fn State.tally(self, name: RankerName, rival: RankerName) -> Tally {
  @tallies.get((name, rival)) else Tally {}
}

// Returns the rankers that this one has a tally against, in order of name.
pub fn State.rivals_of(self, name: RankerName) -> List<RankerName> {
  if not @rankers.has(name) { fail Refusal.unknown }
  @tallies.all().under(name).keys().map(((_, rival)) => rival)
}

// ## Retiring

pub fn State.is_retired(self, name: RankerName) -> Bool {
  @rankers.get(name)?.retired_by is not none
}

// Returns those of the connected rankers that may be given searches.
pub fn State.contenders(self, connected: [RankerName]) -> List<RankerName> {
  claim every name: RankerName {
    result.has(name) == (connected.has(name) and @is_active(name))
  }

  connected.filter(name => @is_active(name))
}

// Finds a ranker to retire. The winner has to be active and answering, so that it can take over.
pub fn State.next_defeat(self, answering: [Answering]) -> Defeat? {
  claim if result is some(defeat) { @is_defeat(defeat.loser, defeat.winner, answering) }
  claim if result is none {
    every loser: RankerName, winner: RankerName { not @is_defeat(loser, winner, answering) }
  }

  for Answering { ranker: winner, stint } in answering {
    if not @is_active(winner) or stint != @stint(winner) { continue }
    if @next_loser_to(winner) is some(loser) { return Defeat { loser, winner } }
  }

  none
}

fn State.next_loser_to(self, winner: RankerName) -> RankerName? {
  claim if result is some(loser) {
    @is_beaten(loser, winner)
  } else {
    every loser: RankerName { not @is_beaten(loser, winner) }
  }

  for row in @tallies.all().under(winner) {
    (_, loser) = row.key()
    if row.value().reversed().is_clearly_losing() and @is_active(loser) and @baseline != loser {
      return loser
    }
  }

  none
}

// Rankers retire one at a time, since each of several may be losing to the next.
pub fn State.retire_next(edit self, answering: [Answering]) -> Defeat? {
  // Only that loser is retired, and its winner was answering and active.
  claim if result is some(defeat) {
    (old self).is_defeat(defeat.loser, defeat.winner, answering)
      and @rankers.row(defeat.loser)?.retired_by == defeat.winner
      and @rankers.differs_only_at(old @rankers, defeat.loser)
  } else {
    identical(self, old self)
  }

  defeat = try @next_defeat(answering)
  @update_ranker(defeat.loser, ranker => { ranker.retired_by = defeat.winner })
  defeat
}

// Whether `loser` is due to be retired by `winner`.
spec fn State.is_defeat(
  self,
  loser: RankerName,
  winner: RankerName,
  answering: [Answering],
) -> Bool {
  answering.has(Answering { ranker: winner, stint: @stint(winner) })
    and @is_active(winner)
    and @is_beaten(loser, winner)
}

// Whether `loser` is still active, isn't the baseline, and is clearly losing to `winner`.
spec fn State.is_beaten(self, loser: RankerName, winner: RankerName) -> Bool {
  @is_active(loser)
    and @baseline != loser
    and @tallies.row((winner, loser)) is some(tally)
    and tally.reversed().is_clearly_losing()
}
