// What an engineer can change, and which commands may yet turn out to have been saved.
import ./terms { RankerName }

pub type Command = baseline(RankerName) | no_baseline | pause(RankerName) | resume(RankerName)

pub fn Command.undoes(self, other: Command) -> Bool {
  match (self, other) {
    (:baseline(_) | :no_baseline, :baseline(_) | :no_baseline) => self != other
    (:baseline(name) | :resume(name), :pause(paused)) => name == paused
    (:pause(name), :resume(resumed)) => name == resumed
    else => false
  }
}

// How many saves of each command are under way, or have failed since the relay started. One that
// failed may still be on the disk, and take effect after a restart.
pub type Saves { counts: Map<Command, Int> = Map() }

pub shared port Unconfirmed = Saves { add, remove, may_undo }

pub fn Saves.new() -> Saves { Saves {} }

pub fn Saves.add(edit self, command: Command) { @counts.increment(command) }

pub fn Saves.remove(edit self, command: Command) {
  count = @counts.swap_remove(command) else panic("a save is added before it's removed")
  if count > 1 { @counts[command] = count - 1 }
}

pub fn Saves.may_undo(self, command: Command) -> Bool {
  @counts.any((unconfirmed, _) => unconfirmed.undoes(command))
}
