import ./commands { Saves }

test "commands are saved even while the disk is full" with state, Unconfirmed = Saves() {
  database.upkeep().run(() => {
    for name in ["prod", "new"] { state.save((saved, _) => saved.enroll(name, "red")) }
    Disk.free_bytes = 0
    expect state.save((saved, _) => saved.enroll("alt", "red")) fails :try_later

    for command in [Command.baseline("prod"), :pause("new"), :resume("new"), :no_baseline] {
      expect not database.state().is_in_effect(command)
      save_command(command)
      expect database.state().is_in_effect(command)
    }
  })
}
