// Saving engineers' commands, while the disk fails or other commands race with them.
import tasks
import server/scenarios { DiskFault, kill, power_loss, set_disk_fault, start, wait }
import ../helpers/connections { connect, send }
import ../helpers/relay { engineer_token, id_in, red_token, wait_for_tallies, with_quick_relay }
import ../helpers/sockets { all_answer, Client, Fleet, new_hangs, settle }

with scenarios

test "while saves fail, a change gets try_later, and any other command its usual reply" {
  with_quick_relay(() => {
    var fleet = Fleet(["prod", "new", "alt"])
    for command in ["BASELINE alt", "BASELINE prod", "PAUSE alt"] {
      expect fleet.command(command) == "OK"
    }

    set_disk_fault(each(DiskFault.full, DiskFault.error))
    expect fleet.command("PAUSE new") == "ERR try_later"
    for command in ["BASELINE prod", "RESUME prod", "PAUSE alt"] {
      expect fleet.command(command) == "OK"
    }

    expect fleet.command("PAUSE prod") == "ERR baseline"
    expect fleet.command("BASELINE nope") == "ERR unknown"

    set_disk_fault(:ok)
    wait(1m)
    expect fleet.command("PAUSE new") == "OK"
    expect fleet.lists(1) == ["p q"]
  })
}

// Each has a command, one that undoes it, and the status that the first gives "new".
const undoings: [(Str, Str, Str)] = [
  ("PAUSE new", "RESUME new", "paused"),
  ("PAUSE new", "BASELINE new", "paused"),
  ("RESUME new", "PAUSE new", "active"),
  ("BASELINE new", "BASELINE prod", "baseline"),
  ("BASELINE new", "NO_BASELINE", "baseline"),
  ("NO_BASELINE", "BASELINE new", "active"),
]

fn status_after_crash(name: Str) -> Text {
  kill()
  start([])
  var fleet = Fleet([])
  fleet.status(name)
}

test "a command has to be saved again if one that undoes it may have been" {
  with_quick_relay(() => {
    (wanted, undoing, status) = each(undoings)
    var fleet = Fleet(["prod", "new"])
    expect fleet.command(wanted) == "OK"

    set_disk_fault(:error)
    for command in [undoing, wanted] { expect fleet.command(command) == "ERR try_later" }
    set_disk_fault(:ok)
    wait(1m)
    expect fleet.command(wanted) == "OK" and status_after_crash("new") == status
  })
}

test "a command waits its turn if one that undoes it is being saved" {
  with_quick_relay(() => {
    (wanted, undoing, status) = each(undoings)
    var fleet = Fleet(["prod", "new"]), colleague = Client("ENGINEER {engineer_token}")
    expect fleet.command(wanted) == "OK"

    set_disk_fault(:slow(1s))
    colleague.send(undoing)
    settle()
    reply = fleet.command(wanted)
    expect colleague.receive() == "OK"
    set_disk_fault(:ok)
    pauses_baseline = wanted == "PAUSE new" and undoing == "BASELINE new"
    expect (reply, status_after_crash("new"))
      == if pauses_baseline { ("ERR baseline", "baseline") } else { ("OK", status) }
  })
}

test "a pause that lost a race to a baseline doesn't make a later command need the disk" {
  with_quick_relay(() => {
    var fleet = Fleet(["prod"]), colleague = Client("ENGINEER {engineer_token}")
    set_disk_fault(:slow(1s))
    colleague.send("BASELINE prod")
    settle()
    expect fleet.command("PAUSE prod") == "ERR baseline" and colleague.receive() == "OK"

    set_disk_fault(:error)
    expect fleet.search(all_answer).reply == "RESULTS - p q"
    for command in ["RESUME prod", "BASELINE prod"] { expect fleet.command(command) == "OK" }
    expect fleet.command("NO_BASELINE") == "ERR try_later"
  })
}

table Order     | line: Str {
  baseline_prod | "BASELINE prod"
  baseline_new  | "BASELINE new"
  no_baseline   | "NO_BASELINE"
  pause_prod    | "PAUSE prod"
  pause_new     | "PAUSE new"
  pause_unknown | "PAUSE nope"
  resume_prod   | "RESUME prod"
  resume_new    | "RESUME new"
}

// Returns the reply that RANKERS alone calls for, or none if the command has something to change.
fn Fleet.reply_without_saving(edit self, order: Order) -> Str? {
  (verb, named) = order.line.cut(' ')
  name = named else {
    return if @rows("RANKERS").any(row => row.ends_with(" baseline")) { none } else { "OK" }
  }

  if name == "nope" { return "ERR unknown" }
  match (verb, @status(name).cut('=').0) {
    ("BASELINE" | "RESUME", "baseline") | ("PAUSE", "paused") | ("RESUME", "active") => "OK"
    ("PAUSE", "baseline") => "ERR baseline"
    ("PAUSE" | "RESUME", "retired_by") => "ERR retired"
    else => none
  }
}

// Leaves the retirement of "prod" waiting for a slow disk.
fn Fleet.begin_retirement(edit self) {
  @search_and_click(49, "n")
  _ = @search(new_hangs)
  wait_for_tallies()

  set_disk_fault(:slow(2s))
  @site.send("SEARCH 2 shoes")
  for name in ["prod", "new"] { @answer(name, id_in(@receive(name)), "x") }
  wait(1_100ms)
}

// Each of these commands is sent before the first is saved, and none of their saves fails. Returns
// their replies.
fn check_race(race: [Order], races_retirement: Bool) -> List<Text> {
  var fleet = Fleet(["prod", "new"])
  var colleagues = race.map(_ => Client("ENGINEER {engineer_token}"))
  if races_retirement { fleet.begin_retirement() }
  set_disk_fault(:slow(2s), optional: true)
  for at, order in race {
    colleagues[at].send(order.line)
    settle()
  }

  var replies = List<Text>()
  for edit colleague in colleagues { replies.push(colleague.receive()) }
  expect not replies.has("ERR try_later")
  set_disk_fault(:ok)
  wait(10s)

  // The store learns that the disk is failing from this new name.
  set_disk_fault(:error)
  expect send("alt", "RANKER {red_token} alt") == "ERR try_later"
  for order in Order.all {
    if fleet.reply_without_saving(order) is some(reply) {
      expect fleet.command(order.line) == reply
    }
  }

  replies
}

test "whichever two commands raced, a later one needs the disk only if it has something to change" {
  race = [each(Order.all), each(Order.all)]
  races_retirement = each(false, true)
  with_quick_relay(() => { _ = check_race(race, races_retirement) })
}

test "that's so after a pause has lost a race to a retirement" {
  with_quick_relay(() => {
    expect check_race([:pause_prod, :baseline_prod], true) == ["ERR retired", "OK"]
  })
}

test "whatever fails, a pause and a baseline that race lose nothing that was confirmed" {
  with_quick_relay(() => {
    connect(["new"])
    verbs = ["PAUSE", "BASELINE"]
    for verb in verbs { expect send(verb, "ENGINEER {engineer_token}") == "OK" }

    replies = simulate(() => tasks.map(verbs, verb => send(verb, "{verb} new")))
    power_loss()
    start([])
    var fleet = Fleet([])
    status = fleet.status("new")
    if replies[0] == "OK" { expect status is "paused" | "baseline" }
    if replies[1] == "OK" { expect status == "baseline" }
  })
}
