// Runs the real main with workers that hang.
import server/scenarios { kill, start, wait }
import ../helpers/relay { front_token, quick_timeout, results_in, with_quick_relay, with_relay }
import ../helpers/sockets { all_answer, Client, Fleet, front_ends, new_hangs, one_hangs, settle }

with scenarios

test "a hung ranker is left out after three timeouts, and is back once it answers a job in time" {
  with_quick_relay(() => {
    var fleet = Fleet(["prod", "new"])
    var sites = front_ends(10)

    trips = List.filled_by(20, _ => fleet.search(new_hangs))
    for at, made in trips {
      expect results_in(made.reply) == "p q"
      expect made.jobs.has("new") == (at < 3) and (made.delay >= quick_timeout) == (at < 3)
    }

    expect fleet.rows("RANKERS")
      == ["new workers=1 timeouts=3 active", "prod workers=1 timeouts=0 active"]

    for made in trips[..3] {
      fleet.answer("new", made.jobs.get("new") else panic("it was asked"), "n m")
    }

    settle()
    expect fleet.search(all_answer).jobs.keys() == ["prod"]

    wait(6s)
    for edit site in sites { site.send("SEARCH 2 shoes") }
    settle()
    trial = fleet.poll_job("new") else panic("it wasn't tried again")
    expect fleet.poll_job("new") is none
    while fleet.poll_job("prod") is some(job) { fleet.answer("prod", job, "p q") }
    settle()

    var replies = List<Text?>()
    for edit site in sites { replies.push(site.poll().map(reply => results_in(reply))) }
    expect replies.count(reply => reply == "p q") == 9

    fleet.answer("new", trial, "n m")
    waiting =
      replies.find_where(reply => reply is none) else panic("one search waits for the trial")
    expect results_in(sites[waiting].receive()) is "p n" | "n p"
    for _ in 0..10 {
      expect results_in(fleet.search(all_answer).reply) is "p n" | "n p"
    }
  })
}

test "a lone ranker's hung worker fails three searches, and is asked again once it's the last" {
  with_quick_relay(() => {
    var fleet = Fleet([])
    for worker in ["prod", "hung"] { fleet.join(worker, "prod") }

    replies = List.filled_by(40, _ => fleet.search(one_hangs).reply)
    expect replies.count(reply => reply == "ERR timed_out") == 3
    expect replies.count(reply => reply.starts_with("RESULTS ")) == 37
    expect fleet.rows("RANKERS") == ["prod workers=2 timeouts=3 active"]

    fleet.leave("prod")
    expect results_in(fleet.search([("hung", "x")]).reply) == "x"
  })
}

test "two hung rankers among four fail no search, and each is tried at most every five seconds" {
  with_quick_relay(() => {
    workers: List<(Str, Str?)> = [("a", "a"), ("b", "b"), ("c", none), ("d", none)]
    var fleet = Fleet(["a", "b", "c", "d"])

    var counts = Map<Text, Int>(), last_asked = Map<Text, MonotonicTime>()
    while ["c", "d"].any(name => (counts.get(name) else 0) < 3) {
      now = Clock.monotonic()
      for name, _ in fleet.search(workers).jobs {
        counts.increment(name)
        last_asked[name] = now
      }
    }

    end = Clock.monotonic() + 1m
    while Clock.monotonic() < end {
      now = Clock.monotonic()
      made = fleet.search(workers)
      expect made.reply.starts_with("RESULTS ")
      for name in ["c", "d"] {
        gap = now - (last_asked.get(name) else panic("it has stalled"))
        expect gap < 8s
        if made.jobs.has(name) {
          expect gap >= 5s
          last_asked[name] = now
        }
      }
    }
  })
}

test "a stall ends with a connection that held nothing, and isn't saved" {
  with_quick_relay(() => {
    var fleet = Fleet(["prod", "new"])
    for at in 0..4 { expect fleet.search(new_hangs).jobs.has("new") == (at < 3) }

    if each(true, false) {
      fleet.leave("new")
      fleet.join("new", "new")
    } else {
      kill()
      start([])
      fleet = Fleet(["prod", "new"])
    }

    for at in 0..4 { expect fleet.search(new_hangs).jobs.has("new") == (at < 3) }
  })
}

// ## Any mix of hanging, recovering, leaving and commands, beside a plain model

table Worker | ranker: Str {
  ash_1      | "ash"
  ash_2      | "ash"
  elm_1      | "elm"
  elm_2      | "elm"
  oak_1      | "oak"
}

// A round begins on a tick, and takes under half a second. So none is near a job's timeout, which
// comes after 2s here, or near the end of the five seconds after that.
const tick = 1_500ms
const ticks_to_timeout = 2
const ticks_to_trial = 5
const ticks_to_forget_crash = 4

type Event =
  | hang(Worker)
  | recover(Worker)
  | answer_last(Worker)
  | answer_spare(Worker)
  | leave(Worker)
  | rejoin(Worker)

// These are for the worker's ranker.
type Command = baseline(Worker) | no_baseline | pause(Worker) | resume(Worker)

type Burst = Int where 0 <= it <= 10
type Ticks = Int where 1 <= it <= 5
data Round { event: Event, command: Command?, searches: Burst, ticks: Ticks }
type Rounds = List<Round> where it.size <= 12

data HeldJob { id: Text, given_at: Int }

data ModelWorker {
  worker: Worker,
  held: List<HeldJob> = [],
  missed: List<HeldJob> = [],  // The jobs that have timed out since its last answer in time.
  spare: HeldJob? = none,  // The last one that it was sent, unless it has answered that.
  is_suspect: Bool = false,  // It signed in soon after a crash, and hasn't answered in time since.
}

fn ModelWorker.is_stalled(self) -> Bool { @missed.size >= 3 or @is_suspect }

fn ModelWorker.answer_in_time(edit self) {
  @missed.clear()
  @is_suspect = false
}

type Model {
  fleet: Fleet,
  baseline: Text? = none,
  paused: Set<Text> = Set(),
  sites: List<Client> = [],  // Each search has its own, so that searches overlap.
  hung: Set<Worker>,
  connected: List<ModelWorker> = [],  // The one that has waited longest for a job is first.
  timeouts: List<Worker> = [],
  crashes: List<(Worker, Int)> = [],  // Who left while holding a job or a spare, and when.
  now: Int = 0,
}

fn Model.active(self) -> List<ModelWorker> {
  @connected.filter(one => not @paused.has(one.worker.ranker))
}

fn Model.is_passed_over(self, one: ModelWorker) -> Bool {
  one.is_stalled()
    and (not one.held.is_empty() or one.missed.any(job => @now < job.given_at + ticks_to_trial))
    and not @active().all(other => other.is_stalled())
}

fn Model.holds_spare(self, one: ModelWorker) -> Bool {
  one.spare is some(spare) and @now < spare.given_at + ticks_to_timeout
}

fn Model.due_spares(self) -> List<Worker> {
  available = @active().filter(one => not @is_passed_over(one))
  asked = available.min_by(one => (one.is_stalled(), one.held.size)) else return []
  if available.any(one => one.worker.ranker != asked.worker.ranker) { return [] }

  @connected
    .filter(one => one.worker.ranker == asked.worker.ranker and one != asked)
    .filter(one => one.is_stalled() and one.held.is_empty() and not @holds_spare(one))
    .map(one => one.worker)
}

fn Model.check_choice(self, asked: [ModelWorker]) {
  available = @active().filter(one => not @is_passed_over(one))
  rankers = Set.of(available.map(one => copy one.worker.ranker))
  expect asked.size == min(rankers.size, 2)
  expect Set.of(asked.map(one => copy one.worker.ranker)).size == asked.size
  expect asked.all(one => one.is_stalled()) == @active().all(one => one.is_stalled())
  if @baseline is some(name) {
    expect asked.any(one => one.worker.ranker == name) == rankers.has(name)
  }

  // A stalled worker loses its turn only if the search would otherwise have no unstalled one.
  for one in asked {
    line = available.filter(other => other.worker.ranker == one.worker.ranker)
    if line.min_by(other => other.held.size) == one { continue }
    expect line.filter(other => not other.is_stalled()).min_by(other => other.held.size) == one
    expect asked.count(other => not other.is_stalled()) == 1
  }
}

fn Model.search(edit self) {
  var site = Client("FRONTEND {front_token}")
  site.send("SEARCH 2 shoes")
  settle()
  expect site.poll() == if @active().is_empty() { "ERR no_rankers" } else { none }
  @sites.push(site)

  var jobs = List<(ModelWorker, Text)>()
  due_spares = @due_spares()
  for one in @connected.filter(other => not due_spares.has(other.worker)) {
    if @fleet.poll_job(one.worker.name) is some(id) { jobs.push((one, id)) }
  }

  @check_choice(jobs.map(((one, _)) => one))
  for worker in due_spares { @take_spare(worker) }

  for (one, id) in jobs {
    var asked = one
    if @hung.has(one.worker) {
      asked.held.push(HeldJob { id, given_at: @now })
    } else {
      @fleet.answer(one.worker.name, id, "a")
      asked.answer_in_time()
    }

    @connected.retain(other => other.worker != one.worker)
    @connected.push(asked)
  }

  settle()  // Otherwise the next search could overtake these answers.
}

fn Model.take_spare(edit self, worker: Worker) {
  id = @fleet.poll_job(worker.name) else panic("it was sent no spare")
  edit one = @connected.first_where(other => other.worker == worker) else panic("it has left")
  one.spare = HeldJob { id, given_at: @now }
  if not @hung.has(worker) { @apply(:answer_spare(worker)) }
}

fn Model.apply(edit self, event: Event) {
  match event {
    :hang(worker) => @hung.add(worker)
    :recover(worker) => @hung.swap_remove(worker)
    :answer_last(worker) => {
      edit one = @connected.first_where(other => other.worker == worker) else return
      if one.held.pop() is some(job) {
        @fleet.answer(worker.name, job.id, "a")
        one.answer_in_time()
      } else if one.missed.last() is some(late) {
        @fleet.answer(worker.name, late.id, "a")
      }
    }
    :answer_spare(worker) => {
      at = @connected.find_where(one => one.worker == worker) else return
      if @holds_spare(@connected[at]) { @connected[at].answer_in_time() }
      if @connected[at].spare.take() is some(spare) { @fleet.answer(worker.name, spare.id, "z") }
    }
    :leave(worker) => {
      at = @connected.find_where(one => one.worker == worker) else return
      @fleet.leave(worker.name)
      gone = @connected.remove(at)
      @timeouts.grow_by(gone.held.size, worker)
      if not gone.held.is_empty() or @holds_spare(gone) { @crashes.push((worker, @now)) }
    }
    :rejoin(worker) => {
      @apply(:leave(worker))
      @fleet.join(worker.name, worker.ranker)
      is_suspect = @crashes.any(((crashed, tick_of_crash)) => {
        crashed.ranker == worker.ranker and @now < tick_of_crash + ticks_to_forget_crash
      })

      @connected.push(ModelWorker { worker, is_suspect })
    }
  }

  settle()
}

fn Model.give(edit self, command: Command) {
  match command {
    :baseline(worker) => {
      expect @fleet.command("BASELINE {worker.ranker}") == "OK"
      @baseline = worker.ranker
      @paused.swap_remove(worker.ranker)
    }
    :no_baseline => {
      expect @fleet.command("NO_BASELINE") == "OK"
      @baseline = none
    }
    :pause(worker) => {
      reply = @fleet.command("PAUSE {worker.ranker}")
      expect reply == if @baseline == worker.ranker { "ERR baseline" } else { "OK" }
      if reply == "OK" { @paused.add(worker.ranker) }
    }
    :resume(worker) => {
      expect @fleet.command("RESUME {worker.ranker}") == "OK"
      @paused.swap_remove(worker.ranker)
    }
  }
}

fn Model.status(self, name: Str) -> Str {
  if @baseline == name { "baseline" } else if @paused.has(name) { "paused" } else { "active" }
}

fn Model.pass_time(edit self, ticks: Int) {
  @now += ticks
  for edit one in @connected {
    while one.held.first() is some(job) and job.given_at + ticks_to_timeout <= @now {
      one.missed.push(one.held.remove(0))
      @timeouts.push(one.worker)
    }
  }
}

fn check_rounds(hung: [Worker], rounds: [Round]) {
  with_relay(() => {
    var model = Model { fleet: Fleet([]), hung: Set.of(hung) }

    for worker in Worker.all { model.apply(:rejoin(worker)) }

    began = Clock.monotonic()
    for round in rounds {
      model.apply(round.event)
      if round.command is some(command) { model.give(command) }
      for _ in 0..round.searches { model.search() }
      expect Clock.monotonic() < began + tick * model.now + 490ms
      model.pass_time(round.ticks)
      wait(began + tick * model.now - Clock.monotonic())
    }

    model.pass_time(ticks_to_timeout)
    wait(tick * ticks_to_timeout)
    rows = ["ash", "elm", "oak"].map(name => {
      workers = model.connected.count(one => one.worker.ranker == name)
      timeouts = model.timeouts.count(worker => worker.ranker == name)
      "{name} workers={workers} timeouts={timeouts} {model.status(name)}"
    })

    expect model.fleet.rows("RANKERS") == rows

    // No caller gets a spare's results.
    for edit site in model.sites {
      if site.poll() is some(reply) { expect reply == "ERR timed_out" or results_in(reply) == "a" }
    }
  })
}

fn busy_round(event: Event, ticks: Ticks = 2) -> Round {
  Round { event, command: none, searches: 10, ticks }
}

test "however workers hang, each search goes to those that the model allows" (
  hung: [Bool; 5],
  first: Event,
  rounds: Rounds,
) {
  // The first round has enough searches to stall most of those that are hung.
  check_rounds(Worker.all.filter(worker => hung[Int(worker)]), [busy_round(first)] + rounds)
}

test "it does for every set of hung workers, as they stall, are tried again and lose their rivals" {
  hung = Worker.all.filter(_ => each(false, true))
  command: Command? = if each(false, true) { :baseline(:elm_1) } else { none }
  check_rounds(hung, [
    Round { ..busy_round(:answer_last(:oak_1)), command },
    busy_round(:answer_last(:oak_1), 5),
    busy_round(:answer_last(:oak_1), 1),
    busy_round(:answer_last(:ash_1), 5),
    busy_round(:leave(:oak_1), 5),
    busy_round(:leave(:elm_1), 5),
    busy_round(:leave(:elm_2)),
  ])
}

test "it does for a lone ranker's workers, as they answer their spares in time or late" {
  hung = [Worker.ash_1, :ash_2].filter(_ => each(true, false))
  delay: Ticks = each(1, 2, 5)
  check_rounds(hung, [
    Round { ..busy_round(:hang(:oak_1)), command: :pause(:elm_1), searches: 0 },
    Round { ..busy_round(:recover(:oak_1)), command: :pause(:oak_1) },
    busy_round(:answer_last(:ash_1), delay),
    busy_round(:answer_spare(:ash_2), delay),
    busy_round(:recover(:ash_1), delay),
    Round { ..busy_round(:answer_spare(:ash_1)), command: :resume(:oak_1) },
  ])
}

test "it does for workers that sign in after one has left, holding a job, a spare or neither" {
  command: Command? = if each(false, true) { :pause(:elm_1) } else { none }
  returning: Worker = each(:ash_1, :ash_2, :elm_1)
  check_rounds(
    [:ash_1],
    [
      Round { ..busy_round(:leave(:oak_1)), command },
      busy_round(:answer_last(:ash_1), 5),
      busy_round(:answer_last(:ash_1), 5),
      busy_round(:answer_last(:ash_1), each(1, 2)),
      busy_round(:leave(:ash_1), each(3, 4)),
      busy_round(:rejoin(returning), 1),
      busy_round(:rejoin(:ash_1)),
    ],
  )
}
