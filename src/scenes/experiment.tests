// Runs generated experiments through the real main, beside a plain model of the spec.
import server/scenarios { close, power_loss, start, wait }
import ../helpers/connections { connect, post, receive, report, search, send }
import ../helpers/relay {
  click_window, id_in, results_in, search_line, wait_for_tallies, with_relay,
}

with scenarios

// Each ranker's results begin with its name, so the model can see who picked them.
table Ranker | results: Str {
  ash        | "ash-1 ash-2 ash-3"
  elm        | "elm-1 elm-2 elm-3"
  oak        | "oak-1"
}

// A front end may pin a result that a ranker returns too.
table Pin  | id: Str {
  unranked | "sale"
  ash_best | "ash-1"
  elm_last | "elm-3"
  oak_only | "oak-1"
}

type Position = Int where 0 <= it < 4
type Clicks = List<Position> where it.size <= 4
type Age = Int where 0 <= it < 3  // How many searches have been made since.

// Only one ranker is ever paused, so every search has two to ask.
table Command   | line: Str {
  make_baseline | "BASELINE ash"
  move_baseline | "BASELINE elm"
  no_baseline   | "NO_BASELINE"
  pause         | "PAUSE oak"
  resume        | "RESUME oak"
}

type Action =
  | search(late: Ranker?, clicks: Clicks)
  | pinned(pin: Pin, late: Ranker?, clicks: Clicks)
  | click(Age, Position)
  | command(Command)
  | close_windows
  | crash

// These few take less time than a click window, so only `:close_windows` closes one.
type Actions = List<Action> where it.size <= 12

data ModelSearch {
  id: Text,
  pin: Pin?,
  results: List<Text>,
  in_time: List<Ranker>,
  clicked: Set<Text> = Set(),
  is_open: Bool = true,
}

fn ModelSearch.click(edit self, position: Position) {
  id = @results.get(position) else "unseen"
  reply = send("site", "CLICK {@id} {id}")
  expect reply
    == if not @is_open { "ERR expired" } else if id == "unseen" { "ERR not_shown" } else { "OK" }
  if reply == "OK" { @clicked.add(id) }
}

// The results that this ranker could put below the pin.
fn Ranker.offers(self, pin: Pin?) -> List<Str> { @results.words().filter(id => id != pin?.id) }

fn ModelSearch.credit(self, ranker: Ranker) -> Int {
  places = @in_time.map(asked => asked.offers(@pin).size).min() else panic("nobody answered")
  below_pin = @results.filter(id => id != @pin?.id)
  below_pin.first_items(places).count(id => @clicked.has(id) and id.starts_with(ranker.name))
}

// Makes a search and its clicks. If `late` is asked, it answers only after the front end has had
// its reply.
fn make_search(pin: Pin?, late: Ranker?, clicks: Clicks) -> ModelSearch {
  expect post("site", "{search_line(4, pin?.id)}\n") == ""
  var in_time = List<Ranker>(), late_answers = List<(Ranker, Text)>()
  for ranker in Ranker.all {
    job = receive(ranker.name, 10ms)
    if job == "" { continue }
    answer = "RANKED {id_in(job)} {ranker.results}\n"
    if late == ranker {
      late_answers.push((ranker, answer))
    } else {
      expect post(ranker.name, answer) == ""
      in_time.push(ranker)
    }
  }

  reply = receive("site")
  for (ranker, answer) in late_answers { expect post(ranker.name, answer) == "" }
  expect in_time.size + late_answers.size == 2
  if not late_answers.is_empty() { wait(5s) }  // If it has stalled, it's passed over until then.

  results: List<Text> = results_in(reply).words().map(id => copy id)
  var offered = in_time.flat_map(ranker => ranker.offers(pin))
  if pin is some(pinned) {
    expect results[0] == pinned.id
    offered.push(pinned.id)
  }

  expect Set.of(results).size == results.size and results.size == min(4, offered.size)
  expect results.all(id => offered.has(id))
  var search = ModelSearch { id: id_in(reply), pin, results, in_time }
  for position in clicks { search.click(position) }

  search
}

fn contests(model: [ModelSearch], ranker: Ranker) -> Text {
  var rows = List<Text>()
  for rival in Ranker.all.filter(other => other != ranker) {
    met = model.filter(search => {
      not search.is_open and search.in_time.has(ranker) and search.in_time.has(rival)
    })

    if met.is_empty() { continue }

    wins = met.count(search => search.credit(ranker) > search.credit(rival))
    losses = met.count(search => search.credit(ranker) < search.credit(rival))
    unclicked = met.count(search => search.clicked.is_empty())
    ties = met.size - wins - losses - unclicked
    rows.push("\n{rival.name} wins={wins} losses={losses} ties={ties} unclicked={unclicked}")
  }

  "OK {rows.size}" + rows.join("")
}

fn close_windows(edit model: List<ModelSearch>) {
  wait_for_tallies(click_window)
  for edit search in model { search.is_open = false }
  for ranker in Ranker.all {
    expect report("CONTESTS {ranker.name}") == contests(model, ranker)
  }
}

fn check_experiment(actions: [Action]) {
  names = Ranker.all.map(ranker => ranker.name)
  with_relay(() => {
    connect(names)
    var model = List<ModelSearch>()
    for action in actions {
      match action {
        :search(late, clicks) => model.push(make_search(none, late, clicks))
        :pinned(pin, late, clicks) => model.push(make_search(pin, late, clicks))
        :click(age, position) => if age < model.size { model[model.size - 1 - age].click(position) }
        :command(command) => { expect report(command.line) == "OK" }
        :close_windows => close_windows(edit model)
        :crash => {
          power_loss()
          start([])
          close("site")
          for name in names { close(name) }
          connect(names)
        }
      }
    }

    close_windows(edit model)
  })
}

test "three rankers' tallies agree with a plain model" (actions: Actions) {
  check_experiment(actions)
}

test "they agree when every pair has searches in one batch, across crashes" {
  var actions = List<Action>()
  for _ in 0..6 {
    actions.extend([
      :search(none, [0, 0, 1]),
      :search(none, [2]),
      :search(none, []),
      :search(:elm, [0, 3]),
      :search(none, [1, 2, 3]),
      :crash,
      :click(0, 0),
      :click(2, 1),
      :close_windows,
      :click(1, 0),
    ])
  }

  check_experiment(actions)
}

test "they agree when a command comes between a search's clicks" {
  var actions = List<Action>()
  for command in Command.all {
    actions.extend([:search(none, [0]), :command(command), :click(0, 2)])
  }

  check_experiment(actions)
}

test "they agree for every pin, whichever place is clicked" {
  pin = each(Pin.all)
  check_experiment(List.filled_by(24, at => Action.pinned(pin, none, [at % 4])))
}
