// Starts the real main on a simulated network, disk and clock, and reads its lines.
import server/scenarios { wait }
import ../main

pub const red_token = "red-team-0123456789"
pub const blue_token = "blue-team-0123456789"
pub const front_token = "front-end-0123456789"
pub const engineer_token = "engineer-0123456789"

pub const click_window = 2m

pub fn with_relay(timeout: Duration = 2s, window: Duration = click_window, scene: fn()) {
  scenarios.run(
    main.main,
    settings: [
      "--listen",
      "127.0.0.1:8090",
      "--timeout",
      "{timeout}",
      "--click-window",
      "{window}",
      "RANKER_TOKENS=red:{red_token},blue:{blue_token}",
      "FRONTEND_TOKENS=site:{front_token}",
      "ENGINEER_TOKENS=ann:{engineer_token}",
    ],
    scene,
  )
}

pub const quick_timeout = 200ms
pub const quick_window = 3s

pub fn with_quick_relay(scene: fn()) { with_relay(quick_timeout, quick_window, scene) }

// Waits until every search so far has been tallied, and any loser retired.
pub fn wait_for_tallies(window: Duration = quick_window) { wait(window + 2s) }

// Returns the job's number in a RANK line, or the search's id in a RESULTS line.
pub fn id_in(line: Str) -> Text { line.words().get(1) else panic("the line has no id") }

pub fn results_in(line: Str) -> Text {
  expect line.starts_with("RESULTS ")
  line.words().list()[2..].join(" ")
}

pub fn sorted_results(reply: Str) -> Text { results_in(reply).words().list().sorted().join(" ") }

pub fn search_line(limit: Int, pin: Str?) -> Text {
  if pin is some(id) { "PINNED {id} {limit} shoes" } else { "SEARCH {limit} shoes" }
}
