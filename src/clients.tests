// Helpers for the tests that run the real main on a simulated network, disk and clock.
import server/scenarios { close, write_bytes }
import ./main

pub const red_token = "red-team-0123456789"
pub const blue_token = "blue-team-0123456789"
pub const front_token = "front-end-0123456789"
pub const engineer_token = "engineer-0123456789"

pub const click_window = 2m

pub fn with_relay(timeout: Duration = 2s, window: Duration = click_window, scene: fn()) {
  scenarios.run(
    main.main,
    settings: [
      "--listen",
      "127.0.0.1:8090",
      "--timeout",
      "{timeout}",
      "--click-window",
      "{window}",
      "RANKER_TOKENS=red:{red_token},blue:{blue_token}",
      "FRONTEND_TOKENS=site:{front_token}",
      "ENGINEER_TOKENS=ann:{engineer_token}",
    ],
    scene,
  )
}

pub const quick_timeout = 200ms
pub const quick_window = 3s

pub fn with_quick_relay(scene: fn()) { with_relay(quick_timeout, quick_window, scene) }

// Sends a line on the named connection, which stays open. Returns the reply, which is empty if
// there wasn't one.
pub fn send(connection: Str, line: Str) -> Text {
  write_bytes(connection, "{line}\n", 10s).bytes().utf8_lossy().trim_end()
}

// Like `send`, for a line that has to end the connection.
pub fn send_last(connection: Str, line: Str) -> Text {
  reply = write_bytes(connection, "{line}\n", 10s)
  expect reply.is_closed()
  reply.bytes().utf8_lossy().trim_end()
}

// Sends text that gets no reply yet, and returns whatever arrives meanwhile.
pub fn post(connection: Str, text: Str) -> Text {
  write_bytes(connection, text, 50ms).bytes().utf8_lossy().trim_end()
}

pub fn receive(connection: Str, timeout: Duration = 10s) -> Text {
  write_bytes(connection, "", timeout).bytes().utf8_lossy().trim_end()
}

// Signs in a front end on the connection "site", and each ranker on a connection of its name.
pub fn connect(rankers: [Str]) {
  expect send("site", "FRONTEND {front_token}") == "OK"
  for name in rankers { expect send(name, "RANKER {red_token} {name}") == "OK" }
}

// Returns the job's number in a RANK line, or the search's id in a RESULTS line.
pub fn id_in(line: Str) -> Text { line.words().get(1) else panic("the line has no id") }

pub fn results_in(line: Str) -> Text {
  expect line.starts_with("RESULTS ")
  line.words().list()[2..].join(" ")
}

pub fn answer_next_job(ranker: Str, results: Str) {
  expect post(ranker, "RANKED {id_in(receive(ranker))} {results}\n") == ""
}

pub fn search_line(limit: Int, pin: Str?) -> Text {
  if pin is some(id) { "PINNED {id} {limit} shoes" } else { "SEARCH {limit} shoes" }
}

// Makes a search, with each of these rankers answering as given. Returns the reply.
pub fn search(answers: [(Str, Str)], limit: Int = 4) -> Text {
  expect post("site", "SEARCH {limit} shoes\n") == ""
  for (ranker, results) in answers { answer_next_job(ranker, results) }

  receive("site")
}

// Makes one request as an engineer.
pub fn report(request: Str) -> Text {
  expect send("engineer", "ENGINEER {engineer_token}") == "OK"
  reply = send("engineer", request)
  close("engineer")
  reply
}
