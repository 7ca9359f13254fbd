// A scene's own connections, which go by name. Use these to send raw bytes, to see the relay close
// a connection, or inside `simulate`, and a Fleet otherwise. They read whenever they write, and
// linger for 100ms after each reply, so they can't test pace or timing.
import server/scenarios { close, write_bytes }
import ./relay { engineer_token, front_token, id_in, red_token }

// Sends a line on the named connection, which stays open. Returns the reply, which is empty if
// there wasn't one.
pub fn send(connection: Str, line: Str) -> Text {
  write_bytes(connection, "{line}\n", 10s).bytes().utf8_lossy().trim_end()
}

// Like `send`, for a line that has to end the connection.
pub fn send_last(connection: Str, line: Str) -> Text {
  reply = write_bytes(connection, "{line}\n", 10s)
  expect reply.is_closed()
  reply.bytes().utf8_lossy().trim_end()
}

// Sends text that gets no reply yet, and returns whatever arrives meanwhile.
pub fn post(connection: Str, text: Str) -> Text {
  write_bytes(connection, text, 50ms).bytes().utf8_lossy().trim_end()
}

pub fn receive(connection: Str, timeout: Duration = 10s) -> Text {
  write_bytes(connection, "", timeout).bytes().utf8_lossy().trim_end()
}

// Signs in a front end on the connection "site", and each ranker on a connection of its name.
pub fn connect(rankers: [Str]) {
  expect send("site", "FRONTEND {front_token}") == "OK"
  for name in rankers { expect send(name, "RANKER {red_token} {name}") == "OK" }
}

pub fn answer_next_job(ranker: Str, results: Str) {
  expect post(ranker, "RANKED {id_in(receive(ranker))} {results}\n") == ""
}

// Makes a search, with each of these rankers answering as given. Returns the reply.
pub fn search(answers: [(Str, Str)], limit: Int = 4) -> Text {
  expect post("site", "SEARCH {limit} shoes\n") == ""
  for (ranker, results) in answers { answer_next_job(ranker, results) }

  receive("site")
}

// Makes one request as an engineer.
pub fn report(request: Str) -> Text {
  expect send("engineer", "ENGINEER {engineer_token}") == "OK"
  reply = send("engineer", request)
  close("engineer")
  reply
}
