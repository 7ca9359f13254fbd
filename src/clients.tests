// Helpers for the tests that run the real main on a simulated network, disk and clock.
import server/scenarios { write_bytes }
import ./main

pub const red_token = "red-team-0123456789"
pub const blue_token = "blue-team-0123456789"
pub const front_token = "front-end-0123456789"
pub const engineer_token = "engineer-0123456789"

pub fn with_relay(scene: fn()) {
  scenarios.run(
    main.main,
    settings: [
      "--listen",
      "127.0.0.1:8090",
      "RANKER_TOKENS=red:{red_token},blue:{blue_token}",
      "FRONTEND_TOKENS=site:{front_token}",
      "ENGINEER_TOKENS=ann:{engineer_token}",
    ],
    scene,
  )
}

// Sends a line on the named connection, which stays open. Returns the reply, which is empty if
// there wasn't one.
pub fn send(connection: Str, line: Str) -> Text {
  write_bytes(connection, "{line}\n", 10s).bytes().utf8_lossy().trim_end()
}

// Like `send`, for a line that has to end the connection.
pub fn send_last(connection: Str, line: Str) -> Text {
  reply = write_bytes(connection, "{line}\n", 10s)
  expect reply.is_closed()
  reply.bytes().utf8_lossy().trim_end()
}
