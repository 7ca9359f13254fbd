// Greetings, tokens and the names of rankers.
import tasks
import server/scenarios { checkpoint, power_loss, send_sigterm, start }
import ../helpers/connections { send, send_last }
import ../helpers/relay { blue_token, engineer_token, front_token, red_token, with_relay }

with scenarios

test "a connection has to begin with a greeting and a token for its role" {
  with_relay(() => {
    expect send_last("a", "HELLO\nRANKER {red_token} old") == "ERR bad_line"
    expect send_last("b", "RANKER {red_token} Old!") == "ERR bad_line"
    expect send_last("c", "RANKER {"x".repeat(2_000)} old") == "ERR bad_line"
    expect send_last("d", "RANKER guess old") == "ERR denied"
    expect send_last("e", "RANKER {front_token} old") == "ERR denied"
    expect send_last("f", "FRONTEND {red_token}") == "ERR denied"
    expect send("g", "RANKER {red_token} old") == "OK"
  })
}

test "a malformed request ends its connection, in any role" {
  with_relay(() => {
    (greeting, request) = each(
      ("FRONTEND {front_token}", "CLICK id"),
      ("FRONTEND {front_token}", "CLICK id a b"),
      ("ENGINEER {engineer_token}", "SEARCH 4 shoes"),
      ("RANKER {red_token} old", "CONTESTS old"),
    )
    expect send("client", greeting) == "OK"
    expect send_last("client", request) == "ERR bad_line"
  })
}

test "a ranker's name stays with its team, even after a power failure" {
  with_relay(() => {
    expect send("a", "RANKER {red_token} old") == "OK"
    power_loss()
    start([])
    expect send_last("b", "RANKER {blue_token} old") == "ERR taken"
    expect send("c", "RANKER {red_token} old") == "OK"
  })
}

test "when two teams ask for a name at once, one gets it" {
  with_relay(() => {
    replies = simulate(only: [], () => {
      tasks.map([red_token, blue_token], token => send(token, "RANKER {token} new"))
    })

    expect replies.sorted() == ["ERR taken", "OK"]
  })
}

test "the relay won't start if a front end's token has another role" {
  with_relay(() => {
    send_sigterm()
    since = checkpoint()
    start(["{each("RANKER_TOKENS", "ENGINEER_TOKENS")}=spy:{front_token}"])
    expect since.exit_codes() == [2]
  })
}
