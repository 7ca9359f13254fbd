// Who may connect, and as what.
import net
import server/auth_throttle
import server/config
import ./refusal { Refusal }

pub type Role = ranker | front_end | engineer

pub type Tokens { rankers: config.Tokens, front_ends: config.Tokens, engineers: config.Tokens }

pub fn read_tokens() -> Tokens {
  rankers = config.tokens_from_env("RANKER_TOKENS")
  front_ends = config.tokens_from_env("FRONTEND_TOKENS")
  engineers = config.tokens_from_env("ENGINEER_TOKENS")

  // A front end that could also rank, or watch the tallies move, would learn who picked what.
  if front_ends.overlaps(rankers) or front_ends.overlaps(engineers) {
    fail config.exit_error(2, "a token in FRONTEND_TOKENS can't have another role too")
  }

  Tokens { rankers, front_ends, engineers }
}

// Returns the name of the token's owner, if it's a token for this role.
pub fn Tokens.verify(self, socket: net.Conn, role: Role, token: Str) -> Text {
  accepted = match role {
    :ranker => @rankers
    :front_end => @front_ends
    :engineer => @engineers
  }

  match auth_throttle.verify_token_text(socket, token, accepted) {
    :valid(owner) => owner
    :invalid => fail Refusal.denied
    :try_later => fail Refusal.try_later
  }
}
