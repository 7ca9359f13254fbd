// The lines of the protocol, which README.md describes, apart from a bare `OK` and the refusals in
// refusal.stet. Each parser returns none for a malformed line.
import ./commands { Command }
import ./pool { JobId }
import ./state { Ranker }
import ./tally { Tally }
import ./terms { Limit, Query, QueryText, RankerName, Ranking, ResultId }

pub const max_greeting_size = 1_024
pub const max_line_size = 32 << 10  // The longest ranking fits in this.

// The first line of a connection.
pub type Greeting =
  | ranker(token: Text, name: RankerName)
  | front_end(token: Text)
  | engineer(token: Text)

pub type FrontEndRequest =
  | search(query: Query, pin: ResultId?)
  | click(search_id: Text, id: ResultId)

pub type EngineerRequest = rankers | contests(RankerName) | standings | command(Command)

pub data Ranked { job: JobId, ranking: Ranking }

pub fn parse_greeting(line: [u8]) -> Greeting? {
  match (try line.utf8()).words().list() {
    ["RANKER", token, name] => :ranker(token, try RankerName.of(name))
    ["FRONTEND", token] => :front_end(token)
    ["ENGINEER", token] => :engineer(token)
    else => none
  }
}

pub fn parse_front_end_request(line: [u8]) -> FrontEndRequest? {
  (command, arguments) = (try line.utf8()).cut(' ')
  match command {
    "SEARCH" => :search(try parse_query(try arguments), none)
    "PINNED" => parse_pinned(try arguments)
    "CLICK" => match (try arguments).words().list() {
      [search_id, id] => :click(search_id, try ResultId.of(id))
      else => none
    }
    else => none
  }
}

fn parse_pinned(arguments: Str) -> FrontEndRequest? {
  (pin, rest) = arguments.cut(' ')
  query = try parse_query(try rest)
  if query.limit < 2 { return none }  // The limit counts the pin.
  :search(query, try ResultId.of(pin))
}

fn parse_query(arguments: Str) -> Query? {
  (limit, text) = arguments.cut(' ')
  Query { limit: try Limit.of(try limit.parse_digits(10)), text: try QueryText.of(try text) }
}

pub fn parse_engineer_request(line: [u8]) -> EngineerRequest? {
  match (try line.utf8()).words().list() {
    ["RANKERS"] => :rankers
    ["CONTESTS", name] => :contests(try RankerName.of(name))
    ["STANDINGS"] => :standings
    ["BASELINE", name] => :command(:baseline(try RankerName.of(name)))
    ["NO_BASELINE"] => :command(:no_baseline)
    ["PAUSE", name] => :command(:pause(try RankerName.of(name)))
    ["RESUME", name] => :command(:resume(try RankerName.of(name)))
    else => none
  }
}

pub fn parse_ranked(line: [u8]) -> Ranked? {
  words = (try line.utf8()).words().list()
  ["RANKED", job, ..] = words else return none

  var results = List<ResultId>()
  for word in words[2..] { results.push(try ResultId.of(word)) }

  Ranked { job: JobId(try job.parse_digits(10)), ranking: try Ranking.of(results) }
}

// This is the line for a job, and for a spare.
pub fn rank_line(job: JobId, query: Query) -> Text {
  "RANK {Int(job)} {query.limit} {query.text}\n"
}

// A search that wasn't saved has no id.
pub fn results_line(search_id: Text?, results: [ResultId]) -> Text {
  var line = "RESULTS {search_id else "-"}"
  for id in results { line.add(" {id}") }

  line + "\n"
}

pub fn listing(rows: [Text]) -> Text { "OK {rows.size}\n" + rows.map(row => "{row}\n").join("") }

pub fn ranker_row(name: RankerName, ranker: Ranker, workers: Size, is_baseline: Bool) -> Text {
  status = if ranker.retired_by is some(winner) {
    "retired_by={winner}"
  } else if ranker.is_paused {
    "paused"
  } else if is_baseline {
    "baseline"
  } else {
    "active"
  }

  "{name} workers={workers} timeouts={ranker.timeouts} {status}"
}

pub fn contest_row(rival: RankerName, tally: Tally) -> Text {
  "{rival} wins={tally.wins} losses={tally.losses} ties={tally.ties} unclicked={tally.unclicked}"
}

pub fn standing_row(name: RankerName, tally: Tally) -> Text {
  "{name} wins={tally.wins} losses={tally.losses} verdict={tally.standing().name}"
}
