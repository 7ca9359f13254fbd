// Parses the lines that clients send. Each parser returns none for a malformed line.
import ./terms { RankerName }

// The first line of a connection.
pub type Greeting = | ranker(token: Text, name: RankerName)

pub fn parse_greeting(line: [u8]) -> Greeting? {
  match (try line.utf8()).words().list() {
    ["RANKER", token, name] => :ranker(token, try RankerName.of(name))
    else => none
  }
}
