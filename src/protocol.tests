test "a search has a limit from 1 to 100, and text" {
  expect parse_front_end_request("SEARCH 1 a b") == :search(Query { limit: 1, text: "a b" }, none)
  expect parse_front_end_request("SEARCH 100 {"q".repeat(4_096)}") is not none

  for arguments in [
    "",
    "5",
    "5  ",
    "0 q",
    "101 q",
    "-1 q",
    "99999999999999999999 q",
    "5 {"q".repeat(4_097)}",
  ] {
    expect parse_front_end_request("SEARCH {arguments}") is none
  }
}

test "a search's text can't smuggle a line to a ranker" {
  line_break = each("\r", "\u{b}", "\u{1c}", "\u{85}", "\u{2028}", "\u{2029}")
  expect parse_front_end_request("SEARCH 5 a{line_break}RANK 1 1 b") is none
}

test "a ranking has up to 100 results of up to 256 bytes" {
  expect parse_ranked("RANKED 7") == Ranked { job: JobId(7), ranking: [] }

  longest = "RANKED {Int.max_value()}" + " {"r".repeat(256)}".repeat(100)
  expect longest.size <= max_line_size
  expect parse_ranked(longest)?.ranking.size == 100
  for line in ["RANKED", "RANKED x a", "RANK 1 a", "{longest}r", "{longest} r"] {
    expect parse_ranked(line) is none
  }
}

test "no line makes a parser panic" (rest: List<u8>) {
  for command in [
    "", "RANKER t ", "SEARCH ", "SEARCH 5 ", "RANKED ", "RANKED 1 ", "CONTESTS ", "BASELINE ",
    "PAUSE ", "RESUME ", "PINNED ", "PINNED a ", "PINNED a 5 ",
  ] {
    line = concat([command, rest])
    _ = (parse_greeting(line), parse_ranked(line))
    _ = (parse_front_end_request(line), parse_engineer_request(line))
  }
}
