test "a team that has used up its names can still use the old ones, and other teams go on" {
  var saved = State {}
  for number in 0..max_rankers_per_team { saved.enroll("r{number}", "red") }

  expect saved.enroll("more", "red") fails :too_many
  saved.enroll("r0", "red")
  saved.enroll("more", "blue")
}
