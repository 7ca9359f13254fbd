test "the third timeout in a row, and each one after it, starts a rest of just five seconds" {
  var health = Health {}, now = Clock.monotonic()
  for _ in 0..2 { health.record_timeout(now) }
  health.record_answer(["a"], 0)
  for _ in 0..2 { health.record_timeout(now) }
  expect not health.is_stalled() and not health.is_passed_over(true, now)

  for _ in 0..2 {
    health.record_timeout(now)
    now += 5s
    expect health.is_passed_over(false, now - 1ms) and not health.is_passed_over(false, now)
    expect health.is_stalled() and health.is_passed_over(true, now + 10_000h)
  }
}

test "an empty answer ends a stall, but only one with results counts as answering" {
  var health = Health {}
  for _ in 0..3 { health.record_timeout(Clock.monotonic()) }

  health.record_answer([], 0)
  expect not health.is_stalled() and health.answering_in is none
  health.record_answer(["a"], 0)
  expect health.answering_in == 0
}

test "a worker starts out stalled for just five seconds after a crash, and has no rest to wait out" {
  crash = Clock.monotonic()
  expect not Health.at_sign_in(none, crash).is_stalled()
  expect not Health.at_sign_in(crash, crash + 5s).is_stalled()

  now = crash + each(0ms, 4_999ms)
  var health = Health.at_sign_in(crash, now)
  expect health.is_passed_over(true, now) and not health.is_passed_over(false, now)
  health.record_timeout(now)
  expect health.is_passed_over(false, now + 4_999ms)
}
