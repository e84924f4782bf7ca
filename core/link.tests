test "a lost command is sent again, up to three times in all" {
  Link.exchange.answer_next(each(:lost, :timed_out, :malformed))
  Link.exchange.answer_next(:lost)
  Link.exchange.answer_next(:answer(7))
  expect ask(:level, 5) == 7
  expect Link.exchange.calls.map(call => call.args.command) == [0o04_05_00, 0o04_05_00, 0o04_05_00]

  for _ in 0..3 { Link.exchange.answer_next(:lost) }
  expect ask(:level, 5) fails :no_answer
}

test "a refused or canceled command isn't sent again" {
  Link.exchange.answer_next(:refused)
  expect ask(:level) fails :was_reset
  Link.exchange.answer_next(:canceled)
  expect ask(:level) fails :canceled
}
