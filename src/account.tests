import ./helpers/shorthand { minutes, span, span_list }

test "a minute that two shifts want goes to the first that asks" {
  var account = Account(Timecard(minutes("6 18"), [:entry, :exit]))
  expect account.credit(0, span("7-14")) == span_list("7-14")
  expect account.credit(1, span("12-16")) == span_list("14-16")
  expect account.credit(2, span("7-14")).is_empty()
  expect account.credits
    == [Credit { shift: 0, span: span("7-14") }, Credit { shift: 1, span: span("14-16") }]
  expect account.spare == span_list("6-7 16-18")
}
