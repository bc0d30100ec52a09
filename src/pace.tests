test "a stint is over once its tests are made, but only too many words pause a step" {
  stint = Stint.new(Effort { tests: 5, words: 70 }, 10)
  expect not stint.is_over(Effort { tests: 14, words: 3069 })

  many_tests = Effort { tests: 15, words: 3069 }
  expect stint.is_over(many_tests) and not stint.must_pause(many_tests)

  many_words = Effort { tests: 6, words: 3070 }
  expect stint.is_over(many_words) and stint.must_pause(many_words)
}

test "an allowance saves up for a job that costs more than one round gives" {
  var allowance = Allowance.new(30)
  expect not allowance.buy(50) and allowance.tests == 30
  allowance.add(30)
  expect allowance.buy(50) and allowance.tests == 10
}
