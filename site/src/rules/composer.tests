import ./model

test "a seed always gives the same case, and different seeds differ" {
  expect compose(7).lesson == compose(7).lesson and compose(7).lesson != compose(8).lesson
}

test "in a composed case, deduction clears just the neighbors that brute force does" {
  set_time_limit(120s)
  model.expect_fair(compose(each(0..12)))
}
