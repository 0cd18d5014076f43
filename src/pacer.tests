test "searches are owed the time that a request held them up, and a later search isn't" {
  var pacer = Pacer()
  pacer.yield_after_request(held_up: 0s, is_searching: true)  // A SEARCH.
  expect pacer.may_answer(is_searching: true)

  pacer.yield_after_request(held_up: 2s, is_searching: true)  // An ADD, on a slow disk.
  expect not pacer.may_answer(is_searching: true)

  pacer.yield_after_round(is_request_waiting: true, is_searching: false)  // The search ends.
  expect pacer.may_answer(is_searching: false)

  pacer.yield_after_request(held_up: 0s, is_searching: true)  // Another SEARCH.
  expect pacer.may_answer(is_searching: true)
}
