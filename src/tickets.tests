import ./samples { sample_ticket }

test "a schedule counts backward through the breed's incubation" {
  expect Schedule.for_delivery(100, :pekin, 0) == Schedule { set: 72, move: 97, delivery: 100 }
  expect Schedule.for_delivery(100, :muscovy, 0) == Schedule { set: 65, move: 96, delivery: 100 }
}

test "eggs can be set today, but not yesterday" {
  expect Schedule.for_delivery(100, :pekin, today: 72) is not none
  expect Schedule.for_delivery(100, :pekin, today: 73) is none
}

test "a batch is in both machines on the day that it's moved" {
  ticket = sample_ticket(1, 25, set: 100)
  expect [99, 100, 125, 126].map(day => ticket.trays_in("S", day)) == [0, 3, 3, 0]
  expect [124, 125, 128, 129].map(day => ticket.trays_in("H", day)) == [0, 3, 3, 0]
}

test "eggs keep for a week, and can't be set before they're laid" {
  whole = sample_ticket(1, 25, set: 100)
  laid = each(92, 93, 100, 101)
  expect Ticket { ..whole, eggs: Map.of_pairs([(laid, 25)]) }.is_complete() == (laid is 93 | 100)
}

test "a ticket that's short of an egg or a machine isn't complete" {
  whole = sample_ticket(1, 25, set: 100)
  expect not Ticket { ..whole, eggs: Map.of_pairs([(100, 24)]) }.is_complete()

  var loads = copy whole.loads
  _ = loads.swap_remove(each("S", "H"))
  expect not Ticket { ..whole, loads }.is_complete()
}
