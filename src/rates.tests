fn pekin(hatch_day: Day, set: BatchCount, fertile: BatchCount, hatched: BatchCount) -> Batch {
  Batch { breed: :pekin, hatch_day, set, fertile, hatched }
}

test "part of an egg counts as a whole one" {
  rates = Rates { set: 100, fertile: 88, hatched: 70, batches: 1 }
  expect rates.eggs_to_set(700) == 1000 and rates.eggs_to_move(700) == 880
  expect rates.eggs_to_set(701) == 1002 and rates.eggs_to_move(701) == 882
  expect rates.eggs_to_set(1) == 2 and rates.eggs_to_move(1) == 2
}

test "the largest order at the worst rates doesn't overflow" {
  rates = Rates { set: 50_000_000, fertile: 50_000_000, hatched: 1, batches: 5 }
  expect rates.eggs_to_move(1_000_000) == 50_000_000_000_000
}

test "a breed with no records of its own starts from its usual rates" {
  expect recent([pekin(1, 10, 10, 10)], :muscovy)
    == Rates { set: 100, fertile: 82, hatched: 60, batches: 0 }
  expect recent([], each(Breed.all)) is not none
}

test "a large batch counts for more than a small one" {
  expect recent([pekin(1, 1000, 900, 800), pekin(2, 10, 1, 0)], :pekin)
    == Rates { set: 1010, fertile: 901, hatched: 800, batches: 2 }
}

test "the fertile share of any number of eggs is rounded up" {
  rates = Rates { set: 3500, fertile: 3100, hatched: 2460, batches: 2 }
  expect [0, 1, 35, 36, 400].map(eggs => Int(rates.fertile_from(eggs))) == [0, 1, 31, 32, 355]
}

test "only the five latest hatches count, in whatever order they were entered" {
  batches = [9, 3, 8, 1, 7, 5, 6].map(day => pekin(day, 100, 90, day))
  expect recent(batches, :pekin) == Rates { set: 500, fertile: 450, hatched: 35, batches: 5 }
}

test "of batches that hatched on one day, those entered last count" {
  batches = [1, 2, 3, 4, 5, 6].map(hatched => pekin(1, 100, 90, hatched))
  expect recent(batches, :pekin)?.hatched == 20
}

expect recent([pekin(1, 100, 90, 0)], :pekin) is none
