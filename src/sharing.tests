fn need(people: People, has: Holding, least: Liters = 0, most: Liters = 100_000) -> Need {
  Need { people, has, least, most }
}

test "empty tanks share a load in proportion to their people" {
  expect divide(8000, [need(100, 0), need(300, 0)]) == [2000, 6000]
}

test "those who have less per person catch up first" {
  expect divide(1000, [need(100, 2000), need(100, 0)]) == [0, 1000]
  expect divide(5000, [need(100, 2000), need(100, 0)]) == [1500, 3500]
}

test "what one tank has no room for goes to the others, and then stays in the truck" {
  expect divide(6000, [need(500, 0, most: 1000), need(100, 0)]) == [1000, 5000]
  expect divide(6000, [need(500, 0, most: 1000), need(100, 0, most: 2000)]) == [1000, 2000]
  expect divide(6000, []).is_empty()
}

test "each stop gets its least in turn, however much it has" {
  needs = [need(1, 9000, least: 100), need(900, 0, least: 100), need(900, 0, least: 100)]
  expect divide(150, needs) == [100, 50, 0]
  expect divide(1100, needs) == [100, 500, 500]
}

test "in a tie, the odd liter goes to the earlier stop" {
  expect divide(5, [need(7, 0), need(7, 0)]) == [3, 2]
}
