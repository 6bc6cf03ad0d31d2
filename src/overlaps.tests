test "logs that each settle a part of the order give all of it" {
  logs: List<List<Int>> = [[1, 2], [2, 3], [3, 4]]
  first = each(0..3)
  named = logs[first..] + logs[..first]
  expect merge(named) == [1, 2, 3, 4] and merge(named.reversed()) == [1, 2, 3, 4]
}

test "a repeated row is matched with whichever copy keeps both orders" {
  expect merge([[2, 1], [1, 2, 1]]) == [1, 2, 1]
  expect merge([[1, 2, 1], [3, 1, 2]]) == [3, 1, 2, 1]
  expect merge([[2, 3, 1, 2], [1, 2, 3, 1]]) == [1, 2, 3, 1, 2]
}

test "where no log settles the order, the one that's named first goes first" {
  expect merge([[2], [1, 3]]) == [2, 1, 3]
  expect merge([[1, 3], [2]]) == [1, 3, 2]
  expect merge([[1, 3], [2, 3]]) == [1, 2, 3]
}

test "of logs that disagree, the longest wins, and then the one that's named first" {
  expect merge([[3, 2], [1, 2, 3]]) == [1, 2, 3]
  expect merge([[2, 1], [1, 2]]) == [2, 1]
}

test "logs that disagree about some rows still settle the others" {
  expect merge([[1, 2, 3, 5], [2, 1, 4, 5]]) == [1, 2, 3, 4, 5]
}

test "logs that disagree about many equal rows don't take long" {
  (ones, twos) = (List.filled(40, 1), List.filled(40, 2))
  expect merge([ones + [2], twos + [1]]).size == 80
}
