fn ids(log: [Int]) -> List<RowId> { log.map(index => RowId { index }) }
fn merged(logs: [List<Int>]) -> List<Int> { merge(logs.map(log => ids(log))).map(id => id.index) }

test "logs that each settle a part of the order give all of it" {
  logs: List<List<Int>> = [[1, 2], [2, 3], [3, 4]]
  first = each(0..3)
  named = logs[first..] + logs[..first]
  expect merged(named) == [1, 2, 3, 4] and merged(named.reversed()) == [1, 2, 3, 4]
}

test "a repeated row is matched with whichever copy keeps both orders" {
  expect merged([[2, 1], [1, 2, 1]]) == [1, 2, 1]
  expect merged([[1, 2, 1], [3, 1, 2]]) == [3, 1, 2, 1]
  expect merged([[2, 3, 1, 2], [1, 2, 3, 1]]) == [1, 2, 3, 1, 2]
}

test "where no log settles the order, the one that's named first goes first" {
  expect merged([[2], [1, 3]]) == [2, 1, 3]
  expect merged([[1, 3], [2]]) == [1, 3, 2]
  expect merged([[1, 3], [2, 3]]) == [1, 2, 3]
}

test "of logs that disagree, the longest wins, and then the one that's named first" {
  expect merged([[3, 2], [1, 2, 3]]) == [1, 2, 3]
  expect merged([[2, 1], [1, 2]]) == [2, 1]
}

test "logs that disagree about some rows still settle the others" {
  expect merged([[1, 2, 3, 5], [2, 1, 4, 5]]) == [1, 2, 3, 4, 5]
}

test "logs that disagree about many equal rows don't take long" {
  (ones, twos) = (List.filled(40, 1), List.filled(40, 2))
  expect merged([ones + [2], twos + [1]]).size == 80
}

type Index = Int where 0 <= it <= 2
type Log = List<Index> where it.size <= 6

test "each choice uses up one copy of its row, and leaves the end of every log" (
  written: [Log; 3],
) {
  logs = written.map(log => log.map(index => RowId { index }))
  var queues = logs.map(log => Queue(log))
  while choices(queues).last() is some(chosen) {
    before = copy queues
    take_copy(edit queues, chosen)
    for row in ids([0, 1, 2]) {
      expect most_copies(queues, row) == most_copies(before, row) - Int(row == chosen)
    }

    for at, queue in queues {
      rest = logs[at].last_items(queue.rows.size)
      expect queue.rows == rest.reversed()
        and queue.count(chosen) == rest.count(row => row == chosen)
    }
  }
}
