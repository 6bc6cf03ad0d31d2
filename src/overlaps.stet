// Puts the scans of one moment in order, when several logs have some of them. Each row is a number,
// which is the same for rows that are written alike.

// What's still to be placed of one log.
type Queue {
  rows: List<Int>,  // With the next one last.
  copies: Map<Int, Int>,
  // Copies that were placed out of turn, and are still in `rows`.
  overtaken: Map<Int, Int> = Map(),
  full_size: Int,
}

fn Queue.new(log: [Int]) -> Queue {
  var copies = Map<Int, Int>()
  for row in log { copies.increment(row) }
  Queue { rows: log.reversed(), copies, full_size: log.size }
}

fn Queue.next(self) -> Int? { @rows.last() }
fn Queue.count(self, row: Int) -> Int { @copies.get(row) else 0 }

// Takes out the row's first copy. One that isn't next is skipped when its turn comes, since a log
// in the opposite order would otherwise be searched for each row.
fn Queue.remove(edit self, row: Int) {
  @copies[row] -= 1
  @overtaken.increment(row)
  while @next() is some(next) and (@overtaken.get(next) else 0) > 0 {
    @overtaken[next] -= 1
    _ = @rows.pop()
  }
}

// A row counts only as often as it's in any one log.
pub fn merge(logs: [List<Int>]) -> List<Int> {
  if logs is [only] { return only }

  queues = logs.map(log => Queue(log))
  var tried = Set<List<Int>>()
  keep_every_order(queues, edit tried) else let_longest_win(queues)
}

// Returns none if the logs disagree. `tried` has the queues' sizes at each choice so far.
fn keep_every_order(take queues: List<Queue>, edit tried: Set<List<Int>>) -> List<Int>? {
  var placed = List<Int>(), options = choices(queues)
  while options is [row] {
    place(edit queues, row)
    placed.push(row)
    options = choices(queues)
  }

  if queues.all(queue => queue.rows.is_empty()) { return placed }
  if not tried.add(queues.map(queue => Int(queue.rows.size))) { return none }
  for row in options {
    var rest = copy queues
    place(edit rest, row)
    if keep_every_order(rest, edit tried) is some(later) { return placed + [row] + later }
  }

  none
}

fn let_longest_win(take queues: List<Queue>) -> List<Int> {
  var placed = List<Int>()
  loop {
    fallback =
      queues.min_by(queue => (queue.rows.is_empty(), -queue.full_size))?.next() else return placed
    row = choices(queues).first() else fallback
    place(edit queues, row)
    placed.push(row)
  }
}

// The rows that could go next. One that no log has further on is always safe. Any other could only
// be an extra copy, which the logs that have it further on left out.
fn choices(queues: [Queue]) -> List<Int> {
  next = queues.filter_map(queue => queue.next())
  if next.first_where(row => is_next_wherever(queues, row, 1)) is some(row) { return [row] }
  Set.of(next).keys().filter(row => is_next_wherever(queues, row, most_copies(queues, row)))
}

// Whether the row is next in every log that still has this many copies of it.
fn is_next_wherever(queues: [Queue], row: Int, copies: Int) -> Bool {
  queues.all(queue => queue.count(row) < copies or queue.next() == row)
}

fn most_copies(queues: [Queue], row: Int) -> Int {
  queues.map(queue => queue.count(row)).max() else 0
}

// Takes one copy from each log that has the row next, or that would otherwise give it once too
// often.
fn place(edit queues: List<Queue>, row: Int) {
  most = most_copies(queues, row)
  for edit queue in queues {
    if queue.next() == row or queue.count(row) == most { queue.remove(row) }
  }
}
