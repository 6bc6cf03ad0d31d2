// Puts the scans of one moment in order, when several logs have some of them.
//
// The result has each row as often as the log that has it most, and keeps every log's order if it
// can. If no row were repeated, it could just take any row that no log has further on. But a log
// with fewer copies of a row doesn't say which of them it saw. Given B C A B and A B C A, the first
// log's B may be one that the second missed, or the second's A one that the first missed. Starting
// with B only fails later, when the logs disagree about C and the other B. So this tries each start
// and backs out of dead ends, and here finds A B C A B.

// Rows that are written alike have the same id.
pub data RowId { index: Int }

// What's left of one log.
type Queue {
  rows: List<RowId>,  // With the next one last.
  copies: Map<RowId, Int>,
  // Copies that were taken out of turn, and are still in `rows`.
  overtaken: Map<RowId, Int> = Map(),
  full_size: Int,
}

fn Queue.new(log: [RowId]) -> Queue {
  var copies = Map<RowId, Int>()
  for row in log { copies.increment(row) }
  Queue { rows: log.reversed(), copies, full_size: log.size }
}

fn Queue.next(self) -> RowId? { @rows.last() }
fn Queue.count(self, row: RowId) -> Int { @copies.get(row) else 0 }

// Takes out the row's first copy. One that isn't next is skipped when its turn comes, since a log
// in the opposite order would otherwise be searched for each row.
fn Queue.remove(edit self, row: RowId) {
  @copies[row] -= 1
  @overtaken.increment(row)
  while @next() is some(next) and (@overtaken.get(next) else 0) > 0 {
    @overtaken[next] -= 1
    _ = @rows.pop()
  }
}

// How far the search has got. It only ever takes a log's next row, so what's left of each is its
// end, which a count is enough to name. How it got there makes no difference to what can follow.
data Progress { rows_left: List<Size> }

pub fn merge(logs: [List<RowId>]) -> List<RowId> {
  if logs is [only] { return only }

  queues = logs.map(log => Queue(log))
  var tried = Set<Progress>()
  keep_every_order(queues, edit tried) else let_longest_win(queues)
}

// Returns none if the logs disagree. `tried` has each point where the search had to choose. A
// success ends the search, so one that's reached again is a dead end.
fn keep_every_order(take queues: List<Queue>, edit tried: Set<Progress>) -> List<RowId>? {
  var merged = List<RowId>(), options = choices(queues)
  while options is [row] {
    take_copy(edit queues, row)
    merged.push(row)
    options = choices(queues)
  }

  if queues.all(queue => queue.rows.is_empty()) { return merged }
  if not tried.add(Progress { rows_left: queues.map(queue => queue.rows.size) }) { return none }
  for row in options {
    var rest = copy queues
    take_copy(edit rest, row)
    if keep_every_order(rest, edit tried) is some(later) { return merged + [row] + later }
  }

  none
}

// Where no row can go next, it takes the longest log's, out of turn for the logs that disagree.
fn let_longest_win(take queues: List<Queue>) -> List<RowId> {
  var merged = List<RowId>()
  loop {
    fallback =
      queues.min_by(queue => (queue.rows.is_empty(), -queue.full_size))?.next() else return merged
    row = choices(queues).first() else fallback
    take_copy(edit queues, row)
    merged.push(row)
  }
}

// The rows that can go next without taking any log's row out of turn, in the order of the logs. If
// the logs can still be merged, they can after one of these.
fn choices(queues: [Queue]) -> List<RowId> {
  next = queues.filter_map(queue => queue.next())

  // A row that's next in every log that has it can't spoil any order, so nothing else needs trying.
  if next.first_where(row => is_next_wherever(queues, row, 1)) is some(row) { return [row] }

  // A log with the most copies of a row saw them all, so it has to be next there. Others may have
  // missed this one.
  Set.of(next).keys().filter(row => is_next_wherever(queues, row, most_copies(queues, row)))
}

// Whether the row is next in every log that still has this many copies of it.
fn is_next_wherever(queues: [Queue], row: RowId, copies: Int) -> Bool {
  queues.all(queue => queue.count(row) < copies or queue.next() == row)
}

// That's how many copies of the row the result still needs.
fn most_copies(queues: [Queue], row: RowId) -> Int {
  queues.map(queue => queue.count(row)).max() else 0
}

// Takes the row from each log that has it next, or has the most copies of it. So the result needs
// just one fewer of this row, and as many of each other, which is why no scan is lost or doubled.
fn take_copy(edit queues: List<Queue>, row: RowId) {
  most = most_copies(queues, row)
  for edit queue in queues {
    if queue.next() == row or queue.count(row) == most { queue.remove(row) }
  }
}
