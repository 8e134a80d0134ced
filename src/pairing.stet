// Pairs the times when strikes were due with the times when they came.
//
// Taking the nearest for each would go wrong in a treble, where a late strike is nearer to the next
// one's time than to its own. So this aligns the two lists as a whole.
import ./mat { Time }

// The number of pairs, and then their total offset negated, so that a greater score is better.
type Score = (Int, Int)

// The best scores for the due times so far, by how many of the actual times may be used. It covers
// only the counts from `first` to `last`, between which are the times in the latest one's window.
data Row { first: Size, last: Size, scores: List<Score> }

fn Row.score(self, count: Size) -> Score { @scores[min(count, @last) - @first] }

spec fn Row.is_window_of(self, time: Int, actual: [Time], window_ms: Time) -> Bool {
  @last <= actual.size and every at in @first..@last { (actual[at] - time).abs() <= window_ms }
}

// For each due time, returns the position of its actual time. It makes as many pairs as it can, and
// of those ways, picks the one with the least total offset. Both lists have to be sorted.
pub fn pair(due: [Int], actual: [Time], window_ms: Time) -> List<Size?> {
  claim result.size == due.size
  claim every i, partner in result {
    if partner is some(at) {
      at < actual.size and (actual[at] - due[i]).abs() <= window_ms
    }
  }

  // The pairs keep their order, so no actual time is used twice.
  claim every j in 0..result.size, i in 0..j {
    if result[i] is some(earlier) and result[j] is some(later) { earlier < later }
  }

  require due.is_sorted() and actual.is_sorted()

  rows = score_rows(due, actual, window_ms)
  var partners: List<Size?> = List.filled(due.size, none), count: Size = actual.size
  for i in reverse 0..due.size {
    (above, row) = (rows[i], rows[i + 1])
    count = min(count, row.last)
    while count > row.first and row.score(count) == row.score(count - 1) { count -= 1 }
    if count > row.first and row.score(count) != above.score(count) {
      count -= 1
      partners[i] = count
    }
  }

  partners
}

fn score_rows(due: [Int], actual: [Time], window_ms: Time) -> List<Row> {
  require actual.is_sorted()
  claim result.size == due.size + 1
  claim every i, time in due { result[i + 1].is_window_of(time, actual, window_ms) }

  var rows: List<Row> = [Row { first: 0, last: 0, scores: [(0, 0)] }]
  for i, time in due {
    first = actual.partition_point(other => other < time - window_ms)
    last = actual.partition_point(other => other <= time + window_ms)
    var scores: List<Score> = [rows[i].score(first)]
    for at in first..last {
      (pairs, offset) = rows[i].score(at)
      paired = (pairs + 1, offset - (actual[at] - time).abs())
      scores.push(max(paired, max(scores[at - first], rows[i].score(at + 1))))
    }

    rows.push(Row { first, last, scores })
  }

  rows
}
