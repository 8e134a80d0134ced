// Pairs the times when strikes were due with the times when they came.
//
// Taking the nearest for each would go wrong in a treble, where a late strike is nearer to the next
// one's time than to its own. So this aligns the two lists as a whole.

part proofs/pairing, proofs/pauses

import ./mat { Time }

// The number of pairs, and then their total offset negated, so that a greater score is better.
type Score = (Int, Int)

// The best scores for the due times so far, by how many of the actual times may be used. It covers
// only the counts from `first` to `last`, between which are the times in the latest one's window.
data Row { first: Size, last: Size, scores: List<Score> }

// The table for a noisy mat would fill gigabytes. So it's split into blocks of about this many
// scores, and each block is worked out again from the row before it when it's needed.
const scores_in_a_block = 1 << 20

fn Row.score(self, count: Size) -> Score { @scores[min(count, @last) - @first] }

spec fn Row.is_window_of(self, time: Int, actual: [Int], window_ms: Time) -> Bool {
  @last <= actual.size and every at in @first..@last { (actual[at] - time).abs() <= window_ms }
}

// Whether each partner is within the window, and none is used twice. They may be in any order.
spec fn is_pairing(due: [Int], actual: [Int], window_ms: Int, partners: [Size?]) -> Bool {
  partners.size == due.size
    and (every i, partner in partners {
      if partner is some(at) {
        at < actual.size and (actual[at] - due[i]).abs() <= window_ms
      }
    })
    and (every j in 0..partners.size, i in 0..j {
      partners[i] is none or partners[i] != partners[j]
    })
}

spec fn score_of(due: [Int], actual: [Int], partners: [Size?]) -> (Int, Int) {
  require partners.size <= due.size

  if partners.size == 0 { return (0, 0) }
  i = partners.size - 1
  (before, last) = (score_of(due, actual, partners[..i]), worth(due[i], actual, partners[i]))
  (before.0 + last.0, before.1 + last.1)
}

spec fn worth(due: Int, actual: [Int], partner: Size?) -> (Int, Int) {
  if partner is some(at) and at < actual.size { (1, -(actual[at] - due).abs()) } else { (0, 0) }
}

// For each due time, returns the position of its actual time. It makes as many pairs as it can, and
// of those ways, picks the one with the least total offset. Both lists have to be sorted.
pub fn pair(due: [Int], actual: [Int], window_ms: Time) -> List<Size?> {
  claim result.size == due.size
  claim every i, partner in result {
    if partner is some(at) {
      at < actual.size and (actual[at] - due[i]).abs() <= window_ms
    }
  }

  // The pairs keep their order, so no actual time is used twice.
  claim every j in 0..result.size, i in 0..j {
    if result[i] is some(earlier) and result[j] is some(later) { earlier < later }
  }

  // No other way has more pairs, or as many with less total offset.
  claim every other: List<Size?> {
    if is_pairing(due, actual, window_ms, other) {
      score_of(due, actual, other) <= score_of(due, actual, result)
    }
  }

  // A time in the window is only passed over for one that's at least as near.
  claim every i, time in due {
    every at in 0..actual.size {
      if (actual[at] - time).abs() <= window_ms and not result.has(at) {
        result[i] is some(chosen) and (actual[chosen] - time).abs() <= (actual[at] - time).abs()
      }
    }
  }

  // Ties are always broken in the same way, so what's beyond a pause makes no difference.
  claim every i, partner in result { (partner else -1) == partner_of(due, actual, window_ms, i) }

  require due.is_sorted() and actual.is_sorted()

  partners = best_pairing(due, actual, window_ms, scores_in_a_block)
  prove every other: List<Size?> {
    if is_pairing(due, actual, window_ms, other) {
      score_of(due, actual, other) <= score_of(due, actual, partners)
    }
  } by {
    none_beats_best(due, actual, window_ms, other, actual.size)
  }

  prove every i in 0..due.size, at in 0..actual.size {
    if (actual[at] - due[i]).abs() <= window_ms and not partners.has(at) {
      partners[i] is some(chosen) and (actual[chosen] - due[i]).abs() <= (actual[at] - due[i]).abs()
    }
  } by {
    // Otherwise, taking the unused time would beat the best score.
    none_beats_best(due, actual, window_ms, partners.with_item_at(i, at), actual.size)
    score_of_change(due, actual, partners, i, at)
  }

  partners
}

// Reads the pairs off the table of scores, from the last to the first.
fn best_pairing(due: [Int], actual: [Int], window_ms: Time, block_size: Size) -> List<Size?> {
  proved require are_sorted(due, actual)
  claim is_pairing(due, actual, window_ms, result)
  claim every j in 0..result.size, i in 0..j {
    if result[i] is some(earlier) and result[j] is some(later) { earlier < later }
  }

  claim score_of(due, actual, result) == best(due, actual, window_ms, due.size, actual.size)
  claim every i, partner in result { (partner else -1) == partner_of(due, actual, window_ms, i) }

  var rows = score_rows(due, actual, window_ms, block_size)
  var partners: List<Size?> = List.filled(due.size, none), count: Size = actual.size
  for i in reverse 0..due.size {
    spec made = score_of(due, actual, partners)
    spec left = best(due, actual, window_ms, i, count)

    invariant rows.size == i + 1 and are_rows(rows, due, actual, window_ms)
    invariant every k, partner in partners {
      if partner is some(at) {
        i <= k and count <= at < actual.size and (actual[at] - due[k]).abs() <= window_ms
      }
    }

    invariant (made.0 + left.0, made.1 + left.1)
      == best(due, actual, window_ms, due.size, actual.size)

    invariant every k, partner in partners {
      partner_of(due, actual, window_ms, k)
        == if k < i { read_off(due, actual, window_ms, i, count, k) } else { partner else -1 }
    }

    some(some(row)) = rows.pop() else panic("the last row is always there")
    restore_last(edit rows, due, actual, window_ms)
    above = rows[i] else panic("it has just been restored")
    spec (score, before) = (best(due, actual, window_ms, i + 1, count), count)
    count = min(count, row.last)
    while count > row.first and row.score(count) == row.score(count - 1) {
      invariant count <= row.last and best(due, actual, window_ms, i + 1, count) == score

      // The landings that have been passed over add nothing to the score.
      invariant every more in count..=before { best(due, actual, window_ms, i + 1, more) == score }

      count -= 1
    }

    proof skips_columns(due, actual, window_ms, i + 1, count, before)
    proof if count <= row.first { skips_row(due, actual, window_ms, i, count) }

    if count > row.first and row.score(count) != above.score(count) {
      count -= 1
      proof score_of_change(due, actual, partners, i, count)
      partners[i] = count
    }
  }

  partners
}

// Returns the last block of the table, and just the last row of each block before it.
fn score_rows(due: [Int], actual: [Int], window_ms: Time, block_size: Size) -> List<Row?> {
  proved require are_sorted(due, actual)
  claim result.size == due.size + 1 and are_rows(result, due, actual, window_ms)

  var rows: List<Row?> = [Row { first: 0, last: 0, scores: [(0, 0)] }]
  var block_start = 1, score_count = 0
  for i in 0..due.size {
    above = rows[i] else panic("the last row is always there")
    row = above.next(due, actual, window_ms, i)
    score_count += row.scores.size
    if score_count > block_size {
      for k in block_start..i + 1 { rows[k] = none }
      block_start = i + 2
      score_count = 0
    }

    rows.push(row)
  }

  rows
}

// Works out again any rows at the end that were dropped.
fn restore_last(edit rows: [Row?], due: [Int], actual: [Int], window_ms: Time) {
  proved require are_sorted(due, actual) and are_rows(rows, due, actual, window_ms)
  claim are_rows(rows, due, actual, window_ms)

  kept = rows.find_last_where(row => row is not none) else panic("the first row is never dropped")
  for i in kept..rows.size - 1 {
    above = rows[i] else panic("it was kept, or has just been restored")
    rows[i + 1] = above.next(due, actual, window_ms, i)
  }
}

// The row that takes in the due time at `i`.
fn Row.next(self, due: [Int], actual: [Int], window_ms: Time, i: Size) -> Row {
  proved require are_sorted(due, actual), i < due.size, @is_best(due, actual, window_ms, i)
  claim result.is_window_of(due[i], actual, window_ms)
  claim result.is_best(due, actual, window_ms, i + 1)

  time = due[i]
  first = actual.partition_point(other => other < time - window_ms)
  last = actual.partition_point(other => other <= time + window_ms)
  prove every at in last..actual.size { actual[at] > time + window_ms }
  prove every count in 0..=first {
    best(due, actual, window_ms, i + 1, count) == best(due, actual, window_ms, i, count)
  } by {
    // This step and the next are why a row need only cover its own window.
    early_times_are_no_use(due, actual, window_ms, i, count)
  }

  prove every count in last..=actual.size {
    best(due, actual, window_ms, i + 1, count) == best(due, actual, window_ms, i + 1, last)
  } by {
    late_times_are_no_use(due, actual, window_ms, i + 1, last, count)
  }

  var above = @score(first), latest = above
  var scores = List.filled(last - first + 1, latest)
  for at in first..last {
    invariant scores.size == last - first + 1
    invariant above == @score(at) and latest == scores[at - first]
    invariant every count in first..=at {
      scores[count - first] == best(due, actual, window_ms, i + 1, count)
    }

    paired = (above.0 + 1, above.1 - (actual[at] - time).abs())
    above = @score(at + 1)
    latest = max(latest, max(paired, above))
    scores[at - first + 1] = latest
  }

  Row { first, last, scores }
}
