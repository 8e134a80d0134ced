// Why `pair` finds the best pairing.
part of pairing

// The best score for the first `i` due times and the first `count` actual ones, in a full table.
spec fn best(due: [Int], actual: [Int], window_ms: Int, i: Int, count: Int) -> (Int, Int) {
  require 0 <= i <= due.size, 0 <= count <= actual.size
  decreases i + count

  if i == 0 or count == 0 { return (0, 0) }
  unpaired =
    better(best(due, actual, window_ms, i - 1, count), best(due, actual, window_ms, i, count - 1))
  offset = (actual[count - 1] - due[i - 1]).abs()
  if offset > window_ms { return unpaired }
  before = best(due, actual, window_ms, i - 1, count - 1)
  better(unpaired, (before.0 + 1, before.1 - offset))
}

spec fn better(a: (Int, Int), b: (Int, Int)) -> (Int, Int) {
  if a < b { b } else { a }
}

// Whether this has row `i` of that table, from its first count on.
spec fn Row.is_best(self, due: [Int], actual: [Int], window_ms: Int, i: Int) -> Bool {
  0 <= i <= due.size
    and @first <= @last <= actual.size
    and @scores.size == @last - @first + 1
    and (every count in @first..=actual.size {
      @scores[min(count, @last) - @first] == best(due, actual, window_ms, i, count)
    })
    and (i == 0 or every count in 0..=@first {
      best(due, actual, window_ms, i, count) == best(due, actual, window_ms, i - 1, count)
    })
}

// Whether these are the first rows of that table, but for any that were dropped.
spec fn are_rows(rows: [Row?], due: [Int], actual: [Int], window_ms: Time) -> Bool {
  rows.size <= due.size + 1 and every i, kept in rows {
    if kept is some(row) {
      row.is_best(due, actual, window_ms, i)
        and (i == 0 or row.is_window_of(due[i - 1], actual, window_ms))
    }
  }
}

proof fn early_times_are_no_use(due: [Int], actual: [Int], window_ms: Int, i: Int, count: Int) {
  require 0 <= i < due.size, 0 <= count <= actual.size
  require every at in 0..count { actual[at] < due[i] - window_ms }
  claim best(due, actual, window_ms, i + 1, count) == best(due, actual, window_ms, i, count)

  if count > 0 { early_times_are_no_use(due, actual, window_ms, i, count - 1) }
}

proof fn late_times_are_no_use(
  due: [Int],
  actual: [Int],
  window_ms: Int,
  i: Int,
  last: Int,
  count: Int,
) {
  require 0 <= i <= due.size, 0 <= last <= count <= actual.size
  require every at in last..count, k in 0..i { actual[at] > due[k] + window_ms }
  decreases i + count
  claim best(due, actual, window_ms, i, count) == best(due, actual, window_ms, i, last)

  if i > 0 and count > last {
    late_times_are_no_use(due, actual, window_ms, i - 1, last, count)
    late_times_are_no_use(due, actual, window_ms, i, last, count - 1)
  }
}

proof fn score_of_change(due: [Int], actual: [Int], partners: [Size?], i: Int, partner: Size?) {
  require 0 <= i < partners.size <= due.size

  spec before = score_of(due, actual, partners)
  spec lost = worth(due[i], actual, partners[i])
  spec gained = worth(due[i], actual, partner)
  claim score_of(due, actual, partners.with_item_at(i, partner))
    == (before.0 - lost.0 + gained.0, before.1 - lost.1 + gained.1)

  rest = partners[..partners.size - 1]
  if i < rest.size { score_of_change(due, actual, rest, i, partner) }
}

// Two pairs that cross can trade partners at no loss, so keeping them in order costs nothing.
proof fn none_beats_best(due: [Int], actual: [Int], window_ms: Int, partners: [Size?], count: Int) {
  require are_sorted(due, actual), partners.size <= due.size, 0 <= count <= actual.size
  require is_pairing(due[..partners.size], actual[..count], window_ms, partners)
  decreases partners.size + count
  claim score_of(due, actual, partners) <= best(due, actual, window_ms, partners.size, count)

  if partners.size == 0 or count == 0 { return }
  i = partners.size - 1
  rest = partners[..i]
  if partners[i] is none {
    none_beats_best(due, actual, window_ms, rest, count)
  } else if partners[i] is some(at) and at == count - 1 {
    none_beats_best(due, actual, window_ms, rest, count - 1)
  } else if rest.find_where(partner => partner is some(at) and at == count - 1) is some(crossed) {
    none_beats_best(due, actual, window_ms, rest.with_item_at(crossed, partners[i]), count - 1)
    score_of_change(due, actual, rest, crossed, partners[i])
  } else {
    none_beats_best(due, actual, window_ms, partners, count - 1)
  }
}

spec fn are_sorted(due: [Int], actual: [Int]) -> Bool {
  (every j in 0..due.size, i in 0..j { due[i] <= due[j] })
    and (every j in 0..actual.size, i in 0..j { actual[i] <= actual[j] })
}
