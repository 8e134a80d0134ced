// Why the times between two pauses are paired just as they would be alone.
part of pairing

// The position of the partner that `pair` gives the due time at `k`, or -1 if it has none.
pub spec fn partner_of(due: [Int], actual: [Int], window_ms: Int, k: Int) -> Int {
  read_off(due, actual, window_ms, due.size, actual.size, k)
}

// The same, among the first `i` due times and the first `count` actual ones.
spec fn read_off(due: [Int], actual: [Int], window_ms: Int, i: Int, count: Int, k: Int) -> Int {
  require 0 <= i <= due.size, 0 <= count <= actual.size
  decreases i + count
  claim -1 <= result < count

  if i == 0 or i <= k or count == 0 { return -1 }
  score = best(due, actual, window_ms, i, count)
  if score == best(due, actual, window_ms, i, count - 1) {
    read_off(due, actual, window_ms, i, count - 1, k)
  } else if score == best(due, actual, window_ms, i - 1, count) {
    read_off(due, actual, window_ms, i - 1, count, k)
  } else if k == i - 1 {
    count - 1
  } else {
    read_off(due, actual, window_ms, i - 1, count - 1, k)
  }
}

proof fn skips_columns(due: [Int], actual: [Int], window_ms: Int, i: Int, low: Int, high: Int) {
  require 0 <= i <= due.size, 0 <= low <= high <= actual.size
  require every count in low..=high {
    best(due, actual, window_ms, i, count) == best(due, actual, window_ms, i, low)
  }

  claim every k in 0..due.size {
    read_off(due, actual, window_ms, i, high, k) == read_off(due, actual, window_ms, i, low, k)
  }

  if low < high { skips_columns(due, actual, window_ms, i, low, high - 1) }
}

proof fn skips_row(due: [Int], actual: [Int], window_ms: Int, i: Int, count: Int) {
  require 0 <= i < due.size, 0 <= count <= actual.size
  require every fewer in 0..=count {
    best(due, actual, window_ms, i + 1, fewer) == best(due, actual, window_ms, i, fewer)
  }

  claim every k in 0..due.size {
    read_off(due, actual, window_ms, i + 1, count, k)
      == read_off(due, actual, window_ms, i, count, k)
  }

  if count > 0 { skips_row(due, actual, window_ms, i, count - 1) }
}

// A place in both lists, given by how many of each come before it.
pub spec data Cut { due: Int, actual: Int }

// Whether no pair could reach across this place.
pub spec fn is_pause(due: [Int], actual: [Int], window_ms: Int, cut: Cut) -> Bool {
  0 <= cut.due <= due.size
    and 0 <= cut.actual <= actual.size
    and (every i in 0..cut.due, at in cut.actual..actual.size { actual[at] > due[i] + window_ms })
    and (every i in cut.due..due.size, at in 0..cut.actual { actual[at] < due[i] - window_ms })
}

pub proof fn paired_as_if_alone(
  due: [Int],
  actual: [Int],
  window_ms: Int,
  from: Cut,
  to: Cut,
  k: Int,
) {
  require is_pause(due, actual, window_ms, from) and is_pause(due, actual, window_ms, to)
  require from.due <= k < to.due and from.actual <= to.actual

  spec alone =
    partner_of(due[from.due..to.due], actual[from.actual..to.actual], window_ms, k - from.due)
  claim partner_of(due, actual, window_ms, k) == if alone < 0 { -1 } else { from.actual + alone }

  later_are_ignored(due, actual, window_ms, to, due.size, actual.size, k)
  earlier_are_ignored(due, actual, window_ms, from, to, to.due, to.actual, k)
}

proof fn later_are_ignored(
  due: [Int],
  actual: [Int],
  window_ms: Int,
  cut: Cut,
  i: Int,
  count: Int,
  k: Int,
) {
  require is_pause(due, actual, window_ms, cut)
  require 0 <= k < cut.due <= i <= due.size, cut.actual <= count <= actual.size
  decreases i + count
  claim read_off(due, actual, window_ms, i, count, k)
    == read_off(due, actual, window_ms, cut.due, cut.actual, k)

  if count > cut.actual {
    later_are_ignored(due, actual, window_ms, cut, i, count - 1, k)
    if i > cut.due {
      later_are_ignored(due, actual, window_ms, cut, i - 1, count, k)
      later_are_ignored(due, actual, window_ms, cut, i - 1, count - 1, k)
    } else {
      late_times_are_no_use(due, actual, window_ms, i, count - 1, count)
    }
  } else if i > cut.due {
    later_are_ignored(due, actual, window_ms, cut, i - 1, count, k)
    skips_late_row(due, actual, window_ms, i - 1, count)
  }
}

proof fn skips_late_row(due: [Int], actual: [Int], window_ms: Int, i: Int, count: Int) {
  require 0 <= i < due.size, 0 <= count <= actual.size
  require every at in 0..count { actual[at] < due[i] - window_ms }
  claim best(due, actual, window_ms, i + 1, count) == best(due, actual, window_ms, i, count)
  claim every k in 0..due.size {
    read_off(due, actual, window_ms, i + 1, count, k)
      == read_off(due, actual, window_ms, i, count, k)
  }
}

// What comes before a pause adds the same to every score after it.
proof fn earlier_are_ignored(
  due: [Int],
  actual: [Int],
  window_ms: Int,
  from: Cut,
  to: Cut,
  i: Int,
  count: Int,
  k: Int,
) {
  require is_pause(due, actual, window_ms, from) and from.due <= k < due.size
  require from.due <= i <= to.due <= due.size, from.actual <= count <= to.actual <= actual.size
  decreases i + count

  spec (run, near) = (due[from.due..to.due], actual[from.actual..to.actual])
  spec before = best(due, actual, window_ms, from.due, from.actual)
  spec score = best(run, near, window_ms, i - from.due, count - from.actual)
  spec alone = read_off(run, near, window_ms, i - from.due, count - from.actual, k - from.due)
  claim best(due, actual, window_ms, i, count) == (before.0 + score.0, before.1 + score.1)
  claim read_off(due, actual, window_ms, i, count, k)
    == if alone < 0 { -1 } else { from.actual + alone }

  if i == from.due {
    late_times_are_no_use(due, actual, window_ms, i, from.actual, count)
    return
  }

  earlier_are_ignored(due, actual, window_ms, from, to, i - 1, count, k)
  if count == from.actual {
    skips_late_row(due, actual, window_ms, i - 1, count)
  } else {
    earlier_are_ignored(due, actual, window_ms, from, to, i, count - 1, k)
    earlier_are_ignored(due, actual, window_ms, from, to, i - 1, count - 1, k)
  }
}
