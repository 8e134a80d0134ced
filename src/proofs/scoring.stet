// Why adding up the bends gives the totals.
part of scoring

spec fn Landings.score_at(self, due: Int) -> Int { score_among(@starts, @window_ms, due) }

spec fn Landings.bend_at(self, time: Int) -> Int {
  opaque
  @score_at(time) - 2 * @score_at(time - 1) + @score_at(time - 2)
}

// Its bends are in order, and from `first` to `last` none is left out.
spec fn Landings.has_bends(self, first: Int, last: Int) -> Bool {
  (every j in 0..@bends.size, i in 0..j { @bends[i].time < @bends[j].time })
    and (every bend in @bends { bend.time <= last and bend.change == @bend_at(bend.time) })
    and (every time in first..=last {
      @bend_at(time) == 0 or any bend in @bends { bend.time == time }
    })
}

spec fn Landings.are_of(self, dance: Comparison, foot: Foot, first: Int, last: Int) -> Bool {
  @starts == sure_starts(dance, foot)
    and @starts.is_sorted()
    and @window_ms == dance.window_ms
    and @has_bends(first, last)
}

// The bends are worked out for any time at all, which needn't fit in a Timing.
spec fn Scorer.total_of(self, strikes: [Strike], repeat: Int, pace: Pace) -> Int {
  strikes.sum(strike => {
    due = repeat + @comparison.due_with(strike.start, Timing { repeat: 0, pace })
    score_among(other_foot(@comparison, strike), @comparison.window_ms, due)
  })
}

spec fn Scorer.bend_of(self, strikes: [Strike], repeat: Int, pace: Pace) -> Int {
  @total_of(strikes, repeat, pace)
    - 2 * @total_of(strikes, repeat - 1, pace)
    + @total_of(strikes, repeat - 2, pace)
}
