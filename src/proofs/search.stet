// The terms in which the search's helpers say what they return.
part of search

spec fn is_among(timing: Timing, scorer: Scorer, paces: [Pace]) -> Bool {
  scorer.first <= timing.repeat <= scorer.last and paces.has(timing.pace)
}

spec fn Search.is_no_worse(self, best: Scored?, other: Timing) -> Bool {
  best is some(Scored { timing, .. }) and (timing == other or @beats(timing, other))
}
