// Where the nearest gaps between a region's freezes are, on each side of one that's proposed.
import ./span { Span }

// The freezes that have been declared, in order of their starts and of their ends.
pub type Calendar { by_start: List<Span>, by_end: List<Span> }
  claim is_permutation(@by_start, @by_end)
    and every freeze in @by_start { freeze.start < freeze.end }
  claim every i in 0..@by_start.size {
    every j in i..@by_start.size { @by_start[i].start <= @by_start[j].start }
  }
  claim every i in 0..@by_end.size {
    every j in i..@by_end.size { @by_end[i].end <= @by_end[j].end }
  }

pub spec fn Calendar.freezes(self) -> [Span] { @by_start }

spec fn is_frozen(freezes: [Span], moment: Moment) -> Bool {
  any freeze in freezes { freeze.start <= moment < freeze.end }
}

pub spec fn is_clear_from(freezes: [Span], start: Moment, length: Duration) -> Bool {
  every moment: Moment {
    if 0s <= moment - start < length { not is_frozen(freezes, moment) }
  }
}

pub spec fn is_clear_until(freezes: [Span], end: Moment, length: Duration) -> Bool {
  every moment: Moment {
    if 0s < end - moment <= length { not is_frozen(freezes, moment) }
  }
}

pub spec fn Calendar.is_of(self, freezes: [Span]) -> Bool {
  every moment: Moment { is_frozen(@by_start, moment) == is_frozen(freezes, moment) }
}

pub fn Calendar.new(freezes: [Span]) -> Calendar {
  claim result.is_of(freezes)

  lasting = freezes.filter(it => it.start < it.end)
  Calendar { by_start: lasting.sorted_by(it => it.start), by_end: lasting.sorted_by(it => it.end) }
}

// The earliest start, from `earliest` on, of a rebuild that overlaps no freeze.
pub fn Calendar.first_start(self, earliest: Moment, length: Duration) -> Moment {
  require length > 0s
  claim earliest <= result and is_clear_from(@freezes(), result, length)
  claim every other: Moment {
    if earliest <= other and is_clear_from(@freezes(), other, length) { result <= other }
  }

  var start = earliest
  for freeze in @by_start {
    // No clear stretch has been passed over, so the first one found is the earliest.
    invariant every other: Moment {
      if earliest <= other and is_clear_from(@freezes(), other, length) { start <= other }
    }

    if freeze.start - start >= length { break }
    start = max(start, freeze.end)
  }

  start
}

// The latest end, up to `latest`, of a rebuild that overlaps no freeze.
pub fn Calendar.last_end(self, latest: Moment, length: Duration) -> Moment {
  require length > 0s
  claim result <= latest and is_clear_until(@freezes(), result, length)
  claim every other: Moment {
    if other <= latest and is_clear_until(@freezes(), other, length) { other <= result }
  }

  var end = latest
  for at, freeze in reverse @by_end {
    invariant end <= latest and every it in @by_end[at..] { end <= it.start }

    if end - freeze.end >= length { break }
    prove every other: Moment {
      if freeze.start < other <= end { is_frozen(@freezes(), min(other, freeze.end) - 1us) }
    }

    end = min(end, freeze.start)
  }

  end
}
