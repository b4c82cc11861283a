// Where the gaps between a region's freezes are, for a rebuild of a given length.
import ./span { Span }

// The freezes that have been declared, in order of their starts and of their ends.
pub type Calendar { by_start: List<Span>, by_end: List<Span> }
  claim is_permutation(@by_start, @by_end)
    and every freeze in @by_start { freeze.start < freeze.end }
  claim every i in 0..@by_start.size {
    every j in i..@by_start.size { @by_start[i].start <= @by_start[j].start }
  }
  claim every i in 0..@by_end.size {
    every j in i..@by_end.size { @by_end[i].end <= @by_end[j].end }
  }

pub spec fn Calendar.freezes(self) -> [Span] { @by_start }

spec fn is_frozen(freezes: [Span], moment: Moment) -> Bool {
  any freeze in freezes { freeze.start <= moment < freeze.end }
}

pub spec fn is_clear_from(freezes: [Span], start: Moment, length: Duration) -> Bool {
  every moment: Moment {
    if 0s <= moment - start < length { not is_frozen(freezes, moment) }
  }
}

pub spec fn is_clear_until(freezes: [Span], end: Moment, length: Duration) -> Bool {
  every moment: Moment {
    if 0s < end - moment <= length { not is_frozen(freezes, moment) }
  }
}

pub spec fn Calendar.is_of(self, freezes: [Span]) -> Bool {
  every moment: Moment { is_frozen(@by_start, moment) == is_frozen(freezes, moment) }
}

pub fn Calendar.new(freezes: [Span]) -> Calendar {
  claim result.is_of(freezes)

  lasting = freezes.filter(it => it.start < it.end)
  Calendar { by_start: lasting.sorted_by(it => it.start), by_end: lasting.sorted_by(it => it.end) }
}

// The earliest start, from `earliest` on, of a rebuild that overlaps no freeze.
pub fn Calendar.first_start(self, earliest: Moment, length: Duration) -> Moment {
  require length > 0s
  claim earliest <= result and is_clear_from(@freezes(), result, length)
  claim every other: Moment {
    if earliest <= other and is_clear_from(@freezes(), other, length) { result <= other }
  }

  var start = earliest
  for freeze in @by_start {
    // No clear stretch has been passed over, so the first one found is the earliest.
    invariant every other: Moment {
      if earliest <= other and is_clear_from(@freezes(), other, length) { start <= other }
    }

    if freeze.start - start >= length { break }
    start = max(start, freeze.end)
  }

  start
}

// The latest end, up to `latest`, of a rebuild that overlaps no freeze.
pub fn Calendar.last_end(self, latest: Moment, length: Duration) -> Moment {
  require length > 0s
  claim result <= latest and is_clear_until(@freezes(), result, length)
  claim every other: Moment {
    if other <= latest and is_clear_until(@freezes(), other, length) { other <= result }
  }

  var end = latest
  for at, freeze in reverse @by_end {
    invariant end <= latest and every it in @by_end[at..] { end <= it.start }

    if end - freeze.end >= length { break }
    prove every other: Moment {
      if freeze.start < other <= end { is_frozen(@freezes(), min(other, freeze.end) - 1us) }
    }

    end = min(end, freeze.start)
  }

  end
}

// Whether freezes begin and end `run`, with a gap for a rebuild on each side of it and none inside.
pub spec fn is_run(freezes: [Span], run: Span, length: Duration) -> Bool {
  run.start < run.end
    and is_frozen(freezes, run.start)
    and is_clear_until(freezes, run.start, length)
    and is_clear_from(freezes, run.end, length)
    and every start: Moment {
      if run.start - start < length and start < run.end {
        not is_clear_from(freezes, start, length)
      }
    }
}

// Joins the freezes that have no gap between them for a rebuild.
pub fn Calendar.runs(self, length: Duration) -> List<Span> {
  require length > 0s
  claim every run in result { is_run(@freezes(), run, length) }
  claim every moment: Moment {
    if is_frozen(@freezes(), moment) {
      any run in result { run.covers(moment) }
    }
  }

  var runs = List<Span>(), run = @by_start.first() else return []
  for done, freeze in @by_start {
    // `run` is a whole run so far, except that a later freeze may lengthen it.
    invariant run.start < run.end and is_frozen(@freezes(), run.start)
    invariant is_clear_until(@freezes(), run.start, length)
    invariant every start: Moment {
      if run.start - start < length and start < run.end {
        not is_clear_from(@freezes(), start, length)
      }
    }

    invariant every it in @by_start[..done] { it.end <= run.end }
    invariant every it in @by_start[done..] { run.start <= it.start }

    if freeze.start - run.end >= length {
      runs.push(run)
      run = freeze
    } else {
      run.end = max(run.end, freeze.end)
    }
  }

  runs.push(run)
  runs
}
