// How much of a region's capacity is free to be taken down, at each moment from some origin on.
import ./span { Span }

// A step lasts until the next one starts, and the last one lasts forever.
data Step { start: Moment, free: Int }

pub type Timeline { steps: List<Step> }
  claim @steps.size > 0 and is_in_order(@steps)

spec fn is_in_order(steps: [Step]) -> Bool {
  every i in 0..steps.size {
    every j in i + 1..steps.size { steps[i].start < steps[j].start }
  }
}

// The position of the step that `moment` is in, or -1 if it's before them all.
spec fn step_at(steps: [Step], moment: Moment) -> Int {
  claim -1 <= result < steps.size
  claim if result >= 0 { steps[result].start <= moment }
  claim every i in result + 1..steps.size { moment < steps[i].start }

  last = steps.last() else return -1
  if last.start <= moment { steps.size - 1 } else { step_at(steps[..steps.size - 1], moment) }
}

spec fn free_in(steps: [Step], moment: Moment) -> Int {
  at = step_at(steps, moment)
  if at < 0 { 0 } else { steps[at].free }
}

pub spec fn Timeline.origin(self) -> Moment { @steps[0].start }

pub spec fn Timeline.free_at(self, moment: Moment) -> Int { free_in(@steps, moment) }

pub spec fn Timeline.has_room(self, span: Span, amount: Int) -> Bool {
  @origin() <= span.start and every moment: Moment {
    if span.covers(moment) { amount <= @free_at(moment) }
  }
}

pub fn Timeline.new(origin: Moment, free: Int) -> Timeline {
  claim result.origin() == origin
  claim every moment: Moment {
    if origin <= moment { result.free_at(moment) == free }
  }

  Timeline { steps: [Step { start: origin, free }] }
}

fn Timeline.count_before(self, moment: Moment) -> Size {
  claim result <= @steps.size
  claim every i, step in @steps { (i < result) == (step.start < moment) }

  @steps.partition_point(step => step.start < moment)
}

// Makes a step start at `moment`, unless that's before the origin, and returns its position.
fn Timeline.split_at(edit self, moment: Moment) -> Size {
  claim result < @steps.size and @steps[result].start == max(moment, @origin())
  claim @origin() == (old self).origin()
  claim every i, step in old @steps {
    if step.start <= moment { @steps[i] == step }
  }

  claim every other: Moment { @free_at(other) == (old self).free_at(other) }

  at = @count_before(moment)
  if at == 0 or (at < @steps.size and @steps[at].start == moment) { return at }
  @steps.insert(at, Step { start: moment, free: @steps[at - 1].free })
  at
}

// Takes `amount` away throughout `span`, even if that leaves less than nothing.
pub fn Timeline.reserve(edit self, span: Span, amount: Int) {
  claim @origin() == (old self).origin()
  claim every moment: Moment {
    if @origin() <= moment {
      @free_at(moment) == (old self).free_at(moment) - if span.covers(moment) { amount } else { 0 }
    }
  }

  if span.end <= max(span.start, @steps[0].start) { return }
  first = @split_at(span.start)
  end = @split_at(span.end)
  for at in first..end { @steps[at].free -= amount }
}

// Returns the latest span of this length that ends by `deadline` and has `amount` free throughout.
pub fn Timeline.latest_slot(self, deadline: Moment, length: Duration, amount: Int) -> Span? {
  require length > 0s
  claim if result is some(slot) {
    slot.end - slot.start == length and slot.end <= deadline and @has_room(slot, amount)
  }

  claim every other: Span {
    if other.end - other.start == length and other.end <= deadline and @has_room(other, amount) {
      result is some(slot) and other.end <= slot.end
    }
  }

  var end = deadline
  for at in reverse 0..@count_before(deadline) {
    // There's room from the last step visited up to `end`, but not yet enough of it.
    invariant every i in at..@steps.size {
      if @steps[i].start < end { amount <= @steps[i].free }
    }

    invariant at == @steps.size or end - @steps[at].start < length

    // No slot that fits ends after `end`, which is why the first one found is the latest.
    invariant every other: Span {
      if other.end - other.start == length and other.end <= deadline and @has_room(other, amount) {
        other.end <= end
      }
    }

    step = @steps[at]
    if step.free < amount {
      end = step.start
    } else if end - step.start >= length {
      return Span { start: end - length, end }
    }
  }

  none
}

// Returns the earliest span of this length that ends by `deadline` and has `amount` free
// throughout.
pub fn Timeline.earliest_slot(self, deadline: Moment, length: Duration, amount: Int) -> Span? {
  require length > 0s
  claim if result is some(slot) {
    slot.end - slot.start == length and slot.end <= deadline and @has_room(slot, amount)
  }

  claim every other: Span {
    if other.end - other.start == length and other.end <= deadline and @has_room(other, amount) {
      result is some(slot) and slot.start <= other.start
    }
  }

  var start = @steps[0].start
  for at, step in @steps {
    // There's room from `start` up to the next step.
    invariant any i in 0..@steps.size { i <= at and @steps[i].start == start }
    invariant every i in 0..at {
      if start <= @steps[i].start { amount <= @steps[i].free }
    }

    // No slot that fits starts before `start`, which is why the first one found is the earliest.
    invariant every other: Span {
      if other.end - other.start == length and @has_room(other, amount) { start <= other.start }
    }

    if step.start - start >= length { break }
    if step.free < amount { start = (try @steps.get(at + 1)).start }
  }

  if deadline - start < length { return none }
  Span { start, end: start + length }
}
