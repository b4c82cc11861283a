// A stretch of time that includes its start but not its end, so one may begin as another ends.
pub data Span { start: Moment, end: Moment }

pub fn Span.covers(self, moment: Moment) -> Bool { @start <= moment < @end }

pub fn Span.overlaps(self, other: Span) -> Bool { max(@start, other.start) < min(@end, other.end) }
