// A freeze as a client proposes it, whether to declare it, preview it or forecast with it.
import error
import json { Json }
import ./fleet { GivenTime, Name }
import ./span { Span }
import ./state { Freeze, State }

pub type Title = Text where 1 <= it.char_count() <= 200

// An empty list is refused, since it could mean everywhere or nowhere.
pub type Regions = List<Name>
  where 1 <= it.size <= 1_000, "must name 1 to 1,000 regions, or be left out"

// A preview adds a maximum age, of up to 115 years, to this, and has to send the sum as RFC 3339.
pub type Start = GivenTime where it < start_of_year_9000, "must be before the year 9000, in UTC"

const start_of_year_9000 = Moment.from_seconds(221_845_392_000)

pub data Period is Json { starts_at: Start, ends_at: GivenTime }

// Fails with 400 unless a freeze could be declared for this period now.
pub fn Period.to_span(self, now: Moment) -> Span {
  claim succeeds == (max(@starts_at, now) < @ends_at)
  claim if succeeds { result.start == @starts_at and result.end == @ends_at }

  error.check(@starts_at < @ends_at, "ends_at has to be after starts_at.", code: "empty_freeze")
  error.check(now < @ends_at, "That freeze is already over.", code: "freeze_over")
  Span { start: @starts_at, end: @ends_at }
}

pub data Proposal is Json { title: Title, starts_at: Start, ends_at: GivenTime, regions: Regions? }

// Fails with 400 unless the proposal could be declared now.
pub fn Proposal.to_freeze(self, state: State, now: Moment) -> Freeze {
  claim succeeds
    == (max(@starts_at, now) < @ends_at
      and (@regions is none
        or (@regions is some(names)
          and every name in names { state.regions.row(name) is not none })))
  claim if succeeds {
    result.span.start == @starts_at and result.span.end == @ends_at
  }

  claim if succeeds {
    every region: Text {
      result.applies_to(region)
        == (@regions is none or (@regions is some(names) and names.any(it => it == region)))
    }
  }

  span = Period { starts_at: @starts_at, ends_at: @ends_at }.to_span(now)
  if @regions is some(names) {
    are_known = names.all(name => state.regions.has(name))
    error.check(are_known, "There's no such region.", code: "unknown_region")
  }

  regions = @regions.map(names => Set<Text>.of(names.map(name => "{name}")))
  Freeze { title: @title, span, regions }
}
