// The route that forecasts a region's rebuilds up to a date. It saves nothing.
import error
import json { Json }
import server/http { Request, Response, SignedIn }
import server/verbs { Verbs }
import ./access
import ./fleet { GivenTime, Name }
import ./forecast { Forecast, Overdue, Rebuild }
import ./forecaster { TooLarge }
import ./inputs { NoQuery }
import ./plan { Situation, with_freeze }
import ./proposal { Period }
import ./state { database, State }
import ./time_limits

pub fn add_routes(edit router: http.Router<Text>) {
  router.with(
    time_limits.forecasting,
    group => group.read("POST /regions/:region/forecast", show_forecast),
  )
}

const furthest_ahead = 366 * 24h

type StepHours = Int where 1 <= it <= 168

data Question is Json { until: GivenTime, step_hours: StepHours = 24, proposal: Period? }

// Whether `today` is what's stored about the region, with any proposal counted as declared.
spec fn Question.is_about(self, today: Situation, state: State, region: Str, now: Moment) -> Bool {
  today.now == now
    and state.regions.row(region)?.required_capacity == today.required_capacity
    and state.are_servers_in(today.servers, region)
    and every moment: Moment {
      is_proposed = @proposal is some(period) and period.starts_at <= moment < period.ends_at
      if now <= moment {
        today.is_frozen(moment) == (state.is_frozen(region, moment) or is_proposed)
      }
    }
}

data ForecastReply is Json {
  as_of: Moment,
  region: Text,
  until: Moment,
  rebuilds: List<Rebuild>,
  overdue: List<Overdue>,
}

fn show_forecast(
  caller: SignedIn<Text>,
  request: Request,
  _: NoQuery,
  region: Name,
  question: Question,
) -> Response {
  now = Clock.now()
  database.read(request, state => {
    access.require_any_role(state, caller.id)

    // The largest reply is 80 MB, so it's encoded here, where other requests get their turns.
    http.json_of(200, forecast_region(state, region, question, now))
  })
}

fn forecast_region(state: State, region: Str, question: Question, now: Moment) -> ForecastReply {
  claim if succeeds {
    result.as_of == now and result.region == region and result.until == question.until
  }

  claim if succeeds {
    any today: Situation {
      question.is_about(today, state, region, now)
        and Forecast { rebuilds: result.rebuilds, overdue: result.overdue }.is_right(
          today, question.until,
        )
    }
  }

  Question { until, step_hours, proposal } = question
  _ = error.found(state.regions.get(region))
  error.check(now < until, "until has to be after now.", code: "until_passed")
  error.check(until - now <= furthest_ahead, "until is over 366 days ahead.", code: "until_too_far")

  var today = state.situation(region, state.freezes_after(now), now)
  if proposal is some(period) { today = with_freeze(today, period.to_span(now)) }
  forecast = forecaster.make_forecast(today, until, step_hours * 1h) catch TooLarge {} {
    fail error.bad_request("Ask for an earlier date, or longer steps.", code: "forecast_too_large")
  }

  Forecast { rebuilds, overdue } = take forecast
  ForecastReply { as_of: now, region, until, rebuilds, overdue }
}
