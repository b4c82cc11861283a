// Runs drawn requests on the real server and on a plain model of what it stores. The planner is
// proved, so the model calls it. What's tested is all that lies between it and a client.
import json { Json }
import time
import server/scenarios { TestClient, kill, move_clock, start }
import ./catch_up { make_catch_ups }
import ./fleet { NamedServer, Profile, Server }
import ./forecaster
import ./plan { Placement, Situation }
import ./planner
import ./previewer
import ./scenes {
  admin_with_roles, forecast_json, freeze_json, report, server_json, set_region, time_at,
  with_server,
}
import ./span { Span }

with scenarios

type Place = east | west
type Host = a | b | c | d  // With so few, steps often meet.
type Few = Int where 1 <= it <= 3
type Hours = Int where 1 <= it <= 12
type Required = Int where 0 <= it <= 5

data Drawn { capacity: Few, max_age: Hours, takes: Few }

type Action =
  | register(Host, Place, Drawn, age: Few)
  | change(Host, Drawn)
  | retire(Host)
  | require_capacity(Place, Required)
  | begin(Host)
  | complete(Host)
  | abandon(Host)
  | declare(starts_in: Hours, length: Hours, only: Place?)
  | lift_oldest
  | forecast(Place, ahead: Hours, step: Few, proposal: (Hours, Hours)?)
  | pass(Few)
  | crash

type Actions = List<Action> where it.size <= 24

data ModelFreeze { id: Text, span: Span, only: Place? }

data Model {
  required: List<Int> = [0, 0],  // by Place
  servers: Map<Text, Server> = Map(),
  retired: Map<Text, Moment> = Map(),
  freezes: List<ModelFreeze> = [],
}

fn Drawn.profile(self) -> Profile {
  Profile { capacity: @capacity, max_age_hours: @max_age, rebuild_minutes: @takes * 60 }
}

fn this_hour() -> Moment { Moment.from_seconds(Clock.now().seconds() / 3_600 * 3_600) }

fn Model.situation(self, place: Place, now: Moment) -> Situation {
  all = @servers.map((name, server) => NamedServer { name, server }).sorted_by(it => it.name[..])
  Situation {
    now,
    required_capacity: @required[Int(place)],
    servers: all.filter(it => it.server.region == place.name),
    freezes: @freezes.filter(it => it.only is none or it.only == place).map(it => it.span),
  }
}

fn Model.may_start(self, server: Server, now: Moment) -> Bool {
  place = Place.from_name(server.region) else panic("the model has only these regions")
  Situation { servers, freezes, required_capacity, .. } = @situation(place, now)
  up = servers.filter(it => it.server.down_since is none).sum(it => it.server.profile.capacity)
  server.down_since is none
    and up - server.profile.capacity >= required_capacity
    and freezes.all(it => it.end <= now or now + server.profile.rebuild_minutes * 1m <= it.start)
}

fn Model.register(edit self, client: TestClient, name: Str, take server: Server) {
  Profile { capacity, max_age_hours, rebuild_minutes } = server.profile
  built_at = time.format(server.built_at)
  body = server_json(name, max_age_hours, built_at, server.region, capacity, rebuild_minutes)
  is_younger = @retired.get(name) is some(known) and known < server.built_at
  is_refused = @servers.has(name) or is_younger
  expect client.post("/servers", body).status() == if is_refused { 409 } else { 201 }
  if not is_refused { @servers[name] = server }
}

fn Model.report(edit self, client: TestClient, name: Str, step: Str) {
  asked_at = Clock.now()
  reply = report(client, name, step)
  var server = @servers.get(name) else {
    expect reply.status() == 404
    return
  }

  is_allowed = if step == "start" {
    @may_start(server, asked_at)
  } else {
    server.down_since is not none
  }

  expect reply.status() == if is_allowed { 200 } else { 409 }
  if not is_allowed { return }
  server.down_since = none
  if step == "start" {
    expect reply.is_time_near("down_since", 0s)
    server.down_since = time_at(reply, "down_since")
  } else if step == "complete" {
    expect reply.is_time_near("built_at", 0s)
    server.built_at = time_at(reply, "built_at")
  }

  @servers[name] = server
}

fn Model.preview_and_declare(edit self, client: TestClient, span: Span, only: Place?) {
  regions = only.map(place => List<Text>.filled(1, place.name))
  proposal = freeze_json(time.format(span.start), time.format(span.end), regions)

  shown = client.post("/freezes/preview", proposal)
  places = Place.all.filter(it => only is none or only == it)
  expected =
    places.map(it => previewer.make_preview(it.name, @situation(it, time_at(shown, "as_of")), span))
  expect shown.json_at("regions") == json.encode(expected)
  expect shown.int_at("overdue_count") == expected.sum(it => it.overdue.size)

  @freezes.push(ModelFreeze { id: client.post("/freezes", proposal).text_at("id"), span, only })
}

fn Model.expect_forecast(
  self,
  client: TestClient,
  place: Place,
  until: Moment,
  step_hours: Int,
  proposal: Span?,
) {
  period = proposal.map(span => (time.format(span.start), time.format(span.end)))
  body = forecast_json(time.format(until), step_hours, period)
  shown = client.post("/regions/{place}/forecast", body)
  var today = @situation(place, time_at(shown, "as_of"))
  if proposal is some(span) { today.freezes.push(span) }
  expected = forecaster.make_forecast(today, until, step_hours * 1h)
  expect shown.json_at("rebuilds") == json.encode(expected.rebuilds)
  expect shown.json_at("overdue") == json.encode(expected.overdue)
}

fn hours_ahead(starts_in: Hours, length: Hours) -> Span {
  begins = this_hour() + (starts_in - 1) * 1h
  Span { start: begins, end: begins + length * 1h }
}

fn Model.act(edit self, client: TestClient, action: Action) {
  match action {
    :register(host, place, drawn, age) => {
      server = Server {
        region: place.name,
        profile: drawn.profile(),
        built_at: this_hour() - age * 1h,
      }

      @register(client, host.name, server)
    }
    :change(host, drawn) => {
      status = client.patch("/servers/{host}", json.encode(drawn.profile())).status()
      expect status == if @servers.has(host.name) { 200 } else { 404 }
      if edit @servers.get(host.name) is some(server) { server.profile = drawn.profile() }
    }
    :retire(host) => {
      expect client.delete("/servers/{host}").status()
        == if @servers.has(host.name) { 204 } else { 404 }
      if @servers.swap_remove(host.name) is some(server) { @retired[host.name] = server.built_at }
    }
    :require_capacity(place, required) => {
      expect set_region(client, place.name, required).status() == 200
      @required[Int(place)] = required
    }
    :begin(host) => @report(client, host.name, "start")
    :complete(host) => @report(client, host.name, "complete")
    :abandon(host) => @report(client, host.name, "abandon")
    :declare(starts_in, length, only) =>
      @preview_and_declare(client, hours_ahead(starts_in, length), only)
    :lift_oldest => if not @freezes.is_empty() {
      expect client.delete("/freezes/{@freezes.remove(0).id}").status() == 204
    }
    :forecast(place, ahead, step, proposal) => {
      span = proposal.map(((starts_in, length)) => hours_ahead(starts_in, length))
      @expect_forecast(client, place, this_hour() + ahead * 3h, step, span)
    }
    :pass(hours) => move_clock(hours * 1h)
    :crash => {
      kill()
      start([])
    }
  }
}

// These spell out the reply's fields again, so that a change to them is noticed.
data SentEntry is Json {
  server: Text,
  expires_at: Moment,
  start_by: Moment? = none,
  finish_by: Moment? = none,
  reason: Text? = none,
  catch_up_start: Moment? = none,
  catch_up_finish: Moment? = none,
}

data SentRegion is Json {
  region: Text,
  total_capacity: Int,
  required_capacity: Int,
  scheduled: List<SentEntry>,
  unplaced: List<SentEntry>,
}

data SentPlan is Json { as_of: Moment, regions: List<SentRegion> }

fn entry_for(placed: Placement) -> SentEntry {
  expires_at = placed.server.built_at + placed.server.profile.max_age_hours * 1h
  entry = SentEntry { server: placed.name, expires_at }
  match placed.outcome {
    :scheduled(slot) => SentEntry { ..entry, start_by: slot.start, finish_by: slot.end }
    :unplaced(reason) => SentEntry { ..entry, reason: "{reason}" }
  }
}

fn entries_in(situation: Situation) -> List<SentEntry> {
  plan = planner.make_plan(situation)
  catch_ups = make_catch_ups(situation, plan)
  plan.map(placed => {
    slot = catch_ups.first_where(it => it.name == placed.name)?.slot
    SentEntry { ..entry_for(placed), catch_up_start: slot?.start, catch_up_finish: slot?.end }
  })
}

// `entry` is from the region's plan, which was made a few milliseconds ago. Only a catch-up may
// have moved since, and it has to be the one that the region had at some moment during this
// request.
fn expect_own_plan(client: TestClient, situation: Situation, entry: SentEntry) {
  asked_at = Clock.now()
  own = json.decode_strict<SentEntry>(client.get("/servers/{entry.server}/plan").body)
  answered_at = Clock.now()
  SentEntry { catch_up_start, catch_up_finish, .. } = own
  expect own == SentEntry { ..entry, catch_up_start, catch_up_finish }

  // The reply has no `as_of`, but a catch-up that moves with the clock starts whole hours after it.
  implied = asked_at + ((catch_up_start else asked_at) - asked_at) % 1h
  expect [asked_at, implied, answered_at].any(now => {
    asked_at <= now <= answered_at and entries_in(Situation { ..situation, now }).has(own)
  })
}

fn Model.expect_plan(self, client: TestClient) {
  sent = json.decode_strict<SentPlan>(client.get("/plan").body)
  expect 0s <= Clock.now() - sent.as_of < 1s
  expect sent.regions.map(it => it.region).join(" ") == "east west"
  for place in Place.all {
    (region, situation) = (sent.regions[Int(place)], @situation(place, sent.as_of))
    entries = entries_in(situation)
    expect region == SentRegion {
      region: place.name,
      total_capacity: situation.servers.sum(it => it.server.profile.capacity),
      required_capacity: situation.required_capacity,
      scheduled: entries
        .filter(it => it.reason is none)
        .sorted_by(it => it.start_by else sent.as_of),
      unplaced: entries.filter(it => it.reason is not none).sorted_by(it => it.expires_at),
    }

    for entry in entries { expect_own_plan(client, situation, entry) }
  }
}

test "the server agrees with a plain model" (first: [Drawn; 3], actions: Actions) {
  set_time_limit(5m)
  with_server(() => {
    root = admin_with_roles()
    for place in Place.all { _ = set_region(root, place.name, 0) }
    var model = Model {}
    for i, drawn in first { model.act(root, :register(Host.all[i], :east, drawn, 1)) }
    for action in actions {
      model.act(root, action)
      model.expect_plan(root)
    }
  })
}
