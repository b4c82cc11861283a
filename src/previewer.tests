import ./drawn { Drawn, drawn_region, drawn_servers, DrawnFreeze, Few, Several }
import ./plan { Outcome }
import ./samples { ancient, hour, hours, region, server, started }

test "a freeze pulls some servers earlier, and leaves overdue those that no longer fit" {
  servers = [server("a", 5), server("b", 6), server("c", 30), server("d", -1)]
  expect make_preview("east", region(1, servers), hours(1, 10)) == RegionPreview {
    region: "east",
    overdue: [Missed { server: "b", expires_at: hour(6), reason: "crowded" }],
    already_unplaced: [Missed { server: "d", expires_at: hour(-1), reason: "expired" }],
    pulled_earlier: [Moved { server: "a", old_start_by: hour(4), new_start_by: hour(0) }],
  }
}

test "a freeze that only touches a slot does nothing" {
  freeze = each(hours(2, 4), hours(5, 9))
  expect make_preview("east", region(1, [server("a", 5)]), freeze)
    == RegionPreview { region: "east" }
}

test "a rebuild under way is named if it would run into the freeze" {
  situation = region(1, [started(server("a", 50, takes: 3), -1)])
  expect make_preview("east", situation, hours(1, 5)).still_rebuilding == ["a"]
  expect make_preview("east", situation, hours(2, 5)).still_rebuilding.is_empty()
}

test "a freeze that outlasts a server's maximum age leaves it overdue, however far off it is" {
  situation = region(1, [server("a", 5, max_age: 10)])
  outlasted = Missed { server: "a", expires_at: hour(110), reason: "outlasted" }
  expect make_preview("east", situation, hours(100, 110))
    == RegionPreview { region: "east", overdue: [outlasted] }
  expect make_preview("east", situation, hours(100, 109))
    == RegionPreview { region: "east", rebuilt_again: ["a"] }
  expect make_preview("east", situation, hours(6, 14)) == RegionPreview { region: "east" }
}

test "freezes with no room for a rebuild between them count as one" {
  servers = [server("a", 5, takes: 2, max_age: 10)]
  close = each([hours(109, 111), hours(105, 108)], [hours(93, 95), hours(96, 99)])
  expect make_preview("east", region(1, servers, close), hours(100, 104)).overdue.size == 1
  apart = [hours(90, 98), hours(106, 114)]
  expect make_preview("east", region(1, servers, apart), hours(100, 104)).overdue.is_empty()
}

test "a rebuild under way that leaves no time for another before the freeze is outlasted" {
  situation = region(1, [started(server("a", 5, takes: 3, max_age: 10), -2)])
  expect make_preview("east", situation, hours(3, 9)) == RegionPreview {
    region: "east",
    overdue: [Missed { server: "a", expires_at: hour(11), reason: "outlasted" }],
  }

  expect make_preview("east", situation, hours(4, 9))
    == RegionPreview { region: "east", rebuilt_again: ["a"] }
}

test "a planned rebuild that leaves no time for another before the freeze is outlasted" {
  // It's rebuilt from hour 1 to 4, and a second rebuild couldn't end until 7.
  situation = region(1, [server("a", 4, takes: 3, max_age: 10)])
  expect make_preview("east", situation, hours(each(5, 6), 12)) == RegionPreview {
    region: "east",
    overdue: [Missed { server: "a", expires_at: hour(14), reason: "outlasted" }],
  }

  expect make_preview("east", situation, hours(7, 12))
    == RegionPreview { region: "east", rebuilt_again: ["a"] }
}

test "servers that can't all be rebuilt in time after a freeze are overdue" {
  // However new they are as it starts, they have two hours after it, and take an hour each in turn.
  servers = ["a", "b", "c"].map(name => server(name, 9, max_age: 10))
  start = each(5, 100)
  shown = make_preview("east", region(1, servers), hours(start, start + 8))
  expect shown.overdue
    == [Missed { server: "c", expires_at: hour(start + 10), reason: "crowded_after" }]
  expect not shown.rebuilt_again.has("c")
  expect make_preview("east", region(1, servers), hours(start, start + 7)).overdue.is_empty()
  expect make_preview("east", region(2, servers), hours(start, start + 8)).overdue.is_empty()
}

test "of two servers that tie after a freeze, the first by name has the only slot" {
  servers = [server("a", 5 * 24, max_age: 720), server("b", 6 * 24, max_age: 720)]
  shown = make_preview("east", region(1, servers), hours(10 * 24, 40 * 24 - 1))
  expect shown.overdue
    == [Missed { server: "b", expires_at: hour(40 * 24), reason: "crowded_after" }]
  expect shown.rebuilt_again == ["a"]
}

test "a stored server that expired before the year 0 is previewed as expiring in that year" {
  shown = make_preview("east", region(1, [ancient("a")]), hours(1, 2))
  expect "{shown.already_unplaced[0].expires_at}" == "0000-01-01T00:00:00.000Z"
}

fn days(start: Int, end: Int) -> Span { hours(start * 24, end * 24) }

// One server, which expires on day 5.
fn lone_server(declared: [Span]) -> Situation {
  region(1, [server("a", 5 * 24, max_age: 720)], declared)
}

// Servers b00 to b99, which expire on day 29, and take four hours each in turn.
fn hundred_servers(declared: [Span]) -> Situation {
  servers = List.filled_by(100, i => server("b{i.zero_pad(2)}", 29 * 24, takes: 4, max_age: 720))
  region(1, servers, declared)
}

test "an hour inside a declared freeze isn't blamed for what that freeze costs" {
  situation = each(lone_server([days(10, 50)]), hundred_servers([days(40, 54)]))
  expect make_preview("east", situation, hours(45 * 24, 45 * 24 + 1)).overdue == []
}

fn hundred_entries(first: Int, last: Int, reason: Str, day: Int) -> List<Missed> {
  List.filled_by(last + 1 - first, i => {
    Missed { server: "b{(first + i).zero_pad(2)}", expires_at: hour(day * 24), reason }
  })
}

fn lone_entry(reason: Str, day: Int) -> Missed {
  Missed { server: "a", expires_at: hour(day * 24), reason }
}

test "a server that a declared freeze in the same run outlasts is already overdue" {
  (proposed, expires) =
    each((hours(20 * 24, 20 * 24 + 1), 40), (days(9, 10), 39), (days(9, 51), 39))
  expect make_preview("east", lone_server([days(10, 50)]), proposed)
    == RegionPreview { region: "east", already_overdue: [lone_entry("outlasted", expires)] }
}

test "a proposal is blamed for another run, for a lost slot, and for making a run too long" {
  (declared, proposed, entry) = each(
    (days(10, 50), days(100, 140), lone_entry("outlasted", 130)),
    (days(10, 50), days(0, 10), lone_entry("frozen", 5)),
    (days(10, 30), days(30, 50), lone_entry("outlasted", 40)),
  )
  expect make_preview("east", lone_server([declared]), proposed)
    == RegionPreview { region: "east", overdue: [entry] }
}

test "a proposal that joins two runs is excused only if one of them outlasts the server" {
  joining = days(30, 40)
  expect make_preview("east", lone_server([days(10, 30), days(40, 60)]), joining).overdue.size == 1
  expect make_preview("east", lone_server([days(10, 30), days(40, 70)]), joining).overdue.is_empty()
}

test "the servers that a freeze crowds out are already overdue once it's declared" {
  last_four = hundred_entries(96, 99, "crowded_after", 70)
  first = make_preview("east", hundred_servers([]), days(40, 54))
  expect first.overdue == last_four and first.already_overdue == []
  second = make_preview("east", hundred_servers([days(40, 54)]), hours(45 * 24, 45 * 24 + 1))
  expect second.overdue == [] and second.already_overdue == last_four
  expect first.rebuilt_again.size == 66 and second.rebuilt_again.size == 66
}

test "a proposal that lengthens a freeze is blamed only for the servers that it adds" {
  (proposed, first, reason, expires) = each(
    (days(54, 55), 90, "crowded_after", 70),
    (days(39, 40), 90, "crowded_after", 69),
    (days(54, 71), 0, "outlasted", 70),
  )
  shown = make_preview("east", hundred_servers([days(40, 54)]), proposed)
  expect shown.overdue == hundred_entries(first, 95, reason, expires)
  expect shown.already_overdue == hundred_entries(96, 99, reason, expires)
}

// These were built in the last few hours, and fall due again around the freezes.
type Recent = Drawn where 0 <= it.max_age() - it.expires <= 5
type Hour = Int where -2 <= it <= 24
type NearFreeze = DrawnFreeze where -2 <= it.start <= 24
type NearFreezes = List<NearFreeze> where it.size <= 4

// Pairs what was drawn with the server that's made from it.
fn with_servers(fleet: [Drawn]) -> List<(Drawn, NamedServer)> {
  servers = drawn_servers(fleet)
  List.filled_by(fleet.size, i => (fleet[i], servers[i]))
}

// The hour at which it can next be taken down.
fn Drawn.up_at(self) -> Int {
  ago = @down_for else return 0
  if ago < @takes { @takes - ago } else { @takes }
}

// The hours at which a rebuild of this server could end, if it's to overlap no declared freeze.
fn Drawn.clear_ends(self, declared: [DrawnFreeze]) -> List<Int> {
  List
    .filled_by(52, i => i - 2 + @takes)
    .filter(end => not declared.any(it => it.start < end and end - @takes < it.end()))
}

fn Drawn.last_before(self, finish: Int, declared: [DrawnFreeze], proposed: DrawnFreeze) -> Int {
  @clear_ends(declared).filter(end => finish + @takes <= end <= proposed.start).max() else finish
}

fn Drawn.first_after(self, declared: [DrawnFreeze], freeze: DrawnFreeze) -> Int {
  @clear_ends(declared).first_where(end => freeze.end() + @takes <= end)
    else panic("every drawn freeze is over by hour 40")
}

// The hour at which its next rebuild ends.
fn Drawn.finish(self, outcome: Outcome) -> Int? {
  match outcome {
    :scheduled(slot) => (slot.end - hour(0)) / 1h
    :unplaced(:rebuilding) => @up_at()
    :unplaced(_) => none
  }
}

fn Drawn.is_outlasted_in_run(
  self,
  today: Outcome,
  declared: [DrawnFreeze],
  proposed: DrawnFreeze,
) -> Bool {
  finish = @finish(today) else return false
  declared.any(it => {
    is_apart = @clear_ends(declared).any(end => {
      min(it.end(), proposed.end()) + @takes <= end <= max(it.start, proposed.start)
    })

    not is_apart and @last_before(finish, declared, it) + @max_age() < @first_after(declared, it)
  })
}

// Plans the region from the hour `first_start`, with each server as new as it could be.
fn plan_best_case(
  spare: Int,
  named: [(Drawn, NamedServer)],
  plan: [Placement],
  declared: [DrawnFreeze],
  proposed: DrawnFreeze,
  first_start: Int,
) -> List<Placement> {
  var servers = List<NamedServer>()
  for placed in plan {
    (drawn, original) = named.first_where(it => it.1.name == placed.name) else panic("it was drawn")
    finish = drawn.finish(placed.outcome) else continue
    expires = drawn.last_before(finish, declared, proposed) + drawn.max_age()
    renewed = server(placed.name, expires, drawn.takes, drawn.capacity, drawn.max_age())
    servers.push(if finish <= proposed.end() { renewed } else { original })
  }

  spans = declared.map(it => it.span()) + [hours(0, first_start)]
  planner.make_plan(region(spare, servers, spans))
}

// Goes by README.md's words, and tries every hour for the rebuilds on each side of the freeze.
fn add_later_by_hour(
  edit expected: RegionPreview,
  name: Str,
  drawn: Drawn,
  finish: Int,
  declared: [DrawnFreeze],
  proposed: DrawnFreeze,
  best: [Placement],
  is_excused: Bool,
) {
  last_expiration = drawn.last_before(finish, declared, proposed) + drawn.max_age()
  first_after = drawn.first_after(declared, proposed)
  edit list = if is_excused { expected.already_overdue } else { expected.overdue }
  if last_expiration < first_after {
    expires_at = hour(last_expiration)
    list.push(Missed { server: name, expires_at, reason: "outlasted" })
  } else if outcome_of(name, best) is :unplaced(:crowded) {
    expires_at = hour(if finish <= proposed.end() { last_expiration } else { drawn.expires })
    list.push(Missed { server: name, expires_at, reason: "crowded_after" })
  } else if finish + drawn.max_age() < first_after {
    expected.rebuilt_again.push(name)
  }
}

fn outcome_of(name: Str, plan: [Placement]) -> Outcome {
  plan.first_where(it => it.name == name)?.outcome else panic("a plan has every server")
}

test "a preview is the difference between two plans, and a search for the rebuilds after them" (
  spare: Few,
  fleet: [Recent],
  declared: NearFreezes,
  proposed: NearFreeze,
) {
  if proposed.end() <= 0 { return }  // The route refuses a freeze that's over.
  (named, today) = (with_servers(fleet), drawn_region(spare, fleet, declared))
  before = planner.make_plan(today)
  after = planner.make_plan(drawn_region(spare, fleet, [proposed] + declared))
  best = plan_best_case(spare, named, after, declared, proposed, proposed.end())
  eased = plan_best_case(spare, named, after, declared, proposed, proposed.start)

  var expected = RegionPreview { region: "east" }
  for (it, NamedServer { name, .. }) in named.sorted_by(
    pair => (pair.1.server.expires_at(), pair.1.name[..])
  ) {
    match (outcome_of(name, before), outcome_of(name, after)) {
      (_, :unplaced(:rebuilding)) => {
        if proposed.start < it.up_at() { expected.still_rebuilding.push(name) }
      }
      (was, :unplaced(reason)) => {
        overdue = Missed { server: name, expires_at: hour(it.expires), reason: "{reason}" }

        if was is :scheduled(_) {
          expected.overdue.push(overdue)
        } else {
          expected.already_unplaced.push(overdue)
        }
      }
      (was, :scheduled(slot)) => {
        if was is :scheduled(old_slot) and slot.start < old_slot.start {
          expected.pulled_earlier.push(Moved {
            server: name,
            old_start_by: old_slot.start,
            new_start_by: slot.start,
          })
        }
      }
    }

    finish = it.finish(outcome_of(name, after)) else continue
    is_excused = it.is_outlasted_in_run(outcome_of(name, before), declared, proposed)
      or outcome_of(name, eased) is :unplaced(:crowded)
    add_later_by_hour(edit expected, name, it, finish, declared, proposed, best, is_excused)
  }

  expect make_preview("east", today, proposed.span()) == expected
}

// A warning is no use if it comes only once the plan has been followed, and nothing can be done.
test "starting a rebuild at its start-by time doesn't change who a freeze leaves overdue" (
  drawn: Recent,
  declared: NearFreezes,
  proposed: NearFreeze,
) {
  (named, spans) = (drawn.named("a"), declared.map(it => it.span()))
  plan = planner.make_plan(region(drawn.capacity, [named], [proposed.span()] + spans))
  :scheduled(slot) = outcome_of("a", plan) else return
  situation = region(drawn.capacity, [named], spans)
  var later = Situation { ..situation, now: slot.start }
  later.servers[0].server.down_since = slot.start
  (first, second) =
    (make_preview("east", situation, proposed.span()), make_preview("east", later, proposed.span()))
  expect first.overdue + first.already_overdue == second.overdue + second.already_overdue

  // An earlier start than today's plan has may be what lets a declared freeze outlast it.
  if first.pulled_earlier.is_empty() { expect first.overdue == second.overdue }
}

// No server is newer than the freeze as that ends, so the work that falls due after it can be added
// up without making a plan.
test "the servers that a preview doesn't warn of have capacity enough after the freeze" (
  spare: Few,
  fleet: [Recent],
  declared: NearFreezes,
  proposed: NearFreeze,
) {
  if proposed.end() <= 0 { return }
  shown = make_preview("east", drawn_region(spare, fleet, declared), proposed.span())
  warned = (shown.overdue + shown.already_overdue + shown.already_unplaced).map(it => it.server)

  // One that's down now may be more than its region can spare, or not be back until the freeze is
  // over. Either way, the freeze doesn't delay its following rebuild.
  rest = with_servers(fleet)
    .filter(it => not warned.has(it.1.name))
    .map(it => it.0)
    .filter(it => it.capacity <= spare and it.up_at() <= proposed.end())
  var room = 0
  for n in proposed.end()..60 {
    if not declared.any(it => it.start <= n < it.end()) { room += spare }
    due = rest.filter(it => max(proposed.start, it.up_at()) + it.max_age() <= n + 1)
    expect due.sum(it => it.capacity * it.takes) <= room
  }
}

test "of servers that are alike, a far-off freeze leaves overdue just as many as don't fit" (
  spare: Few,
  count: Several,
  takes: Few,
  hours_left: Several,
) {
  servers = List.filled_by(count, i => server("s{i}", 100, takes, max_age: 100))
  shown = make_preview("east", region(spare, servers), hours(500, 600 - hours_left))
  expect shown.overdue.size == max(count - spare * (hours_left / takes), 0)
}

type Wait = Int where 50 <= it <= 100

test "of servers that are alike after a freeze, the last by name are overdue, whatever their ages" (
  spare: Few,
  expirations: [Wait],
  hours_left: Few,
) {
  servers = List.filled_by(expirations.size, i => server("s{i}", expirations[i], max_age: 100))
  shown = make_preview("east", region(spare, servers), hours(500, 600 - hours_left))
  if not shown.already_unplaced.is_empty() { return }
  left_out =
    servers.map(it => it.name).sorted().last_items(max(servers.size - spare * hours_left, 0))
  expect shown.overdue.map(it => it.server).sorted() == left_out
}

// It tries each end for which the declared freezes cover all of the proposal that isn't in the
// past.
test "a proposal that adds no frozen time leaves nobody overdue" (
  spare: Few,
  fleet: [Recent],
  declared: NearFreezes,
  start: Hour,
) {
  situation = drawn_region(spare, fleet, declared)
  var end = max(start, 0)
  while declared.any(it => it.start <= end < it.end()) {
    end += 1
    expect make_preview("east", situation, hours(start, end)).overdue == []
  }
}
