part of previewer

// A declared freeze has the same gaps on each side of it as its whole run has.
proof fn run_stands_for(
  what_if: WhatIf,
  was: Placement,
  finish: Moment,
  run: Span,
  declared: Span,
) {
  spec length = was.server.rebuild_time()

  require what_if.next_finish(was) == finish and is_run(what_if.situation.freezes, run, length)
  require what_if.situation.freezes.has(declared), declared.start < declared.end
  require run.covers(declared.start)

  claim what_if.is_in_same_run(declared, length) == joins(what_if, run, length)
  claim WhatIf { ..what_if, freeze: declared }.is_outlasted(was)
    == outlasts(run, was.server, finish)

  freezes = what_if.situation.freezes
  prove every end: Moment {
    if run.start < end <= declared.start { not is_clear_until(freezes, end, length) }
  } by {
    prove if run.start < end <= declared.start { not is_clear_from(freezes, end - length, length) }
  }

  prove if run.start - what_if.freeze.end >= length {
    is_clear_from(freezes, run.start - length, length)
  }
}

// So it's enough to ask about each run, and not about each declared freeze.
proof fn runs_stand_for_freezes(what_if: WhatIf, was: Placement, finish: Moment, runs: [Span]) {
  spec length = was.server.rebuild_time()

  require what_if.next_finish(was) == finish
  require every run in runs { is_run(what_if.situation.freezes, run, length) }
  require every moment: Moment {
    if what_if.situation.is_frozen(moment) {
      any run in runs { run.covers(moment) }
    }
  }

  claim what_if.is_outlasted_today(was)
    == runs.any(run => joins(what_if, run, length) and outlasts(run, was.server, finish))

  freezes = what_if.situation.freezes

  // Each declared freeze gives the same answers as the run that it starts in.
  prove every run in runs {
    every declared in freezes {
      if declared.start < declared.end and run.covers(declared.start) {
        what_if.is_in_same_run(declared, length) == joins(what_if, run, length)
          and WhatIf { ..what_if, freeze: declared }.is_outlasted(was)
            == outlasts(run, was.server, finish)
      }
    }
  } by {
    if declared.start < declared.end and run.covers(declared.start) {
      run_stands_for(what_if, was, finish, run, declared)
    }
  }
}

// Whether `was` is the same server's placement without the freeze, and its only one.
spec fn are_paired(trial: Trial, placed: Placement, was: Placement) -> Bool {
  trial.before.any(it => it.name == placed.name)
    and every it in trial.before {
      if it.name == placed.name { it == was }
    }
    and (placed.outcome is :unplaced(:rebuilding)) == (placed.server.down_since is not none)
}

spec fn Fate.shows(self, trial: Trial, placed: Placement) -> Bool {
  (self is :rebuilt_again) == trial.needs_another(placed)
    and (self is :overdue(_) | :already_overdue(_)) == trial.is_overdue(placed)
    and (self is :already_overdue(_)) == trial.is_already_overdue(placed)
    and (self is :already_unplaced(_)) == trial.never_has_slot(placed)
    and match self {
      :overdue(missed) | :already_overdue(missed) => missed.is_true(trial, placed)
      :already_unplaced(missed) => missed.server == placed.name and missed.shows(placed)
      :lasts | :rebuilt_again => true
    }
}

spec fn Impact.shows(self, trial: Trial, placed: Placement) -> Bool {
  @name == placed.name
    and @fate.shows(trial, placed)
    and @is_still_rebuilding == trial.what_if.is_down_in_freeze(placed.server)
    and if @moved is some(it) {
      it.server == placed.name and trial.is_pulled(placed, it.old_start_by, it.new_start_by)
    } else {
      not trial.starts_sooner(placed)
    }
}

// Whether `shown` is `so_far`, with this server at the end of each list that it belongs in.
spec fn Impact.is_added(self, so_far: RegionPreview, shown: RegionPreview) -> Bool {
  var expected = so_far
  if @moved is some(it) { expected.pulled_earlier += [it] }
  if @is_still_rebuilding { expected.still_rebuilding += [@name] }
  if @fate is :rebuilt_again { expected.rebuilt_again += [@name] }
  if @fate is :overdue(it) { expected.overdue += [it] }
  if @fate is :already_overdue(it) { expected.already_overdue += [it] }
  if @fate is :already_unplaced(it) { expected.already_unplaced += [it] }
  shown == expected
}

// Lists that are right about the servers so far stay right when the next one's impact is added.
proof fn lists_stay_right(
  trial: Trial,
  servers: [Placement],
  done: Int,
  so_far: RegionPreview,
  impact: Impact,
  shown: RegionPreview,
) {
  require 0 <= done < servers.size, servers.all_distinct(it => it.name)
  require so_far.is_true(trial, servers[..done]), so_far.is_complete(trial, servers[..done])
  require so_far.warns_once(), impact.shows(trial, servers[done]), impact.is_added(so_far, shown)
  claim shown.is_true(trial, servers[..done + 1])
  claim shown.is_complete(trial, servers[..done + 1])
  claim shown.warns_once()
}

proof fn order_is_ignored(trial: Trial, servers: [Placement], shown: RegionPreview) {
  require is_permutation(servers, trial.after)
  require shown.is_true(trial, servers), shown.is_complete(trial, servers)
  claim shown.is_true(trial, trial.after)
  claim shown.is_complete(trial, trial.after)
}
