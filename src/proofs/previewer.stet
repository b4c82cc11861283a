part of previewer

// A declared freeze has the same gaps on each side of it as its whole run has.
proof fn run_stands_for(
  what_if: WhatIf,
  was: Placement,
  finish: Moment,
  run: Span,
  declared: Span,
) {
  spec length = was.server.rebuild_time()

  require what_if.next_finish(was) == finish and is_run(what_if.situation.freezes, run, length)
  require what_if.situation.freezes.has(declared), declared.start < declared.end
  require run.covers(declared.start)

  claim what_if.is_in_same_run(declared, length) == joins(what_if, run, length)
  claim WhatIf { ..what_if, freeze: declared }.is_outlasted(was)
    == outlasts(run, was.server, finish)

  freezes = what_if.situation.freezes
  prove every end: Moment {
    if run.start < end <= declared.start { not is_clear_until(freezes, end, length) }
  } by {
    prove if run.start < end <= declared.start { not is_clear_from(freezes, end - length, length) }
  }

  prove if run.start - what_if.freeze.end >= length {
    is_clear_from(freezes, run.start - length, length)
  }
}

// So it's enough to ask about each run, and not about each declared freeze.
proof fn runs_stand_for_freezes(what_if: WhatIf, was: Placement, finish: Moment, runs: [Span]) {
  spec length = was.server.rebuild_time()

  require what_if.next_finish(was) == finish
  require every run in runs { is_run(what_if.situation.freezes, run, length) }
  require every moment: Moment {
    if what_if.situation.is_frozen(moment) {
      any run in runs { run.covers(moment) }
    }
  }

  claim what_if.is_outlasted_today(was)
    == runs.any(run => joins(what_if, run, length) and outlasts(run, was.server, finish))

  freezes = what_if.situation.freezes
  prove every run in runs {
    every declared in freezes {
      if declared.start < declared.end and run.covers(declared.start) {
        what_if.is_in_same_run(declared, length) == joins(what_if, run, length)
          and WhatIf { ..what_if, freeze: declared }.is_outlasted(was)
            == outlasts(run, was.server, finish)
      }
    }
  } by {
    if declared.start < declared.end and run.covers(declared.start) {
      run_stands_for(what_if, was, finish, run, declared)
    }
  }
}

spec fn is_joined(joined: Impact, first: Impact, second: Impact) -> Bool {
  joined.region == first.region
    and joined.overdue == first.overdue + second.overdue
    and joined.already_overdue == first.already_overdue + second.already_overdue
    and joined.already_unplaced == first.already_unplaced + second.already_unplaced
    and joined.pulled_earlier == first.pulled_earlier + second.pulled_earlier
    and joined.still_rebuilding == first.still_rebuilding + second.still_rebuilding
    and joined.rebuilt_again == first.rebuilt_again + second.rebuilt_again
}

// An impact that's right about the servers so far stays right when the next one's is appended.
proof fn joined_is_right(
  trial: Trial,
  servers: [Placement],
  done: Int,
  so_far: Impact,
  own: Impact,
  joined: Impact,
) {
  require 0 <= done < servers.size, servers.all_distinct(it => it.name)
  require so_far.is_true(trial, servers[..done]), so_far.is_complete(trial, servers[..done])
  require own.is_true(trial, [servers[done]]), own.is_complete(trial, [servers[done]])
  require so_far.warns_once(), own.overdue.size + own.already_overdue.size <= 1
  require is_joined(joined, so_far, own)
  claim joined.is_true(trial, servers[..done + 1])
  claim joined.is_complete(trial, servers[..done + 1])
  claim joined.warns_once()
}

proof fn order_is_ignored(trial: Trial, servers: [Placement], impact: Impact) {
  require is_permutation(servers, trial.after)
  require impact.is_true(trial, servers), impact.is_complete(trial, servers)
  claim impact.is_true(trial, trial.after)
  claim impact.is_complete(trial, trial.after)
}
