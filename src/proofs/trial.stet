part of trial

// A declared freeze has the same gaps on each side of it as its whole run has.
proof fn run_stands_for(trial: Trial, was: Placement, finish: Moment, run: Span, declared: Span) {
  spec length = was.server.rebuild_time()

  require trial.next_finish(was) == finish and is_run(trial.situation.freezes, run, length)
  require trial.situation.freezes.has(declared), declared.start < declared.end
  require run.covers(declared.start)

  claim trial.is_in_same_run(declared, length) == trial.joins(run, length)
  claim Trial { ..trial, freeze: declared }.is_outlasted(was) == outlasts(run, was.server, finish)

  freezes = trial.situation.freezes
  prove every end: Moment {
    if run.start < end <= declared.start { not is_clear_until(freezes, end, length) }
  } by {
    prove if run.start < end <= declared.start { not is_clear_from(freezes, end - length, length) }
  }

  prove if run.start - trial.freeze.end >= length {
    is_clear_from(freezes, run.start - length, length)
  }
}

// So it's enough to ask about each run, and not about each declared freeze.
proof fn runs_stand_for_freezes(trial: Trial, was: Placement, finish: Moment, runs: [Span]) {
  spec length = was.server.rebuild_time()

  require trial.next_finish(was) == finish
  require every run in runs { is_run(trial.situation.freezes, run, length) }
  require every moment: Moment {
    if trial.situation.is_frozen(moment) {
      any run in runs { run.covers(moment) }
    }
  }

  claim trial.is_outlasted_today(was)
    == runs.any(run => trial.joins(run, length) and outlasts(run, was.server, finish))

  freezes = trial.situation.freezes
  prove every run in runs {
    every declared in freezes {
      if declared.start < declared.end and run.covers(declared.start) {
        trial.is_in_same_run(declared, length) == trial.joins(run, length)
          and Trial { ..trial, freeze: declared }.is_outlasted(was)
            == outlasts(run, was.server, finish)
      }
    }
  } by {
    if declared.start < declared.end and run.covers(declared.start) {
      run_stands_for(trial, was, finish, run, declared)
    }
  }
}
