part of impact

spec fn Impact.is_joined(self, first: Impact, second: Impact) -> Bool {
  @region == first.region
    and @overdue == first.overdue + second.overdue
    and @already_overdue == first.already_overdue + second.already_overdue
    and @already_unplaced == first.already_unplaced + second.already_unplaced
    and @pulled_earlier == first.pulled_earlier + second.pulled_earlier
    and @still_rebuilding == first.still_rebuilding + second.still_rebuilding
    and @rebuilt_again == first.rebuilt_again + second.rebuilt_again
}

// An impact that's right about the servers so far stays right when the next one's is appended.
proof fn joined_is_right(
  trial: Trial,
  servers: [Placement],
  done: Int,
  so_far: Impact,
  own: Impact,
  joined: Impact,
) {
  require 0 <= done < servers.size, servers.all_distinct(it => it.name)
  require so_far.is_true(trial, servers[..done]), so_far.is_complete(trial, servers[..done])
  require own.is_true(trial, [servers[done]]), own.is_complete(trial, [servers[done]])
  require so_far.warns_once(), own.overdue.size + own.already_overdue.size <= 1
  require joined.is_joined(so_far, own)
  claim joined.is_true(trial, servers[..done + 1])
  claim joined.is_complete(trial, servers[..done + 1])
  claim joined.warns_once()
}

proof fn order_is_ignored(trial: Trial, servers: [Placement], impact: Impact) {
  require is_permutation(servers, trial.after)
  require impact.is_true(trial, servers), impact.is_complete(trial, servers)
  claim impact.is_true(trial, trial.after)
  claim impact.is_complete(trial, trial.after)
}
