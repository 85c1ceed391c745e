// Why each attempt is counted once.
part of history

spec fn is_same_run(a: Allocation, b: Allocation) -> Bool {
  a.run.job == b.run.job
    and a.run.start == b.run.start
    and a.label == b.label
    and a.nodes.value == b.nodes.value
}

spec fn are_different_runs(all: [Allocation]) -> Bool {
  every j in 0..all.size {
    every i in 0..j { not is_same_run(all[i], all[j]) }
  }
}

// `kept` has one record of each run in `all`, and none in `all` has got further.
spec fn is_latest_of(kept: [Allocation], all: [Allocation]) -> Bool {
  (every one in kept { all.has(one) }) and are_different_runs(kept) and every one in all {
    any best in kept { is_same_run(best, one) and not is_later(one.run, best.run) }
  }
}

// The records of one run are next to each other, and the latest comes first.
spec fn is_grouped(all: [Allocation]) -> Bool {
  every j in 0..all.size {
    every i in 0..j {
      if is_same_run(all[i], all[j]) {
        is_same_run(all[j - 1], all[j]) and not is_later(all[j].run, all[i].run)
      }
    }
  }
}

proof fn sorting_groups(all: [Allocation]) {
  require every j in 0..all.size {
    every i in 0..j {
      (all[j].identity(), progress(all[j].run)) <= (all[i].identity(), progress(all[i].run))
    }
  }

  claim is_grouped(all)
}

proof fn keeps_first_of_each(all: [Allocation]) {
  require is_grouped(all)
  claim is_latest_of(all.deduped_by(one => one.identity()), all)
  decreases all.size

  if all.size > 1 {
    (earlier, last) = (all[..all.size - 1], all[all.size - 1])
    keeps_first_of_each(earlier)
    kept = earlier.deduped_by(one => one.identity())
    if is_same_run(all[all.size - 2], last) {} else { prove are_different_runs(kept + [last]) }
  }
}

spec fn Allocation.has_run_of(self, record: JobRecord, names: [Text]) -> Bool {
  @run == record.run
    and is_rising(@nodes.value)
    and stands_for(record.run.node_list, @nodes.value, names)
}

// Each is from the record in the same position, and still has the user that's written there.
spec fn are_as_written(all: [Allocation], jobs: [JobRecord], names: [Text]) -> Bool {
  all.size <= jobs.size and every at in 0..all.size {
    all[at].label == jobs[at].user and all[at].has_run_of(jobs[at], names)
  }
}

spec fn Allocation.shares_run(self, other: Allocation) -> Bool {
  @run.job == other.run.job and @run.start == other.run.start and @nodes.value == other.nodes.value
}

spec fn Allocation.meets(self, named: Allocation) -> Bool {
  is_digits(@label) and not is_digits(named.label) and @shares_run(named)
}

spec fn are_by_run(all: [Allocation]) -> Bool {
  every j in 0..all.size {
    every i in 0..j {
      (all[i].run_key(), all[i].label) <= (all[j].run_key(), all[j].label)
    }
  }
}

// Each number has a name that it meets.
spec fn are_names_met(names: Map<Str, Str>, all: [Allocation]) -> Bool {
  every number, name in names {
    any one in all {
      any named in all {
        one.label == number and named.label == name and one.meets(named)
      }
    }
  }
}

// None of these meets a name that comes before the one that its number has.
spec fn are_first_names(names: Map<Str, Str>, these: [Allocation], all: [Allocation]) -> Bool {
  every one in these {
    every named in all {
      if one.meets(named) { names.get(one.label) is some(name) and name <= named.label }
    }
  }
}

proof fn finds_users_behind(
  names: Map<Str, Str>,
  all: [Allocation],
  jobs: [JobRecord],
  nodes: NodeTable,
) {
  require all.size == jobs.size, are_as_written(all, jobs, nodes.names)
  require are_names_met(names, all), are_first_names(names, all, all)
  claim every one in all {
    user_behind(one.label, jobs) == (names.get(one.label) else one.label)
  }

  // Two lists have the same names just when they have the same set of nodes.
  prove every i in 0..all.size {
    every j in 0..all.size {
      if meets(jobs[i], jobs[j]) { all[i].meets(all[j]) }
    }
  } by {
    prove stands_for(jobs[i].run.node_list, all[j].nodes.value, nodes.names)
    has_one_set(jobs[i].run.node_list, all[i].nodes.value, all[j].nodes.value, nodes)
  }

  prove every i in 0..all.size {
    every j in 0..all.size {
      if all[i].meets(all[j]) { meets(jobs[i], jobs[j]) }
    }
  }
}

spec fn Allocation.is_from(self, record: JobRecord, jobs: [JobRecord], names: [Text]) -> Bool {
  @label == user_behind(record.user, jobs) and @has_run_of(record, names)
}

spec fn Allocation.covers(self, record: JobRecord, jobs: [JobRecord], names: [Text]) -> Bool {
  @label == user_behind(record.user, jobs)
    and @run.job == record.run.job
    and @run.start == record.run.start
    and stands_for(record.run.node_list, @nodes.value, names)
    and not is_later(record.run, @run)
}

spec fn are_allocations_of(all: [Allocation], jobs: [JobRecord], names: [Text]) -> Bool {
  are_different_runs(all)
    and (every one in all {
      any record in jobs { one.is_from(record, jobs, names) }
    })
    and every record in jobs {
      any one in all { one.covers(record, jobs, names) }
    }
}

spec fn is_attempt_of(attempt: Attempt, one: Allocation) -> Bool {
  attempt.job == one.run.job
    and attempt.user == one.label
    and attempt.state == one.run.state
    and attempt.start == one.run.start
    and (one.run.end is none or one.run.end == attempt.end)
    and attempt.nodes.value == one.nodes.value
    and attempt.steps.size == 0
}

spec fn are_attempts_of(attempts: [Attempt], all: [Allocation]) -> Bool {
  attempts.size == all.size and every at in 0..all.size { is_attempt_of(attempts[at], all[at]) }
}

proof fn counts_each_once(
  attempts: [Attempt],
  all: [Allocation],
  jobs: [JobRecord],
  nodes: NodeTable,
) {
  require are_attempts_of(attempts, all), are_allocations_of(all, jobs, nodes.names)
  claim has_each_once(attempts, jobs, nodes.names)
  claim follows_latest(attempts, jobs, nodes.names)

  prove every record in jobs {
    every j in 0..all.size {
      every i in 0..all.size {
        if is_about(record, attempts[i], jobs, nodes.names)
            and is_about(record, attempts[j], jobs, nodes.names) {
          i == j
        }
      }
    }
  } by {
    has_one_set(record.run.node_list, all[i].nodes.value, all[j].nodes.value, nodes)
  }

  prove every at in 0..all.size {
    every record in jobs {
      if is_about(record, attempts[at], jobs, nodes.names) { not is_later(record.run, all[at].run) }
    }
  }
}

spec fn Allocation.is_step_in(self, record: StepRecord, names: [Text]) -> Bool {
  @label == record.name
    and @run == record.run
    and stands_for(record.run.node_list, @nodes.value, names)
}

spec fn is_in_job_order(attempts: [Attempt]) -> Bool {
  every j in 0..attempts.size {
    every i in 0..j {
      (job_order(attempts[i].job), attempts[i].start)
        <= (job_order(attempts[j].job), attempts[j].start)
    }
  }
}

spec fn are_in_order(all: [Allocation]) -> Bool {
  every j in 0..all.size {
    every i in 0..j { not (run_order(all[j].run) < run_order(all[i].run)) }
  }
}
