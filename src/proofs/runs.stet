// Why counting the jobs that share a number is the same as counting those that share a run.
part of runs

// Just the jobs that join a run have a number, and two have the same one if they share a run.
spec fn numbers_runs(run_of: RunNumbers, jobs: [Frozen<Job>], explained: JobKeys) -> Bool {
  (every job in jobs { run_of.has(job.key()) == joins_a_run(job, explained) })
    and (every key, _ in run_of {
      any job in jobs { job.key() == key }
    })
    and every a, first in jobs {
      every b, second in jobs {
        share_a_run(jobs, explained, a, b)
          == (run_of.get(first.key()) is some(run) and run_of.get(second.key()) == run)
      }
    }
}

spec fn starts_run(jobs: [Frozen<Job>], explained: JobKeys, at: Int) -> Bool {
  0 <= at < jobs.size
    and joins_a_run(jobs[at], explained)
    and every earlier in 0..at { not share_a_run(jobs, explained, earlier, at) }
}

spec fn is_numbered_before(
  end: Int,
  run_of: RunNumbers,
  jobs: [Frozen<Job>],
  explained: JobKeys,
) -> Bool {
  0 <= end <= jobs.size
    and (every key, _ in run_of {
      any at in 0..end { jobs[at].key() == key }
    })
    and (every at in 0..end {
      run_of.has(jobs[at].key()) == joins_a_run(jobs[at], explained)
    })
    and every at in 0..end {
      if run_of.get(jobs[at].key()) is some(run) {
        run <= at and starts_run(jobs, explained, run) and share_a_run(jobs, explained, run, at)
      }
    }
}

// `unfinished` has the start of each user's run, if no job of theirs has ended it before `end`.
spec fn is_unfinished_at(
  end: Int,
  unfinished: Map<Text, Int>,
  jobs: [Frozen<Job>],
  explained: JobKeys,
) -> Bool {
  0 <= end <= jobs.size
    and (every user, run in unfinished {
      0 <= run < end
        and jobs[run].user == user
        and starts_run(jobs, explained, run)
        and completes_none_between(user, jobs, run, end)
    })
    and every at in 0..end {
      if joins_a_run(jobs[at], explained) and completes_none_between(jobs[at].user, jobs, at, end) {
        unfinished.has(jobs[at].user)
      }
    }
}

spec fn has_number(job: Job, run: Int, run_of: RunNumbers) -> Bool {
  job.has_failed and run_of.get(job.key()) == run
}

spec fn count_in(run: Int, jobs: [Frozen<Job>], run_of: RunNumbers) -> Int {
  jobs.count(job => has_number(job, run, run_of))
}

spec fn is_widespread(
  run: Int,
  jobs: [Frozen<Job>],
  by_node: Map<Node, Jobs>,
  run_of: RunNumbers,
) -> Bool {
  size = count_in(run, jobs, run_of)
  size >= 8 and every _, on_node in by_node { 2 * count_in(run, on_node, run_of) < size }
}

spec fn size_unless_narrow(run: Int, sizes: Map<Int, Int>, on_node: Map<Int, Int>) -> Int? {
  size = sizes.get(run) else return none
  if on_node.get(run) is some(jobs_here) and 2 * jobs_here >= size { none } else { size }
}

proof fn numbers_count_the_run(
  counted: [Frozen<Job>],
  jobs: [Frozen<Job>],
  explained: JobKeys,
  run_of: RunNumbers,
  at: Int,
) {
  require numbers_runs(run_of, jobs, explained) and 0 <= at < jobs.size
  claim counted.count(job => is_in_run(job, jobs, explained, at))
    == if run_of.get(jobs[at].key()) is some(run) { count_in(run, counted, run_of) } else { 0 }
}

proof fn numbers_decide(
  jobs: [Frozen<Job>],
  by_node: Map<Node, Jobs>,
  explained: JobKeys,
  run_of: RunNumbers,
  at: Int,
) {
  require numbers_runs(run_of, jobs, explained) and 0 <= at < jobs.size
  claim is_in_widespread_run(jobs, by_node, explained, at)
    == (run_of.get(jobs[at].key()) is some(run) and is_widespread(run, jobs, by_node, run_of))

  // Both ways of counting give the run the same size.
  numbers_count_the_run(jobs, jobs, explained, run_of, at)
  if run_of.get(jobs[at].key()) is some(run) {
    // They also give it the same share on each node.
    prove every _, on_node in by_node {
      on_node.count(job => is_in_run(job, jobs, explained, at)) == count_in(run, on_node, run_of)
    } by {
      numbers_count_the_run(on_node, jobs, explained, run_of, at)
    }
  }
}
